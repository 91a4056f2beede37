// Refusals that give back a name that someone typed. An error's own message may be logged, so it
// can't have one. The name goes beside the message, and is only put in the reply.
import error { Error }
import json
import server/http

// This tells those refusals from any of the library's that have a sentence too.
const name_placeholder: Str = "typed_name"

// The reply's `error` will be `sentence`, with the name in place of {typed_name}, and with `others`
// in place of any other placeholders.
pub fn giving_name(
  take refusal: Error,
  sentence: Literal,
  name: Str,
  others: [(Text, Text)] = [],
) -> Error {
  // The name is filled in last, since it may look like a placeholder.
  error.with_sentence(refusal, sentence, others + [(copy name_placeholder, copy name)])
}

// Makes the reply to any failure.
pub fn reply(request: http.Request, failure: Error) -> http.Response {
  if failure.sentence() is some((sentence, values))
      and values.any(((placeholder, _)) => placeholder == name_placeholder) {
    var message = "{sentence}"
    for (placeholder, value) in values { message = message.replace("\{{placeholder}}", value) }
    body = json.object().put("error", message).put("code", failure.client_code())
    return http.json(failure.status, body.finish())
  }

  http.json_errors(request, failure)
}
