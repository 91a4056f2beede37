import keys
import sql
import server/scenarios { kill, start }
import ./scenes {
  complete_draft, finished, joined, listed, open_draft, signed, with_earlier_rows, with_server,
}

with scenarios
with Keys, KeyChecks = scenes.database_keys()

// ## Lists

test "an aircraft's list has all of its reports that the caller may read, and no others" {
  with_server(() => {
    (max, ann, ida) = (joined("max"), joined("ann"), joined("ida", "inspector"))
    a = signed(max, ida, complete_draft(max, "N100"))
    (his, hers) = (complete_draft(max, "n100 "), open_draft(ann, "N1\u{200b}00"))
    _ = finished(max, his)
    other = signed(max, ida, complete_draft(max, "N-100"))

    expect listed(ann, "aircraft=n100") == [hers, a]
    expect listed(max, "aircraft=n100") == [his, a] and listed(ida, "aircraft=n100") == [his, a]
    expect listed(ann, "aircraft=N-100") == [other] and listed(ann, "aircraft=N10").is_empty()
    expect listed(ann, "") == [hers] and listed(ann, "aircraft=") == [hers]
  })
}

test "an aircraft's list works with a status, and with paging" {
  with_server(() => {
    (max, ann, ida) = (joined("max"), joined("ann"), joined("ida", "inspector"))
    reports =
      ["N100", "N200", "n100", "N100"].map(name => signed(max, ida, complete_draft(max, name)))
    (hers, _) = (open_draft(ann, "N100"), open_draft(max, "N100"))
    expect listed(ann, "aircraft=N100&status=draft") == [hers]
    expect listed(ida, "aircraft=N100&status=draft").is_empty()

    query = "aircraft=N100&status=signed&limit=2"
    expect listed(ann, query) == [reports[3], reports[2]]
    expect listed(ann, "{query}&after={ann.get("/weighings?{query}").text_at("next")}")
      == [reports[0]]
  })
}

test "a draft is listed under the aircraft that it names now" {
  with_server(() => {
    max = joined("max")
    path = open_draft(max, "N100")
    expect max.patch(path, `{"aircraft": "G-ÖL 1"}`).status() == 200
    expect listed(max, "aircraft=N100").is_empty()
    expect listed(max, "aircraft={" g-o\u{308}l\u{a0}1\u{0}".percent_encode()}") == [path]
  })
}

const earlier_rows: Sql = embed "golden/finished_report.sql"

test "a report that an earlier release saved is listed under its aircraft" {
  with_earlier_rows([earlier_rows], () => {
    ivo = joined("ivo", "inspector")
    expect listed(ivo, "aircraft=n4821k") == ["/weighings/7001"]
    kill()
    start([])
    expect listed(ivo, "aircraft=n4821k") == ["/weighings/7001"]
  })
}
