import keys
import server/scenarios { anonymous, day, kill, start, wait }
import ./scenes {
  complete_draft, drained_oil, finished, fuel_aboard, joined, try_sign, with_server,
}

with scenarios
with Keys, KeyChecks = scenes.database_keys()

// Returns the page's words, with a | for each run of tags.
fn words_of(html: Str) -> Text {
  html.split('<').map(part => part.cut('>').1 else "").filter(text => not text.is_blank()).join("|")
}

test "a signed report prints with its figures, and the same way later" {
  with_server(() => {
    (max, ida) = (joined("max"), joined("ida", "inspector"))
    path = complete_draft(max)
    _ = max.patch(path, `{"pitch_deg": 2}`)
    _ = max.put("{path}/fluids/oil", drained_oil)
    _ = max.put("{path}/fluids/fuel", fuel_aboard)
    _ = try_sign(ida, path, finished(max, path))

    printed = max.get("{path}/report")
    expect printed.header("content-type").starts_with("text/html")
    words = words_of(printed.body)
    for line in [
      "Empty weight|1,275.0 lb|Centre of gravity arm|38.56 in",
      "Mechanic|max, opened 2027-03-01 (UTC)|Signed by inspector|ida, 2027-03-01 (UTC)",
      "Nose|310.0|10.0|300.0|Nose|310.1|10.0|300.1|Left main|599.5|10.0|589.5",
      "tolerance of 2.0 lb",
      "Nose|-10.00|40.00|-11.40|Left main|55.00|40.00|53.60",
      "Pitch 2.00°",
      "Left main (average net)|590.0|53.60|31,624.000",
      "Right main (average net)|610.0|53.60|32,696.000",
      "fuel (240.0 lb aboard, taken out)|-240.0|48.00|-11,520.000",
      "oil (15.0 lb drained, added back)|15.0|-14.00|-210.000",
      "Empty aircraft|1,275.0|38.56|49,170.000",
    ] {
      expect words.contains(line)
    }

    kill()
    wait(day * 3)
    start([])
    expect ida.get("{path}/report").body == printed.body
    expect joined("bo").get("{path}/report").status() == 404
    expect anonymous().get("{path}/report").status() == 401
  })
}

test "an unsigned report can't be printed" {
  with_server(() => {
    max = joined("max")
    path = complete_draft(max)
    expect max.get("{path}/report").text_at("code") == "not_signed"
    _ = finished(max, path)
    expect max.get("{path}/report").text_at("code") == "not_signed"
  })
}

test "markup in a name is printed as text" {
  with_server(() => {
    max = joined("max")
    path = complete_draft(max, "<script>N1")
    expect max.put("{path}/fluids/%3Cimg%3E", drained_oil).status() == 200
    _ = try_sign(joined("ida", "inspector"), path, finished(max, path))
    html = max.get("{path}/report").body
    expect html.contains("&lt;script&gt;N1")
      and not html.contains("<script")
      and not html.contains("<img")
  })
}
