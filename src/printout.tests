import json
import keys
import sql
import server/scenarios { anonymous, day, kill, move_clock, start, wait }
import ./scenes {
  amend, complete_draft, drained_oil, earlier_weighing, finished, fuel_aboard, install, joined,
  refusal, remove, set_drained, signed, try_move, try_sign, with_earlier_rows, with_server,
}

with scenarios
with Keys, KeyChecks = scenes.database_keys()

// Returns the page's words, with a | for each run of tags.
fn words_of(html: Str) -> Text {
  html.split('<').map(part => part.cut('>').1 else "").filter(text => not text.is_blank()).join("|")
}

test "a signed report prints with its figures, and the same way later" {
  with_server(() => {
    (max, ida) = (joined("max"), joined("ida", "inspector"))
    path = complete_draft(max)
    _ = max.patch(path, `{"pitch_deg": 2}`)
    _ = max.put("{path}/fluids/oil", drained_oil)
    _ = max.put("{path}/fluids/fuel", fuel_aboard)
    _ = signed(max, ida, path)

    printed = max.get("{path}/report")
    expect printed.header("content-type").starts_with("text/html")
    words = words_of(printed.body)
    for line in [
      "Empty weight|1,275.0 lb|Centre of gravity arm|38.56 in",
      "Mechanic|max, opened 2027-03-01 (UTC)|Signed by inspector|ida, 2027-03-01 (UTC)",
      "Nose|310.0|10.0|300.0|Nose|310.1|10.0|300.1|Left main|599.5|10.0|589.5",
      "tolerance of 2.0 lb",
      "Nose|-10.00|40.00|-11.40|Left main|55.00|40.00|53.60",
      "Pitch 2.00°",
      "Left main (average net)|590.0|53.60|31,624.000",
      "Right main (average net)|610.0|53.60|32,696.000",
      "fuel (240.0 lb aboard, taken out)|-240.0|48.00|-11,520.000",
      "oil (15.0 lb drained, added back)|15.0|-14.00|-210.000",
      "Empty aircraft|1,275.0|38.56|49,170.000",
    ] {
      expect words.contains(line)
    }

    kill()
    wait(day * 3)
    start([])
    expect ida.get("{path}/report").body == printed.body
    expect joined("bo").get("{path}/report").body == printed.body
    expect anonymous().get("{path}/report").status() == 401
  })
}

// These stand for reports that have already been signed and filed, so never edit them to suit a
// change. If new reports are to print differently, the old ones still have to print like this.
const earlier_page: Str = embed "golden/signed_report.html"
const earlier_json: Str = embed "golden/signed_report.json"

const earlier_signing: Sql = """
  update weighing set status = 'signed', signature =
    '\{"inspector_id": "m-ida", "inspector": "ida", "signed_at": "2027-01-04T00:15:17.432286Z"}'
  """

test "a report that the first release saved is shown and printed just as it was then" {
  with_earlier_rows([earlier_weighing, earlier_signing], () => {
    ivo = joined("ivo", "inspector")
    expect ivo.get("/weighings/7001/report").body == earlier_page
    expect json.decode<json.Tree>(ivo.get("/weighings/7001").body)
      == json.decode<json.Tree>(earlier_json)
  })
}

// With another pitch, the saved figures are no longer what the entries come to, just as if the
// arithmetic had changed since.
test "a signed report keeps its saved figures, whatever its entries would come to today" {
  with_earlier_rows(
    [earlier_weighing, "update weighing set pitch_deg = 9", earlier_signing],
    () => {
      ivo = joined("ivo", "inspector")
      expect ivo.get("/weighings/7001/report").body == earlier_page.replace("-1.75°", "9.00°")
      expect ivo.get("/weighings/7001").json_at("figures.arm_in") == "45.56"
    },
  )
}

test "a signed report prints as it did, even with a name that can't be entered today" {
  renaming: Sql = "update weighing set aircraft = 'N4821K' || chr(8206)"
  with_earlier_rows([earlier_weighing, renaming, earlier_signing], () => {
    expect joined("ivo", "inspector").get("/weighings/7001/report").body
      == earlier_page.replace("N4821K", "N4821K\u{200e}")
  })
}

test "a signed report prints as it did, even with two alike fluids" {
  renaming: Sql = "update fluid set name = 'oil ' where name = 'usable fuel'"
  with_earlier_rows([earlier_weighing, renaming, earlier_signing], () => {
    expect joined("ivo", "inspector").get("/weighings/7001/report").body
      == earlier_page.replace("usable fuel", "oil ")
  })
}

test "a signed report prints as it did, even if its inspector's name mixes scripts" {
  signing: Sql = """
    update weighing set status = 'signed', signature = jsonb_build_object(
      'inspector_id', 'm-ida', 'inspector', chr(1110) || 'da', 'signed_at', '2027-01-04T00:15:17.432286Z')
    """
  with_earlier_rows([earlier_weighing, signing], () => {
    expect joined("ivo", "inspector").get("/weighings/7001/report").body
      == earlier_page.replace("<dd>ida,", "<dd>\u{456}da,")
  })
}

test "a report that's already signed has each right-to-left name set apart, and the same JSON" {
  renaming: Sql = """
    update weighing set aircraft = 'מטוס 5', mechanic = 'שרה';
    update fluid set name = 'oil' || chr(8238) where name = 'oil';
    update weighing set status = 'signed', signature = jsonb_build_object(
      'inspector_id', 'm-ida', 'inspector', 'سارة', 'signed_at', '2027-01-04T00:15:17.432286Z')
    """
  with_earlier_rows([earlier_weighing, renaming], () => {
    var page = earlier_page.replace("N4821K</title>", "מטוס 5</title>"), shown = copy earlier_json
    for (earlier, name) in [
      ("N4821K", "מטוס 5"),
      ("max", "שרה"),
      ("ida", "سارة"),
      ("oil", "oil\u{202e}"),
    ] {
      page = page
        .replace(" {earlier}<", " <bdi>{name}</bdi><")
        .replace("<dd>{earlier},", "<dd><bdi>{name}</bdi>,")
        .replace("<td>{earlier} ", "<td><bdi>{name}</bdi> ")
      shown = shown.replace("\"{earlier}\"", "\"{name}\"")
    }

    ivo = joined("ivo", "inspector")
    expect ivo.get("/weighings/7001/report").body == page
    expect json.decode<json.Tree>(ivo.get("/weighings/7001").body) == json.decode<json.Tree>(shown)
  })
}

test "a report is dated with the day that it's opened and the day that it's signed" {
  with_server(() => {
    (max, ida) = (joined("max"), joined("ida", "inspector"))
    wait(day)
    path = complete_draft(max)
    wait(day * 2)
    revision = finished(max, path)
    wait(day * 4)
    _ = try_sign(ida, path, revision)
    wait(day * 8)
    expect words_of(max.get("{path}/report").body)
      .contains("Mechanic|max, opened 2027-03-02 (UTC)|Signed by inspector|ida, 2027-03-08 (UTC)")
  })
}

test "an unsigned report can't be printed" {
  with_server(() => {
    max = joined("max")
    path = complete_draft(max)
    expect refusal(max.get("{path}/report")) == "409 not_signed"
    _ = finished(max, path)
    expect refusal(max.get("{path}/report")) == "409 not_signed"
  })
}

test "markup in a name is printed as text" {
  with_server(() => {
    max = joined("max")
    path = complete_draft(max, "<script>N1")
    expect max.put("{path}/fluids/%3Cimg%3E", drained_oil).status() == 200
    _ = signed(max, joined("ida", "inspector"), path)
    html = max.get("{path}/report").body
    expect html.contains("&lt;script&gt;N1")
      and not html.contains("<script")
      and not html.contains("<img")
  })
}

// Returns those that the text has, in the order that it has them.
fn in_order_of(text: Str, parts: [Str]) -> List<Text> {
  parts.filter_map(part => (try text.find_bytes(part), copy part)).sorted().map(found => found.1)
}

test "fluids and items each have an order of their own, in the JSON and on the page" {
  with_server(() => {
    (max, ida, entered) = (joined("max"), joined("ida", "inspector"), ["oil", "Öl", "TKS"])
    weighing = complete_draft(max)
    for name in entered { _ = set_drained(max, weighing, name) }
    amendment = amend(max, signed(max, ida, weighing))
    for name in entered {
      _ = install(max, amendment, name)
      _ = remove(max, amendment, name)
    }

    expect in_order_of(max.get(weighing).json_at("fluids"), entered) == ["TKS", "oil", "Öl"]
    expect in_order_of(max.get("{weighing}/report").body, entered) == ["TKS", "oil", "Öl"]

    page = max.get("{signed(max, ida, amendment)}/report").body
    for list in ["installed", "removed"] {
      expect in_order_of(max.get(amendment).json_at(list), entered) == ["oil", "TKS", "Öl"]
      expect in_order_of(page, ["oil ({list})", "Öl ({list})", "TKS ({list})"])
        == ["oil ({list})", "TKS ({list})", "Öl ({list})"]
    }
  })
}

// ## Amendments

test "a signed amendment prints with all that's needed to check it by hand" {
  with_server(() => {
    (max, ann, ida, ivo) =
      (joined("max"), joined("ann"), joined("ida", "inspector"), joined("ivo", "inspector"))
    base = complete_draft(max, "N100")
    move_clock(day)
    _ = signed(max, ida, base)
    move_clock(day * 2)
    path = amend(ann, base)
    _ = install(ann, path, "GPS", "6.5", "14.25")
    _ = install(ann, path, "battery", "23.0", "-5")
    _ = remove(ann, path, "battery", "27.0", "-5")
    revision = finished(ann, path)
    expect refusal(ann.get("{path}/report")) == "409 not_signed"
    move_clock(day * 4)
    _ = try_sign(ivo, path, revision)

    printed = max.get("{path}/report").body
    rows = [
      "Base (report 1)|1,500.0|42.00|63,000.000",
      "battery (removed)|-27.0|-5.00|135.000",
      "battery (installed)|23.0|-5.00|-115.000",
      "GPS (installed)|6.5|14.25|92.625",
      "Empty aircraft|1,502.5|42.01|63,112.625",
    ]

    for line in [
      "Computed amendment 2: N100|Empty weight|1,502.5 lb|Centre of gravity arm|42.01 in",
      "Mechanic|ann, opened 2027-03-04 (UTC)|Signed by inspector|ivo, 2027-03-08 (UTC)",
      "computed amendment of report 1, signed 2027-03-02 (UTC)",
      "Moment (lb·in)|{rows.join("|")}|Arms",
    ] {
      expect words_of(printed).contains(line)
    }

    // The next one's base is this amendment, whose page stays as it was.
    next = amend(max, path)
    _ = install(max, next, "<img>")
    html = ann.get("{signed(max, ida, next)}/report").body
    expect html.contains("amendment of report 2, signed 2027-03-08 (UTC)")
    expect words_of(html)
      .contains("Base (report 2)|1,502.5|42.01|63,112.625|&lt;img&gt; (installed)")
    expect max.get("{path}/report").body == printed
  })
}

test "an amendment's page sets apart its inspector's and its items' right-to-left names" {
  with_server(() => {
    (max, sara) = (joined("max"), joined("سارة", "inspector"))
    path = amend(max, signed(max, sara, complete_draft(max)))
    _ = install(max, path, "רדיו 2")
    _ = remove(max, path, "radio ٢")
    html = max.get("{signed(max, sara, path)}/report").body
    for line in [
      "<dd><bdi>سارة</bdi>, 2027-03-01 (UTC)</dd>",
      "<td><bdi>רדיו 2</bdi> (installed)</td>",
      "<td>radio ٢ (removed)</td>",
    ] {
      expect html.contains(line)
    }
  })
}

test "a moved amendment's page gives its new base alone" {
  with_server(() => {
    (max, ann, ida) = (joined("max"), joined("ann"), joined("ida", "inspector"))
    first = signed(max, ida, complete_draft(max, "N100"))
    move_clock(day)
    (hers, his) = (amend(ann, first), amend(max, first))
    _ = install(ann, hers, "GPS", "6.5", "14.25")
    _ = install(ann, hers, "battery", "23.0", "-5")
    _ = remove(ann, hers, "battery", "27.0", "-5")
    _ = finished(ann, hers)
    _ = install(max, his, "ELT", "3.0", "130")
    move_clock(day)
    _ = signed(max, ida, his)
    move_clock(day)
    _ = try_sign(ida, hers, try_move(ann, hers).int_at("revision"))

    words = words_of(ida.get("{hers}/report").body)
    rows = [
      "Base (report 3)|1,503.0|42.18|63,390.000",
      "battery (removed)|-27.0|-5.00|135.000",
      "battery (installed)|23.0|-5.00|-115.000",
      "GPS (installed)|6.5|14.25|92.625",
      "Empty aircraft|1,505.5|42.18|63,502.625",
    ]

    for line in [
      "Mechanic|ann, opened 2027-03-02 (UTC)|Signed by inspector|ida, 2027-03-04 (UTC)",
      "computed amendment of report 3, signed 2027-03-03 (UTC)",
      "Moment (lb·in)|{rows.join("|")}|Arms",
    ] {
      expect words.contains(line)
    }

    expect not words.contains("report 1") and not words.contains("2027-03-01")
  })
}

const earlier_amendment: Sql = embed "golden/signed_amendment.sql"
const earlier_amendment_page: Str = embed "golden/signed_amendment.html"
const earlier_amendment_json: Str = embed "golden/signed_amendment.json"

test "an amendment that's already signed is shown and printed just as it was then" {
  with_earlier_rows([earlier_amendment], steps: scenes.steps_with_first_amendments, () => {
    max = joined("max")
    expect max.get("/weighings/7002/report").body == earlier_amendment_page
    expect json.decode<json.Tree>(max.get("/weighings/7002").body)
      == json.decode<json.Tree>(earlier_amendment_json)
  })
}
