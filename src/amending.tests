// Amendments, through the API.
import keys
import sql
import tasks
import server/scenarios { Reply, TestClient }
import ./scenes {
  amend, complete_draft, current, drained_oil, finished, install, joined, listed, open_draft,
  path_of, refusal, remove, signed, signed_in, weigh, weight_and_arm, with_earlier_rows,
  with_server,
}

with scenarios
with Keys, KeyChecks = scenes.database_keys()

// Two mechanics, an inspector, and the path of max's signed weighing of N100. That's 1,500 lb at
// 42 in, on wheels at −10 in and 55 in.
type Shop { max: TestClient, ann: TestClient, ida: TestClient, a: Text }

fn in_shop(scene: fn(Shop)) {
  with_server(() => {
    (max, ann, ida) = (joined("max"), joined("ann"), joined("ida", "inspector"))
    a = signed(max, ida, complete_draft(max, "N100"))
    scene(Shop { max, ann, ida, a })
  })
}

fn number_of(path: Str) -> Str { path.trim_prefix("/weighings/") }

// Whether it's refused, with the number of the report at that path.
fn is_superseded(reply: Reply, by: Str) -> Bool {
  refusal(reply) == "409 superseded" and reply.text_at("error").ends_with(" {number_of(by)}")
}

// ## Opening

test "an amendment is its mechanic's own draft, with its base's aircraft and number" {
  in_shop((Shop { max, ann, ida, a }) => {
    opened = ann.post("{a}/amend", "")
    expect opened.status() == 201
    expect opened.body == """
      \{"id":2,"status":"draft","revision":1,"aircraft":"N100","mechanic":"ann","opened_at":{opened.json_at("opened_at")},"amends":1,"installed":\{},"removed":\{},"obstacle":"needs_items"}
      """

    hers = path_of(opened)
    expect signed_in("ann").get(hers).body == opened.body
    expect ann.get("/weighings").int_at("items.0.amends") == 1
    expect not max.get("/weighings").contains("amends")
    for other in [max, ida] { expect other.get(hers).status() == 404 }
    expect max.post("{hers}/amend", "").status() == 404 and max.delete(hers).status() == 404

    expect ann.delete(hers).status() == 204 and ann.get(hers).status() == 404
  })
}

test "only a mechanic amends, and only a signed report" {
  in_shop((Shop { max, ann, ida, a }) => {
    for client in [ida, signed_in("admin")] { expect client.post("{a}/amend", "").status() == 403 }
    (draft, report) = (open_draft(ann, "N100"), complete_draft(ann, "N100"))
    _ = finished(ann, report)
    for path in [draft, report, amend(ann, a)] {
      expect refusal(ann.post("{path}/amend", "")) == "409 not_signed"
      expect max.post("{path}/amend", "").status() == 404
    }

    expect max.post("/weighings/99/amend", "").status() == 404
  })
}

test "a report can't be amended once another is current" {
  in_shop((Shop { max, ann, ida, a }) => {
    newer = signed(max, ida, complete_draft(max, "n100"))
    expect is_superseded(ann.post("{a}/amend", ""), by: newer)
    expect listed(ann, "").is_empty()
    expect ann.get(amend(ann, newer)).text_at("aircraft") == "n100"
  })
}

test "a retry doesn't open a second amendment" {
  in_shop((Shop { ann, a, .. }) => {
    retrying = ann.with_header("idempotency-key", "k")
    expect amend(retrying, a) == amend(retrying, a) and listed(ann, "").size == 1
  })
}

// Sends every request that only a weighing takes.
fn try_weighing_edits(mechanic: TestClient, path: Str) -> List<Reply> {
  [
    mechanic.patch(path, `{"aircraft": "N200"}`),
    mechanic.patch(path, `{}`),
    weigh(mechanic, path, "nose", "-10", ["9"]),
    mechanic.delete("{path}/scales/nose"),
    mechanic.put("{path}/fluids/oil", drained_oil),
    mechanic.delete("{path}/fluids/oil"),
  ]
}

test "an amendment has no details, scales or fluids" {
  in_shop((Shop { ann, a, .. }) => {
    hers = amend(ann, a)
    for reply in try_weighing_edits(ann, hers) { expect refusal(reply) == "409 wrong_kind" }
    expect ann.get(hers).int_at("revision") == 1
  })
}

test "an aircraft's list has the caller's own draft amendment, and nobody else's" {
  in_shop((Shop { max, ann, ida, a }) => {
    (his, hers) = (complete_draft(max, "N100"), amend(ann, a))
    _ = finished(max, his)
    expect listed(ann, "aircraft=n100") == [hers, a] and listed(ann, "") == [hers]
    for client in [max, ida] { expect listed(client, "aircraft=n100") == [his, a] }
    expect ann.get("{a}/report").status() == 200 and ann.get(his).status() == 404
  })
}

const earlier_rows: Sql = embed "golden/finished_report.sql"

// Makes 7002 a copy of 7001, and signs it first. Their aircraft are alike.
const earlier_signings: Sql = """
  insert into weighing
    (id, mechanic_id, mechanic, opened_at, revision, aircraft, tolerance_lb, pitch_deg, status, figures)
  select 7002, mechanic_id, mechanic, opened_at, revision, 'n4821k', tolerance_lb, pitch_deg, status, figures
  from weighing;
  update weighing set status = 'signed', signature = jsonb_build_object(
    'inspector_id', 'm-ida', 'inspector', 'ida',
    'signed_at', case id when 7001 then '2027-01-04T00:15:17.432286Z' else '2027-01-03T00:00:00Z' end)
  """

test "of two earlier reports, the one that was signed later is amended, whatever its name" {
  renaming: Sql = "update weighing set aircraft = 'N4821K' || chr(8206)"
  with_earlier_rows([earlier_rows, renaming, earlier_signings], () => {
    ann = joined("ann")
    for name in ["N4821K", "n4821k"] { expect current(ann, name).int_at("id") == 7001 }
    expect ann.get(amend(ann, "/weighings/7001")).text_at("aircraft") == "N4821K\u{200e}"
    expect is_superseded(ann.post("/weighings/7002/amend", ""), by: "/weighings/7001")
  })
}

// ## Items and figures

// Swaps the battery and adds a GPS, and returns the last reply.
fn refit(mechanic: TestClient, path: Str) -> Reply {
  _ = remove(mechanic, path, "battery", "27.0", "-5")
  _ = install(mechanic, path, "battery", "23.0", "-5")
  install(mechanic, path, "GPS", "6.5", "14.25")
}

test "an amendment's figures follow its items, and one name may be in both lists" {
  in_shop((Shop { ann, a, .. }) => {
    hers = amend(ann, a)
    draft = refit(ann, hers)
    expect draft.json_at("figures")
      == `{"empty_weight_lb":1502.5,"moment_lb_in":63112.625,"arm_in":42.01}`
    expect draft.json_at("installed")
      == `{"battery":{"weight_lb":23.0,"arm_in":-5.00},"GPS":{"weight_lb":6.5,"arm_in":14.25}}`
    expect draft.json_at("removed") == `{"battery":{"weight_lb":27.0,"arm_in":-5.00}}`
    expect not draft.contains("obstacle") and signed_in("ann").get(hers).body == draft.body

    expect weight_and_arm(ann.delete("{hers}/removed/battery")) == "1529.5 at 41.18"
    expect ann.delete("{hers}/removed/battery").status() == 404
    expect weight_and_arm(ann.delete("{hers}/installed/battery")) == "1506.5 at 41.88"
    expect ann.delete("{hers}/installed/GPS").text_at("obstacle") == "needs_items"
  })
}

test "an amendment without figures says what's in the way, and can't be finished" {
  in_shop((Shop { ann, a, .. }) => {
    hers = amend(ann, a)
    expect refusal(ann.post("{hers}/finish", "")) == "422 needs_items"
    for (pounds, inches, figures) in [
      ("100.0", "42.08", "1600.0 at 42.00"),
      ("100.0", "42.24", "1600.0 at 42.02"),
      ("500.0", "94.00", "2000.0 at 55.00"),
      ("998500.0", "42", "1000000.0 at 42.00"),
    ] {
      expect weight_and_arm(install(ann, hers, "ballast", pounds, inches)) == figures
    }

    for (pounds, inches, obstacle) in [
      ("500.0", "94.04", "arm_outside_reactions"),
      ("998500.1", "42", "too_heavy"),
    ] {
      draft = install(ann, hers, "ballast", pounds, inches)
      expect draft.text_at("obstacle") == obstacle and not draft.contains("figures")
      expect refusal(ann.post("{hers}/finish", "")) == "422 {obstacle}"
    }

    _ = install(ann, hers, "ballast", "100.0", "42")
    expect remove(ann, hers, "airframe", "1500.0", "42").text_at("obstacle") == "no_weight"
    expect refusal(ann.post("{hers}/finish", "")) == "422 no_weight"
  })
}

test "an item isn't counted again under an alike name in the same list" {
  in_shop((Shop { ann, a, .. }) => {
    hers = amend(ann, a)
    before = install(ann, hers, "GPS")
    refused = install(ann, hers, "gps ")
    expect refusal(refused) == "422 similar_item" and refused.text_at("error").contains(`"GPS"`)
    expect ann.delete("{hers}/installed/gps").status() == 404 and ann.get(hers).body == before.body

    expect remove(ann, hers, "gps ").status() == 200
    expect remove(ann, hers, "GPS").text_at("error").contains(`"gps "`)
  })
}

test "each list has the fluids' limits, and its other refusals come before that a name is alike" {
  (list, other) = each(("installed", "removed"), ("removed", "installed"))
  in_shop((Shop { ann, a, .. }) => {
    (hers, item) = (amend(ann, a), `{"weight_lb": 1, "arm_in": 2}`)
    for (good, bad) in [("1", "-0.1"), ("1", "1000000.1"), ("1", "0.05"), ("2", "-10000.01")] {
      expect ann.put("{hers}/{list}/x", item.replace(good, bad)).status() == 400
    }

    expect ann.put("{hers}/{list}/{"x".repeat(101)}", item).status() == 404
    expect ann.put("{hers}/{list}/a%2Fb", item).status() == 400
    for n in 0..100 {
      expect ann.put("{hers}/{list}/item{n}", item).status() == 200
    }

    expect refusal(ann.put("{hers}/{list}/item0%E2%80%AE", item)) == "422 unprintable_name"
    expect refusal(ann.put("{hers}/{list}/ITEM0", item)) == "422 too_many_items"
    for path in ["{list}/item0", "{other}/item100"] {
      expect ann.put("{hers}/{path}", item).status() == 200
    }

    expect ann.delete(hers).status() == 204
  })
}

// Sends every request that only an amendment takes.
fn try_item_edits(mechanic: TestClient, path: Str) -> List<Reply> {
  [
    install(mechanic, path, "ELT"),
    remove(mechanic, path, "ELT"),
    mechanic.delete("{path}/installed/battery"),
    mechanic.delete("{path}/removed/battery"),
  ]
}

test "a weighing has no items, and only its own mechanic changes an amendment's" {
  in_shop((Shop { max, ann, ida, a }) => {
    for reply in try_item_edits(ann, open_draft(ann)) { expect refusal(reply) == "409 wrong_kind" }
    for reply in try_item_edits(max, a) { expect refusal(reply) == "409 signed" }

    hers = amend(ann, a)
    draft = refit(ann, hers)
    for reply in try_item_edits(max, hers) { expect reply.status() == 404 }
    for reply in try_item_edits(ida, hers) { expect reply.status() == 403 }
    expect ann.get(hers).body == draft.body
  })
}

test "when three devices enter alike items at once, only one is saved" {
  in_shop((Shop { ann, a, .. }) => {
    (hers, spellings) = (amend(ann, a), ["ELT", "elt", "ELT "])
    statuses =
      simulate(only: [], () => tasks.map_index(3, i => install(ann, hers, spellings[i]).status()))
    expect statuses.sorted() == [200, 422, 422]
    expect weight_and_arm(ann.get(hers)) == "1503.0 at 42.18"
  })
}
