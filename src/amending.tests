// Amendments, through the API.
import keys
import sql
import server/scenarios { Reply, TestClient }
import ./scenes {
  amend, complete_draft, current, drained_oil, finished, joined, listed, open_draft, path_of,
  refusal, signed, signed_in, weigh, with_earlier_rows, with_server,
}

with scenarios
with Keys, KeyChecks = scenes.database_keys()

// Two mechanics, an inspector, and the path of max's signed weighing of N100. That's 1,500 lb at
// 42 in, on wheels at −10 in and 55 in.
type Shop { max: TestClient, ann: TestClient, ida: TestClient, a: Text }

fn in_shop(scene: fn(Shop)) {
  with_server(() => {
    (max, ann, ida) = (joined("max"), joined("ann"), joined("ida", "inspector"))
    a = signed(max, ida, complete_draft(max, "N100"))
    scene(Shop { max, ann, ida, a })
  })
}

fn number_of(path: Str) -> Str { path.trim_prefix("/weighings/") }

// Whether it's refused, with the number of the report at that path.
fn is_superseded(reply: Reply, by: Str) -> Bool {
  refusal(reply) == "409 superseded" and reply.text_at("error").ends_with(" {number_of(by)}")
}

// ## Opening

test "an amendment is its mechanic's own draft, with its base's aircraft and number" {
  in_shop((Shop { max, ann, ida, a }) => {
    opened = ann.post("{a}/amend", "")
    expect opened.status() == 201
    expect opened.body == """
      \{"id":2,"status":"draft","revision":1,"aircraft":"N100","mechanic":"ann","opened_at":{opened.json_at("opened_at")},"amends":1,"obstacle":"needs_items"}
      """

    hers = path_of(opened)
    expect signed_in("ann").get(hers).body == opened.body
    expect ann.get("/weighings").int_at("items.0.amends") == 1
    expect not max.get("/weighings").contains("amends")
    for other in [max, ida] { expect other.get(hers).status() == 404 }
    expect max.post("{hers}/amend", "").status() == 404 and max.delete(hers).status() == 404

    expect ann.delete(hers).status() == 204 and ann.get(hers).status() == 404
  })
}

test "only a mechanic amends, and only a signed report" {
  in_shop((Shop { max, ann, ida, a }) => {
    for client in [ida, signed_in("admin")] { expect client.post("{a}/amend", "").status() == 403 }
    (draft, report) = (open_draft(ann, "N100"), complete_draft(ann, "N100"))
    _ = finished(ann, report)
    for path in [draft, report, amend(ann, a)] {
      expect refusal(ann.post("{path}/amend", "")) == "409 not_signed"
      expect max.post("{path}/amend", "").status() == 404
    }

    expect max.post("/weighings/99/amend", "").status() == 404
  })
}

test "a report can't be amended once another is current" {
  in_shop((Shop { max, ann, ida, a }) => {
    newer = signed(max, ida, complete_draft(max, "n100"))
    expect is_superseded(ann.post("{a}/amend", ""), by: newer)
    expect listed(ann, "").is_empty()
    expect ann.get(amend(ann, newer)).text_at("aircraft") == "n100"
  })
}

test "a retry doesn't open a second amendment" {
  in_shop((Shop { ann, a, .. }) => {
    retrying = ann.with_header("idempotency-key", "k")
    expect amend(retrying, a) == amend(retrying, a) and listed(ann, "").size == 1
  })
}

// Sends every request that only a weighing takes.
fn try_weighing_edits(mechanic: TestClient, path: Str) -> List<Reply> {
  [
    mechanic.patch(path, `{"aircraft": "N200"}`),
    mechanic.patch(path, `{}`),
    weigh(mechanic, path, "nose", "-10", ["9"]),
    mechanic.delete("{path}/scales/nose"),
    mechanic.put("{path}/fluids/oil", drained_oil),
    mechanic.delete("{path}/fluids/oil"),
  ]
}

test "an amendment has no details, scales or fluids" {
  in_shop((Shop { ann, a, .. }) => {
    hers = amend(ann, a)
    for reply in try_weighing_edits(ann, hers) { expect refusal(reply) == "409 wrong_kind" }
    expect ann.get(hers).int_at("revision") == 1
  })
}

test "an aircraft's list has the caller's own draft amendment, and nobody else's" {
  in_shop((Shop { max, ann, ida, a }) => {
    (his, hers) = (complete_draft(max, "N100"), amend(ann, a))
    _ = finished(max, his)
    expect listed(ann, "aircraft=n100") == [hers, a] and listed(ann, "") == [hers]
    for client in [max, ida] { expect listed(client, "aircraft=n100") == [his, a] }
    expect ann.get("{a}/report").status() == 200 and ann.get(his).status() == 404
  })
}

const earlier_rows: Sql = embed "golden/finished_report.sql"

// Makes 7002 a copy of 7001, and signs it first. Their aircraft are alike.
const earlier_signings: Sql = """
  insert into weighing
    (id, mechanic_id, mechanic, opened_at, revision, aircraft, tolerance_lb, pitch_deg, status, figures)
  select 7002, mechanic_id, mechanic, opened_at, revision, 'n4821k', tolerance_lb, pitch_deg, status, figures
  from weighing;
  update weighing set status = 'signed', signature = jsonb_build_object(
    'inspector_id', 'm-ida', 'inspector', 'ida',
    'signed_at', case id when 7001 then '2027-01-04T00:15:17.432286Z' else '2027-01-03T00:00:00Z' end)
  """

test "of two earlier reports, the one that was signed later is amended, whatever its name" {
  renaming: Sql = "update weighing set aircraft = 'N4821K' || chr(8206)"
  with_earlier_rows([earlier_rows, renaming, earlier_signings], () => {
    ann = joined("ann")
    for name in ["N4821K", "n4821k"] { expect current(ann, name).int_at("id") == 7001 }
    expect ann.get(amend(ann, "/weighings/7001")).text_at("aircraft") == "N4821K\u{200e}"
    expect is_superseded(ann.post("/weighings/7002/amend", ""), by: "/weighings/7001")
  })
}
