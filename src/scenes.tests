// Helpers for tests that run the real server beside an empty database, on a simulated network and
// clock.
import json
import keys { FakeKeys }
import sql
import server/db { Schema }
import server/scenarios { Reply, TestClient, anonymous, as_user }
import server/test_db
import ./database
import ./main

// ## Servers

// The test database accepts any client, so its password is empty.
pub fn database_keys() -> FakeKeys { FakeKeys.with_keys([("DATABASE_URL", "".bytes)]) }

const settings: [Str] = ["ADMIN_NAME=admin", "ADMIN_PASSWORD=the password of admin"]

pub fn with_server(scene: fn()) {
  test_db.run(main.main, database.Migrations.steps, settings: settings, scene)
}

// Two mechanics, an inspector, and the path of max's signed weighing of N100. That's 1,500 lb at
// 42 in, on wheels at −10 in and 55 in.
pub data Shop { max: TestClient, ann: TestClient, ida: TestClient, a: Text }

pub fn in_shop(scene: fn(Shop)) {
  with_server(() => {
    (max, ann, ida) = (joined("max"), joined("ann"), joined("ida", "inspector"))
    a = signed(max, ida, complete_draft(max, "N100"))
    scene(Shop { max, ann, ida, a })
  })
}

const steps_in_first_release = 20
pub const steps_with_first_amendments = 27

// A finished weighing of N4821K, as the first release saved it. It's number 7001, at revision 9.
pub const earlier_weighing: Sql = embed "golden/finished_report.sql"

// Starts on a database that an earlier release left, so any later migration runs on its rows.
pub fn with_earlier_rows(rows: [Sql], steps: Int = steps_in_first_release, scene: fn()) {
  test_db.run(
    main.main,
    database.Migrations.steps[..steps],
    settings: settings,
    inserts: rows,
    scene,
  )
}

// ## Accounts

pub fn try_login(name: Str, password: Str) -> Reply {
  anonymous().post("/login", json.object().put("name", name).put("password", password).finish())
}

// Each call begins a new session, as another device would.
pub fn signed_in(name: Str) -> TestClient {
  as_user(name).with_login(try_login(name, "the password of {name}"))
}

pub fn try_invite(by: TestClient, name: Str, role: Str) -> Reply {
  by.post("/accounts", json.object().put("name", name).put("role", role).finish())
}

pub fn try_join(code: Str, password: Str) -> Reply {
  anonymous().post("/join", json.object().put("code", code).put("password", password).finish())
}

// Makes an account, and signs in to it.
pub fn joined(name: Str, role: Str = "mechanic") -> TestClient {
  code = try_invite(signed_in("admin"), name, role).text_at("code")
  expect try_join(code, "the password of {name}").status() == 200
  signed_in(name)
}

// Returns the path of an account that isn't disabled.
pub fn account_path(name: Str) -> Text {
  "/accounts/{try_login(name, "the password of {name}").text_at("id")}"
}

// ## Weighings

// Opens a draft with a tolerance of 2 lb, and returns its path.
pub fn open_draft(mechanic: TestClient, aircraft: Str = "N12345") -> Text {
  reply = mechanic.post(
    "/weighings",
    json.object().put("aircraft", aircraft).put("tolerance_lb", 2).finish(),
  )
  expect reply.status() == 201
  path_of(reply)
}

// Enters one scale's gross readings, each with a tare of 10 lb.
pub fn weigh(mechanic: TestClient, path: Str, scale: Str, arm: Str, grosses: [Str]) -> Reply {
  readings = grosses.map(gross => "\{\"gross_lb\": {gross}, \"tare_lb\": 10}").join(", ")
  mechanic.put(
    "{path}/scales/{scale}",
    "\{\"arm_in\": {arm}, \"cg_height_in\": 40, \"readings\": [{readings}]}",
  )
}

// Opens a draft of a level aircraft that comes to 1,500 lb at 42 in, and returns its path.
pub fn complete_draft(mechanic: TestClient, aircraft: Str = "N12345") -> Text {
  path = open_draft(mechanic, aircraft)
  expect mechanic.patch(path, `{"pitch_deg": 0}`).status() == 200
  expect weigh(mechanic, path, "nose", "-10", ["310.0", "310.1"]).status() == 200
  expect weigh(mechanic, path, "left_main", "55", ["599.5", "600.5"]).status() == 200
  expect weigh(mechanic, path, "right_main", "55", ["620"]).status() == 200
  path
}

pub const drained_oil: Str =
  `{"state": "drained", "counts_in_empty_weight": true, "weight_lb": 15, "arm_in": -14}`

pub const fuel_aboard: Str =
  `{"state": "aboard", "counts_in_empty_weight": false, "weight_lb": 240, "arm_in": 48}`

// Sets a fluid that's drained, counts, and is at −14 in.
pub fn set_drained(mechanic: TestClient, path: Str, name: Str, pounds: Str = "15") -> Reply {
  mechanic.put("{path}/fluids/{name.percent_encode()}", drained_oil.replace("15", pounds))
}

// Sends every request that only a draft weighing takes. The second set of readings is a bad one.
pub fn try_weighing_edits(mechanic: TestClient, path: Str) -> List<Reply> {
  [
    mechanic.patch(path, `{"aircraft": "N200"}`),
    mechanic.patch(path, `{"pitch_deg": 1}`),
    mechanic.patch(path, `{}`),
    weigh(mechanic, path, "nose", "-10", ["400"]),
    weigh(mechanic, path, "nose", "-10", ["9"]),
    mechanic.delete("{path}/scales/nose"),
    mechanic.put("{path}/fluids/fuel", fuel_aboard),
    mechanic.put("{path}/fluids/oil", drained_oil),
    mechanic.delete("{path}/fluids/oil"),
  ]
}

// ## Amendments

// Opens a draft amendment, and returns its path.
pub fn amend(mechanic: TestClient, base: Str) -> Text {
  reply = mechanic.post("{base}/amend", "")
  expect reply.status() == 201
  path_of(reply)
}

fn set_item(mechanic: TestClient, list: Str, name: Str, pounds: Str, inches: Str) -> Reply {
  mechanic.put("{list}/{name.percent_encode()}", "\{\"weight_lb\": {pounds}, \"arm_in\": {inches}}")
}

pub fn install(
  mechanic: TestClient,
  path: Str,
  name: Str,
  pounds: Str = "3",
  inches: Str = "130",
) -> Reply {
  set_item(mechanic, "{path}/installed", name, pounds, inches)
}

pub fn remove(
  mechanic: TestClient,
  path: Str,
  name: Str,
  pounds: Str = "3",
  inches: Str = "130",
) -> Reply {
  set_item(mechanic, "{path}/removed", name, pounds, inches)
}

// Opens an amendment that installs one item, and returns its path.
pub fn amend_with(
  mechanic: TestClient,
  base: Str,
  name: Str = "ELT",
  pounds: Str = "3",
  inches: Str = "130",
) -> Text {
  path = amend(mechanic, base)
  expect install(mechanic, path, name, pounds, inches).status() == 200
  path
}

// Swaps the battery and adds a GPS, and returns the last reply.
pub fn refit(mechanic: TestClient, path: Str) -> Reply {
  _ = remove(mechanic, path, "battery", "27.0", "-5")
  _ = install(mechanic, path, "battery", "23.0", "-5")
  install(mechanic, path, "GPS", "6.5", "14.25")
}

// Sends every request that only a draft amendment takes.
pub fn try_item_edits(mechanic: TestClient, path: Str) -> List<Reply> {
  [
    install(mechanic, path, "ELT"),
    remove(mechanic, path, "ELT"),
    mechanic.delete("{path}/installed/battery"),
    mechanic.delete("{path}/removed/battery"),
  ]
}

pub fn try_move(mechanic: TestClient, path: Str) -> Reply { mechanic.post("{path}/rebase", "") }

// ## Either kind of report

// Sends every request that only a draft takes.
pub fn try_edits(mechanic: TestClient, path: Str) -> List<Reply> {
  try_weighing_edits(mechanic, path)
    + try_item_edits(mechanic, path)
    + [mechanic.post("{path}/finish", ""), mechanic.delete(path)]
}

// Finishes a draft, and returns its revision.
pub fn finished(mechanic: TestClient, path: Str) -> Int {
  mechanic.post("{path}/finish", "").int_at("revision")
}

pub fn try_sign(inspector: TestClient, path: Str, revision: Int) -> Reply {
  inspector.post("{path}/sign", json.object().put("revision", revision).finish())
}

// `replaced` is the path of the report that the inspector names.
pub fn try_replace(inspector: TestClient, path: Str, revision: Int, replaced: Str) -> Reply {
  inspector.post("{path}/sign", "\{\"revision\": {revision}, \"replaces\": {number_of(replaced)}}")
}

pub fn try_reject(inspector: TestClient, path: Str) -> Reply { inspector.post("{path}/reject", "") }

// Finishes a draft, has it signed, and returns its path.
pub fn signed(mechanic: TestClient, inspector: TestClient, path: Str) -> Text {
  expect try_sign(inspector, path, finished(mechanic, path)).status() == 200
  path
}

pub fn current(client: TestClient, aircraft: Str) -> Reply {
  client.get("/current?aircraft={aircraft.percent_encode()}")
}

// Returns the path of each report in a list.
pub fn listed(client: TestClient, query: Str) -> List<Text> {
  page = client.get("/weighings?{query}")
  List.filled_by(page.int_at("items.size"), at => "/weighings/{page.int_at("items.{at}.id")}")
}

// ## Replies

pub fn path_of(reply: Reply) -> Text { "/weighings/{reply.int_at("id")}" }

pub fn number_of(path: Str) -> Str { path.trim_prefix("/weighings/") }

// The empty weight and the arm that a reply shows, as in "1500.0 at 42.00".
pub fn weight_and_arm(reply: Reply) -> Text {
  "{reply.json_at("figures.empty_weight_lb")} at {reply.json_at("figures.arm_in")}"
}

// A refusal's status and code, as in "409 signed".
pub fn refusal(reply: Reply) -> Text { "{reply.status()} {reply.text_at("code")}" }

// Whether it's a 409 with that code, whose error ends with the number of the report at that path.
pub fn conflicts_with(reply: Reply, code: Str, report: Str) -> Bool {
  refusal(reply) == "409 {code}" and reply.text_at("error").ends_with(" {number_of(report)}")
}
