// Helpers for tests that run the real server beside an empty database, on a simulated network and
// clock.
import json
import keys { FakeKeys }
import sql
import server/db { Schema }
import server/scenarios { Reply, TestClient, anonymous, as_user }
import server/test_db
import ./database
import ./main

// The test database accepts any client, so its password is empty.
pub fn database_keys() -> FakeKeys { FakeKeys.with_keys([("DATABASE_URL", "".bytes)]) }

const settings: [Str] = ["ADMIN_NAME=admin", "ADMIN_PASSWORD=the password of admin"]

pub fn with_server(scene: fn()) {
  test_db.run(main.main, database.Migrations.steps, settings: settings, scene)
}

const steps_in_first_release = 20
pub const steps_with_first_amendments = 27

// Starts on a database that an earlier release left, so any later migration runs on its rows.
pub fn with_earlier_rows(rows: [Sql], steps: Int = steps_in_first_release, scene: fn()) {
  test_db.run(
    main.main,
    database.Migrations.steps[..steps],
    settings: settings,
    inserts: rows,
    scene,
  )
}

pub fn try_login(name: Str, password: Str) -> Reply {
  anonymous().post("/login", json.object().put("name", name).put("password", password).finish())
}

// Each call begins a new session, as another device would.
pub fn signed_in(name: Str) -> TestClient {
  as_user(name).with_login(try_login(name, "the password of {name}"))
}

pub fn try_invite(by: TestClient, name: Str, role: Str) -> Reply {
  by.post("/accounts", json.object().put("name", name).put("role", role).finish())
}

pub fn try_join(code: Str, password: Str) -> Reply {
  anonymous().post("/join", json.object().put("code", code).put("password", password).finish())
}

// Makes an account, and signs in to it.
pub fn joined(name: Str, role: Str = "mechanic") -> TestClient {
  code = try_invite(signed_in("admin"), name, role).text_at("code")
  expect try_join(code, "the password of {name}").status() == 200
  signed_in(name)
}

// Opens a draft with a tolerance of 2 lb, and returns its path.
pub fn open_draft(mechanic: TestClient, aircraft: Str = "N12345") -> Text {
  reply = mechanic.post(
    "/weighings",
    json.object().put("aircraft", aircraft).put("tolerance_lb", 2).finish(),
  )
  expect reply.status() == 201
  "/weighings/{reply.int_at("id")}"
}

// Enters one scale's gross readings, each with a tare of 10 lb.
pub fn weigh(mechanic: TestClient, path: Str, scale: Str, arm: Str, grosses: [Str]) -> Reply {
  readings = grosses.map(gross => "\{\"gross_lb\": {gross}, \"tare_lb\": 10}").join(", ")
  mechanic.put(
    "{path}/scales/{scale}",
    "\{\"arm_in\": {arm}, \"cg_height_in\": 40, \"readings\": [{readings}]}",
  )
}

pub const drained_oil: Str =
  `{"state": "drained", "counts_in_empty_weight": true, "weight_lb": 15, "arm_in": -14}`

// Sets a fluid that's drained, counts, and is at −14 in.
pub fn set_drained(mechanic: TestClient, path: Str, name: Str, pounds: Str = "15") -> Reply {
  mechanic.put("{path}/fluids/{name.percent_encode()}", drained_oil.replace("15", pounds))
}

// The empty weight and the arm that a reply shows, as in "1500.0 at 42.00".
pub fn weight_and_arm(reply: Reply) -> Text {
  "{reply.json_at("figures.empty_weight_lb")} at {reply.json_at("figures.arm_in")}"
}

pub const fuel_aboard: Str =
  `{"state": "aboard", "counts_in_empty_weight": false, "weight_lb": 240, "arm_in": 48}`

// Opens a draft of a level aircraft that comes to 1,500 lb at 42 in, and returns its path.
pub fn complete_draft(mechanic: TestClient, aircraft: Str = "N12345") -> Text {
  path = open_draft(mechanic, aircraft)
  expect mechanic.patch(path, `{"pitch_deg": 0}`).status() == 200
  expect weigh(mechanic, path, "nose", "-10", ["310.0", "310.1"]).status() == 200
  expect weigh(mechanic, path, "left_main", "55", ["599.5", "600.5"]).status() == 200
  expect weigh(mechanic, path, "right_main", "55", ["620"]).status() == 200
  path
}

pub fn try_sign(inspector: TestClient, path: Str, revision: Int) -> Reply {
  inspector.post("{path}/sign", json.object().put("revision", revision).finish())
}

// `replaced` is the path of the report that the inspector names.
pub fn try_replace(inspector: TestClient, path: Str, revision: Int, replaced: Str) -> Reply {
  inspector.post("{path}/sign", "\{\"revision\": {revision}, \"replaces\": {number_of(replaced)}}")
}

pub fn try_reject(inspector: TestClient, path: Str) -> Reply { inspector.post("{path}/reject", "") }

// Finishes a draft, and returns its revision.
pub fn finished(mechanic: TestClient, path: Str) -> Int {
  mechanic.post("{path}/finish", "").int_at("revision")
}

// Finishes a draft, has it signed, and returns its path.
pub fn signed(mechanic: TestClient, inspector: TestClient, path: Str) -> Text {
  expect try_sign(inspector, path, finished(mechanic, path)).status() == 200
  path
}

pub fn path_of(reply: Reply) -> Text { "/weighings/{reply.int_at("id")}" }

pub fn number_of(path: Str) -> Str { path.trim_prefix("/weighings/") }

// Opens a draft amendment, and returns its path.
pub fn amend(mechanic: TestClient, base: Str) -> Text {
  reply = mechanic.post("{base}/amend", "")
  expect reply.status() == 201
  path_of(reply)
}

pub fn try_move(mechanic: TestClient, path: Str) -> Reply { mechanic.post("{path}/rebase", "") }

fn set_item(mechanic: TestClient, list: Str, name: Str, pounds: Str, inches: Str) -> Reply {
  mechanic.put("{list}/{name.percent_encode()}", "\{\"weight_lb\": {pounds}, \"arm_in\": {inches}}")
}

pub fn install(
  mechanic: TestClient,
  path: Str,
  name: Str,
  pounds: Str = "3",
  inches: Str = "130",
) -> Reply {
  set_item(mechanic, "{path}/installed", name, pounds, inches)
}

pub fn remove(
  mechanic: TestClient,
  path: Str,
  name: Str,
  pounds: Str = "3",
  inches: Str = "130",
) -> Reply {
  set_item(mechanic, "{path}/removed", name, pounds, inches)
}

// A refusal's status and code, as in "409 signed".
pub fn refusal(reply: Reply) -> Text { "{reply.status()} {reply.text_at("code")}" }

// Whether a weighing's signing is refused, with the number of the report at that path.
pub fn meets_newer(reply: Reply, report: Str) -> Bool {
  refusal(reply) == "409 newer_report" and reply.text_at("error").ends_with(" {number_of(report)}")
}

pub fn current(client: TestClient, aircraft: Str) -> Reply {
  client.get("/current?aircraft={aircraft.percent_encode()}")
}

// Returns the path of each report in a list.
pub fn listed(client: TestClient, query: Str) -> List<Text> {
  page = client.get("/weighings?{query}")
  List.filled_by(page.int_at("items.size"), at => "/weighings/{page.int_at("items.{at}.id")}")
}
