import keys
import server/scenarios { anonymous, day, kill, start, wait }
import ./scenes { joined, open_draft, signed_in, with_server }

with scenarios
with Keys, KeyChecks = scenes.database_keys()

// ## Drafts

test "a draft is resumed from another device, days later and after a restart" {
  with_server(() => {
    tablet = joined("max")
    path = open_draft(tablet)
    saved = tablet.patch(path, `{"pitch_deg": -1.25}`)
    expect saved.json_at("pitch_deg") == "-1.25" and saved.text_at("aircraft") == "N12345"

    kill()
    wait(day * 9)
    start([])
    desk = signed_in("max")
    expect "/weighings/{desk.get("/weighings").int_at("items.0.id")}" == path
    expect desk.get(path).body == saved.body and tablet.get(path).body == saved.body
  })
}

test "nobody else can see or change a draft" {
  with_server(() => {
    (max, bo) = (joined("max"), joined("bo"))
    path = open_draft(max)
    expect bo.get("/weighings").int_at("items.size") == 0
    for (client, status) in [(bo, 404), (signed_in("admin"), 403), (anonymous(), 401)] {
      expect client.get(path).status() == status
      expect client.patch(path, `{"pitch_deg": 1}`).status() == status
      expect client.delete(path).status() == status
    }

    expect max.get(path).int_at("revision") == 1
  })
}

test "details that are out of range or too precise are refused" {
  with_server(() => {
    max = joined("max")
    path = open_draft(max)
    for body in [
      `{"aircraft": " "}`,
      `{"tolerance_lb": -0.1}`,
      `{"tolerance_lb": 0.05}`,
      `{"tolerance_lb": null}`,
      `{"pitch_deg": 45.01}`,
      `{"revision": 9}`,
    ] {
      expect max.patch(path, body).status() == 400
    }
  })
}

test "a retry doesn't open a second draft, even if a reply is lost" {
  with_server(() => {
    max = joined("max").with_header("idempotency-key", "k")
    body = `{"aircraft": "N12345", "tolerance_lb": 2}`
    _ = simulate(only: [:lost_reply], () => max.post("/weighings", body))
    expect max.post("/weighings", body).status() == 201
    expect max.get("/weighings").int_at("items.size") == 1
  })
}
