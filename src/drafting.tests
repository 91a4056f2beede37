// A mechanic opens a draft weighing, and enters its readings and fluids.
import json
import keys
import tasks
import server/scenarios { anonymous, day, kill, start, wait }
import ./report { Scale }
import ./scenes {
  complete_draft, drained_oil, finished, fuel_aboard, joined, listed, open_draft, refusal,
  set_drained, signed_in, weigh, weight_and_arm, with_server,
}

with scenarios
with Keys, KeyChecks = scenes.database_keys()

// ## Drafts

test "a draft is resumed from another device, days later and after a restart" {
  with_server(() => {
    tablet = joined("max")
    path = open_draft(tablet)
    expect weigh(tablet, path, "nose", "-10", ["310.5", "309.5"]).status() == 200
    saved = tablet.patch(path, `{"pitch_deg": -1.25}`)
    expect saved.json_at("pitch_deg") == "-1.25" and saved.text_at("aircraft") == "N12345"

    kill()
    wait(day * 9)
    start([])
    desk = signed_in("max")
    expect listed(desk, "") == [path]
    expect desk.get(path).body == saved.body and tablet.get(path).body == saved.body
  })
}

test "nobody else can see or change a draft" {
  with_server(() => {
    (max, bo) = (joined("max"), joined("bo"))
    path = open_draft(max)
    expect bo.get("/weighings").int_at("items.size") == 0
    for (client, status) in [(bo, 404), (signed_in("admin"), 403), (anonymous(), 401)] {
      expect client.get(path).status() == status
      expect client.patch(path, `{"pitch_deg": 1}`).status() == status
      expect weigh(client, path, "nose", "-10", ["310"]).status() == status
      expect client.put("{path}/fluids/oil", drained_oil).status() == status
      expect client.delete(path).status() == status
    }

    expect max.get(path).int_at("revision") == 1
  })
}

test "a patch changes only the details that it gives, and a null clears the pitch" {
  with_server(() => {
    max = joined("max")
    path = complete_draft(max, "N100")
    before = max.get(path)
    replies = [`{"pitch_deg": null}`, `{"tolerance_lb": 3}`, `{"pitch_deg": 0}`].map(
      patch => max.patch(path, patch)
    )

    for at, reply in replies {
      expect reply.status() == 200
        and reply.int_at("revision") == before.int_at("revision") + at + 1
      for field in ["aircraft", "scales"] { expect reply.json_at(field) == before.json_at(field) }
    }

    expect replies.map(reply => reply.json_at("tolerance_lb")) == ["2.0", "3.0", "3.0"]
    for reply in replies[..2] {
      expect reply.text_at("obstacle") == "needs_pitch"
      expect not reply.contains("pitch_deg") and not reply.contains("figures")
    }

    expect weight_and_arm(replies[2]) == "1500.0 at 42.00"
  })
}

test "details that are out of range or too precise are refused" {
  with_server(() => {
    max = joined("max")
    path = open_draft(max)
    for body in [
      `{"aircraft": " "}`,
      `{"tolerance_lb": -0.1}`,
      `{"tolerance_lb": 0.05}`,
      `{"tolerance_lb": null}`,
      `{"pitch_deg": 45.01}`,
      `{"revision": 9}`,
    ] {
      expect max.patch(path, body).status() == 400
    }
  })
}

// A right-to-left override makes the first print as N12345. The second prints as nothing, and the
// third has a backspace.
test "a name that wouldn't print as it's written is refused" {
  with_server(() => {
    max = joined("max")
    path = open_draft(max)
    for name in ["N\u{202e}54321", "\u{ad}", "N1\u{8}2"] {
      details = json.object().put("aircraft", name).put("tolerance_lb", 2).finish()
      for reply in [max.post("/weighings", details), max.patch(path, details)] {
        expect refusal(reply) == "422 unprintable_name"
      }
    }

    // With the override, the "(15.0 lb" that's printed after this name would read as 0.51.
    for name in ["oil\u{202e}", "\u{ad}"] {
      reply = max.put("{path}/fluids/{name.percent_encode()}", drained_oil)
      expect refusal(reply) == "422 unprintable_name"
    }

    expect max.get(path).int_at("revision") == 1 and max.get("/weighings").int_at("items.size") == 1
  })
}

test "a retry doesn't open a second draft, even if a reply is lost" {
  with_server(() => {
    max = joined("max").with_header("idempotency-key", "k")
    body = `{"aircraft": "N12345", "tolerance_lb": 2}`
    _ = simulate(only: [:lost_reply], () => max.post("/weighings", body))
    expect max.post("/weighings", body).status() == 201
    expect max.get("/weighings").int_at("items.size") == 1
  })
}

// ## Readings

test "a rejected set of readings leaves the draft as it was" {
  with_server(() => {
    max = joined("max")
    path = open_draft(max)
    accepted = weigh(max, path, "nose", "-10", ["309", "311"])
    expect accepted.json_at("scales.nose.readings.1.gross_lb") == "311.0"

    apart = weigh(max, path, "nose", "-10", ["310", "309", "311.1"])
    expect refusal(apart) == "422 readings_disagree"
    expect apart.contains("differ by 2.1 lb, and the tolerance is 2.0 lb")
    expect refusal(weigh(max, path, "nose", "-10", ["9.9"])) == "422 negative_net"
    expect weigh(max, path, "nose", "-10", []).status() == 400
    expect weigh(max, path, "nose", "-10", ["310.05"]).status() == 400
    expect weigh(max, path, "tail", "-10", ["310"]).status() == 404
    expect max.get(path).body == accepted.body
  })
}

test "an entry that's just past a limit is refused" {
  with_server(() => {
    max = joined("max")
    path = open_draft(max)
    scale = `{"arm_in": 1, "cg_height_in": 2, "readings": [{"gross_lb": 4, "tare_lb": 3}]}`
    for (good, bad) in [
      ("1", "10000.01"),
      ("1", "-10000.01"),
      ("1", "1.001"),
      ("2", "1000.01"),
      ("2", "-0.01"),
      ("3", "-0.1"),
      ("4", "1000000.1"),
    ] {
      expect max.put("{path}/scales/nose", scale.replace(good, bad)).status() == 400
    }

    expect weigh(max, path, "nose", "-10", List.filled(101, "310")).status() == 400
    expect max.put("{path}/fluids/oil", drained_oil.replace("15", "-0.1")).status() == 400
    expect max.put("{path}/fluids/{"x".repeat(101)}", drained_oil).status() == 404
    expect max.put("{path}/fluids/a%2Fb", drained_oil).status() == 400
    expect max.get(path).int_at("revision") == 1

    expect max.put("{path}/scales/nose", scale).status() == 200
  })
}

test "the tolerance can't be tightened past readings that are there" {
  with_server(() => {
    max = joined("max")
    path = open_draft(max)
    _ = weigh(max, path, "left_main", "55", ["600", "601"])
    expect max.patch(path, `{"tolerance_lb": 1}`).status() == 200
    expect refusal(max.patch(path, `{"tolerance_lb": 0.9}`)) == "422 readings_disagree"

    expect max.delete("{path}/scales/left_main").json_at("scales") == "\{}"
    expect max.patch(path, `{"tolerance_lb": 0.9}`).status() == 200
  })
}

test "a draft is discarded with its readings and fluids" {
  with_server(() => {
    max = joined("max")
    path = open_draft(max)
    _ = max.put("{path}/fluids/oil", drained_oil)
    _ = weigh(max, path, "nose", "-10", ["310"])
    expect max.delete(path).status() == 204
    expect max.get(path).status() == 404 and weigh(max, path, "nose", "0", ["310"]).status() == 404
  })
}

test "three devices enter a scale each at once, and none is lost" {
  with_server(() => {
    devices = [joined("max"), signed_in("max"), signed_in("max")]
    path = open_draft(devices[0])
    statuses =
      tasks.map_index(3, i => weigh(devices[i], path, Scale.all[i].name, "{i}", ["310"]).status())
    expect statuses == [200, 200, 200]

    draft = devices[0].get(path)
    expect draft.int_at("revision") == 4
    for i, scale in Scale.all {
      expect draft.json_at("scales.{scale.name}.arm_in") == "{i}.00"
    }
  })
}

test "when wide readings race a tighter tolerance, only one is saved" {
  with_server(() => {
    max = joined("max")
    path = open_draft(max)
    statuses = simulate(only: [], () => tasks.map_index(2, i => {
      if i == 0 { return max.patch(path, `{"tolerance_lb": 1}`).status() }
      weigh(max, path, "nose", "-10", ["309", "311"]).status()
    }))

    expect statuses.sorted() == [200, 422]
  })
}

// ## Fluids and figures

test "a draft's figures follow its readings, fluids and pitch" {
  with_server(() => {
    max = joined("max")
    path = complete_draft(max)
    level = max.get(path)
    expect level.json_at("figures.left_main.weight_lb") == "590.0"
    expect level.json_at("figures.right_main.weight_lb") == "610.0"
    expect level.json_at("figures.empty_weight_lb") == "1500.0"
    expect level.json_at("figures.arm_in") == "42.00"

    // The reactions' moment is 1,500 × 40.60, the oil's is −210 and the fuel's is 11,520.
    _ = max.patch(path, `{"pitch_deg": 2}`)
    _ = max.put("{path}/fluids/usable%20fuel", fuel_aboard)
    tilted = max.put("{path}/fluids/oil", drained_oil)
    expect tilted.json_at("figures.empty_weight_lb") == "1275.0"
    expect tilted.json_at("figures.moment_lb_in") == "49170.000"
    expect tilted.json_at("figures.arm_in") == "38.56"
    expect max.get(path).body == tilted.body

    expect max.delete("{path}/fluids/usable%20fuel").json_at("figures.empty_weight_lb") == "1515.0"
    expect max.delete("{path}/fluids/usable%20fuel").status() == 404
  })
}

test "a fluid that's entered twice counts once" {
  with_server(() => {
    max = joined("max")
    path = complete_draft(max)
    for _ in 0..2 {
      expect max.put("{path}/fluids/oil", drained_oil).json_at("figures.empty_weight_lb")
        == "1515.0"
    }
  })
}

test "a fluid's later entry wins, and leaves the other fluids alone" {
  with_server(() => {
    max = joined("max")
    path = complete_draft(max)
    _ = max.put("{path}/fluids/oil", drained_oil)
    _ = max.put("{path}/fluids/coolant", drained_oil)
    later = max.put("{path}/fluids/oil", drained_oil.replace("15", "7"))
    expect later.json_at("figures.fluids_weight_lb") == "22.0"
    expect later.json_at("figures.fluids_moment_lb_in") == "-308.000"
  })
}

test "a fluid is corrected by its saved name, and isn't counted again under an alike one" {
  with_server(() => {
    max = joined("max")
    path = complete_draft(max)
    before = set_drained(max, path, "oil", "15.0")
    expect weight_and_arm(before) == "1515.0 at 41.45"

    refused = set_drained(max, path, "Oil", "13.5")
    expect refusal(refused) == "422 similar_fluid"
    expect refused.text_at("error")
      == `the draft already has a fluid named "oil", so set or remove it by that name`
    expect max.get(path).body == before.body

    corrected = set_drained(max, path, "oil", "13.5")
    expect corrected.status() == 200 and weight_and_arm(corrected) == "1513.5 at 41.50"
  })
}

test "fluids are alike whatever their case, spacing, invisible characters or form of accent" {
  with_server(() => {
    max = joined("max")
    path = complete_draft(max)
    for name in ["engine oil", "Öl"] { expect set_drained(max, path, name).status() == 200 }
    for (name, saved) in [
      ("engine oil ", "engine oil"),
      (" ENGINE OIL", "engine oil"),
      ("engine  oil", "engine oil"),
      ("engine\u{a0}oil", "engine oil"),
      ("engine o\u{200b}il", "engine oil"),
      ("öl", "Öl"),
      ("O\u{308}l", "Öl"),
    ] {
      reply = set_drained(max, path, name)
      expect refusal(reply) == "422 similar_fluid"
      expect reply.text_at("error").contains("\"{saved}\"")
    }

    for name in ["engineoil", "engine oil 2", "Ol"] {
      expect set_drained(max, path, name).status() == 200
    }
  })
}

test "a fluid's name is saved as it was typed, and is given like that when an alike one is refused" {
  with_server(() => {
    max = joined("max")
    path = open_draft(max)
    for name in [" O\u{308}l\u{200b}\u{a0} ", `"{name}" {typed_name} \ <b>`, "A" + "🛢".repeat(99)] {
      saved = set_drained(max, path, name)
      expect json.parse(saved.body).at("fluids").at(name).at("state").text() == "drained"
      expect set_drained(max, path, name.replace("O", "o").replace("A", "a").replace("b", "B"))
        .text_at("error")
        .contains("\"{name}\"")
    }
  })
}

test "an alike name doesn't remove a fluid, and is free once it's gone or in another draft" {
  with_server(() => {
    max = joined("max")
    (path, other) = (complete_draft(max), complete_draft(max))
    for draft in [path, other] { expect set_drained(max, draft, "oil").status() == 200 }
    expect max.delete("{path}/fluids/Oil").status() == 404
    expect max.delete("{path}/fluids/oil").status() == 200

    renamed = set_drained(max, path, "Oil")
    expect renamed.status() == 200 and renamed.json_at("fluids.Oil.weight_lb") == "15.0"
    expect max.get(other).json_at("fluids.oil.weight_lb") == "15.0"
  })
}

test "the other refusals of a fluid come before that it's alike to another" {
  with_server(() => {
    max = joined("max")
    path = complete_draft(max)
    _ = set_drained(max, path, "oil")
    expect set_drained(max, path, "Oil", "-1").status() == 400
    expect refusal(set_drained(max, path, "oil\u{200e}")) == "422 unprintable_name"

    _ = finished(max, path)
    late = set_drained(max, path, "Oil")
    expect refusal(late) == "409 finished"

    _ = max.post("{path}/reopen", "")
    for n in 1..100 { expect set_drained(max, path, "fluid {n}").status() == 200 }
    extra = set_drained(max, path, "Oil")
    expect refusal(extra) == "422 too_many_fluids"
    expect extra.text_at("error") == "a weighing can have 100 fluids"
  })
}

test "when three devices enter alike fluids at once, only one is saved" {
  with_server(() => {
    max = joined("max")
    (path, spellings) = (complete_draft(max), ["oil", "Oil", "oil "])
    statuses = simulate(
      only: [],
      () => tasks.map_index(3, i => set_drained(max, path, spellings[i]).status()),
    )

    expect statuses.sorted() == [200, 422, 422]
    expect weight_and_arm(max.get(path)) == "1515.0 at 41.45"
  })
}

test "a draft without figures says what's in the way" {
  with_server(() => {
    max = joined("max")
    empty = open_draft(max)
    expect max.get(empty).text_at("obstacle") == "needs_pitch"
    expect max.patch(empty, `{"pitch_deg": 0}`).text_at("obstacle") == "needs_readings"

    fuel = "{complete_draft(max)}/fluids/fuel"
    expect max.put(fuel, fuel_aboard.replace("240", "1500")).text_at("obstacle") == "no_weight"
    far_aft = max.put(fuel, fuel_aboard.replace("48", "480"))
    expect far_aft.text_at("obstacle") == "arm_outside_reactions"
      and not far_aft.contains("figures")
  })
}
