// A report is finished, reopened and signed.
import keys
import tasks
import server/scenarios { anonymous, kill, start }
import ./scenes {
  Shop, amend, complete_draft, drained_oil, finished, fuel_aboard, in_shop, joined, open_draft,
  refusal, remove, signed_in, try_edits, try_sign, weigh, weight_and_arm, with_server,
}

with scenarios
with Keys, KeyChecks = scenes.database_keys()

// ## Finishing

test "a draft without figures can't be finished" {
  with_server(() => {
    max = joined("max")
    refused = max.post("{open_draft(max)}/finish", "")
    expect refusal(refused) == "422 needs_pitch"

    path = complete_draft(max)
    _ = max.put("{path}/fluids/fuel", fuel_aboard.replace("48", "480"))
    expect refusal(max.post("{path}/finish", "")) == "422 arm_outside_reactions"
    _ = max.delete("{path}/scales/right_main")
    expect refusal(max.post("{path}/finish", "")) == "422 needs_readings"
    expect max.get(path).text_at("status") == "draft"
  })
}

test "an obstacle that both kinds of report have is explained in each one's words" {
  (pounds, inches, code, of_weighing, of_amendment) = each(
    (
      "1500.0",
      "42",
      "no_weight",
      "nothing is left of the weight on the scales once fluids are taken out",
      "nothing is left of the base's empty weight once items are removed",
    ),
    (
      "240.0",
      "480",
      "arm_outside_reactions",
      "the fluids put the balance point outside the three reactions",
      "the items put the balance point outside the three reactions",
    ),
  )

  in_shop((Shop { max, a, .. }) => {
    (weighing, amendment) = (complete_draft(max, "N100"), amend(max, a))
    _ = max.put("{weighing}/fluids/fuel", fuel_aboard.replace("48", inches).replace("240", pounds))
    _ = remove(max, amendment, "fuel", pounds, inches)
    for (path, explanation) in [(weighing, of_weighing), (amendment, of_amendment)] {
      refused = max.post("{path}/finish", "")
      expect refusal(refused) == "422 {code}" and refused.text_at("error") == explanation
    }
  })
}

test "a finished report can't be edited until it's reopened" {
  with_server(() => {
    max = joined("max")
    path = complete_draft(max)
    draft = max.put("{path}/fluids/oil", drained_oil)
    expect refusal(max.post("{path}/reopen", "")) == "409 not_finished"

    report = max.post("{path}/finish", "")
    expect report.text_at("status") == "finished"
    expect report.json_at("figures") == draft.json_at("figures")
    for reply in try_edits(max, path) { expect refusal(reply) == "409 finished" }

    expect max.get(path).body == report.body

    expect max.post("{path}/reopen", "").text_at("status") == "draft"
    expect max.delete("{path}/fluids/oil").status() == 200
    expect max.post("{path}/finish", "").json_at("figures.empty_weight_lb") == "1500.0"
  })
}

test "when a fluid races the finish, the report has it in its figures or not at all" {
  with_server(() => {
    max = joined("max")
    path = complete_draft(max)
    statuses = simulate(only: [], () => tasks.map_index(2, i => {
      if i == 0 { return max.put("{path}/fluids/oil", drained_oil).status() }
      max.post("{path}/finish", "").status()
    }))

    report = max.get(path)
    expect statuses[1] == 200 and report.text_at("status") == "finished"
    outcome = (statuses[0], report.contains("oil"), report.json_at("figures.empty_weight_lb"))
    expect outcome is (200, true, "1515.0") | (409, false, "1500.0")
  })
}

// ## Signing

test "inspectors see finished reports, and not drafts" {
  with_server(() => {
    (max, ida) = (joined("max"), joined("ida", "inspector"))
    (draft, report) = (complete_draft(max, "N1"), complete_draft(max, "N2"))
    revision = finished(max, report)
    expect ida.get(report).body == max.get(report).body
    expect ida.get(draft).status() == 404
    expect try_sign(ida, draft, max.get(draft).int_at("revision")).status() == 404
    expect ida.get("/weighings").int_at("items.size") == 1
    expect ida.get("/weighings?status=draft").int_at("items.size") == 0
    expect ida.get("/weighings?status=finished").text_at("items.0.aircraft") == "N2"
    expect max.get("/weighings?status=draft").text_at("items.0.aircraft") == "N1"

    _ = try_sign(ida, report, revision)
    expect ida.get("/weighings?status=finished").int_at("items.size") == 0
  })
}

test "another mechanic reads a report once it's signed, and can neither change it nor list it as theirs" {
  with_server(() => {
    (max, ann) = (joined("max"), joined("ann"))
    path = complete_draft(max)
    _ = max.put("{path}/fluids/oil", drained_oil)
    revision = finished(max, path)
    expect ann.get(path).status() == 404 and ann.get("{path}/report").status() == 404

    signing = try_sign(joined("ida", "inspector"), path, revision)
    expect ann.get(path).body == signing.body and ann.get("{path}/report").status() == 200
    for reply in try_edits(ann, path) + [ann.post("{path}/reopen", "")] {
      expect reply.status() == 404
    }

    expect ann.get("/weighings").int_at("items.size") == 0
    expect signed_in("admin").get(path).status() == 403 and anonymous().get(path).status() == 401
  })
}

test "only an inspector signs, and an inspector only signs" {
  with_server(() => {
    (max, ida) = (joined("max"), joined("ida", "inspector"))
    path = complete_draft(max)
    revision = finished(max, path)
    for client in [max, signed_in("admin")] {
      expect try_sign(client, path, revision).status() == 403
    }

    for reply in try_edits(ida, path) { expect reply.status() == 403 }
    expect ida.post("{path}/reopen", "").status() == 403
    expect ida.post("/weighings", `{"aircraft": "N1", "tolerance_lb": 2}`).status() == 403

    signing = try_sign(ida, path, revision)
    expect signing.text_at("status") == "signed" and signing.text_at("signature.inspector") == "ida"
  })
}

test "a report can be signed with 0 lb on a scale" {
  with_server(() => {
    max = joined("max")
    path = complete_draft(max)
    expect weigh(max, path, "nose", "-10", ["10"]).status() == 200
    signing = try_sign(joined("ida", "inspector"), path, finished(max, path))
    expect signing.text_at("status") == "signed" and weight_and_arm(signing) == "1200.0 at 55.00"
  })
}

test "a report that changed after the inspector looked isn't signed" {
  with_server(() => {
    (max, ida) = (joined("max"), joined("ida", "inspector"))
    path = complete_draft(max)
    seen = finished(max, path)
    _ = max.post("{path}/reopen", "")
    _ = max.put("{path}/fluids/oil", drained_oil)
    _ = finished(max, path)
    expect refusal(try_sign(ida, path, seen)) == "409 stale_revision"
    expect try_sign(ida, path, ida.get(path).int_at("revision")).status() == 200
  })
}

test "a signed report never changes" {
  with_server(() => {
    (max, ida, ivo) = (joined("max"), joined("ida", "inspector"), joined("ivo", "inspector"))
    path = complete_draft(max)
    _ = max.put("{path}/fluids/oil", drained_oil)
    revision = finished(max, path)
    signing = try_sign(ida, path, revision)

    for reply in try_edits(max, path)
        + [max.post("{path}/reopen", ""), try_sign(ivo, path, revision)] {
      expect refusal(reply) == "409 signed"
    }

    _ = signed_in("admin").post("/accounts/{signing.text_at("signature.inspector_id")}/disable", "")
    kill()
    start([])
    expect max.get(path).body == signing.body
  })
}

test "when two inspectors sign as the mechanic reopens, only one of the three succeeds" {
  with_server(() => {
    (max, inspectors) = (joined("max"), [joined("ida", "inspector"), joined("ivo", "inspector")])
    path = complete_draft(max)
    revision = finished(max, path)
    replies = simulate(only: [], () => tasks.map_index(3, i => {
      if i < 2 { try_sign(inspectors[i], path, revision) } else { max.post("{path}/reopen", "") }
    }))

    winners = replies.filter(reply => reply.status() == 200)
    expect winners.size == 1 and winners[0].body == max.get(path).body
  })
}
