// A mechanic amends an aircraft's current report, and an inspector signs the amendment.
import keys
import sql
import tasks
import server/scenarios
import ./scenes {
  Shop, amend, amend_with, complete_draft, conflicts_with, current, earlier_weighing, finished,
  in_shop, install, joined, listed, number_of, open_draft, path_of, refit, refusal, remove, signed,
  signed_in, try_edits, try_item_edits, try_sign, try_weighing_edits, weigh, weight_and_arm,
  with_earlier_rows,
}

with scenarios
with Keys, KeyChecks = scenes.database_keys()

// ## Opening

test "an amendment is its mechanic's own draft, with its base's aircraft and number" {
  in_shop((Shop { max, ann, ida, a }) => {
    opened = ann.post("{a}/amend", "")
    expect opened.status() == 201
    expect opened.body == """
      \{"id":2,"status":"draft","revision":1,"aircraft":"N100","mechanic":"ann","opened_at":{opened.json_at("opened_at")},"amends":1,"installed":\{},"removed":\{},"obstacle":"needs_items"}
      """

    hers = path_of(opened)
    expect signed_in("ann").get(hers).body == opened.body
    expect ann.get("/weighings").int_at("items.0.amends") == 1
    expect not max.get("/weighings").contains("amends")
    for other in [max, ida] { expect other.get(hers).status() == 404 }
    expect max.post("{hers}/amend", "").status() == 404 and max.delete(hers).status() == 404

    expect ann.delete(hers).status() == 204 and ann.get(hers).status() == 404
  })
}

test "only a mechanic amends, and only a signed report" {
  in_shop((Shop { max, ann, ida, a }) => {
    for client in [ida, signed_in("admin")] { expect client.post("{a}/amend", "").status() == 403 }
    (draft, report) = (open_draft(ann, "N100"), complete_draft(ann, "N100"))
    _ = finished(ann, report)
    for path in [draft, report, amend(ann, a)] {
      expect refusal(ann.post("{path}/amend", "")) == "409 not_signed"
      expect max.post("{path}/amend", "").status() == 404
    }

    expect max.post("/weighings/99/amend", "").status() == 404
  })
}

test "a report can't be amended once another is current" {
  in_shop((Shop { max, ann, ida, a }) => {
    newer = signed(max, ida, complete_draft(max, "n100"))
    expect conflicts_with(ann.post("{a}/amend", ""), "superseded", newer)
    expect listed(ann, "").is_empty()
    expect ann.get(amend(ann, newer)).text_at("aircraft") == "n100"
  })
}

test "a retry doesn't open a second amendment" {
  in_shop((Shop { ann, a, .. }) => {
    retrying = ann.with_header("idempotency-key", "k")
    expect amend(retrying, a) == amend(retrying, a) and listed(ann, "").size == 1
  })
}

test "an amendment has no details, scales or fluids" {
  in_shop((Shop { ann, a, .. }) => {
    hers = amend(ann, a)
    for reply in try_weighing_edits(ann, hers) { expect refusal(reply) == "409 wrong_kind" }
    expect ann.get(hers).int_at("revision") == 1
  })
}

test "an aircraft's list has the caller's own draft amendment, and nobody else's" {
  in_shop((Shop { max, ann, ida, a }) => {
    (his, hers) = (complete_draft(max, "N100"), amend(ann, a))
    _ = finished(max, his)
    expect listed(ann, "aircraft=n100") == [hers, a] and listed(ann, "") == [hers]
    for client in [max, ida] { expect listed(client, "aircraft=n100") == [his, a] }
    expect ann.get("{a}/report").status() == 200 and ann.get(his).status() == 404
  })
}

// Makes 7002 a copy of 7001, and signs it first. Their aircraft are alike.
const two_alike_signings: Sql = """
  insert into weighing
    (id, mechanic_id, mechanic, opened_at, revision, aircraft, tolerance_lb, pitch_deg, status, figures)
  select 7002, mechanic_id, mechanic, opened_at, revision, 'n4821k', tolerance_lb, pitch_deg, status, figures
  from weighing;
  update weighing set status = 'signed', signature = jsonb_build_object(
    'inspector_id', 'm-ida', 'inspector', 'ida',
    'signed_at', case id when 7001 then '2027-01-04T00:15:17.432286Z' else '2027-01-03T00:00:00Z' end)
  """

test "of two earlier reports, the one that was signed later is amended, whatever its name" {
  renaming: Sql = "update weighing set aircraft = 'N4821K' || chr(8206)"
  with_earlier_rows([earlier_weighing, renaming, two_alike_signings], () => {
    ann = joined("ann")
    for name in ["N4821K", "n4821k"] { expect current(ann, name).int_at("id") == 7001 }
    expect ann.get(amend(ann, "/weighings/7001")).text_at("aircraft") == "N4821K\u{200e}"
    expect conflicts_with(ann.post("/weighings/7002/amend", ""), "superseded", "/weighings/7001")
  })
}

// ## Items and figures

test "an amendment's figures follow its items, and one name may be in both lists" {
  in_shop((Shop { ann, a, .. }) => {
    hers = amend(ann, a)
    draft = refit(ann, hers)
    expect draft.json_at("figures")
      == `{"empty_weight_lb":1502.5,"moment_lb_in":63112.625,"arm_in":42.01}`
    expect draft.json_at("installed")
      == `{"battery":{"weight_lb":23.0,"arm_in":-5.00},"GPS":{"weight_lb":6.5,"arm_in":14.25}}`
    expect draft.json_at("removed") == `{"battery":{"weight_lb":27.0,"arm_in":-5.00}}`
    expect not draft.contains("obstacle") and signed_in("ann").get(hers).body == draft.body

    expect weight_and_arm(ann.delete("{hers}/removed/battery")) == "1529.5 at 41.18"
    expect ann.delete("{hers}/removed/battery").status() == 404
    expect weight_and_arm(ann.delete("{hers}/installed/battery")) == "1506.5 at 41.88"
    expect ann.delete("{hers}/installed/GPS").text_at("obstacle") == "needs_items"
  })
}

test "an amendment without figures says what's in the way, and can't be finished" {
  in_shop((Shop { ann, a, .. }) => {
    hers = amend(ann, a)
    expect refusal(ann.post("{hers}/finish", "")) == "422 needs_items"
    for (pounds, inches, figures) in [
      ("100.0", "42.08", "1600.0 at 42.00"),
      ("100.0", "42.24", "1600.0 at 42.02"),
      ("500.0", "94.00", "2000.0 at 55.00"),
      ("998500.0", "42", "1000000.0 at 42.00"),
    ] {
      expect weight_and_arm(install(ann, hers, "ballast", pounds, inches)) == figures
    }

    for (pounds, inches, obstacle) in [
      ("500.0", "94.04", "arm_outside_reactions"),
      ("998500.1", "42", "too_heavy"),
    ] {
      draft = install(ann, hers, "ballast", pounds, inches)
      expect draft.text_at("obstacle") == obstacle and not draft.contains("figures")
      expect refusal(ann.post("{hers}/finish", "")) == "422 {obstacle}"
    }

    _ = install(ann, hers, "ballast", "100.0", "42")
    expect remove(ann, hers, "airframe", "1500.0", "42").text_at("obstacle") == "no_weight"
    expect refusal(ann.post("{hers}/finish", "")) == "422 no_weight"
  })
}

test "an item isn't counted again under an alike name in the same list" {
  in_shop((Shop { ann, a, .. }) => {
    hers = amend(ann, a)
    before = install(ann, hers, "GPS")
    refused = install(ann, hers, "gps ")
    expect refusal(refused) == "422 similar_item" and refused.text_at("error").contains(`"GPS"`)
    expect ann.delete("{hers}/installed/gps").status() == 404 and ann.get(hers).body == before.body

    expect remove(ann, hers, "gps ").status() == 200
    expect remove(ann, hers, "GPS").text_at("error").contains(`"gps "`)
  })
}

test "a refusal of an alike item, or of one too many, is in an item's words" {
  in_shop((Shop { ann, a, .. }) => {
    hers = amend_with(ann, a, "oil")
    alike = install(ann, hers, "Oil")
    expect refusal(alike) == "422 similar_item"
    expect alike.text_at("error")
      == `that list already has an item named "oil", so set or clear it by that name`

    for n in 1..100 { expect install(ann, hers, "item {n}").status() == 200 }
    extra = install(ann, hers, "Oil")
    expect refusal(extra) == "422 too_many_items"
    expect extra.text_at("error") == "a list can have 100 items"
  })
}

test "an item's name can't have a slash" {
  in_shop((Shop { ann, a, .. }) => {
    expect refusal(ann.put("{amend(ann, a)}/installed/NAV%2FCOM", `{"weight_lb": 3, "arm_in": 9}`))
      == "400 odd_path"
  })
}

test "each list has the fluids' limits, and its other refusals come before that a name is alike" {
  (list, other) = each(("installed", "removed"), ("removed", "installed"))
  in_shop((Shop { ann, a, .. }) => {
    (hers, item) = (amend(ann, a), `{"weight_lb": 1, "arm_in": 2}`)
    for (good, bad) in [("1", "-0.1"), ("1", "1000000.1"), ("1", "0.05"), ("2", "-10000.01")] {
      expect ann.put("{hers}/{list}/x", item.replace(good, bad)).status() == 400
    }

    expect ann.put("{hers}/{list}/{"x".repeat(101)}", item).status() == 404
    expect ann.put("{hers}/{list}/a%2Fb", item).status() == 400
    for n in 0..100 {
      expect ann.put("{hers}/{list}/item{n}", item).status() == 200
    }

    expect refusal(ann.put("{hers}/{list}/item0%E2%80%AE", item)) == "422 unprintable_name"
    expect refusal(ann.put("{hers}/{list}/ITEM0", item)) == "422 too_many_items"
    for path in ["{list}/item0", "{other}/item100"] {
      expect ann.put("{hers}/{path}", item).status() == 200
    }

    expect ann.delete(hers).status() == 204
  })
}

test "a weighing has no items, and only its own mechanic changes an amendment's" {
  in_shop((Shop { max, ann, ida, a }) => {
    for reply in try_item_edits(ann, open_draft(ann)) { expect refusal(reply) == "409 wrong_kind" }
    for reply in try_item_edits(max, a) { expect refusal(reply) == "409 signed" }

    hers = amend(ann, a)
    draft = refit(ann, hers)
    for reply in try_item_edits(max, hers) { expect reply.status() == 404 }
    for reply in try_item_edits(ida, hers) { expect reply.status() == 403 }
    expect ann.get(hers).body == draft.body
  })
}

test "when three devices enter alike items at once, only one is saved" {
  in_shop((Shop { ann, a, .. }) => {
    (hers, spellings) = (amend(ann, a), ["ELT", "elt", "ELT "])
    statuses =
      simulate(only: [], () => tasks.map_index(3, i => install(ann, hers, spellings[i]).status()))
    expect statuses.sorted() == [200, 422, 422]
    expect weight_and_arm(ann.get(hers)) == "1503.0 at 42.18"
  })
}

// ## Finishing and signing

test "an amendment is current once it's signed, and is amended in turn from its exact moment" {
  in_shop((Shop { max, ann, ida, a }) => {
    (shown, printed) = (max.get(a).body, max.get("{a}/report").body)
    hers = amend(ann, path_of(current(ann, "n100")))
    draft = refit(ann, hers)
    revision = finished(ann, hers)
    expect current(ann, "N100").body == shown and max.get(hers).status() == 404
    expect ida.get("/weighings?status=finished").int_at("items.0.amends") == 1

    report = try_sign(ida, hers, revision)
    expect report.json_at("figures") == draft.json_at("figures")
    expect current(max, "N100").body == report.body and max.get(hers).body == report.body
    expect max.get(a).body == shown and max.get("{a}/report").body == printed

    next = max.get(amend_with(max, hers))
    expect next.json_at("amends") == number_of(hers) and next.json_at("removed") == "\{}"
    expect next.json_at("figures")
      == `{"empty_weight_lb":1505.5,"moment_lb_in":63502.625,"arm_in":42.18}`
    expect conflicts_with(max.post("{a}/amend", ""), "superseded", hers)
  })
}

test "an amendment is locked, reopened and signed just as a weighing is" {
  in_shop((Shop { ann, ida, a, .. }) => {
    hers = amend(ann, a)
    _ = refit(ann, hers)
    seen = finished(ann, hers)
    for reply in try_edits(ann, hers) { expect refusal(reply) == "409 finished" }

    expect ann.post("{hers}/reopen", "").text_at("status") == "draft"
      and ida.get(hers).status() == 404
    _ = ann.delete("{hers}/installed/GPS")
    revision = finished(ann, hers)
    expect refusal(try_sign(ida, hers, seen)) == "409 stale_revision"
    expect try_sign(ann, hers, revision).status() == 403

    report = try_sign(ida, hers, revision)
    expect weight_and_arm(report) == "1496.0 at 42.13"
    for reply in try_edits(ann, hers)
        + [ann.post("{hers}/reopen", ""), try_sign(ida, hers, revision)] {
      expect refusal(reply) == "409 signed"
    }

    expect ann.get(hers).body == report.body
  })
}

// Pitched up by 2°, the wheels are at −11.40 in and 53.60 in, and the aircraft is at 40.60 in.
test "a chain of amendments keeps to the corrected arms of the weighing that it began with" {
  in_shop((Shop { max, ann, ida, .. }) => {
    tilted = complete_draft(max, "N100")
    _ = max.patch(tilted, `{"pitch_deg": 2}`)
    var base = signed(max, ida, tilted)
    for _ in 0..2 {
      base = signed(ann, ida, amend_with(ann, base, "seat", "250", "40.60"))
    }

    last = amend(max, base)
    expect weight_and_arm(install(max, last, "ballast", "2000", "66.60")) == "4000.0 at 53.60"
    expect weight_and_arm(install(max, last, "ballast", "2000", "-63.40")) == "4000.0 at -11.40"
    for inches in ["66.62", "-63.42"] {
      expect install(max, last, "ballast", "2000", inches).text_at("obstacle")
        == "arm_outside_reactions"
    }
  })
}

test "a new weighing supersedes the amendments that aren't signed, and nothing else changes" {
  in_shop((Shop { max, ann, ida, a }) => {
    (hers, his, empty) = (amend_with(ann, a), amend_with(max, a), amend(ann, a))
    revision = finished(max, his)
    (draft, report) = (ann.get(hers).body, max.get(his).body)

    fresh = complete_draft(max, "n100")
    _ = weigh(max, fresh, "nose", "-10", ["330"])
    _ = signed(max, ida, fresh)
    expect conflicts_with(ann.post("{hers}/finish", ""), "superseded", fresh)
    expect conflicts_with(try_sign(ida, his, revision), "superseded", fresh)
    expect ann.get(hers).body == draft and max.get(his).body == report
    expect weight_and_arm(current(ann, "N100")) == "1520.0 at 41.32"
    expect current(ann, "N-100").status() == 404

    // Any other refusal comes first.
    expect refusal(ann.post("{empty}/finish", "")) == "422 needs_items"
    expect refusal(max.post("{his}/finish", "")) == "409 finished"
    expect refusal(try_sign(ida, his, revision - 1)) == "409 stale_revision"
    expect try_sign(ida, hers, 2).status() == 404

    expect install(ann, hers, "GPS").status() == 200
    expect max.post("{his}/reopen", "").status() == 200
    expect max.delete(his).status() == 204 and ann.delete(hers).status() == 204
  })
}

test "when two amendments of one report are signed at once, one is, and the other is done again" {
  in_shop((Shop { max, ann, ida, a }) => {
    (mechanics, inspectors) = ([max, ann], [ida, joined("ivo", "inspector")])
    items = [("ELT", "3.0", "130"), ("GPS", "6.5", "14.25")]
    paths = List.filled_by(2, i => amend_with(mechanics[i], a, items[i].0, items[i].1, items[i].2))
    revisions = List.filled_by(2, i => finished(mechanics[i], paths[i]))
    replies = simulate(
      only: [],
      () => tasks.map_index(2, i => try_sign(inspectors[i], paths[i], revisions[i])),
    )

    (won, lost) = if replies[0].status() == 200 { (0, 1) } else { (1, 0) }
    expect weight_and_arm(replies[won]) == ["1503.0 at 42.18", "1506.5 at 41.88"][won]
    expect current(ida, "N100").body == replies[won].body
    expect conflicts_with(replies[lost], "superseded", paths[won])
    expect ida.get(paths[lost]).text_at("status") == "finished"

    (mechanic, (name, pounds, inches)) = (mechanics[lost], items[lost])
    expect mechanic.post("{paths[lost]}/reopen", "").status() == 200
    expect mechanic.delete(paths[lost]).status() == 204
    again = amend_with(mechanic, paths[won], name, pounds, inches)
    expect weight_and_arm(mechanic.get(again)) == "1509.5 at 42.06"
  })
}
