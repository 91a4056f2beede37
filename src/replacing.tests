// A weighing that was opened before the current report was signed gets `newer_report`, unless its
// inspector names that report.
import keys
import sql
import tasks
import server/scenarios
import ./aircraft { five_signed_copies }
import ./scenes {
  Shop, amend_with, complete_draft, conflicts_with, current, earlier_weighing, finished, in_shop,
  joined, path_of, refusal, signed, try_replace, try_sign, weight_and_arm, with_earlier_rows,
  with_server,
}

with scenarios
with Keys, KeyChecks = scenes.database_keys()

// ## Which reports have to be named

test "a weighing that waited doesn't replace a report that was signed in the meantime, unless it's named" {
  in_shop((Shop { max, ann, ida, a }) => {
    v = complete_draft(max, "N100")
    revision = finished(max, v)
    before = ida.get(v).body
    b = signed(ann, ida, amend_with(ann, a, "ELT", "30.0", "130"))

    expect conflicts_with(try_sign(ida, v, revision), "newer_report", b)
    for other in [a, v] {
      expect conflicts_with(try_replace(ida, v, revision, other), "newer_report", b)
    }

    for reply in [try_sign(ida, v, revision - 1), try_replace(ida, v, revision - 1, b)] {
      expect refusal(reply) == "409 stale_revision"
    }

    expect ida.get(v).body == before and path_of(current(ida, "N100")) == b
    expect weight_and_arm(current(ida, "N100")) == "1530.0 at 43.73"

    report = try_replace(ida, v, revision, b)
    expect report.status() == 200 and current(ida, "N100").body == report.body
    expect refusal(try_sign(ida, v, revision)) == "409 signed"
    _ = signed(max, ida, complete_draft(max, "N100"))
  })
}

test "the report to be replaced is ignored where none has to be named" {
  in_shop((Shop { max, ann, ida, a }) => {
    late = amend_with(ann, a)
    revision = finished(ann, late)
    for path in [amend_with(max, a), complete_draft(max, "N200")] {
      expect try_replace(ida, path, finished(max, path), "/weighings/99").status() == 200
    }

    (b, fresh) = (path_of(current(ida, "N100")), complete_draft(max, "N100"))
    expect conflicts_with(try_replace(ida, late, revision, b), "superseded", b)
    expect try_replace(ida, fresh, finished(max, fresh), a).status() == 200
  })
}

test "the report to be replaced has to be a whole number or null, even where it's ignored" {
  in_shop((Shop { ann, ida, a, .. }) => {
    hers = amend_with(ann, a, "ELT", "3.0", "130")
    revision = finished(ann, hers)
    replies = [`"7"`, "1.5", "null"].map(
      replaces => ida.post("{hers}/sign", "\{\"revision\": {revision}, \"replaces\": {replaces}}")
    )

    expect replies.map(reply => reply.status()) == [400, 400, 200]
    expect weight_and_arm(replies[2]) == "1503.0 at 42.18"
  })
}

test "a weighing counts from when it was opened, even if it's since been renamed or reopened" {
  in_shop((Shop { max, ann, ida, a }) => {
    v = complete_draft(max, "N200")
    _ = finished(max, v)
    b = signed(ann, ida, amend_with(ann, a))
    _ = max.post("{v}/reopen", "")
    _ = max.patch(v, `{"aircraft": "n100"}`)
    expect conflicts_with(try_sign(ida, v, finished(max, v)), "newer_report", b)
  })
}

test "another weighing has to be named too, under any alike name" {
  with_server(() => {
    (max, ida) = (joined("max"), joined("ida", "inspector"))
    (older, newer) = (complete_draft(max, "N100"), complete_draft(max, "n100"))
    revision = finished(max, older)
    _ = signed(max, ida, newer)
    _ = signed(max, ida, complete_draft(max, "N200"))
    expect conflicts_with(try_sign(ida, older, revision), "newer_report", newer)
  })
}

test "a report that an earlier release signed has to be named, even if its clock was far ahead" {
  with_earlier_rows([earlier_weighing, five_signed_copies], () => {
    refused = try_sign(joined("ivo", "inspector"), "/weighings/7001", 9)
    expect conflicts_with(refused, "newer_report", "/weighings/7006")
  })
}

test "a report is newer than a weighing only if it shows a later time, even by a microsecond" {
  (opening, status) = each<(Sql, Int)>(
    ("update weighing set opened_at = '2027-01-04T00:15:17.5Z' where id = 7001", 200),
    ("update weighing set opened_at = '2027-01-04T00:15:17.499999Z' where id = 7001", 409),
  )

  renaming: Sql = "update weighing set aircraft = 'n200' where id = 7001"
  with_earlier_rows([earlier_weighing, five_signed_copies, renaming, opening], () => {
    expect try_sign(joined("ivo", "inspector"), "/weighings/7001", 9).status() == status
  })
}

// ## Signing at once

test "when an aircraft's first two weighings are signed at once, one is, and the other is refused" {
  with_server(() => {
    (max, inspectors) = (joined("max"), [joined("ida", "inspector"), joined("ivo", "inspector")])
    paths = [complete_draft(max, "N100"), complete_draft(max, "n100")]
    revisions = paths.map(path => finished(max, path))
    replies = simulate(
      only: [],
      () => tasks.map_index(2, i => try_sign(inspectors[i], paths[i], revisions[i])),
    )

    (won, lost) = if replies[0].status() == 200 { (0, 1) } else { (1, 0) }
    expect current(max, "N100").body == replies[won].body
      and conflicts_with(replies[lost], "newer_report", paths[won])
  })
}

test "when two weighings are signed at once to replace one report, only one does" {
  in_shop((Shop { max, ann, ida, a }) => {
    inspectors = [ida, joined("ivo", "inspector")]
    paths = [complete_draft(max, "N100"), complete_draft(max, "n100")]
    revisions = paths.map(path => finished(max, path))
    b = signed(ann, ida, amend_with(ann, a))
    replies = simulate(
      only: [],
      () => tasks.map_index(2, i => try_replace(inspectors[i], paths[i], revisions[i], b)),
    )

    (won, lost) = if replies[0].status() == 200 { (0, 1) } else { (1, 0) }
    expect current(ida, "N100").body == replies[won].body
      and conflicts_with(replies[lost], "newer_report", paths[won])
  })
}

test "when an amendment and a new weighing are signed at once, one is, and the other is refused" {
  in_shop((Shop { max, ida, a, .. }) => {
    inspectors = [ida, joined("ivo", "inspector")]
    paths = [amend_with(max, a), complete_draft(max, "n100")]
    revisions = paths.map(path => finished(max, path))
    replies = simulate(
      only: [],
      () => tasks.map_index(2, i => try_sign(inspectors[i], paths[i], revisions[i])),
    )

    (won, lost) = if replies[0].status() == 200 { (0, 1) } else { (1, 0) }
    expect replies[won].status() == 200 and current(max, "N100").body == replies[won].body
    expect if lost == 0 {
      conflicts_with(replies[0], "superseded", paths[1])
    } else {
      conflicts_with(replies[1], "newer_report", paths[0])
    }

    expect ida.get(paths[lost]).text_at("status") == "finished"
  })
}
