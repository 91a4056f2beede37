import keys
import sql
import server/scenarios { as_user }
import server/test_db
import ./scenes {
  amend, complete_draft, drained_oil, finished, install, joined, refusal, remove, set_drained,
  signed, signed_in, try_invite, try_join, try_login, try_sign, weight_and_arm, with_server,
}

with scenarios
with Keys, KeyChecks = scenes.database_keys()

// Sends a statement as another program would, and returns whether it was saved. It has to change a
// row too, unless it's of a kind that doesn't count them.
fn is_saved(statement: sql.Statement, counts_rows: Bool = true) -> Bool {
  with db.Pool = db.new_pool(), db.Db = test_db.of_scene() {
    db.transaction(tx => {
      if counts_rows { tx.must_change(statement) } else { tx.execute(statement) }
    }) catch _ {
      return false
    }
  }

  true
}

// Returns whether each of these direct writes to the only weighing was saved.
fn tamper() -> List<Bool> {
  [
    is_saved("update weighing set aircraft = 'N0'"),
    is_saved("update fluid set weight_lb = 1"),
    is_saved("""
      insert into fluid (mechanic_id, weighing_id, name, state, counts_in_empty_weight, weight_lb, arm_in)
      select mechanic_id, id, 'fuel', 'aboard', false, 1, 1 from weighing
      """),
    is_saved("delete from fluid"),
    is_saved("update reaction set measured = '[]'"),
    is_saved("delete from reaction"),
    is_saved("update weighing set status = 'draft', figures = null, signature = null"),
    is_saved("delete from weighing"),
  ]
}

test "the database refuses any other program's write to a signed report" {
  is_signed = each(true, false)
  with_server(() => {
    max = joined("max")
    path = complete_draft(max)
    _ = max.put("{path}/fluids/oil", drained_oil)
    revision = finished(max, path)
    if is_signed {
      expect try_sign(joined("ida", "inspector"), path, revision).status() == 200
    }

    // That each works on an unsigned one shows that it's the signature which stops it.
    expect tamper() == List.filled(8, not is_signed)
  })
}

test "the database refuses any other program's write to a signed amendment" {
  is_signed = each(true, false)
  with_server(() => {
    (max, ida) = (joined("max"), joined("ida", "inspector"))
    path = amend(max, signed(max, ida, complete_draft(max)))
    _ = install(max, path, "ELT")
    _ = remove(max, path, "ELT")
    revision = finished(max, path)
    if is_signed { expect try_sign(ida, path, revision).status() == 200 }

    saved = [
      is_saved("update weighing set base = '[]' where base is not null"),
      is_saved("update weighing set equipment = '[]' where base is not null"),
      is_saved("update weighing set totals = '[]' where base is not null"),
      is_saved("delete from weighing where base is not null"),
    ]

    expect saved == List.filled(4, not is_signed)
  })
}

test "the database refuses a signing that doesn't make the report current, as an older build's" {
  with_server(() => {
    max = joined("max")
    _ = finished(max, complete_draft(max))
    signing: sql.Statement = "update weighing set status = 'signed', signature = 'null'"
    expect not is_saved(signing)
    expect is_saved("insert into current_report select 'n12345', id from weighing")
    expect is_saved(signing)
  })
}

test "a signed report can't be truncated away, directly or by a cascade" {
  with_server(() => {
    max = joined("max")
    path = complete_draft(max)
    _ = max.put("{path}/fluids/oil", drained_oil)
    signing = try_sign(joined("ida", "inspector"), path, finished(max, path))

    expect not is_saved("truncate fluid", counts_rows: false)
    expect not is_saved("truncate reaction", counts_rows: false)
    expect not is_saved("truncate weighing, reaction, fluid", counts_rows: false)
    expect not is_saved("truncate st_member cascade", counts_rows: false)
    expect max.get(path).body == signing.body

    // This shows that it's the rules which stop those, and not how they're sent.
    expect is_saved("truncate st_reset_code", counts_rows: false)
  })
}

test "an entry can't be moved into or out of a signed report" {
  with_server(() => {
    max = joined("max")
    (report, draft) = (complete_draft(max), complete_draft(max))
    _ = max.put("{report}/fluids/oil", drained_oil)
    _ = max.put("{draft}/fluids/coolant", drained_oil)
    _ = max.delete("{draft}/scales/nose")
    signing = try_sign(joined("ida", "inspector"), report, finished(max, report))

    (signed_id, draft_id) = (signing.int_at("id"), max.get(draft).int_at("id"))
    expect not is_saved("update fluid set weighing_id = {signed_id} where name = 'coolant'")
    expect not is_saved("update fluid set weighing_id = {draft_id} where name = 'oil'")
    expect not is_saved("update reaction set weighing_id = {draft_id} where scale = 'nose'")
    expect max.get(report).body == signing.body

    // The same statement works if it leaves the entry in its draft.
    expect is_saved("update fluid set weighing_id = {draft_id} where name = 'coolant'")
  })
}

test "a draft that was saved with unprintable names can be mended" {
  with_server(() => {
    max = joined("max")
    path = complete_draft(max)
    _ = max.put("{path}/fluids/oil", drained_oil)
    expect is_saved("update weighing set aircraft = chr(173)")
    expect is_saved("update fluid set name = chr(173)")

    expect max.get(path).json_at("figures.empty_weight_lb") == "1515.0"
    expect max.delete("{path}/fluids/%C2%AD").json_at("figures.empty_weight_lb") == "1500.0"
    expect max.patch(path, `{"aircraft": "N12345"}`).text_at("aircraft") == "N12345"
  })
}

test "a draft that was saved with alike fluids keeps both, and can be edited, signed and printed" {
  with_server(() => {
    max = joined("max")
    path = complete_draft(max)
    _ = set_drained(max, path, "oil", "15.0")
    _ = set_drained(max, path, "second", "13.5")
    expect is_saved("update fluid set name = 'Oil' where name = 'second'")
    expect weight_and_arm(max.get(path)) == "1528.5 at 40.96"

    edited = set_drained(max, path, "Oil", "10.0")
    expect edited.status() == 200 and weight_and_arm(edited) == "1525.0 at 41.08"
    third = set_drained(max, path, "OIL")
    expect refusal(third) == "422 similar_fluid"
    expect third.text_at("error").contains(`"Oil"`)
    expect set_drained(max, path, "coolant").status() == 200
    expect max.delete("{path}/fluids/coolant").status() == 200

    _ = signed(max, joined("ida", "inspector"), path)
    page = max.get("{path}/report")
    expect page.contains("oil (15.0 lb drained") and page.contains("Oil (10.0 lb drained")
  })
}

test "a name is refused while an older one that's alike but for a control character is saved" {
  with_server(() => {
    max = joined("max")
    path = complete_draft(max)
    for name in ["oil", "second"] { _ = set_drained(max, path, name) }
    expect is_saved("update fluid set name = 'oil' || chr(144) where name = 'second'")

    expect max.delete("{path}/fluids/oil").status() == 200
    expect set_drained(max, path, "oil").text_at("error").contains("\"oil\u{90}\"")
    expect max.delete("{path}/fluids/oil%C2%90").status() == 200
    expect set_drained(max, path, "oil").status() == 200
  })
}

// This stands for an account that was made before its name would have been refused.
fn rename_account(from: Str, to: Str) {
  expect is_saved("""
    update st_member set name = {to}, login_name = {to},
      confirmed_name = case when confirmed_name is not null then {to} end
    where name = {from}
    """)
}

test "an inspector who joined under a name that mixes scripts still signs in and signs" {
  with_server(() => {
    (max, _) = (joined("max"), joined("ida", "inspector"))
    rename_account("ida", to: "\u{456}da")
    inspector = as_user("ida").with_login(try_login("\u{456}da", "the password of ida"))

    path = complete_draft(max)
    signing = try_sign(inspector, path, finished(max, path))
    expect signing.status() == 200 and signing.text_at("signature.inspector") == "\u{456}da"
  })
}

test "an invitation of a name that mixes scripts still works, but can't be sent again" {
  with_server(() => {
    admin = signed_in("admin")
    code = try_invite(admin, "ida", "inspector").text_at("code")
    rename_account("ida", to: "\u{456}da")

    expect try_invite(admin, "\u{456}da", "mechanic").status() == 400
    accepted = try_join(code, "the password of ida")
    expect accepted.text_at("name") == "\u{456}da" and accepted.text_at("role") == "inspector"
  })
}
