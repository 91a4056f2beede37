// An inspector sends a finished report back.
import keys
import tasks
import server/scenarios { anonymous }
import ./scenes {
  Shop, account_path, amend, amend_with, complete_draft, current, drained_oil, finished, in_shop,
  install, joined, listed, path_of, refusal, remove, signed, signed_in, try_reject, try_sign,
  with_server,
}

with scenarios
with Keys, KeyChecks = scenes.database_keys()

test "a disabled mechanic's finished report is sent back, and is their draft once they're enabled" {
  with_server(() => {
    (max, ida, admin) = (joined("max"), joined("ida", "inspector"), signed_in("admin"))
    path = complete_draft(max, "N100")
    draft = max.put("{path}/fluids/oil", drained_oil)
    _ = finished(max, path)
    seen = ida.get(path).int_at("revision")
    account = account_path("max")
    expect admin.post("{account}/disable", "").status() == 204

    rejected = try_reject(ida, path)
    expect rejected.status() == 204 and rejected.body == "" and listed(ida, "").is_empty()
    for reply in [ida.get(path), try_sign(ida, path, seen), try_reject(ida, path)] {
      expect reply.status() == 404
    }

    expect admin.post("{account}/enable", "").status() == 204
    back = signed_in("max")
    expect back.get(path).body
      == draft.body.replace("\"revision\":{seen - 1}", "\"revision\":{seen}")
    revision = finished(back, path)
    expect refusal(try_sign(ida, path, seen)) == "409 stale_revision"
    expect try_sign(ida, path, revision).status() == 200
  })
}

test "a rejection leaves an amendment just as reopening it does, even if it's superseded" {
  is_superseded = each(false, true)
  with_server(() => {
    (max, ida) = (joined("max"), joined("ida", "inspector"))
    base = signed(max, ida, complete_draft(max))
    (reopened, rejected) = (amend(max, base), amend(max, base))
    for path in [reopened, rejected] {
      _ = install(max, path, "ELT")
      _ = remove(max, path, "battery", "27.0", "-5")
      _ = finished(max, path)
    }

    if is_superseded { _ = signed(max, ida, complete_draft(max)) }
    expected = max.post("{reopened}/reopen", "")
    expect try_reject(ida, rejected).status() == 204
    for field in ["status", "revision", "aircraft", "amends", "installed", "removed", "figures"] {
      expect max.get(rejected).json_at(field) == expected.json_at(field)
    }
  })
}

test "only an inspector rejects, and only a finished report" {
  in_shop((Shop { max, ann, ida, a }) => {
    (hers, draft) = (amend_with(ann, a), amend(ann, a))
    _ = finished(ann, hers)
    before = [a, hers, draft].map(path => ann.get(path).body)

    for client in [ann, max, signed_in("admin")] { expect try_reject(client, hers).status() == 403 }
    expect try_reject(anonymous(), hers).status() == 401
    expect refusal(try_reject(ida, a)) == "409 signed"
    for path in [draft, "/weighings/99"] { expect try_reject(ida, path).status() == 404 }
    expect [a, hers, draft].map(path => ann.get(path).body) == before
  })
}

test "a retry of a rejection doesn't send the report back again once it's been mended" {
  with_server(() => {
    (max, ida) = (joined("max"), joined("ida", "inspector").with_header("idempotency-key", "k"))
    path = complete_draft(max)
    for _ in 0..2 {
      _ = finished(max, path)
      expect try_reject(ida, path).status() == 204
    }

    expect max.get(path).text_at("status") == "finished"
  })
}

test "when one inspector signs as another rejects, just one of them does" {
  with_server(() => {
    (ann, ida, ivo) = (joined("ann"), joined("ida", "inspector"), joined("ivo", "inspector"))
    a = signed(ann, ida, complete_draft(ann, "N100"))
    hers = amend_with(ann, a)
    revision = finished(ann, hers)
    replies = simulate(only: [], () => tasks.map_index(2, i => {
      if i == 0 { try_sign(ida, hers, revision) } else { try_reject(ivo, hers) }
    }))

    if replies[0].status() == 200 {
      expect refusal(replies[1]) == "409 signed" and current(ann, "N100").body == replies[0].body
    } else {
      expect replies.map(reply => reply.status()) == [404, 204]
      expect ann.get(hers).text_at("status") == "draft" and path_of(current(ann, "N100")) == a
    }
  })
}
