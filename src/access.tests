import keys
import server/access_test { Customer }
import server/scenarios
import server/two_worlds
import ./scenes {
  amend, complete_draft, drained_oil, finished, fuel_aboard, install, joined, open_draft, path_of,
  remove, signed, signed_in, try_move, try_reject, try_sign, with_server,
}

with scenarios
with Keys, KeyChecks = scenes.database_keys()

// A mechanic who has a draft, a finished report and perhaps a signed one.
fn set_up_mechanic(name: Str, has_signed: Bool) -> Customer {
  (mechanic, inspector) = (joined(name), joined("inspector of {name}", "inspector"))
  paths = [1, 2, 3].map(n => complete_draft(mechanic, "{name} {n}"))
  for path in paths { _ = mechanic.put("{path}/fluids/oil", drained_oil) }
  _ = finished(mechanic, paths[1])
  if has_signed {
    _ = signed(mechanic, inspector, paths[2])
    _ = mechanic.get("{paths[2]}/report")
    amendment = amend(mechanic, paths[2])
    _ = install(mechanic, amendment, "ELT")
    _ = remove(mechanic, amendment, "ELT")
    _ = signed(mechanic, inspector, complete_draft(mechanic, "{name} 3"))  // This supersedes it.
    _ = mechanic.get("/current?aircraft={name}%203")
  }

  _ = mechanic.get("/weighings?after={mechanic.get("/weighings?limit=1").text_at("next")}")
  Customer {
    people: [mechanic],
    staff: [inspector, signed_in("admin")],
    staff_only: ["/accounts/*", "/weighings/:id/sign", "/weighings/:id/reject"],
  }
}

// These two find each route by themselves, including any that's added later, and fail if one
// mechanic can see or change another's data.
test "each route keeps mechanics apart while nothing is signed" {
  set_time_limit(5m)
  access_test.run(with_server, name => set_up_mechanic(name, has_signed: false), [
    :shared_input("POST /join", "code"),  // An invitation works for whoever has its code.

    // These need a signed report.
    :untested("GET /weighings/:id/report"),
    :untested("GET /current"),
    :untested("POST /weighings/:id/amend"),
    :untested("POST /weighings/:id/rebase"),
    :untested("/weighings/:id/installed/*"),
    :untested("/weighings/:id/removed/*"),
  ])
}

test "each route keeps mechanics apart, but for reading and amending what's signed" {
  set_time_limit(5m)
  access_test.run(with_server, name => set_up_mechanic(name, has_signed: true), [
    :shared_input("POST /join", "code"),
    :shared("GET /weighings/:id"),
    :shared("GET /weighings/:id/report"),
    :shared("GET /current"),
    :shared("POST /weighings/:id/amend"),
  ])
}

// This plays one scene where a draft of each kind exists and one where they were discarded while
// still empty, and fails if any reply to an outsider differs, even by a count, an order or the
// words of a refusal. Both use up numbers, since a gap in the numbers does show (see NOTES.md).
test "nobody else can tell that a mechanic has a draft, even one that was finished and reopened" {
  set_time_limit(5m)
  two_worlds.run(with_server, worlds => {
    (max, bo, ida) = (joined("max"), joined("bo"), joined("ida", "inspector"))
    _ = finished(bo, complete_draft(bo))
    base = signed(bo, ida, complete_draft(bo))
    own = amend(bo, base)
    _ = install(bo, own, "ELT")
    _ = remove(bo, own, "ELT")

    // Admins and strangers are refused before any weighing is read.
    outsiders = [bo, ida]
    draft = worlds.secretly_either(
      owner: max,
      outsiders: outsiders,
      () => {
        amendment = amend(max, base)
        _ = install(max, amendment, "ELT")
        _ = remove(max, amendment, "ELT")
        _ = finished(max, amendment)
        _ = max.post("{amendment}/reopen", "")

        reopened = complete_draft(max)
        _ = max.put("{reopened}/fluids/fuel", fuel_aboard)
        _ = finished(max, reopened)
        max.post("{reopened}/reopen", "")
      },
      () => {
        _ = max.delete(amend(max, base))
        max.delete(open_draft(max))
      },
    )

    // The library makes up every other request by itself.
    path = path_of(draft)
    amendment_path = "/weighings/{draft.int_at("id") - 1}"
    for outsider in outsiders {
      _ = try_sign(outsider, amendment_path, 4)
      _ = outsider.post("{amendment_path}/amend", "")
      _ = try_move(outsider, amendment_path)
      _ = outsider.get(amendment_path)
      _ = outsider.delete("{amendment_path}/installed/ELT")
      _ = remove(outsider, amendment_path, "elt")
      _ = try_sign(outsider, path, draft.int_at("revision"))
      _ = try_reject(outsider, path)
      _ = outsider.delete("{path}/scales/nose")
    }

    worlds.also_get([
      "/weighings?limit=1",
      "/weighings?status=draft",
      "/weighings?aircraft=N12345&limit=1",
      "/current?aircraft=N12345",
    ])
  })
}
