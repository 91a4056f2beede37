import keys
import server/access_test { Customer }
import server/scenarios
import ./scenes { complete_draft, drained_oil, finished, joined, signed_in, try_sign, with_server }

with scenarios
with Keys, KeyChecks = scenes.database_keys()

// A mechanic who has a draft, a finished report and a signed one.
fn set_up_mechanic(name: Str) -> Customer {
  (mechanic, inspector) = (joined(name), joined("inspector of {name}", "inspector"))
  paths = [1, 2, 3].map(n => complete_draft(mechanic, "{name} {n}"))
  for path in paths { _ = mechanic.put("{path}/fluids/oil", drained_oil) }
  _ = finished(mechanic, paths[1])
  _ = try_sign(inspector, paths[2], finished(mechanic, paths[2]))
  _ = mechanic.get("{paths[2]}/report")
  _ = mechanic.get("/weighings?after={mechanic.get("/weighings?limit=1").text_at("next")}")
  Customer {
    people: [mechanic],
    staff: [inspector, signed_in("admin")],
    staff_only: ["/accounts/*", "/weighings/:id/sign"],
  }
}

// This finds each route by itself, including any that's added later, and fails if one mechanic can
// see or change another's data.
test "each route keeps mechanics apart" {
  set_time_limit(5m)
  access_test.run(with_server, set_up_mechanic, [
    :shared_input("POST /join", "code"),  // An invitation works for whoever has its code.
  ])
}
