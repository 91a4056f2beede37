import keys
import tasks
import server/scenarios { anonymous, day, move_clock, start }
import ./scenes {
  account_path, complete_draft, finished, joined, refusal, signed, signed_in, try_invite, try_join,
  try_login, try_sign, with_server,
}

with scenarios
with Keys, keys.KeyChecks = scenes.database_keys()

test "the first admin signs in with the password from the settings" {
  with_server(() => {
    reply = try_login("admin", "the password of admin")
    expect reply.status() == 200 and reply.text_at("role") == "admin"
    expect not reply.text_at("token").is_empty()
    expect try_login("admin", "a guess at the password").status() == 401
  })
}

test "an invitation works once, and gives its role" {
  with_server(() => {
    code = try_invite(signed_in("admin"), "ida", "inspector").text_at("code")
    expect try_join(code, "the password of ida").text_at("role") == "inspector"
    expect try_join(code, "the password of a thief").status() == 403
    expect try_login("ida", "the password of ida").text_at("role") == "inspector"
  })
}

test "inviting someone again before they've joined replaces their code and their role" {
  with_server(() => {
    admin = signed_in("admin")
    (first, second) = (try_invite(admin, "eve", "mechanic"), try_invite(admin, "eve", "inspector"))
    expect first.status() == 201 and second.status() == 201
    expect first.text_at("id") == second.text_at("id")
    expect try_join(first.text_at("code"), "the password of eve").status() == 403

    accepted = try_join(second.text_at("code"), "the password of eve")
    expect accepted.status() == 200 and accepted.text_at("role") == "inspector"
  })
}

test "an invitation lasts seven days" {
  with_server(() => {
    codes =
      ["max", "bo"].map(name => try_invite(signed_in("admin"), name, "mechanic").text_at("code"))
    move_clock(day * 7 - 1m)
    expect try_join(codes[0], "the password of max").status() == 200
    move_clock(2m)
    expect try_join(codes[1], "the password of bo").status() == 403
  })
}

test "a session lasts 30 days, even if it's in use" {
  with_server(() => {
    max = joined("max")
    move_clock(day * 30 - 1m)
    expect max.get("/weighings").status() == 200
    move_clock(2m)
    expect max.get("/weighings").status() == 401
  })
}

test "an account's twenty-first session ends the one that was used least recently" {
  with_server(() => {
    first = joined("max")
    move_clock(1h)
    others = List.filled_by(19, _ => signed_in("max"))
    _ = signed_in("max")
    expect first.get("/weighings").status() == 401
    expect others.all(device => device.get("/weighings").status() == 200)
  })
}

test "disabling an account ends its invitation, and it can be invited again once it's enabled" {
  with_server(() => {
    admin = signed_in("admin")
    invited = try_invite(admin, "max", "mechanic")
    for action in ["disable", "enable"] {
      expect admin.post("/accounts/{invited.text_at("id")}/{action}", "").status() == 204
      expect try_join(invited.text_at("code"), "the password of max").status() == 403
    }

    expect joined("max").get("/weighings").status() == 200
  })
}

// If one could, they could sign their own work.
test "a mechanic can't be made an inspector, even while they're disabled" {
  with_server(() => {
    (_, admin) = (joined("max"), signed_in("admin"))
    account = account_path("max")
    expect try_invite(admin, "max", "inspector").status() == 409
    expect admin.post("{account}/disable", "").status() == 204
    expect try_invite(admin, "max", "inspector").status() == 409
    expect admin.post("{account}/enable", "").status() == 204
    expect try_login("max", "the password of max").text_at("role") == "mechanic"
  })
}

test "an admin can't take over an account by inviting it again" {
  with_server(() => {
    _ = joined("ida", "inspector")
    expect try_invite(signed_in("admin"), "IDA", "inspector").status() == 409
  })
}

// The first begins with a Cyrillic letter, and the second with a Greek one.
test "a name that mixes Latin letters with Cyrillic or Greek ones can't be invited" {
  with_server(() => {
    (_, admin) = (joined("ida", "inspector"), signed_in("admin"))
    before = admin.get("/accounts")
    for name in ["\u{456}da", "\u{3a4}om"] {
      for role in ["inspector", "mechanic"] {
        reply = try_invite(admin, name, role)
        expect refusal(reply) == "400 bad_name"
        expect reply.text_at("error").contains("both Latin letters and Cyrillic or Greek ones")
      }
    }

    expect admin.get("/accounts").body == before.body
    expect try_invite(admin, "\u{456}da", "admin").status() == 403
    for name in ["José", "Иван", "Νίκος 2", "田中 Ken"] {
      reply = try_invite(admin, name, "inspector")
      expect reply.status() == 201 and reply.text_at("name") == name
    }
  })
}

test "only an admin manages accounts, and can't add another admin" {
  with_server(() => {
    for client in [joined("max"), joined("ida", "inspector")] {
      expect try_invite(client, "bo", "mechanic").status() == 403
      expect client.get("/accounts").status() == 403
    }

    admin = signed_in("admin")
    expect try_invite(anonymous(), "bo", "mechanic").status() == 401
    expect try_invite(admin, "bo", "admin").status() == 403
    expect admin.get("/accounts").int_at("items.size") == 3
  })
}

test "a disabled account is signed out, and stays out until it's enabled" {
  with_server(() => {
    (max, admin) = (joined("max"), signed_in("admin"))
    account = account_path("max")
    expect admin.post("{account}/disable", "").status() == 204
    expect max.post("/logout", "").status() == 401
    expect try_login("max", "the password of max").status() == 403

    expect admin.post("{account}/enable", "").status() == 204
    expect try_login("max", "the password of max").status() == 200
  })
}

test "someone who is invited again under a new name leaves their drafts behind, but not reports" {
  with_server(() => {
    (max, ida) = (joined("max"), joined("ida", "inspector"))
    (draft, report) = (complete_draft(max), complete_draft(max))
    revision = finished(max, report)
    expect signed_in("admin").post("{account_path("max")}/disable", "").status() == 204

    expect joined("max 2").get(draft).status() == 404 and ida.get(draft).status() == 404
    expect try_sign(ida, report, revision).status() == 200
  })
}

test "signing out ends one session, and a new password ends the rest" {
  with_server(() => {
    (tablet, phone, desk) = (joined("max"), signed_in("max"), signed_in("max"))
    expect tablet.post("/logout", "").status() == 204
    expect tablet.post("/logout", "").status() == 401

    change = `{"old_password": "the password of max", "password": "a new one for max"}`
    expect phone.post("/password", change).status() == 200
    expect desk.post("/logout", "").status() == 401
    expect try_login("max", "the password of max").status() == 401
    expect try_login("max", "a new one for max").status() == 200
  })
}

// ## Replacing an admin

fn restart_with_admin(name: Str) {
  start(["ADMIN_NAME={name}", "ADMIN_PASSWORD=the password of {name}"])
}

test "the admin whom the settings name shuts an earlier admin out, and lets them in again" {
  with_server(() => {
    (max, ida, earlier) = (joined("max"), joined("ida", "inspector"), signed_in("admin"))
    restart_with_admin("admin2")
    (admin2, first, second) = (signed_in("admin2"), account_path("admin"), account_path("admin2"))
    for caller in [earlier, admin2] {
      expect refusal(caller.post("{second}/disable", "")) == "403 outranked"
    }

    expect admin2.post("{first}/disable", "").status() == 204
    expect try_invite(earlier, "eve", "inspector").status() == 401
    expect try_login("admin", "the password of admin").status() == 403
    _ = signed(max, ida, complete_draft(max))

    start(["ADMIN_NAME=admin", "ADMIN_PASSWORD=another password for admin"])
    expect try_login("admin", "the password of admin").status() == 403
    expect refusal(admin2.post("{first}/enable", "")) == "403 outranked"

    restart_with_admin("admin2")
    expect admin2.post("{first}/enable", "").status() == 204
    expect try_login("admin", "another password for admin").status() == 401
    expect signed_in("admin").get("/accounts").status() == 200
    expect earlier.get("/accounts").status() == 401
  })
}

const admins: List<Text> = ["admin", "boss@example.com", "Éva 3"]

test "whatever ADMIN_NAME is, the admin it names manages every other, and nobody else manages any" {
  (setting, named) = each(
    ("admin", "admin"),
    ("boss@example.com", "boss@example.com"),
    ("éVA 3", "Éva 3"),
    ("max", "max"),  // That doesn't make a mechanic an admin.
    ("", ""),
  )

  with_server(() => {
    for (name, role) in [("max", "mechanic"), ("ida", "inspector")] { _ = joined(name, role) }
    for name in admins { restart_with_admin(name) }
    restart_with_admin(setting)

    everyone = admins + ["max", "ida"]
    for caller in everyone {
      client = signed_in(caller)
      for target in everyone {
        (path, session) = (account_path(target), signed_in(target))
        is_allowed =
          admins.has(caller) and (not admins.has(target) or (caller == named and target != named))
        for action in ["disable", "enable"] {
          reply = client.post("{path}/{action}", "")
          expect reply.status() == if is_allowed { 204 } else { 403 }
          if admins.has(caller) and not is_allowed { expect refusal(reply) == "403 outranked" }
          expect try_login(target, "the password of {target}").status()
            == if is_allowed and action == "disable" { 403 } else { 200 }
        }

        expect session.post("/logout", "").status() == if is_allowed { 401 } else { 204 }
      }
    }
  })
}

test "the named admin can't disable themselves by spelling their id another way" {
  with_server(() => {
    (admin, id) = (signed_in("admin"), account_path("admin").trim_prefix("/accounts/"))
    for spelling in [id.upper_ascii(), "{id}%20", "admin"] {
      expect admin.post("/accounts/{spelling}/disable", "").status() == 404
    }

    expect refusal(admin.post("/accounts/{id}%00/disable", "")) == "400 odd_path"
    expect refusal(admin.post("/accounts/%6D{id[1..]}/disable", "")) == "403 outranked"
    expect admin.get("/accounts").status() == 200
  })
}

test "when two admins disable each other at once, only the named one is left" {
  with_server(() => {
    restart_with_admin("admin2")
    clients = [signed_in("admin"), signed_in("admin2")]
    rivals = [account_path("admin2"), account_path("admin")]
    statuses = simulate(
      only: [],
      () => tasks.map_index(2, i => clients[i].post("{rivals[i]}/disable", "").status()),
    )

    expect statuses is [401 | 403, 204]
    expect clients.map(client => client.get("/accounts").status()) == [401, 200]
  })
}

test "an admin's invitation outlasts their being shut out, until it's sent again" {
  with_server(() => {
    codes =
      ["max", "eve"].map(name => try_invite(signed_in("admin"), name, "mechanic").text_at("code"))
    restart_with_admin("admin2")
    admin2 = signed_in("admin2")
    expect admin2.post("{account_path("admin")}/disable", "").status() == 204
    expect admin2.get("/accounts").contains("eve")
      and try_invite(admin2, "eve", "mechanic").status() == 201
    expect codes.map(code => try_join(code, "a long enough password").status()) == [200, 403]
  })
}
