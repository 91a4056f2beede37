import keys
import server/scenarios
import ./scenes { try_login, with_server }

with scenarios
with Keys, keys.KeyChecks = scenes.database_keys()

test "the first admin signs in with the password from the settings" {
  with_server(() => {
    reply = try_login("admin", "the password of admin")
    expect reply.status() == 200 and reply.text_at("role") == "admin"
    expect not reply.text_at("token").is_empty()
    expect try_login("admin", "a guess at the password").status() == 401
  })
}
