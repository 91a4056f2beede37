// Signing in.
import json { Json }
import server/account { Password }
import server/http { Anyone, NoLimit, Request, Response }
import server/members
import server/verbs { Verbs }
import ./access { Role, accounts }

pub fn add_routes(edit router: http.Router<Text>) {
  // These hash a password, so they get a longer time limit. The library limits their rate.
  router.with(members.slow, group => { group.write("POST /login", log_in) })
}

data Account is Json { id: Text, name: Text, role: Role, disabled: Bool }

fn account_of(member: members.Member) -> Account {
  role = Role.all.get(member.role) else panic("only a Role is ever stored")
  Account { id: member.id, name: member.name, role, disabled: member.disabled }
}

data Credentials is Json { name: Text, password: Password }

// The library adds the session's token to the reply.
fn log_in(_: Anyone<NoLimit>, request: Request, given: Credentials) -> Response {
  members.log_in(request, members.Login(given.name, given.password), accounts, (_, member) => {
    http.json(200, json.encode(account_of(member)))
  })
}
