// Accounts. An admin invites each person, who then chooses their own password.
import error
import json { Json }
import settings
import server/account { Password }
import server/auth
import server/db { Tx }
import server/http { Anyone, NoLimit, Request, Response, SignedIn, Staff }
import server/members
import server/members_sql
import server/password_reset
import server/verbs { Verbs }
import ./access { Role, accounts }
import ./names

pub fn add_routes(edit router: http.Router<Text>) {
  router.write("POST /logout", log_out)
  router.read("GET /accounts", list_accounts)
  router.change("POST /accounts/:id/disable", disable)
  router.change("POST /accounts/:id/enable", enable)

  // A code is never stored, so a retry can't be sent the same one. It gets a new one.
  router.change("POST /accounts", invite, key: :ignored)

  // These hash a password, so they get a longer time limit. The library limits their rate.
  router.with(members.slow, group => {
    group.write("POST /join", join)
    group.write("POST /login", log_in)
    group.write("POST /password", change_password)
  })
}

data Account is Json { id: Text, name: Text, role: Role, disabled: Bool }

fn account_of(member: members.Member) -> Account {
  role = Role.all.get(member.role) else panic("only a Role is ever stored")
  Account { id: member.id, name: member.name, role, disabled: member.disabled }
}

fn show(member: members.Member, status: u16 = 200) -> Response {
  http.json(status, json.encode(account_of(member)))
}

data Credentials is Json { name: Text, password: Password }

// The library adds the session's token to the reply.
fn log_in(_: Anyone<NoLimit>, request: Request, given: Credentials) -> Response {
  members.log_in(
    request,
    members.Login(given.name, given.password),
    accounts,
    (_, member) => show(member),
  )
}

fn log_out(caller: SignedIn<Text>, request: Request) -> Response {
  members.log_out(request, caller, accounts)
}

data PasswordChange is Json { old_password: Password, password: Password }

// This ends all of the caller's sessions, and the reply has a new one.
fn change_password(caller: SignedIn<Text>, request: Request, given: PasswordChange) -> Response {
  members.new_password(
    request,
    caller,
    given.old_password,
    given.password,
    accounts,
    (_, member) => show(member),
  )
}

data Invitation is Json { name: Text, role: Role }

// Inviting someone again before they've joined replaces their code and their role.
fn invite(admin: Staff<Text>, edit tx: Tx, given: Invitation) -> Response {
  // Whoever runs the server decides who its admins are.
  if given.role == :admin {
    fail error.forbidden("only the server's settings can add an admin")
  }

  if names.mixes_scripts(given.name) {
    fail error.bad_request(
      "a name can't have both Latin letters and Cyrillic or Greek ones, since it could pass for another",
      code: "bad_name",
    )
  }

  code = auth.new_token()
  member =
    password_reset.invite_by_hand(edit tx, given.name, code, members.as_staff(admin), accounts)
  members.set_role(edit tx, member.id, Int(given.role), members.as_staff(admin), accounts)
  show(members.Member { ..member, role: Int(given.role) }, status: 201).with_token("code", code)
}

data Acceptance is Json { code: Text, password: Password }

fn join(_: Anyone<NoLimit>, request: Request, given: Acceptance) -> Response {
  password_reset.finish(request, given.code, given.password, accounts, (_, member) => show(member))
}

data AccountList is Json { items: List<Account> }

fn list_accounts(_: Staff<Text>) -> AccountList {
  AccountList { items: members_sql.list().items.map(member => account_of(member)) }
}

// The account that ADMIN_NAME names, if there is one. Names never change, so it's found just once.
pub data NamedAdmin { id: Text? }

pub fn find_named_admin() -> NamedAdmin {
  name = settings.text("ADMIN_NAME") else return NamedAdmin { id: none }
  NamedAdmin { id: members_sql.by_name(name)?.id }
}

// An admin manages mechanics and inspectors. The named admin manages every other admin too.
fn permission_over(admin: Staff<Text>, id: Str) -> members.Permission {
  // Nobody else gets past the library's ranks, and nobody does so for the named admin's account.
  claim before members.allowed_by_app() {
    any settings.Given<NamedAdmin>.get() returned named {
      named.id == some(admin.id) and named.id != some(id)
    }
  }

  is_named = settings.Given<NamedAdmin>.get().id == some(admin.id)
  if is_named and id != admin.id { members.allowed_by_app() } else { members.as_staff(admin) }
}

// Accounts are never removed, since reports name them.
fn disable(admin: Staff<Text>, edit tx: Tx, id: Str) {
  members.disable(edit tx, id, permission_over(admin, id), accounts)
}

fn enable(admin: Staff<Text>, edit tx: Tx, id: Str) {
  members.enable(edit tx, id, permission_over(admin, id), accounts)
}
