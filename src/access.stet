// Who is calling, and what they may reach.
import error
import json { Json }
import server/auth
import server/db { Tx }
import server/http { SignedIn }
import server/members_sql
import server/row
import server/verbs

// The library stores a role as its position here, so don't reorder these.
pub type Role = mechanic | inspector | admin
pub Role is Json

pub const accounts = members_sql.Accounts {}

pub fn sign_in(request: http.SignInRequest) -> auth.SignIn<Text> {
  members_sql.identify_caller(request, accounts)
}

// The library ranks roles, but here none includes another, so these callers test for an exact one.

pub check Mechanic { pub readonly id: Text, pub readonly owner: auth.Owner }

pub Mechanic is verbs.Caller<Text> {
  checks = ["mechanic"]
  fn admit(take by: SignedIn<Text>, _given: (), edit _tx: Tx) -> Mechanic {
    claim succeeds == (by.role == Int(Role.mechanic) and by.owner() succeeds)
    claim if succeeds { result.id == by.id and identical(result.owner, by.owner()) }

    if by.role != Int(Role.mechanic) { fail error.forbidden("only a mechanic may do that") }
    Mechanic { id: by.id, owner: by.owner() }
  }
}

pub check Inspector { pub readonly id: Text }

pub Inspector is verbs.Caller<Text> {
  checks = ["inspector"]
  fn admit(take by: SignedIn<Text>, _given: (), edit _tx: Tx) -> Inspector {
    claim succeeds == (by.role == Int(Role.inspector))
    claim if succeeds { result.id == by.id }

    if by.role != Int(Role.inspector) { fail error.forbidden("only an inspector may do that") }
    Inspector { id: by.id }
  }
}

// A mechanic, or an inspector if `mechanic` is none.
pub check Reader { pub readonly mechanic: auth.Owner? }

pub Reader is verbs.Caller<Text> {
  checks = ["mechanic or inspector"]
  fn admit(take by: SignedIn<Text>, _given: (), edit _tx: Tx) -> Reader {
    claim succeeds
      == ((by.role == Int(Role.mechanic) and by.owner() succeeds) or by.role == Int(Role.inspector))
    claim if succeeds {
      if result.mechanic is some(owner) {
        identical(owner, by.owner())
      } else {
        by.role == Int(Role.inspector)
      }
    }

    if by.role == Int(Role.mechanic) { return Reader { mechanic: by.owner() } }
    if by.role == Int(Role.inspector) { return Reader { mechanic: none } }
    fail error.forbidden("only a mechanic or an inspector may do that")
  }
}

pub fn name_of(edit tx: Tx, member_id: Str) -> Text {
  row.required(
    tx.one<Text>("select name from {members_sql.member_names()} member where id = {member_id}")
  )
}
