// Who is calling, and what they may reach.
import json { Json }
import server/auth
import server/http
import server/members_sql

// The library stores a role as its position here, so don't reorder these.
pub type Role = mechanic | inspector | admin
pub Role is Json

pub const accounts = members_sql.Accounts {}

pub fn sign_in(request: http.SignInRequest) -> auth.SignIn<Text> {
  members_sql.identify_caller(request, accounts)
}
