// A service for three-point aircraft weighings and their amendments, on Postgres. Any number of
// copies can share the database. NOTES.md lists the rules that must always hold.

import cores
import settings
import system
import server/config
import server/db { Db, Tx }
import server/db_group
import server/http
import server/members
import server/password_reset
import server/session
import server/session_sql
import ./access { Role }
import ./accounts
import ./aircraft
import ./database
import ./errors
import ./names
import ./routes
import ./store

// Every write to a report goes through the store's rules. Whatever is listed here is let off with
// all that it calls. So list only the library's functions, which run no statement of ours, and
// those of src/aircraft.stet, whose statements can't name a report's tables.
claim never uses Db.write except [
  aircraft.add_names,
  aircraft.make_current,
  aircraft.add_earlier,
  db_group.update,
  db_group.next_id,
  db.Database.migrate,
  members.add_admin_from_env,
  members.log_in,
  members.log_out,
  members.new_password,
  members.set_role,
  members.disable,
  members.enable,
  password_reset.invite_by_hand,
  password_reset.finish,
]

claim never uses db_group.update except [store.update_owned]

// A mechanic's edit or move, and an inspector's signing or rejection, are the only ways to reach
// that.
claim never uses store.update_owned except [store.update, store.rebase, store.sign, store.reject]

// Only signing makes a report current.
claim never uses aircraft.make_current except [store.sign]

// No route invites a name that mixes Latin letters with ones that may pass for them. Of the writes
// that are listed above, only this one lets a route add an account or choose its name.
claim before password_reset.invite_by_hand(_, name, _, _, _, _) { not names.mixes_scripts(name) }

// No other route gets past the library's ranks of accounts.
claim never uses members.allowed_by_app except [accounts.permission_over]

fn add_routes(edit router: http.Router<Text>) {
  accounts.add_routes(edit router)
  routes.add_routes(edit router)
  router.health("/healthz", () => true)
}

// HOSTS lists the names that the server answers to, and DATABASE_URL names the database.
// ADMIN_NAME and ADMIN_PASSWORD add an admin, who is the only one that manages other admins.
pub fn main() {
  system.private_file_modes()  // so that this machine's other users can't read what it saves
  host = settings.host("HOST") else "127.0.0.1"
  port = settings.port("PORT") else 8080
  http_config = http.Config { max_body: 65_536, staff_role: Int(Role.admin) }

  // Check the settings first, since a migration can't be undone.
  http_config.validate(host)

  // Transactions behave as if they ran one at a time, across all copies of the server. So what a
  // handler has checked is still true when it commits.
  var opened = db.open_from_settings(db.all_serializable(), plain: db.plain_of<database.Migrations>)
  opened.migrate<database.Migrations>()
  with Db = opened, session.Sessions = session_sql.in_db() {
    members.add_admin_from_env("ADMIN_NAME", "ADMIN_PASSWORD", access.accounts, Int(Role.admin))
    db.transaction(tx => store.index_earlier_reports(edit tx))
    with settings.Given = settings.give(accounts.find_named_admin()) {
      cores.each(config.core_count(port), _ => {
        http.serve(host, port, http_config, access.sign_in, errors.reply, add_routes)
      })
    }
  }
}
