// An HTTP service that converts batches of decimal amounts to minor units, and imports the clean
// ones. Any number of copies can share the database. NOTES.md lists the rules that must always
// hold.

import cores
import settings
import system
import server/config
import server/db { Db }
import server/http
import server/members
import server/session
import server/session_sql
import ./access { Role }
import ./accounts
import ./audit
import ./cleanup
import ./committing
import ./currencies
import ./database
import ./partners
import ./sessions
import ./uploads
import ./voiding

// Only signing in is open to strangers. This covers routes that are added later too.
claim before http.Router.adds(_, route, _) {
  route.text == "POST /login" or route.entry is :credential | :staff
}

// The routes under /operators, and those that write under /currencies, are an administrator's.
claim before http.Router.adds(_, route, _) {
  if route.text.contains(" /operators") or (route.writes and route.text.contains(" /currencies")) {
    route.entry is :staff
  }
}

// So are those that write under /partners or /batches.
claim before http.Router.adds(_, route, _) {
  if route.writes and (route.text.contains(" /partners") or route.text.contains(" /batches")) {
    route.entry is :staff
  }
}

fn add_routes(edit router: http.Router<Text>) {
  router.ignore_idempotency_keys()
  router.with(http.Options { max_body: 65_536 }, group => {
    accounts.add_routes(edit group)
    sessions.add_routes(edit group)
    currencies.add_routes(edit group)
    partners.add_routes(edit group)
    uploads.add_routes(edit group)
    committing.add_routes(edit group)
    audit.add_routes(edit group)
    voiding.add_routes(edit group)
  })

  router.background(cleanup.run)
}

// HOSTS lists the names that the server answers to, and DATABASE_URL names the database.
fn main() {
  system.private_file_modes()
  host = settings.host("HOST") else "127.0.0.1"
  port = settings.port("PORT") else 8080

  // This has to be the largest limit of any route, or `access.identify_caller` couldn't wait for
  // that route's body.
  http_config = http.Config { max_body: uploads.max_body, staff_role: Int(Role.administrator) }

  // Check the settings first, since a migration can't be undone.
  http_config.validate(host)

  // Transactions behave as if they ran one at a time, across all copies of the server. So what a
  // handler has checked is still true when it commits.
  var opened = db.open_from_settings(db.all_serializable())

  // A commit that keeps conflicting gets to run alone, unless a try has taken longer than this.
  // With references, the largest can take more than the default of 2 s.
  opened.max_write_pause = 10s
  opened.migrate<database.Migrations>()

  session.bearer_only()
  with Db = opened, session.Sessions = session_sql.in_db() {
    members.add_admin_from_env(
      "ADMIN_NAME",
      "ADMIN_PASSWORD",
      access.accounts,
      Int(Role.administrator),
    )
    cores.each(config.core_count(port), _ => {
      http.serve(host, port, http_config, access.identify_caller, http.json_errors, add_routes)
    })
  }
}
