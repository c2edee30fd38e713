// Works out how many jury summonses to mail to each area. NOTES.md has the rules that must always
// hold. Any number of copies of the server can share the database.

import cores
import keys
import settings
import system
import time
import server/cached
import server/config
import server/db { Db, Tx }
import server/http
import server/slots
import ./access { Role }
import ./accounts
import ./api
import ./areas
import ./calendar
import ./courts
import ./database
import ./headcounts
import ./mailings
import ./nightly
import ./orders
import ./plan_routes
import ./saved_plans
import ./waiting
import ./yields

// No route or job gets at a saved plan or at kept yields, but through the functions that are proved
// to compare their versions.
claim never uses access.saved_plans except [saved_plans.current, saved_plans.save]
claim never uses cached.get except [yields.of_court]

fn add_routes(edit router: http.Router<Text>, refresh_hour: time.Hour) {
  // The few routes that take a larger body say so.
  router.with(http.Options { max_body: api.usual_body }, group => {
    accounts.add_routes(edit group)
    courts.add_routes(edit group)
    areas.add_routes(edit group)
    mailings.add_routes(edit group)
    yields.add_routes(edit group)
    headcounts.add_routes(edit group)
    plan_routes.add_routes(edit group)
    orders.add_routes(edit group)
  })

  nightly.add_work(edit router, refresh_hour)
  router.health("/healthz", () => true)
}

// HOSTS lists the names that the server answers to, and DATABASE_URL names the database.
fn main() {
  system.private_file_modes()  // so that this machine's other users can't read what it saves
  host = settings.host("HOST") else "127.0.0.1"
  port = settings.port("PORT") else 8080
  admin_token = Keys.get("ADMIN_TOKEN") else fail config.invalid("ADMIN_TOKEN", "it isn't set")
  if not keys.has_min_size(admin_token, 16) {
    fail config.invalid("ADMIN_TOKEN", "it's under 16 bytes, so it could be guessed")
  }

  local = calendar.zone_from_settings()
  refresh_hour: time.Hour = settings.int("REFRESH_HOUR", min: 0, max: 23) else 2

  // This is the largest route's limit, so that any body can be read before its write waits.
  http_config = http.Config { max_body: api.largest_body, staff_role: Int(Role.staff) }

  // Check the settings first, since a migration can't be undone.
  http_config.validate(host)

  // Transactions behave as if they ran one at a time, across all copies of the server. So what a
  // handler has checked is still true when it commits.
  var opened = db.open_from_settings(db.all_serializable(), db.plain_of<database.Migrations>)
  opened.migrate<database.Migrations>()
  opened.track_changes()  // server/cached needs this.

  // Up to four cores serve requests. They share what's created above, and the database's
  // connections. Each has its own copy of anything that's created inside this call.
  with slots.Slots = slots.SlotTable.new() {
    cores.each(config.core_count(port), _ => {
      with Db = opened, settings.Given = settings.give(local) {
        http.serve(
          host,
          port,
          http_config,
          request => access.sign_in(request, admin_token),
          http.json_errors,
          router => add_routes(edit router, refresh_hour),
          order: waiting.ByCourt {},
        )
      }
    })
  }
}
