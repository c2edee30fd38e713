// Starts the real server beside its own database, on a simulated network and clock. The tests that
// use it are in scenes/, a file for each subject.
import sql
import server/db { Schema }
import server/test_db

pub const admin_token: Str = "the admin's token for tests"
const token_setting: Text = "ADMIN_TOKEN={admin_token}"

// The clock starts at 09:00 UTC on Monday 2027-03-01.
pub fn with_server(scene: fn()) { with_settings([], scene) }

pub fn with_settings(variables: [Str], scene: fn()) {
  test_db.run(main, database.Migrations.steps, settings: [token_setting[..]] + variables, scene)
}

// The scene begins with no server running, and with no ADMIN_TOKEN but one in `variables`.
pub fn with_server_off(variables: [Str], scene: fn()) {
  test_db.run(main, database.Migrations.steps, autostart: false, settings: variables, scene)
}

// The last build that had no orders ran this many migrations. The next is "create_order".
const steps_before_orders = 27

// The server starts on that build's database, with these rows in it, and so has to upgrade it.
pub fn with_older_database(rows: [Sql], scene: fn()) {
  older = database.Migrations.steps[..steps_before_orders]
  test_db.run(main, older, settings: [token_setting], inserts: rows, scene)
}
