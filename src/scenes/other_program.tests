// How a scene writes straight to the database, as another program or a restore would.
import sql
import server/db
import server/test_db

pub fn bypass_server(statement: sql.Statement) {
  with db.Pool = db.new_pool(), db.Db = test_db.of_scene() { _ = db.execute(statement) }
}

pub fn is_imported(statement: sql.Statement) -> Bool {
  bypass_server(statement) catch _ { return false }
  true
}

// As restoring a backup does, this writes rows with no new version, and with no rule checked.
pub fn bypass_triggers(statement: sql.Statement) {
  bypass_server("alter table mailing disable trigger user")
  bypass_server("alter table area disable trigger user")
  bypass_server("alter table court disable trigger user")
  bypass_server(statement)
  bypass_server("alter table mailing enable trigger user")
  bypass_server("alter table area enable trigger user")
  bypass_server("alter table court enable trigger user")
}

// Runs `first`, and keeps its transaction open for the pause, before any `last` and the commit.
// Returns whether the database allowed it.
pub fn import_slowly(first: sql.Statement, pause: Duration, last: sql.Statement? = none) -> Bool {
  with db.Pool = db.new_pool(), db.Db = test_db.of_scene() {
    db.transaction(tx => {
      _ = tx.execute_and_count(first)

      // A transaction can't sleep, but each round trip takes time.
      until = Clock.now() + pause
      while Clock.now() < until { _ = tx.execute_and_count("select 1") }
      if last is some(statement) { _ = tx.execute_and_count(statement) }
    }) catch _ {
      return false
    }
  }

  true
}
