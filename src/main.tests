// Runs the real server beside an empty database, on a simulated network and clock, for the tests in
// scenes/.
import sql
import server/db { Schema }
import server/test_db

pub fn with_server(scene: fn()) { with_saved(database.Migrations.steps, [], scene) }

// The database starts with just these migrations, and then these rows. The server runs the rest.
pub fn with_saved(steps: [db.Step], inserts: [Sql], autostart: Bool = true, scene: fn()) {
  test_db.run(main, steps, autostart, inserts: inserts, scene)
}
