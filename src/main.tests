// Scenes run the real server beside an empty database, on a simulated network and clock.
import server/db { Schema }
import server/test_db

pub fn with_server(scene: fn()) { with_settings([], scene) }

pub fn with_settings(variables: [Str], scene: fn()) {
  test_db.run(main, database.Migrations.steps, settings: variables, scene)
}
