// Starts the real server beside a database, on a simulated network and clock. The tests of its
// routes are in scenes/.
import sql
import server/db { Schema }
import server/scenarios
import server/test_db

pub fn with_server(scene: fn()) { test_db.run(main, database.Migrations.steps, scene) }

// The earlier builds whose databases have to open, and how many of the migrations each had. They
// end with create_link, the drop of verse_topics_are_listed and the drop of topics_are_spaced.
pub table Build        | step_count: Size {
  before_rules_on_rows | 7
  before_runs          | 17
  before_corrections   | 22
}

// Starts this build on a database in which an earlier one saved `rows`.
pub fn with_upgrade_from(build: Build, rows: [Sql], scene: fn()) {
  test_db.run(main, database.Migrations.steps[..build.step_count], inserts: rows, scene)
}

test "the server won't start with a leader's token that could be guessed"
    with scenarios, Keys, KeyChecks = secrets("fifteen letters") {
  test_db.run(main, database.Migrations.steps, autostart: false, () => {
    expect scenarios.start_command("").wait_for_exit(10s) == 2
  })
}
