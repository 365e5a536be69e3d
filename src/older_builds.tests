// Starts the server on a database that an older build left, which it then has to migrate.
import keys
import sql
import server/db { Schema }
import server/scenarios
import server/test_db
import ./database { Migrations }
import ./main
import ./studio

with scenarios, Keys, keys.KeyChecks = studio.test_keys()

// How many of the migrations each build had run, and the last of those. The first two have none of
// the database's rules, so a test can add its rows in any order.
pub table Build            | steps: Int | last_step: Literal {
  before_reviews           | 5          | "create_proposal"
  before_database_rules    | 8          | "add_finish_choices"
  before_repeated_repaints | 39         | "add_based_on"
  before_repaint_index     | 42         | "add_own_history"
}

// `inserts` add what that build had saved.
pub fn with_data_of(build: Build, inserts: [Sql], scene: fn()) {
  test_db.run(main.main, Migrations.steps[..build.steps], inserts: inserts, scene)
}

test "each older build's migrations end with the one that's named" {
  build = each(Build.all)
  test_db.run(main.main, Migrations.steps[..build.steps], autostart: false, () => {
    latest = test_db.rows("select name from st_step step order by step desc limit 1")
    expect latest == [["{build.last_step}"]]
  })
}
