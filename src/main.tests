// The ways in which a scene starts the real server, on a simulated network, disk and clock.
//
// Each subject's tests are in one file:
//
//   accounts.tests      accounts, passwords and admins
//   access.tests        each route as each kind of caller, and what a customer can learn
//   catalog.tests       declaring kinds of test and processes
//   steps.tests         slabs, steps, deliveries and undoing them
//   pieces.tests        showing pieces
//   uploads.tests       uploads, and pieces that change during one
//   duplicates.tests    uploads and renames that would make a copy
//   reports.tests       lists of files, and downloads
//   renames.tests       renaming a file
//   untested.tests      the lengths that need a test
//   holds.tests         held pieces and the recall list
//   hold_search.tests   the search behind that list, on large mills
//   releases.tests      releasing a failure
//   query.tests         unknown names in a query
//   retries.tests       crashes, disk faults and idempotency keys
//   random_work.tests   the server against slow models
//   state.tests         the rules that every change has to pass
//
// fraction, span, placement and evidence have small tests of their own. The helpers, fixtures and
// models that tests share are in testing/, where mill.tests is the place to start.
import server/scenarios

// The server starts with no data, and with an admin called "admin".
pub fn with_server(scene: fn()) {
  scenarios.run(main, settings: ["ADMIN_NAME=admin", "ADMIN_PASSWORD=admin pass phrase"], scene)
}

// An earlier version gave every admin the lowest rank.
fn add_two_old_admins() {
  with saved_state.Store = database.open(store_options) {
    members.add_admin_from_env("FIRST_NAME", "OLD_PASSWORD", database, role: admin_rank)
    members.add_admin_from_env("SECOND_NAME", "OLD_PASSWORD", database, role: admin_rank)
  }
}

fn main_after_old_admins() -> u8 {
  add_two_old_admins() catch _ { return 1 }
  main()
}

// The server starts with the admins "admin" and "admin2", as an earlier version stored them.
pub fn with_old_admins(scene: fn()) {
  old_admins = ["FIRST_NAME=admin", "SECOND_NAME=admin2", "OLD_PASSWORD=an old pass phrase"]
  scenarios.run(main_after_old_admins, settings: old_admins, scene)
}
