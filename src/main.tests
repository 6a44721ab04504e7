// Runs the real server on a simulated network, disk and clock. The tests that do so are in scenes/,
// with a file for each subject, and scenes/helpers.tests has what they share.
import server/scenarios

pub fn with_server(scene: fn()) {
  scenarios.run(main, settings: ["ADMIN_NAME=chief", "ADMIN_PASSWORD=chief password"], scene)
}

// Earlier versions gave every admin the same role.
fn add_old_admins() {
  with saved_state.Store = database.open() {
    members.add_admin_from_env("FIRST_NAME", "FIRST_PASSWORD", database, role: 1)
    members.add_admin_from_env("SECOND_NAME", "SECOND_PASSWORD", database, role: 1)
    database.close()
  }
}

fn main_on_old_data() -> u8 {
  add_old_admins() catch _ { return 1 }
  main()
}

// Runs a scene on data in which an earlier version added the admins chief and bea, in that order.
pub fn with_old_admins(scene: fn()) {
  old_admins = [
    "FIRST_NAME=chief",
    "FIRST_PASSWORD=chief password",
    "SECOND_NAME=bea",
    "SECOND_PASSWORD=bea password",
  ]
  scenarios.run(main_on_old_data, settings: old_admins, scene)
}
