// The scenes run the real server on a simulated network, disk and clock. They're in scenes/, with a
// file for each subject, and what they share is in scenes/helpers.tests.
import server/scenarios

pub fn with_server(scene: fn()) {
  scenarios.run(main, settings: ["ADMIN_NAME=root", "ADMIN_PASSWORD=root password"], scene)
}
