// The server's tests are in src/scenes. They run it on a simulated network, disk and clock.
import server/scenarios

pub fn with_server(scene: fn()) {
  scenarios.run(main, settings: ["ADMIN_NAME=boss", "ADMIN_PASSWORD=boss password"], scene)
}
