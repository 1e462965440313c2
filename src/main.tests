// The tests of the running server are in scenes/, and start it with this.
import server/scenarios

pub fn with_server(steps: fn()) {
  settings: List<Text> = ["TREASURER_NAME=meera", "TREASURER_PASSWORD=meera password"]
  scenarios.run(main, settings: settings, steps)
}
