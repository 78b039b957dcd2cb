// The tests in scenes/ run the real main on a simulated machine, with a file for each subject.
// Their helpers are in scenes/declaring.tests, scenes/fakes.tests and scenes/steps.tests.
import server/scenarios { Peers }
import ./scenes/fakes { Agents }

with scenarios
with Peers = Agents {}

pub fn scene(story: fn()) { scenarios.run(main, autostart: false, story) }
