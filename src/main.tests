// Runs the real main on a simulated machine, for the tests in command/, which has a file for each
// subject.
import server/scenarios { CommandResult, run_command }
import ./helpers { figures_in }

pub fn with_tool(scene: fn()) { scenarios.run(main, autostart: false, scene) }

// `figures` is a row, as helpers.tests describes.
pub fn run_jam(figures: Str) -> CommandResult {
  run_command(figures_in(figures).map((option, figure) => "--{option} {figure}").join(" "))
}
