// Runs the real main on a simulated machine, for the tests in command/. Those have a file for each
// group of rules.
import server/scenarios { CommandResult, run_command }

const usual_options = [("--length", "38.5"), ("--limit", "480"), ("--ready", "2027-05-03T07:00")]

// Runs a command on a machine that has the route in route.json. The barge, the crew's limit and the
// ready time are the usual ones, unless `options` gives others. That time is on a Monday.
pub fn run(command: Str, route: Str, options: Str = "", file: Str = "route.json") -> CommandResult {
  var line = "{command} {file}"
  for (name, value) in usual_options {
    if not options.contains(name) { line.add(" {name} {value}") }
  }

  var answer = CommandResult {}
  scenarios.run(main, autostart: false, files: [("route.json", route)], () => {
    answer = run_command("{line} {options}")
  })

  answer
}

pub fn printed(text: Str) -> CommandResult { CommandResult { stdout: text } }

pub fn refusal(exit_code: u8, message: Str) -> CommandResult {
  CommandResult { exit_code, stderr: "barge: {message}\n" }
}
