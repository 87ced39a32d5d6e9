// The one way in which tests run the real main, on a simulated machine.
import server/scenarios { CommandResult, run_command }
import ./main as program

// Each run has a new machine, with just these files on it.
pub fn run(
  options: Str,
  input: Str = "",
  files: [(Text, Text)] = [],
  picture: Str = "--width 200 --height 200",
) -> CommandResult {
  var result = CommandResult {}
  scenarios.run(program.main, autostart: false, scene: () => {
    for (name, contents) in files { scenarios.write_file(name, contents) }
    result = run_command("{picture} {options}", input: input)
  })

  result
}

pub fn printed(stdout: Str) -> CommandResult { CommandResult { exit_code: 0, stdout } }

pub fn refused(exit_code: Int, message: Str) -> CommandResult {
  CommandResult { exit_code, stderr: "celltrees: {message}\n" }
}

pub const times_header = "cell,born,divided,time,at_least,at_most,fit,doubts\n"
pub const verdict_columns = "kind,from_frame,to_frame,from_tracks,to_tracks,verdict\n"
