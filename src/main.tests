// The command's tests are in command/, with a file for each subject. These helpers let them run the
// real main on a simulated machine.
import server/scenarios { CommandResult, run_command }

// Each file's name and contents.
pub type Files = List<(Text, Text)>

pub fn with_files(files: Files, scene: fn()) {
  disk = files.map(((name, contents)) => (name[..], contents.bytes))
  scenarios.run(main, autostart: false, files: disk, scene)
}

// Runs a command that should succeed.
pub fn printed(command: Str) -> Text {
  result = run_command(command)
  expect result.exit_code == 0 and result.stderr == ""
  result.stdout
}

pub fn refused(exit_code: u8, message: Str) -> CommandResult {
  CommandResult { exit_code, stderr: "drought: {message}\n" }
}

// Whether `--holder` accepts the text. This is far quicker than running the command.
pub fn is_holder(text: Str) -> Bool { Holder.of(text) is not none }
