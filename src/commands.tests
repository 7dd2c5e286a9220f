// Lets the tests of any subject run the real main, and the real Go, on a simulated machine.
import server/scenarios { CommandResult, run_command }
import ./main

// Runs the command on these files, and expects it to print just these lines.
pub fn expect_run(arguments: Str, files: [(Str, [u8])], exit_code: u8, printed: Str) {
  scenarios.run(main.main, autostart: false, files: files, () => {
    expect run_command(arguments) == CommandResult { exit_code, stdout: "{printed}\n" }
  })
}
