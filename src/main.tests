// Runs the real main on a simulated machine, for the command's tests. Those are in src/command/,
// with a file for each subject.
import server/scenarios { CommandResult, run_command }

// Runs a test's commands on a machine that has the program in the file p.
pub fn with_program(program: [u8], scene: fn()) {
  scenarios.run(main, autostart: false, () => {
    scenarios.write_file("p", program)
    scene()
  })
}

// Checks all that a command prints, but for the plots.
pub fn expect_report(program: Str, command: Str, exit_code: u8, stdout: Str) {
  with_program(program, () => {
    expect run_command("{command} --no-plots") == CommandResult { exit_code, stdout }
  })
}

// Checks what --explain adds to the report of a program that has something steep.
pub fn expect_explanation(program: Str, command: Str, text: Str) {
  with_program(program, () => {
    usual = run_command("{command} --no-plots")
    expect usual.exit_code == 1
    expect run_command("{command} --no-plots --explain")
      == CommandResult { ..usual, stdout: "{usual.stdout}\n{text}\n" }
  })
}
