// Runs the real main on a simulated machine. The tests that use these helpers are in command/,
// which has a file for each subject.
import server/scenarios { CommandResult, run_command, write_file }

const track = "track main from 0,0 heading 0\n  straight 1000\n"
pub const stock = "gap 3\nwagon coach pivots 280 body 400 30\n"

pub const coach_and_van =
  "gap 3\nwagon coach pivots 210 body 303 36\nwagon van pivots 60 body 115 35\n"

// Runs the scene on a machine that has the files track and stock.
pub fn with_tool(scene: fn()) {
  scenarios.run(main, autostart: false, files: [("track", track), ("stock", stock)], scene)
}

// Runs the command on those two files and this scenery.
pub fn run_with(scenery: Str, options: Str = "") -> CommandResult {
  write_file("scenery", scenery)
  run_command("track stock scenery {options}")
}

// Runs the command on this text alone, which is in layout.txt.
pub fn run_layout(text: Str, options: Str = "") -> CommandResult {
  var ran = CommandResult {}
  with_tool(() => {
    write_file("layout.txt", text)
    ran = run_command("layout.txt {options}")
  })

  ran
}

pub fn refused(message: Str) -> CommandResult {
  CommandResult { exit_code: 2, stderr: "clearance: {message}\n" }
}

test "each verdict has its exit code" with scenarios {
  with_tool(() => {
    expect run_with("post signal 500,19 diameter 1").exit_code == 0
    expect run_with("post signal 500,18 diameter 1").exit_code == 1
    expect run_with("post signal 500,18.5 diameter 1").exit_code == 3

    stopped = run_with("post signal 500,0 diameter 0", "--limit 1")
    expect stopped.exit_code == 3 and stopped.stdout.contains("uncertain  0.000  to  720.000")
    expect stopped.stdout.contains("stopped at the limit")
  })
}
