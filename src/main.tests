// These tests run the real main on a simulated machine.
import server/scenarios { CommandResult, run_command, write_file }

fn with_tool(scene: fn()) { scenarios.run(main, autostart: false, scene) }

fn refusal(message: Str) -> CommandResult {
  CommandResult { exit_code: 2, stderr: "seams: {message}\n" }
}

test "a slice that can't be read is refused" with scenarios {
  with_tool(() => {
    write_file("short", "P2 2 2 255 1 2 3")
    expect run_command("short") == refusal("short: the file ends before its last pixel")
    expect run_command("absent") == refusal("absent: no such file or folder")
    expect run_command("").exit_code == 2
  })
}
