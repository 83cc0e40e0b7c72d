// These tests run the real main on a simulated machine.
import server/scenarios { CommandResult, run_command, write_file }

fn with_tool(scene: fn()) { scenarios.run(main, autostart: false, scene) }

test "a course that can't be read exits with 2" with scenarios {
  with_tool(() => {
    write_file("bad", "\nlesson one two\n")
    expect run_command("bad")
      == CommandResult { exit_code: 2, stderr: "bad:2: expected `lesson NAME`\n" }
    expect run_command("x")
      == CommandResult { exit_code: 2, stderr: "concord: \"x\": no such file or folder\n" }
    expect run_command("").exit_code == 2
    expect run_command("--help").stdout.contains("usage")
  })
}
