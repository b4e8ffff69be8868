// These tests run the real main on a simulated machine.
import server/scenarios { CommandResult, run_command }

fn with_tool(scene: fn()) { scenarios.run(main, autostart: false, scene) }

test "a file that can't be read, or has a mistake, exits with 2" with scenarios {
  with_tool(() => {
    expect run_command("x")
      == CommandResult { exit_code: 2, stderr: "dissolve: \"x\": no such file or folder\n" }
    expect run_command("-", input: "\n  oops") == CommandResult {
      exit_code: 2,
      stderr: "dissolve: 2:3: expected `record`, `global` or `fn`\n",
    }
  })
}
