// These tests run the real main on a simulated machine.
import server/scenarios { CommandResult, run_command }

const divide = "fn main(n: int) \{\n  print(n)\n  print(6 / n)\n}\n"

fn with_tool(scene: fn()) {
  scenarios.run(main, autostart: false, files: [("divide", divide)], scene)
}

fn refused(message: Str) -> CommandResult {
  CommandResult { exit_code: 2, stderr: "dissolve: {message}\n" }
}

test "run prints what the program prints, and where it stopped" with scenarios {
  with_tool(() => {
    expect run_command("run divide -3") == CommandResult { stdout: "-3\n-2\n" }
    expect run_command("run divide 0") == CommandResult {
      exit_code: 1,
      stdout: "0\n",
      stderr: "dissolve: divide:3:11: division by zero\n",
    }
  })
}

test "a missing file, a mistake in it or the wrong numbers exit with 2" with scenarios {
  with_tool(() => {
    expect run_command("run x") == refused("\"x\": no such file or folder")
    expect run_command("run -", input: "\n  oops")
      == refused("-:2:3: expected `record`, `global` or `fn`")
    expect run_command("run divide") == refused("main(n) takes 1 number, but got 0")
  })
}
