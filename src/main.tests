// These tests run the real main on a simulated machine.
import server/scenarios { CommandResult, run_command }

const divide = "fn main(n: int) \{\n  print(n)\n  print(6 / n)\n}\n"

const rare = `
  record Point { x: int }
  global kept: Point
  fn main(n: int) {
    var p = new Point { x: n }
    if n > 9 { kept = p }
    print(n)
  }
  `

const rare_rewritten = `
  record Point { x: int }

  global kept: Point

  fn main(n: int) {
    var p_x = n
    if n > 9 {
      var p = new Point { x: p_x }
      kept = p
    }
    print(n)
  }

  // Records, by their line and column in the original
  //   4:11 new Point: built only if it's
  //       stored in the global `kept` on line 5

  `

fn with_tool(scene: fn()) {
  scenarios.run(main, autostart: false, files: [("divide", divide), ("rare", rare)], scene)
}

fn refused(message: Str) -> CommandResult {
  CommandResult { exit_code: 2, stderr: "dissolve: {message}\n" }
}

test "run prints what the program prints, and where it stopped" with scenarios {
  with_tool(() => {
    expect run_command("run divide -3") == CommandResult { stdout: "-3\n-2\n" }
    expect run_command("run divide 0") == CommandResult {
      exit_code: 1,
      stdout: "0\n",
      stderr: "dissolve: divide:3:11: division by zero\n",
    }
  })
}

test "rewrite prints the new program and its explanation, which can be run" with scenarios {
  with_tool(() => {
    expect run_command("rewrite rare") == CommandResult { stdout: rare_rewritten }
    expect run_command("run - 10", input: rare_rewritten) == CommandResult { stdout: "10\n" }
  })
}

const shoreline: [u8] = embed "../examples/shoreline.rec"

// A thorough run also tries damaged copies of this sample.
test "rewrite explains each record of a full-size program" with scenarios {
  with_tool(() => {
    rewritten = run_command("rewrite -", input: shoreline.utf8() else panic("it's a text"))
    expect rewritten.exit_code == 0
    expect rewritten.stdout.ends_with("""
      // Records, by their line and column in the original
      //   23:13 new Marker: built at once, since it's
      //       stored in the global `markers` on line 23
      //   27:15 new Point: built only if it's
      //       passed to `plant_marker` on line 46
      //   36:40 new Point: built only if it's
      //       passed to `plant_marker` on line 46
      //   37:19 new Stretch: never built
      //   38:15 new Point: never built

      """)
  })
}

test "compare adds the counts of both programs" with scenarios {
  counts = """

    // Allocations  before   after
    //   Point           1       0
    //   in all          1       0
    // Both programs gave the same output (1 line).

    """
  with_tool(() => {
    expect run_command("compare rare 3") == CommandResult { stdout: rare_rewritten + counts }
    expect run_command("compare rare") == refused("main(n) takes 1 number, but got 0")
  })
}

test "compare says so if both programs stop with the same error" with scenarios {
  with_tool(() => {
    compared = run_command("compare divide 0")
    expect compared.exit_code == 0
    expect compared.stdout.ends_with("same output (1 line), and then stopped: division by zero.\n")
  })
}

test "count prints just the end of what compare prints, and has its errors" with scenarios {
  with_tool(() => {
    for arguments in ["rare 3", "rare 10", "divide 0", "rare", "x 1", "-"] {
      compared = run_command("compare {arguments}", input: "oops")
      start = compared.stdout.find_bytes("// Allocations") else compared.stdout.size
      expect run_command("count {arguments}", input: "oops")
        == CommandResult { ..compared, stdout: compared.stdout[start..] }
    }
  })
}

test "a missing file, a mistake in it or the wrong numbers exit with 2" with scenarios {
  with_tool(() => {
    expect run_command("run x") == refused("\"x\": no such file or folder")
    expect run_command("run -", input: "\n  oops")
      == refused("-:2:3: expected `record`, `global` or `fn`")
    expect run_command("run divide") == refused("main(n) takes 1 number, but got 0")
  })
}
