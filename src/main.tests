// Tests of the commands, their options and their refusals. They run the real main on a simulated
// machine. So do the cases of whole programs, in the other main_*.tests files.
import server/scenarios { CommandResult, run_command }

with scenarios

const shoreline: [u8] = embed "../examples/shoreline.rec"
pub const walk: [u8] = embed "../examples/walk.rec"

const divide = "fn main(n: int) \{\n  print(n)\n  print(6 / n)\n}\n"

const rare = `
  record Point { x: int }
  global kept: Point
  fn main(n: int) {
    var p = new Point { x: n }
    if n > 9 { kept = p }
    print(n)
  }
  `

const rare_rewritten = `
  record Point { x: int }

  global kept: Point

  fn main(n: int) {
    var p_x = n
    if n > 9 {
      var p = new Point { x: p_x }
      kept = p
    }
    print(n)
  }

  // Records, by their line and column in the original
  //   4:11 new Point: built only if it's
  //       stored in the global `kept` on line 5

  `

fn with_tool(scene: fn()) {
  scenarios.run(main, autostart: false, files: [("divide", divide), ("rare", rare)], scene)
}

// Expects a command that reads a program from its standard input to print exactly this.
pub fn expect_output(arguments: Str, program: [u8], output: Str) {
  with_tool(() => {
    expect run_command(arguments, input: program) == CommandResult { stdout: output }
  })
}

fn refused(message: Str) -> CommandResult {
  CommandResult { exit_code: 2, stderr: "dissolve: {message}\n" }
}

test "run prints what the program prints, and where it stopped" {
  with_tool(() => {
    expect run_command("run divide -3") == CommandResult { stdout: "-3\n-2\n" }
    expect run_command("run divide 0") == CommandResult {
      exit_code: 1,
      stdout: "0\n",
      stderr: "dissolve: divide:3:11: division by zero\n",
    }
  })
}

test "run keeps what a loop printed before it stopped" {
  program = `
    record Point { x: int, y: int }
    fn main(n: int) {
      var p = new Point { x: 12, y: n }
      while true {
        print("slope", p.x / p.y)
        p.y = p.y - 1
      }
    }
    `
  with_tool(() => {
    expect run_command("run - 3", input: program) == CommandResult {
      exit_code: 1,
      stdout: "slope 4\nslope 6\nslope 12\n",
      stderr: "dissolve: -:5:24: division by zero\n",
    }
  })
}

test "rewrite prints the new program and its explanation, which can be run" {
  with_tool(() => {
    expect run_command("rewrite rare") == CommandResult { stdout: rare_rewritten }
    expect run_command("run - 10", input: rare_rewritten) == CommandResult { stdout: "10\n" }
  })
}

// A thorough run also tries damaged copies of this sample.
test "rewrite explains each record of a full-size program" {
  with_tool(() => {
    rewritten = run_command("rewrite -", input: shoreline)
    expect rewritten.exit_code == 0
    expect rewritten.stdout.ends_with("""
      // Records, by their line and column in the original
      //   23:13 new Marker: built at once, since it's
      //       stored in the global `markers` on line 23
      //   27:15 new Point: built only if it's
      //       passed to `plant_marker` on line 46
      //   36:40 new Point: built only if it's
      //       passed to `plant_marker` on line 46
      //   37:19 new Stretch: never built
      //   38:15 new Point: never built

      """)
  })
}

test "compare adds the counts of both programs" {
  counts = """

    // Allocations  before   after
    //   Point           1       0
    //   in all          1       0
    // Both programs gave the same output (1 line).

    """
  with_tool(() => {
    expect run_command("compare rare 3") == CommandResult { stdout: rare_rewritten + counts }
    expect run_command("compare rare") == refused("main(n) takes 1 number, but got 0")
  })
}

test "compare says so if both programs stop with the same error" {
  with_tool(() => {
    compared = run_command("compare divide 0")
    expect compared.exit_code == 0
    expect compared.stdout.ends_with("same output (1 line), and then stopped: division by zero.\n")
  })
}

test "count prints just the end of what compare prints, and has its errors" {
  with_tool(() => {
    for arguments in ["rare 3", "rare 10", "divide 0", "rare", "x 1", "-"] {
      compared = run_command("compare {arguments}", input: "oops")
      start = compared.stdout.find_bytes("// Allocations") else compared.stdout.size
      expect run_command("count {arguments}", input: "oops")
        == CommandResult { ..compared, stdout: compared.stdout[start..] }
    }
  })
}

test "rewrite and compare take the option too, and run refuses it" {
  with_tool(() => {
    rewritten = run_command("rewrite --through-calls -", input: walk).stdout
    expect rewritten.count("fn ") == 1 and rewritten.ends_with("""
      // Records, by their line and column in the original
      //   4:44 new Point: never built
      //   6:31 new Point: built only if it's
      //       stored in the global `far` on line 14

      """)
    counts = run_command("count - -9 --through-calls", input: walk).stdout
    expect run_command("compare --through-calls - -9", input: walk)
      == CommandResult { stdout: "{rewritten}\n{counts}" }

    unknown = run_command("run --other divide 1")
    expect run_command("run --through-calls divide 1") == CommandResult {
      exit_code: 2,
      stderr: unknown.stderr.replace("--other", "--through-calls"),
    }
  })
}

test "a missing file, a mistake in it or the wrong numbers exit with 2" {
  with_tool(() => {
    expect run_command("run x") == refused("\"x\": no such file or folder")
    expect run_command("run -", input: "\n  oops")
      == refused("-:2:3: expected `record`, `global` or `fn`")
    expect run_command("run divide") == refused("main(n) takes 1 number, but got 0")
  })
}

test "a text with a tab is refused for the tab, unless it has no closing quote" {
  with_tool(() => {
    expect run_command("run -", input: "fn main() \{\n  print(\"name\tsize\", 1)\n}\n")
      == refused("-:2:14: a text can't hold U+0009")
    unclosed = "fn main() \{\n  print(\"name\tsize, 1)\n  print(\"end\")\n}\n"
    expect run_command("rewrite -", input: unclosed)
      == refused("-:2:9: this text has no closing quote")
  })
}

test "brackets that are nested too deeply are refused at the first one past the limit" {
  program = "fn main(n: int) \{\n  print({"(".repeat(1001)}n{")".repeat(1001)})\n}\n"
  with_tool(() => {
    expect run_command("run - 1", input: program)
      == refused("-:2:1010: this is nested more than 1000 deep")
  })
}

test "a rewrite that would be nested too deeply prints nothing, and exits with 4" {
  program = """
    record P \{ x: int }
    global g: P
    fn main(n: int) \{
      var p = new P \{ x: 1 }
      if n > 5 \{ g = p }
      print(p.x{" + p.x".repeat(998)})
    }
    """
  with_tool(() => {
    expect run_command("rewrite -", input: program) == CommandResult {
      exit_code: 4,
      stderr: "dissolve: the new program can't be read back: this is nested more than 1000 deep\n",
    }
  })
}

test "a function with nothing to rewrite isn't refused for its nesting" {
  program = """
    fn main(n: int) \{
      print({"not ".repeat(500)}n > 0)
      print({"- ".repeat(600)}n)
      print({"n > 0 ? ".repeat(600)}1{" : 2".repeat(600)})
    }
    """
  counts = """
    // Allocations  before   after
    //   in all          0       0
    // Both programs gave the same output (3 lines).

    """
  expect_output("count - 3", program, counts)
}
