// These tests run the real main on a simulated machine.
import server/scenarios { CommandResult, run_command }

const divide = "fn main(n: int) \{\n  print(n)\n  print(6 / n)\n}\n"

const rare = `
  record Point { x: int }
  global kept: Point
  fn main(n: int) {
    var p = new Point { x: n }
    if n > 9 { kept = p }
    print(n)
  }
  `

const rare_rewritten = `
  record Point { x: int }

  global kept: Point

  fn main(n: int) {
    var p_x = n
    if n > 9 {
      var p = new Point { x: p_x }
      kept = p
    }
    print(n)
  }

  // Records, by their line and column in the original
  //   4:11 new Point: built only if it's
  //       stored in the global `kept` on line 5

  `

fn with_tool(scene: fn()) {
  scenarios.run(main, autostart: false, files: [("divide", divide), ("rare", rare)], scene)
}

fn refused(message: Str) -> CommandResult {
  CommandResult { exit_code: 2, stderr: "dissolve: {message}\n" }
}

test "run prints what the program prints, and where it stopped" with scenarios {
  with_tool(() => {
    expect run_command("run divide -3") == CommandResult { stdout: "-3\n-2\n" }
    expect run_command("run divide 0") == CommandResult {
      exit_code: 1,
      stdout: "0\n",
      stderr: "dissolve: divide:3:11: division by zero\n",
    }
  })
}

test "rewrite prints the new program and its explanation, which can be run" with scenarios {
  with_tool(() => {
    expect run_command("rewrite rare") == CommandResult { stdout: rare_rewritten }
    expect run_command("run - 10", input: rare_rewritten) == CommandResult { stdout: "10\n" }
  })
}

const shoreline: [u8] = embed "../examples/shoreline.rec"

// A thorough run also tries damaged copies of this sample.
test "rewrite explains each record of a full-size program" with scenarios {
  with_tool(() => {
    rewritten = run_command("rewrite -", input: shoreline.utf8() else panic("it's a text"))
    expect rewritten.exit_code == 0
    expect rewritten.stdout.ends_with("""
      // Records, by their line and column in the original
      //   23:13 new Marker: built at once, since it's
      //       stored in the global `markers` on line 23
      //   27:15 new Point: built only if it's
      //       passed to `plant_marker` on line 46
      //   36:40 new Point: built only if it's
      //       passed to `plant_marker` on line 46
      //   37:19 new Stretch: never built
      //   38:15 new Point: never built

      """)
  })
}

test "compare adds the counts of both programs" with scenarios {
  counts = """

    // Allocations  before   after
    //   Point           1       0
    //   in all          1       0
    // Both programs gave the same output (1 line).

    """
  with_tool(() => {
    expect run_command("compare rare 3") == CommandResult { stdout: rare_rewritten + counts }
    expect run_command("compare rare") == refused("main(n) takes 1 number, but got 0")
  })
}

test "compare says so if both programs stop with the same error" with scenarios {
  with_tool(() => {
    compared = run_command("compare divide 0")
    expect compared.exit_code == 0
    expect compared.stdout.ends_with("same output (1 line), and then stopped: division by zero.\n")
  })
}

test "count prints just the end of what compare prints, and has its errors" with scenarios {
  with_tool(() => {
    for arguments in ["rare 3", "rare 10", "divide 0", "rare", "x 1", "-"] {
      compared = run_command("compare {arguments}", input: "oops")
      start = compared.stdout.find_bytes("// Allocations") else compared.stdout.size
      expect run_command("count {arguments}", input: "oops")
        == CommandResult { ..compared, stdout: compared.stdout[start..] }
    }
  })
}

test "a missing file, a mistake in it or the wrong numbers exit with 2" with scenarios {
  with_tool(() => {
    expect run_command("run x") == refused("\"x\": no such file or folder")
    expect run_command("run -", input: "\n  oops")
      == refused("-:2:3: expected `record`, `global` or `fn`")
    expect run_command("run divide") == refused("main(n) takes 1 number, but got 0")
  })
}

const walk = `
  record Point { x: int, y: int }
  global far: Point
  fn sub(a: Point, b: Point): Point { return new Point { x: a.x - b.x, y: a.y - b.y } }
  fn norm2(a: Point): int { return a.x * a.x + a.y * a.y }
  fn at(i: int): Point { return new Point { x: i, y: i * i % 17 } }
  fn main(n: int) {
    var last = at(0)
    var total = 0
    var i = 1
    while i <= n {
      var here = at(i)
      total = total + norm2(sub(here, last))
      if i % 100000 == 0 { far = here }
      last = here
      i = i + 1
    }
    print(total)
  }
  `

test "a walk that's written with helpers builds only the points that it keeps" with scenarios {
  set_time_limit(120s)
  counts = """
    // Allocations   before    after
    //   Point      600,001        3
    //   in all     600,001        3
    // Both programs gave the same output (1 line).

    """
  with_tool(() => {
    expect run_command("count --through-calls - 300000", input: walk)
      == CommandResult { stdout: counts }
  })
}

test "without the option, each call is a hand-over" with scenarios {
  counts = """
    // Allocations  before   after
    //   Point       2,001   2,001
    //   in all      2,001   2,001
    // Both programs gave the same output (1 line).

    """
  with_tool(() => {
    expect run_command("count - 1000", input: walk) == CommandResult { stdout: counts }
  })
}

test "records keep their identity through helpers" with scenarios {
  program = `
    record Point { x: int, y: int }
    record Stretch { from: Point, to: Point }
    global kept: Point
    fn nudge(a: Point, b: Point): bool {
      a.x = a.x + 1
      b.x = b.x * 2
      var same = a == b
      a = nil
      return same
    }
    fn join(a: Point, b: Point): Stretch { return new Stretch { from: a, to: b } }
    fn first_past(s: Stretch, limit: int): Point {
      var p = s.from
      while true {
        if p.x > limit { return p }
        if p == s.to { return nil }
        p = s.to
      }
      return nil
    }
    fn keep(p: Point) {
      if p == nil or p.y != 4 { return }
      kept = p
      kept.x = -1
    }
    fn main(n: int) {
      var i = 0
      while i < n {
        var p = new Point { x: i, y: i }
        var q = i % 2 == 0 ? p : new Point { x: 10, y: i }
        print(nudge(p, q), p.x, q.x)
        var far = first_past(join(p, q), 5)
        keep(far)
        print(far == nil, far == p, far == q, p == kept, p.x)
        i = i + 1
      }
    }
    `
  counts = """
    // Allocations  before   after
    //   Point           9       1
    //   Stretch         6       0
    //   in all         15       1
    // Both programs gave the same output (12 lines).

    """
  with_tool(() => {
    expect run_command("count --through-calls - 6", input: program)
      == CommandResult { stdout: counts }
  })
}

test "calls keep their order, and their errors" with scenarios {
  program = `
    record Point { x: int, y: int }
    fn step(p: Point): int {
      p.x = p.x + 1
      print("step", p.x)
      return p.x
    }
    fn slope(p: Point): int { return p.y / p.x }
    fn main(n: int) {
      var p = new Point { x: 0, y: 12 }
      print(p.x, step(p), p.x + step(p), p.x)
      while step(p) < 6 {
        if p.x == 4 { continue }
        print(p.x > 4 and step(p) > 0, p.x == 3 ? slope(p) : 0)
      }
      print(slope(new Point { x: n, y: step(p) }))
    }
    `
  counts = """
    // Allocations  before   after
    //   Point           2       0
    //   in all          2       0
    // Both programs gave the same output (11 lines), and then stopped: division by zero.

    """
  with_tool(() => {
    expect run_command("count --through-calls - 0", input: program)
      == CommandResult { stdout: counts }
  })
}

test "a function of size 100 is seen through, and one of 101 isn't" with scenarios {
  program = `
    record Fits { n: int }
    record Over { n: int }
    global sum: int
    fn nine(n: int) {
      sum = sum + n
      sum = sum + n
      sum = sum + n
      sum = sum + n
      sum = sum + n
      sum = sum + n
      sum = sum + n
      if n < 0 { return }
    }
    fn hundred(f: Fits) {
      nine(f.n)
      nine(f.n)
      nine(f.n)
      nine(f.n)
      nine(f.n)
      nine(f.n)
      nine(f.n)
      nine(f.n)
      nine(f.n)
      nine(f.n)
    }
    fn hundred_and_one(o: Over) {
      nine(o.n)
      nine(o.n)
      nine(o.n)
      nine(o.n)
      nine(o.n)
      nine(o.n)
      nine(o.n)
      nine(o.n)
      nine(o.n)
      nine(o.n)
      o.n = 0
    }
    fn main() {
      hundred(new Fits { n: 1 })
      var o = new Over { n: 2 }
      hundred_and_one(o)
      print(sum, o.n)
    }
    `
  counts = """
    // Allocations  before   after
    //   Fits            1       0
    //   Over            1       1
    //   in all          2       1
    // Both programs gave the same output (1 line).

    """
  with_tool(() => {
    expect run_command("count --through-calls -", input: program)
      == CommandResult { stdout: counts }
  })
}

test "a recursive function's helpers are seen through" with scenarios {
  program = `
    record Point { x: int, y: int }
    global total: int
    fn sub(a: Point, b: Point): Point { return new Point { x: a.x - b.x, y: a.y - b.y } }
    fn norm2(a: Point): int { return a.x * a.x + a.y * a.y }
    fn mid(a: Point, b: Point): Point { return new Point { x: (a.x + b.x) / 2, y: (a.y + b.y) / 2 + 1 } }
    fn measure(a: Point, b: Point, depth: int) {
      if depth == 0 {
        total = total + norm2(sub(b, a))
        return
      }
      var m = mid(a, b)
      measure(a, m, depth - 1)
      measure(m, b, depth - 1)
    }
    fn main(depth: int) {
      measure(new Point { x: 0, y: 0 }, new Point { x: 4096, y: 0 }, depth)
      print(total)
    }
    `
  counts = """
    // Allocations  before   after
    //   Point       2,049   1,025
    //   in all      2,049   1,025
    // Both programs gave the same output (1 line).

    """
  with_tool(() => {
    expect run_command("count --through-calls - 10", input: program)
      == CommandResult { stdout: counts }
  })
}

test "a helper that can reach a recursion isn't seen through" with scenarios {
  program = `
    record Point { x: int, y: int }
    record Marker { at: Point, next: Marker }
    global markers: Marker
    fn gcd(a: int, b: int): int { return b == 0 ? a : gcd(b, a % b) }
    fn posts(p: Point): int { return gcd(p.x, p.y) }
    fn at(i: int): Point { return new Point { x: 6 * i, y: 4 } }
    fn plant(p: Point) { markers = new Marker { at: p, next: markers } }
    fn main(n: int) {
      var i = 1
      while i <= n {
        var p = at(i)
        if i % 4 == 0 { print(posts(p)) }
        if i % 6 == 0 { plant(p) }
        i = i + 1
      }
    }
    `
  counts = """
    // Allocations  before   after
    //   Point          24       8
    //   Marker          4       4
    //   in all         28      12
    // Both programs gave the same output (6 lines).

    """
  with_tool(() => {
    expect run_command("count --through-calls - 24", input: program)
      == CommandResult { stdout: counts }
  })
}

test "a helper's calls count toward the million" with scenarios {
  set_time_limit(120s)
  program = `
    record Point { x: int, y: int }
    fn x_of(p: Point): int { return p.x }
    fn twice_x(p: Point): int { return 2 * x_of(p) }
    fn dive(left: int): int {
      if left > 0 { return dive(left - 1) }
      return twice_x(new Point { x: 21, y: 0 })
    }
    fn main(n: int) {
      print(dive(n))
      print(dive(n + 1))
    }
    `
  counts = """
    // Allocations  before   after
    //   Point           2       0
    //   in all          2       0
    // Both programs gave the same output (1 line), and then stopped: more than a million calls are nested.

    """
  with_tool(() => {
    expect run_command("count --through-calls - 999997", input: program)
      == CommandResult { stdout: counts }
  })
}

test "rewrite and compare take the option too, and run refuses it" with scenarios {
  with_tool(() => {
    rewritten = run_command("rewrite --through-calls -", input: walk).stdout
    expect rewritten.count("fn ") == 1 and rewritten.ends_with("""
      // Records, by their line and column in the original
      //   3:44 new Point: never built
      //   5:31 new Point: built only if it's
      //       stored in the global `far` on line 13

      """)
    counts = run_command("count - -9 --through-calls", input: walk).stdout
    expect run_command("compare --through-calls - -9", input: walk)
      == CommandResult { stdout: "{rewritten}\n{counts}" }

    unknown = run_command("run --other divide 1")
    expect run_command("run --through-calls divide 1") == CommandResult {
      exit_code: 2,
      stderr: unknown.stderr.replace("--other", "--through-calls"),
    }
  })
}

test "a segment that's measured with four helpers takes 9 lines" with scenarios {
  program = `
    record Point { x: int, y: int }
    record Segment { from: Point, to: Point }
    fn point(x: int, y: int): Point { return new Point { x: x, y: y } }
    fn sub(a: Point, b: Point): Point { return point(a.x - b.x, a.y - b.y) }
    fn dot(a: Point, b: Point): int { return a.x * b.x + a.y * b.y }
    fn length2(s: Segment): int {
      var d = sub(s.to, s.from)
      return dot(d, d)
    }
    fn main(n: int) {
      var s = new Segment { from: point(1, 2), to: point(n, n + 1) }
      print(length2(s))
    }
    `
  output = `
    record Point { x: int, y: int }
    record Segment { from: Point, to: Point }

    fn main(n: int) {
      var point_y2 = n + 1
      var s_from_x = 1
      var s_from_y = 2
      var s_to_x = n
      var s_to_y = point_y2
      var point_x2 = s_to_x - s_from_x
      var point_y3 = s_to_y - s_from_y
      var length2_dot_result = point_x2 * point_x2 + point_y3 * point_y3
      print(length2_dot_result)
    }

    // Records, by their line and column in the original
    //   3:42 new Point: never built
    //   11:11 new Segment: never built

    `
  with_tool(() => {
    expect run_command("rewrite --through-calls -", input: program)
      == CommandResult { stdout: output }
  })
}

test "copies are left out in a loop, and the counts stay the same" with scenarios {
  program = `
    record Point { x: int, y: int }
    fn point(x: int, y: int): Point { return new Point { x: x, y: y } }
    fn sub(a: Point, b: Point): Point { return point(a.x - b.x, a.y - b.y) }
    fn norm2(a: Point): int { return a.x * a.x + a.y * a.y }
    fn main(n: int) {
      var last = point(0, 0)
      var total = 0
      var i = 1
      while i <= n {
        var here = point(i, i * i % 17)
        total = total + norm2(sub(here, last))
        last = here
        i = i + 1
      }
      print(total)
    }
    `
  output = `
    record Point { x: int, y: int }

    fn main(n: int) {
      var last_x = 0
      var last_y = 0
      var total = 0
      var i = 1
      while i <= n {
        var point_y2 = i * i % 17
        var here_x = i
        var here_y = point_y2
        var point_x2 = here_x - last_x
        var point_y3 = here_y - last_y
        var norm2_result = point_x2 * point_x2 + point_y3 * point_y3
        total = total + norm2_result
        last_x = here_x
        last_y = here_y
        i = i + 1
      }
      print(total)
    }

    // Records, by their line and column in the original
    //   2:42 new Point: never built

    // Allocations  before   after
    //   Point       2,001       0
    //   in all      2,001       0
    // Both programs gave the same output (1 line).

    `
  with_tool(() => {
    expect run_command("compare --through-calls - 1000", input: program)
      == CommandResult { stdout: output }
  })
}

test "globals and literals are written in place, and nothing is worked out" with scenarios {
  program = `
    record Point { x: int, y: int }
    global scale: int
    fn stretch(p: Point, by: int, shift: int, up: bool): int {
      return up ? p.y * by + shift : p.x * by
    }
    fn main(n: int) {
      scale = n
      var p = new Point { x: n, y: 2 }
      print(stretch(p, scale, -5, true))
    }
    `
  output = `
    record Point { x: int, y: int }

    global scale: int

    fn main(n: int) {
      scale = n
      var p_x = n
      var p_y = 2
      var stretch_shift = -5
      var stretch_result = true ? p_y * scale + stretch_shift : p_x * scale
      print(stretch_result)
    }

    // Records, by their line and column in the original
    //   8:11 new Point: never built

    `
  with_tool(() => {
    expect run_command("rewrite --through-calls -", input: program)
      == CommandResult { stdout: output }
  })
}

test "the caller's variables stay, and so does a result that's set on two lines" with scenarios {
  program = `
    record Point { x: int, y: int }
    fn larger(p: Point): int {
      if p.x > p.y {
        return p.x
      }
      return p.y
    }
    fn across(p: Point): int { return p.x }
    fn main(n: int) {
      var m = n
      var p = new Point { x: m, y: 7 }
      var across_too = m
      print(larger(p), across(p), across_too)
    }
    `
  output = `
    record Point { x: int, y: int }

    fn main(n: int) {
      var larger_result = 0
      var m = n
      var p_x = m
      var p_y = 7
      var across_too = m
      if p_x > p_y {
        larger_result = p_x
      } else {
        larger_result = p_y
      }
      print(larger_result, p_x, across_too)
    }

    // Records, by their line and column in the original
    //   11:11 new Point: never built

    `
  without_option = `
    record Point { x: int, y: int }

    fn larger(p: Point): int {
      if p.x > p.y {
        return p.x
      }
      return p.y
    }

    fn across(p: Point): int {
      return p.x
    }

    fn main(n: int) {
      var m = n
      var p_x = m
      var p_y = 7
      var across_too = m
      var p = new Point { x: p_x, y: p_y }
      print(larger(p), across(p), across_too)
    }

    // Records, by their line and column in the original
    //   11:11 new Point: built only if it's
    //       passed to `larger` on line 13

    `
  with_tool(() => {
    expect run_command("rewrite --through-calls -", input: program)
      == CommandResult { stdout: output }
    expect run_command("rewrite -", input: program) == CommandResult { stdout: without_option }
  })
}

test "a record is built straight from what its fields repeat" with scenarios {
  program = `
    record Point { x: int, y: int }
    global kept: Point
    fn point(x: int, y: int): Point { return new Point { x: x, y: y } }
    fn keep_far(x: int, y: int, limit: int): Point {
      var p = point(x, y)
      if x > limit {
        kept = p
      }
      return kept
    }
    fn main(n: int) {
      print(keep_far(n, 3, 100) == nil)
    }
    `
  output = `
    record Point { x: int, y: int }

    global kept: Point

    fn main(n: int) {
      if n > 100 {
        var keep_far_p = new Point { x: n, y: 3 }
        kept = keep_far_p
      }
      print(kept == nil)
    }

    // Records, by their line and column in the original
    //   3:42 new Point: built only if it's
    //       stored in the global `kept` on line 7

    // Allocations  before   after
    //   Point           1       1
    //   in all          1       1
    // Both programs gave the same output (1 line).

    `
  with_tool(() => {
    expect run_command("compare --through-calls - 101", input: program)
      == CommandResult { stdout: output }
  })
}

test "a built record's field is read through the global that holds it" with scenarios {
  program = `
    record Point { x: int, y: int }
    global home: Point
    fn gap(a: Point, b: Point): int { return a.x - b.x }
    fn main(n: int) {
      home = new Point { x: 1, y: 2 }
      print(gap(new Point { x: n, y: 0 }, home))
    }
    `
  output = `
    record Point { x: int, y: int }

    global home: Point

    fn main(n: int) {
      home = new Point { x: 1, y: 2 }
      var gap_result = n - home.x
      print(gap_result)
    }

    // Records, by their line and column in the original
    //   5:10 new Point: built at once, since it's
    //       stored in the global `home` on line 5
    //   6:13 new Point: never built

    `
  with_tool(() => {
    expect run_command("rewrite --through-calls -", input: program)
      == CommandResult { stdout: output }
  })
}

test "copies are left out in a recursive function" with scenarios {
  program = `
    record Point { x: int, y: int }
    fn across(p: Point, by: int): int { return p.x * by }
    fn down(n: int) {
      if n > 0 {
        print(across(new Point { x: n, y: 0 }, 10))
        down(n - 1)
      }
    }
    fn main(n: int) { down(n) }
    `
  output = `
    record Point { x: int, y: int }

    fn down(n: int) {
      if n > 0 {
        nest(1)
        var across_result = n * 10
        print(across_result)
        down(n - 1)
      }
    }

    fn main(n: int) {
      down(n)
    }

    fn nest(depth: int) {
      if depth > 1 {
        nest(depth - 1)
      }
    }

    // Records, by their line and column in the original
    //   5:18 new Point: never built

    // Allocations  before   after
    //   Point           3       0
    //   in all          3       0
    // Both programs gave the same output (3 lines).

    `
  with_tool(() => {
    expect run_command("compare --through-calls - 3", input: program)
      == CommandResult { stdout: output }
  })
}

test "a function with nothing to rewrite isn't refused for its nesting" with scenarios {
  program = """
    fn main(n: int) \{
      print({"not ".repeat(500)}n > 0)
      print({"- ".repeat(600)}n)
      print({"n > 0 ? ".repeat(600)}1{" : 2".repeat(600)})
    }
    """
  counts = """
    // Allocations  before   after
    //   in all          0       0
    // Both programs gave the same output (3 lines).

    """
  with_tool(() => {
    expect run_command("count - 3", input: program) == CommandResult { stdout: counts }
  })
}

test "a text with a tab is refused for the tab, unless it has no closing quote" with scenarios {
  with_tool(() => {
    expect run_command("run -", input: "fn main() \{\n  print(\"name\tsize\", 1)\n}\n")
      == refused("-:2:14: a text can't hold U+0009")
    unclosed = "fn main() \{\n  print(\"name\tsize, 1)\n  print(\"end\")\n}\n"
    expect run_command("rewrite -", input: unclosed)
      == refused("-:2:9: this text has no closing quote")
  })
}
