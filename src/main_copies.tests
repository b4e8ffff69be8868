// Whole programs, and what the command prints of them: which of the helpers' copies are left out.
import server/scenarios
import ./main { expect_output }

with scenarios

test "a segment that's measured with four helpers takes 9 lines" {
  program = `
    record Point { x: int, y: int }
    record Segment { from: Point, to: Point }
    fn point(x: int, y: int): Point { return new Point { x: x, y: y } }
    fn sub(a: Point, b: Point): Point { return point(a.x - b.x, a.y - b.y) }
    fn dot(a: Point, b: Point): int { return a.x * b.x + a.y * b.y }
    fn length2(s: Segment): int {
      var d = sub(s.to, s.from)
      return dot(d, d)
    }
    fn main(n: int) {
      var s = new Segment { from: point(1, 2), to: point(n, n + 1) }
      print(length2(s))
    }
    `
  output = `
    record Point { x: int, y: int }
    record Segment { from: Point, to: Point }

    fn main(n: int) {
      var point_y2 = n + 1
      var s_from_x = 1
      var s_from_y = 2
      var s_to_x = n
      var s_to_y = point_y2
      var point_x2 = s_to_x - s_from_x
      var point_y3 = s_to_y - s_from_y
      var length2_dot_result = point_x2 * point_x2 + point_y3 * point_y3
      print(length2_dot_result)
    }

    // Records, by their line and column in the original
    //   3:42 new Point: never built
    //   11:11 new Segment: never built

    `
  expect_output("rewrite --through-calls -", program, output)
}

test "globals and literals are written in place, and nothing is worked out" {
  program = `
    record Point { x: int, y: int }
    global scale: int
    fn stretch(p: Point, by: int, shift: int, up: bool): int {
      return up ? p.y * by + shift : p.x * by
    }
    fn main(n: int) {
      scale = n
      var p = new Point { x: n, y: 2 }
      print(stretch(p, scale, -5, true))
    }
    `
  output = `
    record Point { x: int, y: int }

    global scale: int

    fn main(n: int) {
      scale = n
      var p_x = n
      var p_y = 2
      var stretch_shift = -5
      var stretch_result = true ? p_y * scale + stretch_shift : p_x * scale
      print(stretch_result)
    }

    // Records, by their line and column in the original
    //   8:11 new Point: never built

    `
  expect_output("rewrite --through-calls -", program, output)
}

test "a record is built straight from what its fields repeat" {
  program = `
    record Point { x: int, y: int }
    global kept: Point
    fn point(x: int, y: int): Point { return new Point { x: x, y: y } }
    fn keep_far(x: int, y: int, limit: int): Point {
      var p = point(x, y)
      if x > limit {
        kept = p
      }
      return kept
    }
    fn main(n: int) {
      print(keep_far(n, 3, 100) == nil)
    }
    `
  output = `
    record Point { x: int, y: int }

    global kept: Point

    fn main(n: int) {
      if n > 100 {
        var keep_far_p = new Point { x: n, y: 3 }
        kept = keep_far_p
      }
      print(kept == nil)
    }

    // Records, by their line and column in the original
    //   3:42 new Point: built only if it's
    //       stored in the global `kept` on line 7

    // Allocations  before   after
    //   Point           1       1
    //   in all          1       1
    // Both programs gave the same output (1 line).

    `
  expect_output("compare --through-calls - 101", program, output)
}

test "a built record's field is read through the global that holds it" {
  program = `
    record Point { x: int, y: int }
    global home: Point
    fn gap(a: Point, b: Point): int { return a.x - b.x }
    fn main(n: int) {
      home = new Point { x: 1, y: 2 }
      print(gap(new Point { x: n, y: 0 }, home))
    }
    `
  output = `
    record Point { x: int, y: int }

    global home: Point

    fn main(n: int) {
      home = new Point { x: 1, y: 2 }
      var gap_result = n - home.x
      print(gap_result)
    }

    // Records, by their line and column in the original
    //   5:10 new Point: built at once, since it's
    //       stored in the global `home` on line 5
    //   6:13 new Point: never built

    `
  expect_output("rewrite --through-calls -", program, output)
}

test "copies are left out in a loop, and the counts stay the same" {
  program = `
    record Point { x: int, y: int }
    fn point(x: int, y: int): Point { return new Point { x: x, y: y } }
    fn sub(a: Point, b: Point): Point { return point(a.x - b.x, a.y - b.y) }
    fn norm2(a: Point): int { return a.x * a.x + a.y * a.y }
    fn main(n: int) {
      var last = point(0, 0)
      var total = 0
      var i = 1
      while i <= n {
        var here = point(i, i * i % 17)
        total = total + norm2(sub(here, last))
        last = here
        i = i + 1
      }
      print(total)
    }
    `
  output = `
    record Point { x: int, y: int }

    fn main(n: int) {
      var last_x = 0
      var last_y = 0
      var total = 0
      var i = 1
      while i <= n {
        var point_y2 = i * i % 17
        var here_x = i
        var here_y = point_y2
        var point_x2 = here_x - last_x
        var point_y3 = here_y - last_y
        var norm2_result = point_x2 * point_x2 + point_y3 * point_y3
        total = total + norm2_result
        last_x = here_x
        last_y = here_y
        i = i + 1
      }
      print(total)
    }

    // Records, by their line and column in the original
    //   2:42 new Point: never built

    // Allocations  before   after
    //   Point       2,001       0
    //   in all      2,001       0
    // Both programs gave the same output (1 line).

    `
  expect_output("compare --through-calls - 1000", program, output)
}

test "copies are left out in a recursive function" {
  program = `
    record Point { x: int, y: int }
    fn across(p: Point, by: int): int { return p.x * by }
    fn down(n: int) {
      if n > 0 {
        print(across(new Point { x: n, y: 0 }, 10))
        down(n - 1)
      }
    }
    fn main(n: int) { down(n) }
    `
  output = `
    record Point { x: int, y: int }

    fn down(n: int) {
      if n > 0 {
        nest(1)
        var across_result = n * 10
        print(across_result)
        down(n - 1)
      }
    }

    fn main(n: int) {
      down(n)
    }

    fn nest(depth: int) {
      if depth > 1 {
        nest(depth - 1)
      }
    }

    // Records, by their line and column in the original
    //   5:18 new Point: never built

    // Allocations  before   after
    //   Point           3       0
    //   in all          3       0
    // Both programs gave the same output (3 lines).

    `
  expect_output("compare --through-calls - 3", program, output)
}

test "the caller's variables stay, and so does a result that's set on two lines" {
  program = `
    record Point { x: int, y: int }
    fn larger(p: Point): int {
      if p.x > p.y {
        return p.x
      }
      return p.y
    }
    fn across(p: Point): int { return p.x }
    fn main(n: int) {
      var m = n
      var p = new Point { x: m, y: 7 }
      var across_too = m
      print(larger(p), across(p), across_too)
    }
    `
  output = `
    record Point { x: int, y: int }

    fn main(n: int) {
      var larger_result = 0
      var m = n
      var p_x = m
      var p_y = 7
      var across_too = m
      if p_x > p_y {
        larger_result = p_x
      } else {
        larger_result = p_y
      }
      print(larger_result, p_x, across_too)
    }

    // Records, by their line and column in the original
    //   11:11 new Point: never built

    `
  without_option = `
    record Point { x: int, y: int }

    fn larger(p: Point): int {
      if p.x > p.y {
        return p.x
      }
      return p.y
    }

    fn across(p: Point): int {
      return p.x
    }

    fn main(n: int) {
      var m = n
      var p_x = m
      var p_y = 7
      var across_too = m
      var p = new Point { x: p_x, y: p_y }
      print(larger(p), across(p), across_too)
    }

    // Records, by their line and column in the original
    //   11:11 new Point: built only if it's
    //       passed to `larger` on line 13

    `
  expect_output("rewrite --through-calls -", program, output)
  expect_output("rewrite -", program, without_option)
}

test "a copy stays if a loop may set its source, or if it's a nil whose field is used" {
  program = `
    record Point { x: int }
    global level: int
    global limit: int
    fn raise() { level = level + 1 }
    fn climb(p: Point, from: int, to: int) {
      while level < to {
        if level == 1 {
          raise()
          continue
        }
        print(from, p == nil ? 0 : p.x)
        level = level + 1
      }
    }
    fn main(n: int) {
      limit = n
      climb(nil, level, limit)
    }
    `
  output = `
    record Point { x: int }

    global level: int
    global limit: int

    fn raise() {
      level = level + 1
    }

    fn main(n: int) {
      limit = n
      var climb_p: Point = nil
      var climb_from = level
      while level < limit {
        if level == 1 {
          raise()
          continue
        }
        print(climb_from, climb_p == nil ? 0 : climb_p.x)
        level = level + 1
      }
    }

    // The program makes no records.

    `
  expect_output("rewrite --through-calls -", program, output)
}
