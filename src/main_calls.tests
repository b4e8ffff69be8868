// Whole programs, and what the command prints of them: which calls are seen through, and how.
import server/scenarios
import ./main { expect_output, walk }

with scenarios

test "without the option, each call is a hand-over" {
  counts = """
    // Allocations  before   after
    //   Point       2,001   2,001
    //   in all      2,001   2,001
    // Both programs gave the same output (1 line).

    """
  expect_output("count - 1000", walk, counts)
}

test "a walk that's written with helpers builds only the points that it keeps" {
  set_time_limit(120s)
  counts = """
    // Allocations   before    after
    //   Point      600,001        3
    //   in all     600,001        3
    // Both programs gave the same output (1 line).

    """
  expect_output("count --through-calls - 300000", walk, counts)
}

test "records keep their identity through helpers" {
  program = `
    record Point { x: int, y: int }
    record Stretch { from: Point, to: Point }
    global kept: Point
    fn nudge(a: Point, b: Point): bool {
      a.x = a.x + 1
      b.x = b.x * 2
      var same = a == b
      a = nil
      return same
    }
    fn join(a: Point, b: Point): Stretch { return new Stretch { from: a, to: b } }
    fn first_past(s: Stretch, limit: int): Point {
      var p = s.from
      while true {
        if p.x > limit { return p }
        if p == s.to { return nil }
        p = s.to
      }
      return nil
    }
    fn keep(p: Point) {
      if p == nil or p.y != 4 { return }
      kept = p
      kept.x = -1
    }
    fn main(n: int) {
      var i = 0
      while i < n {
        var p = new Point { x: i, y: i }
        var q = i % 2 == 0 ? p : new Point { x: 10, y: i }
        print(nudge(p, q), p.x, q.x)
        var far = first_past(join(p, q), 5)
        keep(far)
        print(far == nil, far == p, far == q, p == kept, p.x)
        i = i + 1
      }
    }
    `
  counts = """
    // Allocations  before   after
    //   Point           9       1
    //   Stretch         6       0
    //   in all         15       1
    // Both programs gave the same output (12 lines).

    """
  expect_output("count --through-calls - 6", program, counts)
}

test "calls keep their order, and their errors" {
  program = `
    record Point { x: int, y: int }
    fn step(p: Point): int {
      p.x = p.x + 1
      print("step", p.x)
      return p.x
    }
    fn slope(p: Point): int { return p.y / p.x }
    fn main(n: int) {
      var p = new Point { x: 0, y: 12 }
      print(p.x, step(p), p.x + step(p), p.x)
      while step(p) < 6 {
        if p.x == 4 { continue }
        print(p.x > 4 and step(p) > 0, p.x == 3 ? slope(p) : 0)
      }
      print(slope(new Point { x: n, y: step(p) }))
    }
    `
  counts = """
    // Allocations  before   after
    //   Point           2       0
    //   in all          2       0
    // Both programs gave the same output (11 lines), and then stopped: division by zero.

    """
  expect_output("count --through-calls - 0", program, counts)
}

test "a return from inside two loops sets a flag, and breaks out of each" {
  program = `
    record Point { x: int, y: int }
    fn find(p: Point, goal: int): Point {
      while p.y < 3 {
        while p.x < 3 {
          if p.x * p.y == goal { return p }
          p.x = p.x + 1
        }
        p = new Point { x: 0, y: p.y + 1 }
      }
      return nil
    }
    fn main(n: int) {
      var start = new Point { x: 0, y: 0 }
      var found = find(start, n)
      if found != nil { print(found.x, found.y) }
      print(found == start, start.x)
    }
    `
  output = `
    record Point { x: int, y: int }

    fn main(n: int) {
      var serial = 0
      var returned = false
      var found_id = 0
      var found_x = 0
      var found_y = 0
      var start_x = 0
      var start_y = 0
      serial = serial + 1
      var start_id = serial
      var find_p_id = start_id
      var find_p_x = start_x
      var find_p_y = start_y
      while true {
        while find_p_y < 3 {
          while find_p_x < 3 {
            if find_p_x * find_p_y == n {
              found_id = find_p_id
              found_x = find_p_x
              found_y = find_p_y
              returned = true
              break
            }
            find_p_x = find_p_x + 1
            if start_id == find_p_id {
              start_x = find_p_x
            }
          }
          if returned {
            break
          }
          var fresh_x = 0
          var fresh_y = find_p_y + 1
          serial = serial + 1
          var fresh_id = serial
          find_p_id = fresh_id
          find_p_x = fresh_x
          find_p_y = fresh_y
        }
        if returned {
          break
        }
        found_id = 0
        break
      }
      returned = false
      if found_id != 0 {
        print(found_x, found_y)
      }
      print(found_id == start_id, start_x)
    }

    // Records, by their line and column in the original
    //   8:9 new Point: never built
    //   13:15 new Point: never built

    // Allocations  before   after
    //   Point           2       0
    //   in all          2       0
    // Both programs gave the same output (2 lines).

    `
  expect_output("compare --through-calls - 2", program, output)
}

test "a function of size 100 is seen through, and one of 101 isn't" {
  program = `
    record Fits { n: int }
    record Over { n: int }
    global sum: int
    fn nine(n: int) {
      sum = sum + n
      sum = sum + n
      sum = sum + n
      sum = sum + n
      sum = sum + n
      sum = sum + n
      sum = sum + n
      if n < 0 { return }
    }
    fn hundred(f: Fits) {
      nine(f.n)
      nine(f.n)
      nine(f.n)
      nine(f.n)
      nine(f.n)
      nine(f.n)
      nine(f.n)
      nine(f.n)
      nine(f.n)
      nine(f.n)
    }
    fn hundred_and_one(o: Over) {
      nine(o.n)
      nine(o.n)
      nine(o.n)
      nine(o.n)
      nine(o.n)
      nine(o.n)
      nine(o.n)
      nine(o.n)
      nine(o.n)
      nine(o.n)
      o.n = 0
    }
    fn main() {
      hundred(new Fits { n: 1 })
      var o = new Over { n: 2 }
      hundred_and_one(o)
      print(sum, o.n)
    }
    `
  counts = """
    // Allocations  before   after
    //   Fits            1       0
    //   Over            1       1
    //   in all          2       1
    // Both programs gave the same output (1 line).

    """
  expect_output("count --through-calls -", program, counts)
}

test "a helper that can reach a recursion isn't seen through" {
  program = `
    record Point { x: int, y: int }
    record Marker { at: Point, next: Marker }
    global markers: Marker
    fn gcd(a: int, b: int): int { return b == 0 ? a : gcd(b, a % b) }
    fn posts(p: Point): int { return gcd(p.x, p.y) }
    fn at(i: int): Point { return new Point { x: 6 * i, y: 4 } }
    fn plant(p: Point) { markers = new Marker { at: p, next: markers } }
    fn main(n: int) {
      var i = 1
      while i <= n {
        var p = at(i)
        if i % 4 == 0 { print(posts(p)) }
        if i % 6 == 0 { plant(p) }
        i = i + 1
      }
    }
    `
  counts = """
    // Allocations  before   after
    //   Point          24       8
    //   Marker          4       4
    //   in all         28      12
    // Both programs gave the same output (6 lines).

    """
  expect_output("count --through-calls - 24", program, counts)
}

test "a list's nodes are built when they're linked, or passed to a recursion" {
  program = `
    record Point { x: int }
    record Node { at: Point, next: Node }
    fn length(list: Node): int { return list == nil ? 0 : 1 + length(list.next) }
    fn push(x: int, rest: Node): Node { return new Node { at: new Point { x: x }, next: rest } }
    fn unused(): Point { return new Point { x: 0 } }
    fn main(n: int) {
      var list = push(1, push(2, nil))
      if n > 0 { print(length(list)) }
    }
    `
  output = `
    record Point { x: int }
    record Node { at: Point, next: Node }

    fn length(list: Node): int {
      return list == nil ? 0 : 1 + length(list.next)
    }

    fn main(n: int) {
      var push_result_at = new Point { x: 2 }
      var push_result = new Node { at: push_result_at, next: nil }
      var list_at_x = 1
      var list_next = push_result
      if n > 0 {
        var list_at = new Point { x: list_at_x }
        var list = new Node { at: list_at, next: list_next }
        print(length(list))
      }
    }

    // Records, by their line and column in the original
    //   4:44 new Node: built only if it's
    //       stored in the field `next` on line 4 (Node is linked, or too large to nest)
    //       passed to `length` on line 8 (`length` can reach a recursion)
    //   4:59 new Point: built only if it's
    //       part of the Node that's stored in the field `next` on line 4 (Node is linked, or too large to nest)
    //       part of the Node that's passed to `length` on line 8 (`length` can reach a recursion)
    //   5:29 new Point: never reached

    // Allocations  before   after
    //   Point           2       1
    //   Node            2       1
    //   in all          4       2
    // Both programs gave the same output (0 lines).

    `
  expect_output("compare --through-calls - 0", program, output)
}

test "a recursive function's helpers are seen through" {
  program = `
    record Point { x: int, y: int }
    global total: int
    fn sub(a: Point, b: Point): Point { return new Point { x: a.x - b.x, y: a.y - b.y } }
    fn norm2(a: Point): int { return a.x * a.x + a.y * a.y }
    fn mid(a: Point, b: Point): Point { return new Point { x: (a.x + b.x) / 2, y: (a.y + b.y) / 2 + 1 } }
    fn measure(a: Point, b: Point, depth: int) {
      if depth == 0 {
        total = total + norm2(sub(b, a))
        return
      }
      var m = mid(a, b)
      measure(a, m, depth - 1)
      measure(m, b, depth - 1)
    }
    fn main(depth: int) {
      measure(new Point { x: 0, y: 0 }, new Point { x: 4096, y: 0 }, depth)
      print(total)
    }
    `
  counts = """
    // Allocations  before   after
    //   Point       2,049   1,025
    //   in all      2,049   1,025
    // Both programs gave the same output (1 line).

    """
  expect_output("count --through-calls - 10", program, counts)
}

test "a helper's calls count toward the million" {
  set_time_limit(120s)
  program = `
    record Point { x: int, y: int }
    fn x_of(p: Point): int { return p.x }
    fn twice_x(p: Point): int { return 2 * x_of(p) }
    fn dive(left: int): int {
      if left > 0 { return dive(left - 1) }
      return twice_x(new Point { x: 21, y: 0 })
    }
    fn main(n: int) {
      print(dive(n))
      print(dive(n + 1))
    }
    `
  counts = """
    // Allocations  before   after
    //   Point           2       0
    //   in all          2       0
    // Both programs gave the same output (1 line), and then stopped: more than a million calls are nested.

    """
  expect_output("count --through-calls - 999997", program, counts)
}
