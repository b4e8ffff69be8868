// Whole programs, and what the command prints of them: records in branches and loops.
import server/scenarios
import ./main { expect_output }

with scenarios

test "a change to a record that's no longer read is dropped" {
  program = `
    record Point { x: int, y: int }
    global home: Point
    fn main(n: int) {
      home = new Point { x: 5, y: 6 }
      var p = new Point { x: n, y: 0 }
      if n > 1 { p.x = 55 }
      var q = p
      q.x = 7
      print(q.x)
      if n > 2 { p = new Point { x: 2, y: 0 } } else { p = home }
      print(p.x)
    }
    `
  output = `
    record Point { x: int, y: int }

    global home: Point

    fn main(n: int) {
      var serial = 0
      var p_id = 0
      var p_x = 0
      var p: Point = nil
      home = new Point { x: 5, y: 6 }
      var q_x = 7
      print(q_x)
      if n > 2 {
        p_x = 2
        p = nil
        serial = serial + 1
        p_id = serial
      } else {
        p = home
        p_id = 0
      }
      print(p_id != 0 ? p_x : p.x)
    }

    // Records, by their line and column in the original
    //   4:10 new Point: built at once, since it's
    //       stored in the global `home` on line 4
    //   5:11 new Point: never built
    //   10:18 new Point: never built

    `
  expect_output("rewrite -", program, output)
}

test "names share a record through a loop's breaks and continues" {
  program = `
    record Point { x: int, y: int }
    global kept: Point
    fn main(n: int) {
      var first = new Point { x: 0, y: 0 }
      var last = first
      var i = 0
      while true {
        i = i + 1
        if i > n { break }
        last.x = last.x + i
        if i % 2 == 1 { continue }
        if i == 4 { kept = last }
        last = new Point { x: i, y: 99 }
      }
      print(first.x, last.x, first == last)
    }
    `
  output = `
    record Point { x: int, y: int }

    global kept: Point

    fn main(n: int) {
      var serial = 0
      var first_x = 0
      var first_y = 0
      var first: Point = nil
      serial = serial + 1
      var first_id = serial
      var last_id = first_id
      var last_x = first_x
      var last_y = first_y
      var i = 0
      while true {
        i = i + 1
        if i > n {
          break
        }
        last_x = last_x + i
        if first_id == last_id {
          first_x = last_x
        }
        if i % 2 == 1 {
          continue
        }
        if i == 4 {
          var last = new Point { x: last_x, y: last_y }
          if first_id == last_id {
            first = last
            first_id = 0
          }
          kept = last
        }
        last_x = i
        last_y = 99
        serial = serial + 1
        last_id = serial
      }
      print(first_id != 0 ? first_x : first.x, last_x, first_id == last_id)
    }

    // Records, by their line and column in the original
    //   4:15 new Point: built only if it's
    //       stored in the global `kept` on line 12
    //   13:12 new Point: built only if it's
    //       stored in the global `kept` on line 12

    // Allocations  before   after
    //   Point           3       1
    //   in all          3       1
    // Both programs gave the same output (1 line).

    `
  expect_output("compare - 5", program, output)
}
