import ./checker
import ./optimizer

fn explained(source: Str) -> Text {
  program = checker.read_program(source)
  explain(source, program, optimizer.optimize(program).fates).join("\n")
}

test "each new is listed, with every way in which its records escape" {
  source = `
    record Point { x: int }
    record Line { end: Point }
    record Node { next: Node }
    global kept: Line
    fn draw(line: Line): Point { return new Point { x: 0 } }
    fn main(n: int) {
      var gone = new Point { x: 1 }
      var p = new Point { x: gone.x }
      var line = new Line { end: p }
      if n == 1 { draw(line) draw(line) }
      if n == 2 { kept = line }
      kept.end = p
      var head = new Node { next: new Node { next: nil } }
      return
      p = new Point { x: 2 }
    }
    `
  expect explained(source) == """
    Records, by their line and column in the original
      5:37 new Point: built at once, since it's
          returned on line 5
      7:14 new Point: never built
      8:11 new Point: built only if it's
          part of the Line that's passed to `draw` on line 10
          part of the Line that's stored in the global `kept` on line 11
          stored in the field `end` of a built record on line 12
      9:14 new Line: built only if it's
          passed to `draw` on line 10
          stored in the global `kept` on line 11
      13:14 new Node: never built
      13:31 new Node: built at once, since it's
          stored in the field `next` on line 13 (Node is linked, or too large to nest)
      15:7 new Point: never reached
    """
}

test "a record that one statement hands over twice is explained by the first time" {
  source = `
    record Point { x: int }
    record Line { end: Point }
    fn cut(line: Line): int { line.end = nil return 0 }
    fn draw(line: Line, width: int) {}
    fn main() {
      var line = new Line { end: new Point { x: 1 } }
      draw(line, cut(line))
    }
    `
  expect explained(source) == """
    Records, by their line and column in the original
      6:14 new Line: built only if it's
          passed to `cut` on line 7
      6:30 new Point: built only if it's
          part of the Line that's passed to `cut` on line 7
    """
}

test "a program with no new says so" {
  expect explained(`fn main() {}`) == "The program makes no records."
}
