import ./checker
import ./model
import ./oddities
import ./optimizer
import ./samples

fn explained(source: Str, through_calls: Bool = false) -> Text {
  program = checker.read_program(source)
  optimized = optimizer.optimize(program, through_calls)
  explain(source, program, optimized.fates, optimized.extents).join("\n")
}

test "each new is listed, with every way in which its records escape" {
  source = `
    record Point { x: int }
    record Line { end: Point }
    record Node { next: Node }
    global kept: Line
    fn draw(line: Line): Point { return new Point { x: 0 } }
    fn main(n: int) {
      var gone = new Point { x: 1 }
      var p = new Point { x: gone.x }
      var line = new Line { end: p }
      if n == 1 { draw(line) draw(line) }
      if n == 2 { kept = line }
      kept.end = p
      var head = new Node { next: new Node { next: nil } }
      return
      p = new Point { x: 2 }
    }
    `
  expect explained(source) == """
    Records, by their line and column in the original
      5:37 new Point: built at once, since it's
          returned on line 5
      7:14 new Point: never built
      8:11 new Point: built only if it's
          part of the Line that's passed to `draw` on line 10
          part of the Line that's stored in the global `kept` on line 11
          stored in the field `end` of a built record on line 12
      9:14 new Line: built only if it's
          passed to `draw` on line 10
          stored in the global `kept` on line 11
      13:14 new Node: never built
      13:31 new Node: built at once, since it's
          stored in the field `next` on line 13 (Node is linked, or too large to nest)
      15:7 new Point: never reached
    """
}

test "a record that one statement hands over twice is explained by the first time" {
  source = `
    record Point { x: int }
    record Line { end: Point }
    fn cut(line: Line): int { line.end = nil return 0 }
    fn draw(line: Line, width: int) {}
    fn main() {
      var line = new Line { end: new Point { x: 1 } }
      draw(line, cut(line))
    }
    `
  expect explained(source) == """
    Records, by their line and column in the original
      6:14 new Line: built only if it's
          passed to `cut` on line 7
      6:30 new Point: built only if it's
          part of the Line that's passed to `cut` on line 7
    """
}

test "a program with no new says so" {
  expect explained(`fn main() {}`) == "The program makes no records."
}

test "code after a loop that never ends, or behind a test that's decided, is never reached" {
  source = `
    record P {}
    fn main() {
      var p = new P {}
      if p == nil { p = new P {} }
      while true {}
      p = new P {}
    }
    `
  expect explained(source).lines()[1..]
    == ["  3:11 new P: never built", "  4:21 new P: never reached", "  6:7 new P: never reached"]
}

test "the body of a loop whose test is decided to be false is never reached" {
  source = `
    record P {}
    global kept: P
    fn main() {
      var p = new P {}
      while p == nil { kept = new P {} }
    }
    `
  expect explained(source).lines()[1..]
    == ["  4:11 new P: never built", "  5:27 new P: never reached"]
}

test "a new in a small function is listed once, with the reasons from all of its calls" {
  source = `
    record P { x: int }
    global kept: P
    fn make(): P { return new P { x: 1 } }
    fn keep(p: P) { kept = p }
    fn unused() { kept = new P { x: 2 } }
    fn other() { kept = make() }
    fn same(p: P): P { return p }
    fn main() {
      keep(make())
      keep(same(make()))
      other()
      print(make().x, same(new P { x: 3 }).x)
    }
    `
  expect explained(source, through_calls: true) == """
    Records, by their line and column in the original
      3:23 new P: built only if it's
          stored in the global `kept` on line 4
          stored in the global `kept` on line 6
      5:22 new P: never reached
      12:24 new P: never built
    """
}

test "a call or a return that isn't seen through says why" {
  functions = `
    record P { x: int }
    record Box { p: P }
    fn walk(p: P): P { spin() return make() }
    fn spin() { if false { spin() } }
    fn make(): P { return new P { x: 1 } }
    fn main() { large(new Box { p: walk(new P { x: 2 }) }) large(new Box { p: make() }) }
    `
  large = "fn large(box: Box): P \{ {"print(1) ".repeat(100)}\nreturn new P \{ x: 3 } }"
  expect explained(functions + large, through_calls: true) == """
    Records, by their line and column in the original
      5:23 new P: built only if it's
          returned on line 3 (`walk` can reach a recursion)
          part of the Box that's passed to `large` on line 6 (`large` is too large)
      6:19 new Box: built at once, since it's
          passed to `large` on line 6 (`large` is too large)
      6:37 new P: built at once, since it's
          passed to `walk` on line 6 (`walk` can reach a recursion)
      6:62 new Box: built at once, since it's
          passed to `large` on line 6 (`large` is too large)
      7:8 new P: built at once, since it's
          returned on line 7 (`large` is too large)
    """
}

test "an early return gives no reason from the code that it skips" {
  source = `
    record P { x: int }
    global kept: P
    fn f(p: P, n: int) {
      while true { while n > 0 { p = new P { x: 1 } return } if n < 0 { break } n = 1 }
      kept = p
    }
    fn g(p: P, n: int) { while true { if n > 0 { return } } kept = new P { x: 2 } }
    fn main(n: int) { f(nil, n) g(nil, n) }
    `
  expect explained(source, through_calls: true).lines()[1..]
    == ["  4:34 new P: never built", "  7:64 new P: never reached"]
}

test "each copy of a loop is explained by itself" {
  source = `
    record P { x: int }
    global kept: P
    fn wait(p: P) { while p.x > 0 { p.x = p.x - 1 } }
    fn main() {
      var p = new P { x: 1 }
      wait(p)
      p = new P { x: 2 }
      wait(p)
      kept = p
    }
    `
  expect explained(source, through_calls: true).lines()[1] == "  5:11 new P: never built"
}

// Checks the printed words against what became of each record in one run.
fn check_words(source: Str, argument: Int, through_calls: Bool = false) {
  program = checker.read_program(source)
  extents = if through_calls { calls.survey(program).extents } else { Map<Text, Extent>() }
  lines = explained(source, through_calls).lines().map(line => line.trim())
  index = scan.LineIndex(source)
  for record in model.observe(program, [argument], through_calls).records {
    position = index.position(record.site)
    heading = "{position.line}:{position.column} new {record.type}: "
    at = lines.find_where(line => line.starts_with(heading)) else panic("each new is listed")
    expect not lines[at].ends_with("never reached")
    escape = record.escape else continue
    reasons = lines[at + 1..].split_where(line => line[0].is_digit())[0]
    expect not lines[at].ends_with("never built") and reasons.has(escape.reason(index, extents))
  }
}

test "the explanation of a random program is true of its run" {
  for seed in 0..200 {
    check_words(samples.program(seed), seed % 6)
    check_words(oddities.program(seed), seed % 6)
    check_words(samples.program_with_calls(seed), seed / 2 % 6, through_calls: true)
  }
}
