import ./checker
import ./model
import ./oddities
import ./printer
import ./samples

const declarations = `
  record P { x: int, y: int }
  record Empty {}
  global g: P
  fn say(n: int): int { print(n) return n }
  fn depth(n: int): int { return n == 0 ? 0 : 1 + depth(n - 1) }
  `

// Returns the lines that a main prints, and then its fault, joined by semicolons.
fn result_of(body: Str) -> Text {
  var lines = List<Text>()
  program = checker.read_program("{declarations} fn main() \{ {body} }")
  outcome = run(program, [], line => lines.push(line))
  if outcome.stop is some(stop) { lines.push(stop.fault.name) }
  lines.join("; ")
}

test "arithmetic is exact, or stops the program" {
  expect result_of(`print("is", 7 / -2, -7 % 2, 2 + 3 * 4, not (1 < 2))`) == "is -3 -1 14 false"
  expect result_of(`print(1) print(1 % 0)`) == "1; division_by_zero"
  expect result_of(`print(9223372036854775807 + 1)`) == "overflow"
  expect result_of(`var m = -9223372036854775807 - 1 print(m % -1) print(m / -1)`) == "0; overflow"
}

test "operands are evaluated from the left, and only when they're needed" {
  expect result_of(`g = new P { y: say(1), x: say(2) } print(g.x, g.y)`) == "1; 2; 2 1"
  expect result_of(`print(say(1) > 1 and say(2) > 0, say(3) > 0 or say(4) > 0)`)
    == "1; 3; false true"
  expect result_of(`g.x = say(1)`) == "1; nil_field"
}

test "a record is shared by its names, and differs from its twin" {
  expect result_of(`var p = new P { x: 1, y: 2 } g = p g.x = 5 print(p.x, p == g)`) == "5 true"
  expect result_of(`print(new Empty {} == new Empty {})`) == "false"
}

test "break and continue act on the nearest loop" {
  body = `var i = 0 while i < 4 { i = i + 1 while true { break } if i == 2 { continue } print(i) }`
  expect result_of(body) == "1; 3; 4"
}

test "a million calls can be nested, and no more" {
  set_time_limit(120s)
  expect result_of(`print(depth(999999)) print(depth(1000000))`) == "999999; too_many_calls"
}

test "allocations are counted for each record type" {
  body = `while n > 0 { g = new P { x: n, y: n } n = n - 1 }`
  program = checker.read_program("{declarations} fn main(n: int) \{ {body} }")
  expect run(program, [3], _ => {}).allocations == [3, 0]
}

// Checks a program, printed and read again, against the model. Says whether it ran to its end.
fn check_run(source: Str, argument: Int) -> Bool {
  program = checker.read_program(source)
  observed = model.observe(program, [argument])
  var lines = List<Text>()
  outcome = run(checker.read_program(printer.print(program)), [argument], line => lines.push(line))
  expect lines == observed.lines and outcome.stop?.fault.name == observed.fault
  expect outcome.allocations
    == program.records.map((type, _) => observed.records.count(record => record.type == type))
  observed.fault is none
}

test "a random program, printed and read again, runs as the model says" {
  var finished = 0
  for seed in 0..200 {
    if check_run(samples.program(seed), seed % 6) { finished += 1 }
    _ = check_run(oddities.program(seed), seed % 6)
  }

  // The samples would test little if most stopped early, or if none did.
  expect 150 < finished < 200
}
