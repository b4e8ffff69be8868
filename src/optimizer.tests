import ./checker
import ./model { Allocation, Observed }
import ./oddities
import ./printer
import ./rewrites { expect_alike, main_body }
import ./samples
import ./shuffles

// Checks the rules on one run, and returns how many records the new program allocated.
fn check_rules(source: Str, arguments: [Int], through_calls: Bool = false) -> Int {
  program = checker.read_program(source)
  optimized = optimize(program, through_calls)
  text = printer.print(optimized.program)
  (before, after) = expect_alike(program, text, arguments, through_calls)
  for type, _ in program.records {
    expect count(after.records, type) <= count(before.records, type)

    // A statement's records are built just before it, so one that stops partway may build extra.
    if before.fault is none {
      expect count(after.records, type) == count(before.escaped(), type)
    }
  }

  check_explanation(optimized.fates, before)
  after.records.size
}

fn count(records: [Allocation], type: Str) -> Int { records.count(record => record.type == type) }

fn check_explanation(fates: Fates, run: Observed) {
  for record in run.records {
    expect fates.has(record.site)  // It isn't called "never reached".
    fate = fates[record.site]
    if record.escape is some(escape) {
      expect fate.escapes.has(escape)
    } else if run.fault is none {
      expect fate.is_dissolved  // It isn't called "built at once".
    }
  }
}

const declarations = `
  record Point { x: int, y: int }
  record Line { a: Point, b: Point }
  record Node { x: int, next: Node }
  global kept: Point
  fn keep(p: Point): int { kept = p p.x = p.x + 100 return 0 }
  `

fn with_main(body: Str) -> Text { "{declarations}\nfn main(n: int) \{\n{body}\n}" }

fn allocations(body: Str, n: Int) -> Int { check_rules(with_main(body), [n]) }

test "a record is built only on the branch where it escapes, even if it's used afterwards" {
  body = `
    var p = new Point { x: 1, y: 2 }
    var q = p
    if n > 0 { keep(p) }
    q.y = 5
    print(p.x, p.y, q == kept, p == q)
    `
  expect allocations(body, 0) == 0 and allocations(body, 1) == 1
}

test "a record that escapes again and again is built once" {
  body = `var p = new Point { x: 1, y: 2 } while n > 0 { n = n - 1 keep(p) print(p.x) }`
  expect allocations(body, 0) == 0 and allocations(body, 5) == 1
}

test "names that share a record on some paths see each other's changes on just those" {
  body = `
    var first = new Point { x: 0, y: 0 }
    var last = first
    while n > 0 {
      last.y = last.y + n
      print(first == last, first.y)
      last = new Point { x: last.y, y: last.x }
      n = n - 1
    }
    print(first == last, last.x, last.y)
    `
  expect allocations(body, each(0, 1, 4)) == 0
}

test "a record inside another is dissolved with it, and can escape alone" {
  body = `
    var p = new Point { x: 1, y: 2 }
    var line = new Line { a: p, b: p }
    if n == 1 { line.b = new Point { x: line.b.y, y: line.b.x } }
    line.a.x = 7
    if n == 2 { keep(line.b) }
    print(p.x, line.a.x, line.b.x, line.a == line.b)
    `
  expect allocations(body, each(0, 1)) == 0 and allocations(body, 2) == 1
}

test "a record that links to itself is built" {
  expect allocations(`var a = new Node { x: 1, next: nil } a.next = a print(a.next == a)`, 0) == 1
}

test "a call that's skipped builds nothing" {
  body = `var p = new Point { x: 1, y: 2 } print(n > 0 and keep(p) == 0, p.x)`
  expect allocations(body, 0) == 0 and allocations(body, 1) == 1
}

test "an error in a field that's never read still stops the program" {
  expect allocations(`print(1) var p = new Point { x: 1 / n, y: kept.x } print(2)`, each(0, 1)) == 0
}

// Each of these stops the program when n is the smallest int.
const failing: List<Text> = ["-n", "n + n", "n - 1", "n * 2", "n / -1", "1 / (n - n)", "n % 0"]

test "a calculation that fails still stops the program, wherever its value goes unused" {
  calculation = failing[each(0..failing.size)]
  unused: Text = each(
    "var q = new Point \{ x: {calculation}, y: 0 }",
    "var q = new Point \{ x: n < 0 ? {calculation} : 0, y: 0 }",
    "var line = new Line \{ a: p, b: new Point \{ x: ({calculation}) / 2, y: 0 } }",
    "p.x = {calculation}",
    "if {calculation} > 0 \{ p.x = 3 }",
    "if not (n < 0 and {calculation} > 0) \{ p = nil }",
  )
  source = with_main("var p = new Point \{ x: 1, y: 2 } print(1) {unused} print(2)")
  expect model.observe(checker.read_program(source), [Int.min_value()]).fault is not none
  expect check_rules(source, [Int.min_value()]) == 0
}

test "a parameter that's only named inside a loop keeps its record from one turn to the next" {
  walk =
    `fn walk(p: Point, n: int) { while n > 0 { n = n - 1 p = new Point { x: p.x + 1, y: 0 } } }`
  expect check_rules(walk + with_main(`walk(new Point { x: 0, y: 0 }, n)`), [3]) == 1
}

// Returns the new body of a main, on one line.
fn rewritten(body: Str) -> Text {
  main_body(printer.print(optimize(checker.read_program(with_main(body))).program))
}

test "only the variables that are used remain" {
  expect rewritten(`var p = new Point { x: n, y: 2 } var q = p q.x = 3 print(p.x, p == q)`)
    == `var q_x = 3 var p_x = q_x print(p_x, true)`
  expect rewritten(`var p = new Point { x: n, y: 2 } if n > 0 { keep(p) }`)
    == `var p_x = n var p_y = 2 if n > 0 { var p = new Point { x: p_x, y: p_y } keep(p) }`
}

test "a record that a variable no longer holds isn't kept up to date for it" {
  body = `
    var p = new Point { x: n, y: 0 }
    if n > 1 { p.x = 55 }
    var q = p
    q.x = 7
    print(q.x)
    if n > 2 { p = new Point { x: 2, y: 0 } } else { p = kept }
    print(p.x)
    `
  expect not rewritten(body).contains("55") and not rewritten(body).contains("p_x = q_x")
  expect allocations(body, each(0, 2, 3)) == 0
}

test "a value that's always replaced inside a `while true` is still given before it" {
  expect rewritten(`var p = new Point { x: n, y: 0 } while true { p.x = 5 break } print(p.x)`)
    == `var p_x = n while true { p_x = 5 break } print(p_x)`
}

test "a test whose branches come to nothing is dropped, unless it can fail" {
  start = `var p = new Point { x: 1, y: 2 }`
  expect rewritten("{start} if n % 2 == 0 \{ p.x = 3 } print(p.y)") == `var p_y = 2 print(p_y)`
  expect allocations("{start} if {each("n % 0", "1 / n")} == 0 \{ p.x = 3 } print(p.y)", 0) == 0
}

test "a variable that's nil or dissolved needs just one test" {
  body = `
    var best: Point = nil
    while n > 0 {
      if best == nil or best.x > n { best = new Point { x: n, y: 0 } }
      n = n - 1
    }
    if best != nil { print(best.x) }
    `
  expect rewritten(body).contains("if best_id == 0 or best_x > n")
  expect rewritten(body).ends_with(`if best_id != 0 { print(best_x) }`)
  expect allocations(body, each(0, 3)) == 0
}

test "a test against nil is trusted only as far as it goes" {
  parts = ["p == nil", "nil != p", "not (p == nil)", "p == kept", "p.x > 0", "n % 2 == 0"]
  condition = "{parts[each(0..6)]} {each("and", "or")} {parts[each(0..6)]}"
  body = """
    var p: Point = nil
    if n > 1 \{ p = new Point \{ x: n, y: 0 } }
    print({condition} ? p == nil : p != nil)
    if {condition} \{ print(p == nil, 1) } else \{ print(p == nil, 2) }
    while {condition} \{ print(p.x) break }
    """
  for n in 0..4 { expect allocations(body, n) == 0 }
}

// Each comes out the same in every run, for a Point `p` that was just made.
const decided: List<Text> = [
  "true",
  "false",
  "p == nil",
  "nil != p",
  "p == p",
  "p != p",
  "p == kept",
  "new Point \{ x: 1, y: 2 } == p",
]

test "behind a test that's decided, code is kept and explained just if it runs" {
  condition = decided[each(0..decided.size)]
  store = `kept = new Point { x: 77, y: 0 }`
  guarded: Text = each(
    "if {condition} \{ {store} }",
    "if {condition} \{} else \{ {store} }",
    "if {condition} \{ return } {store}",
    "while {condition} \{ {store} break }",
    "while {condition} \{ return } {store}",
    "while n > 0 \{ n = n - 1 while {condition} \{ {store} return } }",
    "kept = {condition} ? new Point \{ x: 77, y: 0 } : nil",
  )
  body = "var p = new Point \{ x: 1, y: 2 } {guarded}"
  program = checker.read_program(with_main(body))
  made = Set.of(model.observe(program, [2]).records.map(record => record.site))
  expect Set.of(optimize(program).fates.keys()) == made
  expect rewritten(body).contains("77") == (allocations(body, 2) == 1)
}

test "only a record whose id is tested is counted" {
  body = `var p = new Point { x: 1, y: 2 } var q = new Point { x: 3, y: 4 } if n > 0 { keep(p) } print(p.x, q.x)`
  expect rewritten(body).count("serial = serial + 1") == 1
}

test "code with nothing to dissolve is left as it was" {
  for body in [
    `var unused = 1 kept = new Point { x: n, y: 2 }`,
    `var p = n > 0 ? kept : nil print(p != nil and keep(p) == 0)`,
  ] {
    expect rewritten(body) == body
  }
}

test "random programs keep every rule" {
  set_time_limit(120s)
  for seed in 0..3000 { _ = check_rules(samples.program(seed), [seed % 6]) }
}

test "programs with odd records, names and numbers keep every rule" {
  set_time_limit(120s)
  for seed in 0..2000 { _ = check_rules(oddities.program(seed), [seed % 6]) }
}

const helpers = `
  fn at(x: int): Point { return new Point { x: x, y: 0 } }
  fn step(p: Point): int { p.x = p.x + 1 print("step", p.x) return p.x }
  fn keep_if(p: Point, b: bool) { if not b { return } kept = p }
  fn swapped(p: Point, q: Point): Point { p.y = q.y + 1 var t = p p = q q = t return p }
  fn find(p: Point, q: Point, n: int): Point {
    while true {
      while p.x < 3 { p.x = p.x + 1 if p.x == n { return p } }
      if n > 5 { break }
      if n < 0 { return nil }
      return q
    }
    return at(n)
  }
  fn forever(p: Point): int { while true { print(1 / p.x) p.x = p.x - 1 } }
  `

// Returns how many records a main allocates when its calls are seen through.
fn seen_through(body: Str, n: Int) -> Int { check_rules(helpers + with_main(body), [n], true) }

test "a record that a helper stores on one branch is built only when that branch runs" {
  body = `var p = at(1) keep_if(p, n > 0) p.x = 2 print(p == kept, p.x)`
  expect seen_through(body, 0) == 0 and seen_through(body, 1) == 1
}

test "operands keep their order around a call, and skipped ones stay skipped" {
  use: Str = each(
    `print(p.x, step(p), p.x + step(p), p.x)`,
    `print(n > 0 and step(p) > 0, n > 0 or step(p) > 0, n > 0 ? step(p) : p.x)`,
    `p = new Point { y: p.x, x: step(p) }`,
    `var line = new Line { a: p, b: nil } line.a.y = step(line.a) line.b.x = step(p)`,
    `while step(p) < 5 { if p.x == 3 { continue } print(p.x) }`,
    `if step(p) == n { print(1) } else if step(p) == n + 2 { print(2) }`,
    `swapped(p, at(step(p))).x = step(p)`,
  )
  expect seen_through("var p = at(0) {use} print(p.x, p.y)", each(0, 1)) == 0
}

test "parameters may share a record, be assigned to, and be returned" {
  call: Str = each("var r = swapped(p, q)", "var r = swapped(p, p)", "p = swapped(p, q) var r = p")
  body = "var p = at(1) var q = at(2) {call} r.x = 7 print(p.x, p.y, q.x, r == p, r == q)"
  expect seen_through(body, 0) == 0
}

test "a return from inside two loops leaves both, but not the caller's" {
  body = `
    var i = 0
    while i < 2 {
      i = i + 1
      var p = at(0)
      var q = at(9)
      var found = find(p, q, n)
      print(found == p, found == q, found == nil, p.x)
    }
    `
  expect seen_through(body, each(-1, 2, 4, 6)) == 0
}

test "a function can end with a call that never returns" {
  last = `fn last(n: int): int { return forever(at(n)) }`
  expect check_rules(last + helpers + with_main(`print(last(n))`), [2], true) == 0
}

test "a small function is left out unless the new program calls it" {
  source = `
    record P {}
    fn inlined(p: P) { called_from_inlined() }
    fn called_from_inlined() {}
    fn unused() { called_from_unused() }
    fn called_from_unused() {}
    fn unused_recursion(p: P) { inlined(p) called_from_recursion() unused_recursion(p) }
    fn called_from_recursion() {}
    fn skipped() {}
    fn main() { var p = new P {} inlined(p) if p == nil { skipped() } }
    `
  program = checker.read_program(source)
  expect optimize(program, through_calls: true).program.functions.keys()
    == ["called_from_inlined", "unused_recursion", "called_from_recursion", "main", "nest"]
  expect optimize(program).program.functions.keys() == program.functions.keys()
}

test "random programs with calls keep every rule, whether or not those are seen through" {
  set_time_limit(120s)
  for seed in 0..2000 {
    source = samples.program_with_calls(seed)
    _ = check_rules(source, [seed / 2 % 6], through_calls: true)
    if seed < 300 { _ = check_rules(source, [seed / 2 % 6]) }
  }
}

test "programs with odd records, names and numbers keep every rule when calls are seen through" {
  set_time_limit(120s)
  for seed in 0..1000 {
    _ = check_rules(oddities.program(seed), [seed % 6], through_calls: true)
  }
}

test "the function that counts calls takes no name that the program has" {
  source = `
    record P {}
    global depth: int
    fn nest(p: P) { print(1) }
    fn nest2() { print(2) }
    fn main(n: int) { if n > 0 { main(n - 1) } nest(new P {}) nest2() }
    `
  expect check_rules(source, [1], through_calls: true) == 0
}

// Each of these programs makes its calls from a recursion, so they're counted under any limit.
test "a random program that nests too many calls stops at the same point" {
  set_time_limit(120s)
  var stopped = 0
  for seed in 1..1000 by 2 {
    program = checker.read_program(samples.program_with_calls(seed))
    text = printer.print(optimize(program, through_calls: true).program)
    for max_calls in 1..6 {
      (before, _) = expect_alike(program, text, [seed / 2 % 6], max_calls: max_calls)
      if max_calls > 2 and before.fault == "too_many_calls" { stopped += 1 }
    }
  }

  expect stopped > 50
}

test "programs whose helpers move values about keep every rule" {
  set_time_limit(120s)
  for seed in 0..3000 {
    _ = check_rules(shuffles.program(seed), [seed % 7], through_calls: true)
  }
}
