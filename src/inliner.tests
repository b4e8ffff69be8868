import ./checker
import ./lowering
import ./optimizer
import ./printer
import ./rewrites { expect_alike, main_body }
import ./samples

// Inlines the calls in each function of a program, and returns its text.
fn inlined(source: Str) -> Text {
  program = checker.read_program(source)
  survey = calls.survey(program)
  var changed = copy program
  for name, function in program.functions {
    is_deep = survey.deep.has(name)
    hoisted = hoist.hoist(program, function, survey.record_helpers, reuses: is_deep)
    with_calls = inline_calls(program, hoisted, survey, if is_deep { "nest" } else { none })
    changed.functions[name] = lowering.lower(program, with_calls)
  }

  changed.functions["nest"] = nesting.function(program, "nest")
  printer.print(changed)
}

// Returns the new body of a main, on one line.
fn inlined_main(functions: Str, body: Str) -> Text {
  main_body(inlined("record P \{ x: int } global g: P {functions} fn main(n: int) \{ {body} }"))
}

test "a parameter gets a variable of its own, unless it can share the caller's" {
  expect inlined_main(`fn f(p: P, k: int): int { return p.x + k }`, `n = f(g, n)`)
    == `var f_p = g n = f_p.x + n`
  expect inlined_main(`fn f(p: P, k: int) { if true { k = 1 } }`, `var p = g f(p, n)`)
    == `var p = g var f_k = n if true { f_k = 1 }`
}

test "a call stays if it passes no record, or its function isn't small" {
  functions = `fn f(k: int): int { return k } fn h(p: P): int { return h(p) }`
  expect inlined_main(functions, `print(f(n), h(g))`) == `print(f(n), h(g))`
}

test "a value that isn't wanted is still worked out" {
  expect inlined_main(`fn f(): P { return new P { x: 1 / 0 } }`, `f()`)
    == `var f_result = new P { x: 1 / 0 }`
}

test "an early return becomes an else, if it can" {
  f = `fn f(p: P) { if p == nil { return } if p.x > 0 { print(1) } else { return } print(2) }`
  expect inlined_main(f, `var p = g f(p)`)
    == `var p = g if p != nil { if p.x > 0 { print(1) print(2) } }`
}

test "any other return becomes a break, with a flag if it's inside a loop" {
  f = `fn f(p: P) { if p != nil { if p.x > 0 { return } } print(1) }`
  expect inlined_main(f, `var p = g f(p)`)
    == `var p = g while true { if p != nil { if p.x > 0 { break } } print(1) break }`

  h = `fn h(p: P) { while p != nil { return } print(1) }`
  expect inlined_main(h, `var p = g h(p)`)
    == `var returned = false var p = g while true { while p != nil { returned = true break } `
      + `if returned { break } print(1) break } returned = false`
}

test "in a recursion, each inlined call is counted, and none stays inside it" {
  functions = `fn f(p: P): int { return h(p.x) } fn h(k: int): int { return k }`
  expect inlined_main(functions, `n = f(g) main(h(n))`)
    == `var f_p = g nest(1) var h_k = f_p.x nest(2) var f_h_result = h_k n = f_h_result main(h(n))`
  expect inlined_main(functions, `n = f(g)`) == `var f_p = g n = h(f_p.x)`
}

test "in a recursion, more calls need no more variables" {
  functions = `
    fn f(p: P): P { var q = p while q.x > 0 { return q } return nil }
    fn h(p: P): int { return p.x }
    `
  line = `print(g.x + h(f(g)), n > 0 and f(g) == f(g)) f(g) `
  counts = [1, 5].map(lines => {
    source = "record P \{ x: int } global g: P {functions} fn main(n: int) \{ {line.repeat(lines)} main(n) }"
    checker.read_program(inlined(source)).functions["main"].locals.size
  })

  expect counts[0] == counts[1]
}

test "the variables that are added for a call are marked, along with their fields and ids" {
  program = checker.read_program(`
    record P { x: int }
    record L { a: P }
    global g: int
    fn f(l: L): P { var k = g return l.a }
    fn main(f_own: int) { var f_p: P = nil print(g + f(new L { a: f_p }).x) }
    `)
  slots = optimizer.optimize(program, through_calls: true).program.functions["main"].locals
  expect slots.filter((_, slot) => not slot.is_for_call).keys().sorted().join(" ")
    == "f_own f_p f_p_id f_p_x held returned serial"
  expect slots.filter((_, slot) => slot.is_for_call).keys().sorted().join(" ")
    == "f_k f_l f_l_a f_l_a_id f_l_a_x f_l_id f_result f_result_id f_result_x"
}

test "random programs behave as they did" {
  for seed in 0..200 {
    source = samples.program_with_calls(seed)
    (before, after) = expect_alike(checker.read_program(source), inlined(source), [seed % 6])
    expect after.records.size == before.records.size
  }
}
