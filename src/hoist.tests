import ./checker
import ./printer
import ./rewrites { expect_alike, main_body }
import ./samples

fn hoisted(source: Str, inlined: [Text] = []) -> Text {
  program = checker.read_program(source)
  var changed = copy program
  for name, function in program.functions {
    changed.functions[name] = hoist(program, function, Set.of(inlined))
  }

  printer.print(changed)
}

// Returns the new body of a main, on one line.
fn hoisted_main(body: Str, inlined: [Text] = []) -> Text {
  declarations = `record P { x: int } global g: P fn f(p: P): bool { return true }`
  main_body(hoisted("{declarations} fn main() \{ {body} }", inlined))
}

test "a statement that needs nothing moved is left alone" {
  body = `var p = new P { x: 1 } print(f(new P { x: 2 }) and p.x > 0)`
  expect hoisted_main(body) == body
}

test "what comes before a moved part still runs before it" {
  expect hoisted_main(`print(g.x, new P { x: 1 }.x)`)
    == `var held2 = g.x var held = new P { x: 1 } print(held2, held.x)`
  expect hoisted_main(`print(f(g), g.x, new P { x: 1 }.x)`)
    == `var held2 = f(g) var held3 = g.x var held = new P { x: 1 } print(held2, held3, held.x)`
}

test "a call that may be skipped gets a branch, even in a loop's condition" {
  expect hoisted_main(`while g == nil or f(g) {}`)
    == `while true { var test = g == nil if not test { test = f(g) } if not test { break } }`
}

test "a choice of records is made straight into its variable" {
  expect hoisted_main(`var p = g p = p == nil ? new P { x: 1 } : p`)
    == `var p = g if p == nil { p = new P { x: 1 } } else { p = p }`
}

test "a call that's to be inlined gets a statement of its own, in its turn" {
  expect hoisted_main(`f(g) var b = f(g)`, ["f"]) == `f(g) var b = f(g)`
  expect hoisted_main(`print(g.x, f(g), g.x)`, ["f"])
    == `var held = g.x var f_result = f(g) print(held, f_result, g.x)`
  expect hoisted_main(`while f(g) {}`, ["f"])
    == `while true { var f_result = f(g) if not f_result { break } }`
}

test "random programs behave as they did" {
  for seed in 0..200 {
    source = samples.program(seed)
    (before, after) = expect_alike(checker.read_program(source), hoisted(source), [seed % 6])
    expect after.records.size == before.records.size
    expect after.escaped().size == before.escaped().size
  }
}
