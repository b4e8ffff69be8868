import ./checker
import ./copies_model { Edited }
import ./optimizer
import ./printer
import ./rewrites { expect_alike, main_body }
import ./samples
import ./shuffles

const declarations = `
  record P { x: int, y: int }
  global g: int
  global other: int
  global kept: P
  fn bump(): int { g = g + 1 return 0 }
  fn bump_below(): int { return bump() }
  fn bump_other(): int { other = other + 1 return g }
  fn across(p: P): int { return p.x }
  `

// Returns the new body of a main, on one line, once it has checked that it behaves as it did.
fn new_main(functions: Str, body: Str) -> Text {
  program = checker.read_program("{declarations} {functions} fn main(n: int) \{ {body} }")
  text = printer.print(optimizer.optimize(program, through_calls: true).program)
  for n in 0..4 { _ = expect_alike(program, text, [n]) }
  main_body(text)
}

// Returns what a helper's body becomes, when its `k` is given the global `g`.
fn given_global(body: Str) -> Text { new_main("fn f(p: P, k: int) \{ {body} }", `f(nil, g)`) }

test "each kind of bare value is written where its copy was read" {
  f = `fn f(p: P, a: int, b: int, c: bool) { var d = a print(p == nil, d, b, c) }`
  expect new_main(f, `f(nil, 7, g, false)`) == `print(nil == nil, 7, g, false)`
  expect new_main(f, `f(kept, n, n, true)`) == `print(kept == nil, n, n, true)`
}

test "a calculation stays, and so does a variable that's set on two lines" {
  expect given_global(`var a = -5 var b = kept.x var c = b print(a, c)`)
    == `var f_a = -5 var f_b = kept.x print(f_a, f_b)`
  expect given_global(`var a = 1 if k > 0 { a = 1 } print(a)`)
    == `var f_a = 1 if g > 0 { f_a = 1 } print(f_a)`
}

test "the caller's variables stay, whatever their names, and so do those that it's given" {
  expect new_main("", `var across_p = new P { x: n, y: 0 } var across_result = across(across_p)`)
    == `var across_p_x = n var across_result = across_p_x`
  expect new_main("", `print(g, across(new P { x: 1, y: 2 }))`) == `var held = g print(held, 1)`
}

test "a copy that's never read goes, even if that leaves a branch empty" {
  expect given_global(`if k > 0 { var a = k } else { print(1) }`)
    == `if g > 0 { } else { print(1) }`
  expect given_global(`var a = k bump() var b = a`) == `bump()`
}

test "a copy stays if its source is set before it's read" {
  take_x = `fn f(p: P): int { var was = p.x p.x = 9 return was }`
  expect new_main(take_x, `var p = new P { x: n, y: 0 } print(f(p), p.x)`)
    == `var p_x = n var f_was = p_x p_x = 9 print(f_was, p_x)`
  expect given_global(`g = 5 print(k)`) == `var f_k = g g = 5 print(f_k)`
  expect given_global(`g = k + 5 print(g)`) == `g = g + 5 print(g)`
}

test "of a chain whose source is set, only the first stays" {
  expect given_global(`var a = k var b = k print(k) g = 5 print(a, b)`)
    == `var f_k = g print(f_k) g = 5 print(f_k, f_k)`
}

test "a swap keeps the one copy that it needs" {
  flip = `fn f(p: P): P { return new P { x: p.y, y: p.x } }`
  expect new_main(flip, `var p = new P { x: n, y: 9 } p = f(f(f(p))) print(p.x, p.y)`)
    == `var p_x = n var p_y = 9 var f_result_y = p_x p_x = p_y p_y = f_result_y print(p_x, p_y)`
}

// Each is a helper's body, and whether a run can read `k` in it after `g` has been set.
const paths: List<(Text, Bool)> = [
  (`bump() print(k)`, true),
  (`bump_below() print(k)`, true),
  (`bump_other() print(k)`, false),
  (`print(k, bump())`, false),
  (`print(bump(), k)`, true),
  (`print(k + bump())`, false),
  (`print(bump() == 0 and k == 0)`, true),
  (`print(other == 0 ? bump() : k)`, false),
  (`print(bump() == 0 ? k : 1)`, true),
  (`kept = new P { y: bump(), x: k } print(kept.x)`, true),
  (`kept = new P { y: k, x: bump() } print(kept.y)`, false),
  (`if other == 0 { g = 1 } else { print(k) }`, false),
  (`if other == 0 { g = 1 } print(k)`, true),
  (`if other == 0 { g = 1 return } print(k)`, false),
  (`if bump() == 0 { print(k) }`, true),
  (`while g < 2 { print(k) bump() }`, true),
  (`while g < 2 { print(k) bump() break }`, false),
  (`while g < 2 { if g == 0 { bump() continue } print(k) break }`, true),
  (`while g < 2 { bump() break } print(k)`, true),
  (`while k + g < 2 { bump() }`, true),
  (`while bump() > 0 { return } print(k)`, true),
  (`while bump() == 0 { print(k) break }`, true),
  (`while g < 2 { while other == 0 { g = 2 return } break } print(k)`, false),
]

test "a copy of a global stays just if a path leads from a change of it to a read" {
  (body, is_stale) = paths[each(0..paths.size)]
  expect given_global(body).contains("var f_k = g") == is_stale
}

test "even the test of a `while true` is taken to go either way" {
  expect given_global(`if other == 0 { g = 1 while true { return } } print(k)`)
    .starts_with("var returned = false var f_k = g")
}

test "a copy that's made on each turn of a loop goes, though its source changes between turns" {
  expect given_global(`while g < 3 { var was = g print(was) g = was + 1 }`)
    == `while g < 3 { print(g) g = g + 1 }`
}

test "a global's copy follows its record's fields, but not another record" {
  start = `kept = new P { x: 1, y: 2 }`
  expect new_main(`fn f(p: P) { kept.x = 5 p.y = p.x }`, "{start} f(kept)")
    == "{start} kept.x = 5 kept.y = kept.x"
  expect new_main(`fn f(p: P) { kept = nil print(p.x) }`, "{start} f(kept)")
    == "{start} var f_p = kept kept = nil print(f_p.x)"

  // A field's owner is worked out before the value that's stored in it.
  clear = `fn clear(): int { kept = nil return 1 } fn f(p: P) { p.x = clear() }`
  expect new_main(clear, "{start} f(kept)") == "{start} kept.x = clear()"
}

test "a call doesn't set a global in code that the rewrite drops" {
  functions = `
    fn quiet() { var p = new P { x: 1, y: 2 } if p == nil { g = 1 } }
    fn f(p: P, k: int) { quiet() print(k) }
    `
  expect new_main(functions, `f(nil, g)`) == `quiet() print(g)`
}

test "a nil stays if a field of it is used" {
  expect given_global(`var q = p if q != nil { print(q.x) }`)
    == `var f_p: P = nil if f_p != nil { print(f_p.x) }`
  expect given_global(`p.x = k`) == `var f_p: P = nil f_p.x = g`
  expect new_main(`fn f(): P { var p: P = nil return p }`, `var q = f() print(q.x)`)
    == `var q: P = nil print(q.x)`
}

test "in a recursion, counting a call sets no global, and a shared variable stays" {
  f = `fn f(p: P, k: int) { print(k) }`
  again = `if n > 0 { main(n - 1) }`
  expect new_main(f, "f(nil, g) {again}") == "nest(1) print(g) {again}"
  expect new_main(f, "f(nil, g) f(nil, 2) {again}")
    == "var f_k = g nest(1) print(f_k) f_k = 2 nest(1) print(f_k) {again}"
}

test "the declarations at the top keep their order, and count as lines that set a variable" {
  functions = `
    fn pick(p: P, n: int): int { if n > 1 { return 1 } return 2 }
    fn f(p: P, n: int) { var a = pick(p, n) var b = pick(p, n) var c = a print(b, c) }
    `
  expect new_main(functions, `f(nil, n)`).starts_with(`var f_a = 0 var f_b = 0 if`)
  expect new_main(`fn f(p: P): int { while true { if g == 0 { return 7 } } }`, `print(f(nil))`)
    .starts_with(`var returned = false var f_result = 0 while`)
}

// Expects the new program to be the model's, to the letter.
fn check_with_model(source: Str) -> Edited {
  program = checker.read_program(source)
  with_copies = optimizer.dissolve(program, through_calls: true).optimized.program
  edited = copies_model.leave_out(printer.print(with_copies), program.functions.keys())
  expect printer.print(optimizer.optimize(program, through_calls: true).program) == edited.text
  edited
}

test "random programs lose just the lines that the model drops" {
  set_time_limit(120s)
  all = List.filled_by(1000, seed => check_with_model(shuffles.program(seed)))
  expect all.sum(it => it.dropped) > 4000
  expect all.sum(it => it.stale) > 300 and all.sum(it => it.nil_owners) > 20
}

test "programs with records inside records lose just the lines that the model drops" {
  set_time_limit(120s)
  all = List.filled_by(100, seed => check_with_model(samples.program_with_calls(seed)))
  expect all.sum(it => it.dropped) > 1000
}
