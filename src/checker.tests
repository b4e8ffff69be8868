fn refusal(source: Str) -> Text {
  _ = read_program(source) catch e { return e.message }
  "accepted"
}

// Checks statements in a main that has a few declarations around it.
fn refusal_in_main(body: Str) -> Text {
  declarations = `record P { x: int } global g: P fn f(p: P): int { return 1 } fn v() {}`
  refusal("{declarations} fn main() \{ {body} }")
}

test "a variable takes the type of its first value" {
  program = read_program(`record P { x: int } fn main() { var p = true ? nil : new P { x: 1 } }`)
  expect program.functions["main"].locals["p"].type == :record("P")
}

test "nil fits any record, and nothing else" {
  expect refusal_in_main(`var p: P = nil g = nil print(p == nil, nil != g, f(nil))`) == "accepted"
  expect refusal_in_main(`var n: int = nil`) == "expected int, but this is nil"
  expect refusal_in_main(`var p = nil`) == "write the type of `p`, as it starts as nil"
  expect refusal_in_main(`print(nil.x)`) == "nil has no field `x`"
  expect refusal_in_main(`g = true ? nil : nil`) == "both choices are nil"
}

test "mistakes in a function are refused" {
  for (body, message) in [
    (`a = 1`, "`a` isn't declared"),
    (`if true { var a = 1 } print(a)`, "`a` isn't declared"),
    (`if true { var a = 1 } var a = true`, "expected int, but this is bool"),
    (`var g = 1`, "`g` is the name of a global"),
    (`var q: Q = nil`, "there's no record `Q`"),
    (`g = new Q {}`, "there's no record `Q`"),
    (`g = new P {}`, "this P needs a value for `x`"),
    (`g = new P { x: 1, x: 2 }`, "`x` is given twice"),
    (`g = new P { y: 1 }`, "P has no field `y`"),
    (`g.x = true`, "expected int, but this is bool"),
    (`h()`, "there's no function `h`"),
    (`f()`, "`f` takes 1 argument"),
    (`print(v())`, "`v` doesn't return a value"),
    (`print(g)`, "only an int, a bool or a text can be printed"),
    (`var t = "a"`, "a text can only be an argument of `print`"),
    (`print(g == 1)`, "expected P, but this is int"),
    (`while 1 {}`, "expected bool, but this is int"),
    (`return 1`, "this function doesn't return a value"),
  ] {
    expect refusal_in_main(body) == message
  }
}

test "a function with a result returns one on every path" {
  for (body, is_accepted) in [
    (`if true { return 1 } else { return 2 }`, true),
    (`while true { while true { break } }`, true),
    (`if true { return 1 }`, false),
    (`while true { if true { break } return 1 }`, false),
    (`return`, false),
  ] {
    expect (refusal("fn f(): int \{ {body} } fn main() \{}") == "accepted") == is_accepted
  }
}

test "there has to be a main that takes ints" {
  expect refusal("") == "there's no `fn main`"
  expect refusal(`fn main(b: bool) {}`) == "`main` can only take ints, and can't return a value"
}
