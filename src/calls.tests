import ./checker
import ./model
import ./samples

// Returns the extent of `f`.
fn extent_in(functions: Str) -> Extent {
  declarations = `record P { x: int } fn main() {} fn two(): P { print(1) return nil }`
  survey(checker.read_program("{declarations} {functions}")).extents["f"]
}

test "each statement counts once, at any depth" {
  expect extent_in(`fn f() {}`) == :small(0)
  expect extent_in(`fn f(n: int) { var m = n * n + 1 m = 2 print(m, n) return }`) == :small(4)
  expect extent_in(`fn f(n: int) { if n > 0 {} else if n < 0 { n = 1 } else { n = 2 } }`)
    == :small(4)
  expect extent_in(`fn f() { while true { while false { continue } break } }`) == :small(4)
}

test "each call that's written adds its function's size, whether or not it runs" {
  expect extent_in(`fn f() { two() }`) == :small(3)
  expect extent_in(`fn f() { two().x = two().x }`) == :small(5)
  expect extent_in(`fn f() { while false and two() == nil { return } }`) == :small(4)
  expect extent_in(`fn f() { g(two()) } fn g(p: P) { if false { two() } }`) == :small(7)
}

test "a size of 100 is small, and 101 isn't" {
  expect extent_in("fn f() \{ {"print(1) ".repeat(100)} }") == :small(100)
  expect extent_in("fn f() \{ {"print(1) ".repeat(101)} }") == :too_large
  expect extent_in("fn f() \{ {"two() ".repeat(33)} return }") == :small(100)
  expect extent_in("fn f() \{ {"two() ".repeat(33)} print(1) return }") == :too_large
}

test "a size that doubles with each of 100 functions is just too large" {
  chain = List.filled_by(100, i => "fn g{i + 1}() \{ g{i}() g{i}() }").join(" ")
  expect extent_in("fn f() \{ g100() } fn g0() \{} {chain}") == :too_large
}

test "a function that can reach a recursion is never small, whatever its size" {
  expect extent_in(`fn f() { if false { f() } }`) == :recursive
  expect extent_in(`fn f() { g() } fn g() { h() } fn h() { f() }`) == :recursive
  expect extent_in(`fn f() { g() } fn g() { h() } fn h() { h() }`) == :recursive
  expect extent_in("fn f() \{ g() h() } fn g() \{ {"two() ".repeat(50)} } fn h() \{ h() }")
    == :recursive
  expect extent_in(`fn f() {} fn g() { f() g() }`) == :small(0)
}

test "random functions have the sizes that the model gives, and are of every kind" {
  var kinds = Map<Text, Int>()
  for seed in 0..200 {
    program = checker.read_program(samples.program_with_calls(seed))
    for name, found in survey(program).extents {
      (wanted, kind): (Extent, Text) = match model.size_of(program, name) {
        some(size) if size <= 100 => (:small(size), "small")
        some(_) => (:too_large, "too large")
        none => (:recursive, "recursive")
      }

      expect found == wanted
      if name.starts_with("f") or name == "work" { kinds.increment(kind) }
    }
  }

  expect kinds["small"] > 400 and kinds["too large"] > 50 and kinds["recursive"] == 100
}

test "the functions that can run near the limit on calls are those in a recursion, or below one" {
  source = `
    fn main() { above() beside() }
    fn above() { first() }
    fn first() { second() }
    fn second() { first() below() }
    fn below() { lowest() }
    fn beside() { lowest() }
    fn lowest() {}
    fn alone() { alone() }
    `
  expect survey(checker.read_program(source)).deep
    == Set.of(["first", "second", "below", "lowest", "alone"])
}
