#!/bin/sh
# Tries long functions on the built program, $PROGRAM. Each has to be rewritten in seconds, and the
# new program has to agree with it. It runs in an empty folder.
. "$(dirname "$0")/helpers.sh"

# Prints a loop with one record variable, whose tests are on standard input.
turns() {
  echo 'record P { x: int } record Quad { a: P, b: P, c: P, d: P }'
  echo 'fn turn(q: Quad, k: int): Quad { if q.a.x < k { return q }'
  echo 'return new Quad { a: q.b, b: q.c, c: q.d, d: q.a } }'
  echo 'fn p(x: int): P { return new P { x: x } }'
  echo 'fn main(n: int) { var q = new Quad { a: p(0), b: p(1), c: p(2), d: p(3) }'
  echo 'while n > 0 { n = n - 1 q = new Quad { a: q.b, b: q.c, c: q.d, d: p(n) }'
  cat
  echo '} }'
}

# Prints a chain of N `else if`s that each test what a helper returns.
chain() {
  { repeat "$1" 'if turn(q, @).a.x == @ { print(@) } else'; echo '{}'; } | turns
}

chain 300 | run_within 5 count --through-calls - 12
expect_totals 101 0
chain 700 | run_within 5 count --through-calls - 12
expect_totals 101 0

# A chain whose tests each pick one of two records.
for tests in 500 700; do
  {
    echo 'record P { x: int, y: int } fn main(n: int) {'
    echo 'var a = new P { x: n, y: 1 } var b = new P { x: 2, y: n }'
    repeat "$tests" 'if (a.x < @ ? a : b).y == @ { print(@) } else'
    echo '{} }'
  } | run_within 5 count - 7
  expect_totals 2 0
done

# Loops with many tests that each end in `continue`.
repeat 600 'if turn(q, @).a.x == @ { print(@) continue }' | turns |
  run_within 5 count --through-calls - 12
expect_totals 101 0
{
  echo 'record P { x: int } fn main(n: int) { var cur = new P { x: 0 } while n > 0 { n = n - 1'
  repeat 800 'if n % 1000 == @ { var t@ = cur if t@.x > @ { continue } cur = new P { x: t@.x + 1 } }'
  echo '} print(cur.x) }'
} | run_within 5 count - 12
expect_totals 7 0

# Prints a loop that keeps its last 400 points, and runs a statement on each of them.
window() {
  echo 'record P { x: int } fn clamp(p: P) { if p.x > 50 { p.x = 50 } } fn main(n: int) {'
  repeat 400 'var p@ = new P { x: 0 }'
  echo 'while n > 0 {'
  repeat 399 'p@ = p#'
  echo 'p399 = new P { x: n }'
  repeat 400 "$1"
  echo 'print(p0.x) n = n - 1 } }'
}

window 'if p@.x > 50 { p@.x = 50 }' | run_within 5 count - 500
expect_totals 900 0
window 'clamp(p@)' | run_within 5 count --through-calls - 500
expect_totals 900 0

# A loop that swaps the neighbors that are out of order among 300 points.
{
  echo 'record P { x: int } fn main(n: int) {'
  repeat 300 'var p@ = new P { x: @ * 37 % 101 }'
  echo 'while n > 0 {'
  repeat 299 'if p@.x > p#.x { var t = p@ p@ = p# p# = t }'
  echo 'print(p0.x, p299.x) n = n - 1 } }'
} | run_within 5 count - 20
expect_totals 300 0

# Each of many jumps is the end of many variables, which each have many fields.
for jump in break continue return; do
  {
    echo 'record P { x: int, y: int } record Wide {'
    repeat 10 'f@: P,'
    echo '} global g: Wide fn main(n: int) { var p = new P { x: 1, y: 2 } while n > 0 {'
    repeat 4000 "var w@ = g if n > @ { $jump }"
    repeat 4000 'print(w@.f0.x)'
    echo '} }'
  } | run_within 5 count - 0
  expect_totals 1 0
done
