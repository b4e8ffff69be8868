#!/bin/sh
# Tries functions with many branches, jumps or loops. Each has to be rewritten in seconds, and the
# new program has to agree with it.
. "$(dirname "$0")/helpers.sh"

# Prints a loop with one record variable, whose tests are on standard input.
turns() {
  echo 'record P { x: int } record Quad { a: P, b: P, c: P, d: P }'
  echo 'fn turn(q: Quad, k: int): Quad { if q.a.x < k { return q }'
  echo 'return new Quad { a: q.b, b: q.c, c: q.d, d: q.a } }'
  echo 'fn p(x: int): P { return new P { x: x } }'
  echo 'fn main(n: int) { var q = new Quad { a: p(0), b: p(1), c: p(2), d: p(3) }'
  echo 'while n > 0 { n = n - 1 q = new Quad { a: q.b, b: q.c, c: q.d, d: p(n) }'
  cat
  echo '} }'
}

# Prints a chain of N `else if`s that each test what a helper returns.
chain() {
  { repeat "$1" 'if turn(q, @).a.x == @ { print(@) } else'; echo '{}'; } | turns
}

chain 300 | run_within 5 count --through-calls - 12
expect_totals 101 0
chain 700 | run_within 5 count --through-calls - 12
expect_totals 101 0

# A chain whose tests each pick one of two records.
for tests in 500 700; do
  {
    echo 'record P { x: int, y: int } fn main(n: int) {'
    echo 'var a = new P { x: n, y: 1 } var b = new P { x: 2, y: n }'
    repeat "$tests" 'if (a.x < @ ? a : b).y == @ { print(@) } else'
    echo '{} }'
  } | run_within 5 count - 7
  expect_totals 2 0
done

# Loops with many tests that each end in `continue`.
repeat 600 'if turn(q, @).a.x == @ { print(@) continue }' | turns |
  run_within 5 count --through-calls - 12
expect_totals 101 0
{
  echo 'record P { x: int } fn main(n: int) { var cur = new P { x: 0 } while n > 0 { n = n - 1'
  repeat 800 'if n % 1000 == @ { var t@ = cur if t@.x > @ { continue } cur = new P { x: t@.x + 1 } }'
  echo '} print(cur.x) }'
} | run_within 5 count - 12
expect_totals 7 0

# Each of many jumps is the end of many variables, which each have many fields.
for jump in break continue return; do
  {
    echo 'record P { x: int, y: int } record Wide {'
    repeat 10 'f@: P,'
    echo '} global g: Wide fn main(n: int) { var p = new P { x: 1, y: 2 } while n > 0 {'
    repeat 4000 "var w@ = g if n > @ { $jump }"
    repeat 4000 'print(w@.f0.x)'
    echo '} }'
  } | run_within 5 count - 0
  expect_totals 1 0
done

# Loops that are nested deeply don't take exponential time.
{
  repeat 100 'var p# = p@ var i@ = 0 while i@ < 1 { i@ = i@ + 1 p@ = new P { x: p#.x + 1 }'
  repeat 100 '}'
} | with_point | "$PROGRAM" compare - 3 > out
expect_totals 101 0

# Prints a loop that has the first text for each of 700 names, and then the second.
brief_names() {
  echo 'record P { x: int } record Line { a: P, b: P }'
  echo 'fn pick(a: P, b: P, k: int): P { if a.x < k { return a } return b }'
  echo 'fn find(a: P, b: P, k: int): P { while true { if k % 2 == 0 { return a } return b } }'
  echo 'fn main(n: int) { var a = new P { x: n } var b = new P { x: 2 }'
  repeat 700 'var early@: P = nil'
  echo 'while n > 0 { n = n - 1 b = a a = new P { x: n }'
  repeat 700 "$1"
  repeat 700 "$2"
  echo '} print(a.x, b.x) }'
}

# Two records get 700 more names, each of which is only needed for one test. However the names are
# made and the tests are laid out, nothing is built.
while read -r test; do
  while IFS='|' read -r arm ending; do
    brief_names "$test $arm" "$ending" | run_within 5 count --through-calls - 5 &&
      expect_totals '[0-9,]+' 0 || fail "with: $test $arm $ending"
  done <<'END'
{ print(@) }
{ print(@) } else {|}
{|}
{ b.x = @ continue }
{ break }
{ return }
END
done <<'END'
if (a.x < @ ? a : b).x != @
if pick(a, b, @).x != @
if find(a, b, @).x != @
var t@ = a if t@.x != @
var l@ = new Line { a: a, b: b } if l@.b.x != @
early@ = a if early@.x != @
END
