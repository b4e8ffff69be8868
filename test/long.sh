#!/bin/sh
# Tries long functions on the built program, $PROGRAM. Each has to be rewritten in seconds, and the
# new program has to agree with it. It runs in an empty folder.
set -eu

# Counts the program on standard input within 5 s, and expects these totals before and after. The
# rest of the arguments are the command's.
expect_counts() {
  totals="in all +$1 +$2\$"
  shift 2
  (ulimit -t 5; exec "$PROGRAM" count - "$@" > out)
  grep -qE -- "$totals" out || { echo "expected '$totals', but got: $(cat out)"; exit 1; }
}

# Prints a text N times, with each @ replaced by the count so far and each # by one more.
repeat() {
  awk -v n="$1" -v text="$2" 'BEGIN {
    for (i = 0; i < n; i++) { line = text; gsub(/@/, i, line); gsub(/#/, i + 1, line); print line }
  }'
}

# Prints a loop with one record variable, whose tests are on standard input.
turns() {
  echo 'record P { x: int } record Quad { a: P, b: P, c: P, d: P }'
  echo 'fn turn(q: Quad, k: int): Quad { if q.a.x < k { return q }'
  echo 'return new Quad { a: q.b, b: q.c, c: q.d, d: q.a } }'
  echo 'fn p(x: int): P { return new P { x: x } }'
  echo 'fn main(n: int) { var q = new Quad { a: p(0), b: p(1), c: p(2), d: p(3) }'
  echo 'while n > 0 { n = n - 1 q = new Quad { a: q.b, b: q.c, c: q.d, d: p(n) }'
  cat
  echo '} }'
}

# Prints a chain of N `else if`s that each test what a helper returns.
chain() {
  { repeat "$1" 'if turn(q, @).a.x == @ { print(@) } else'; echo '{}'; } | turns
}

chain 300 | expect_counts 101 0 12 --through-calls
chain 700 | expect_counts 101 0 12 --through-calls

# A chain whose tests each pick one of two records.
for tests in 500 700; do
  {
    echo 'record P { x: int, y: int } fn main(n: int) {'
    echo 'var a = new P { x: n, y: 1 } var b = new P { x: 2, y: n }'
    repeat "$tests" 'if (a.x < @ ? a : b).y == @ { print(@) } else'
    echo '{} }'
  } | expect_counts 2 0 7
done

# Loops with many tests that each end in `continue`.
repeat 600 'if turn(q, @).a.x == @ { print(@) continue }' | turns |
  expect_counts 101 0 12 --through-calls
{
  echo 'record P { x: int } fn main(n: int) { var cur = new P { x: 0 } while n > 0 { n = n - 1'
  repeat 800 'if n % 1000 == @ { var t@ = cur if t@.x > @ { continue } cur = new P { x: t@.x + 1 } }'
  echo '} print(cur.x) }'
} | expect_counts 7 0 12

# Prints a loop that keeps its last 400 points, and runs a statement on each of them.
window() {
  echo 'record P { x: int } fn clamp(p: P) { if p.x > 50 { p.x = 50 } } fn main(n: int) {'
  repeat 400 'var p@ = new P { x: 0 }'
  echo 'while n > 0 {'
  repeat 399 'p@ = p#'
  echo 'p399 = new P { x: n }'
  repeat 400 "$1"
  echo 'print(p0.x) n = n - 1 } }'
}

window 'if p@.x > 50 { p@.x = 50 }' | expect_counts 900 0 500
window 'clamp(p@)' | expect_counts 900 0 500 --through-calls

# A loop that swaps the neighbors that are out of order among 300 points.
{
  echo 'record P { x: int } fn main(n: int) {'
  repeat 300 'var p@ = new P { x: @ * 37 % 101 }'
  echo 'while n > 0 {'
  repeat 299 'if p@.x > p#.x { var t = p@ p@ = p# p# = t }'
  echo 'print(p0.x, p299.x) n = n - 1 } }'
} | expect_counts 300 0 20

# Each of many jumps is the end of many variables, which each have many fields.
for jump in break continue return; do
  {
    echo 'record P { x: int, y: int } record Wide {'
    repeat 10 'f@: P,'
    echo '} global g: Wide fn main(n: int) { var p = new P { x: 1, y: 2 } while n > 0 {'
    repeat 4000 "var w@ = g if n > @ { $jump }"
    repeat 4000 'print(w@.f0.x)'
    echo '} }'
  } | expect_counts 1 0 0
done
