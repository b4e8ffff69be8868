#!/bin/sh
# Tries loops that move many points along. The optimizer goes round such a loop once for each point,
# so no statement can afford to visit them all. Each has to be rewritten in seconds, and the new
# program has to agree with it.
. "$(dirname "$0")/helpers.sh"

# Prints a loop that keeps its last 400 points, and runs a statement on each of them.
window() {
  echo 'record P { x: int } fn clamp(p: P) { if p.x > 50 { p.x = 50 } } fn main(n: int) {'
  repeat 400 'var p@ = new P { x: 0 }'
  echo 'while n > 0 {'
  repeat 399 'p@ = p#'
  echo 'p399 = new P { x: n }'
  repeat 400 "$1"
  echo 'print(p0.x) n = n - 1 } }'
}

window 'if p@.x > 50 { p@.x = 50 }' | run_within 5 count - 500
expect_totals 900 0
window 'clamp(p@)' | run_within 5 count --through-calls - 500
expect_totals 900 0

# A loop that swaps the neighbors that are out of order among 300 points.
{
  echo 'record P { x: int } fn main(n: int) {'
  repeat 300 'var p@ = new P { x: @ * 37 % 101 }'
  echo 'while n > 0 {'
  repeat 299 'if p@.x > p#.x { var t = p@ p@ = p# p# = t }'
  echo 'print(p0.x, p299.x) n = n - 1 } }'
} | run_within 5 count - 20
expect_totals 300 0

# Prints a program whose 300 points start as the first text, and that runs the second on each.
moving() {
  echo 'record P { x: int } global kept: P'
  echo 'fn clamped(p: P): P { if p == nil or p.x < 3 { return p } return new P { x: 3 } }'
  echo 'fn main(n: int) { kept = new P { x: 1 } var p300 = kept'
  repeat 300 "var p@: P = $1"
  echo 'while n > 0 { n = n - 1'
  repeat 300 'p@ = p#'
  echo 'p300 = new P { x: n }'
  repeat 300 "$2"
  echo 'print(p0 == nil ? 0 : p0.x) } }'
}

# Each kind of statement is tried, however the points start.
for start in 'new P { x: @ }' nil; do
  while read -r statement; do
    moving "$start" "$statement" | run_within 5 count --through-calls - 5 ||
      fail "with: $start, $statement"
  done <<'END'
if p@ != nil and p@.x > 3 { p@.x = 3 }
if n == @ { p@ = new P { x: 3 } }
if n == @ { var t = p@ p@ = p# p# = t }
p@ = clamped(p@)
if p@ == nil { continue }
if p@ == nil { break }
if p@ == nil { return }
while p@ != nil and p@.x > 3 { p@.x = p@.x - 1 }
END
done
