#!/bin/sh
# Tries each kind of statement on each of many points that a loop moves along. The optimizer goes
# round such a loop once for each point, so no statement can afford to visit them all. However the
# points start, the rewrite takes seconds, and its program agrees with the original.
. "$(dirname "$0")/helpers.sh"

# Prints a program whose points start as the first text, and that runs the second on each of them.
program() {
  echo 'record P { x: int } global kept: P'
  echo 'fn clamped(p: P): P { if p == nil or p.x < 3 { return p } return new P { x: 3 } }'
  echo 'fn main(n: int) { kept = new P { x: 1 } var p300 = kept'
  repeat 300 "var p@: P = $1"
  echo 'while n > 0 { n = n - 1'
  repeat 300 'p@ = p#'
  echo 'p300 = new P { x: n }'
  repeat 300 "$2"
  echo 'print(p0 == nil ? 0 : p0.x) } }'
}

for start in 'new P { x: @ }' nil; do
  while read -r statement; do
    program "$start" "$statement" | run_within 5 count --through-calls - 5 ||
      fail "with: $start, $statement"
  done <<'END'
if p@ != nil and p@.x > 3 { p@.x = 3 }
if n == @ { p@ = new P { x: 3 } }
if n == @ { var t = p@ p@ = p# p# = t }
p@ = clamped(p@)
if p@ == nil { continue }
if p@ == nil { break }
if p@ == nil { return }
while p@ != nil and p@.x > 3 { p@.x = p@.x - 1 }
END
done
