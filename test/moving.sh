#!/bin/sh
# Tries each kind of statement on each of many points that a loop moves along. The optimizer goes
# round such a loop once for each point, so no statement can afford to visit them all. However the
# points start, the rewrite takes seconds, and its program agrees with the original.
set -eu

points=300
cpu_seconds=5

# Prints a text for each point, with @ replaced by the point's number and # by the next one.
for_each_point() {
  awk -v n="$points" -v text="$1" 'BEGIN {
    for (i = 0; i < n; i++) { line = text; gsub(/@/, i, line); gsub(/#/, i + 1, line); print line }
  }'
}

# Prints a program whose points start as the first text, and that runs the second on each of them.
program() {
  echo 'record P { x: int } global kept: P'
  echo 'fn clamped(p: P): P { if p == nil or p.x < 3 { return p } return new P { x: 3 } }'
  echo "fn main(n: int) { kept = new P { x: 1 } var p$points = kept"
  for_each_point "var p@: P = $1"
  echo 'while n > 0 { n = n - 1'
  for_each_point 'p@ = p#'
  echo "p$points = new P { x: n }"
  for_each_point "$2"
  echo 'print(p0 == nil ? 0 : p0.x) } }'
}

code=0
for start in 'new P { x: @ }' nil; do
  while read -r statement; do
    program "$start" "$statement" > moving.rec
    (ulimit -t "$cpu_seconds"; exec "$PROGRAM" count --through-calls moving.rec 5 > out) || {
      echo "exit code $?, within $cpu_seconds s, for: $start, $statement"
      code=1
    }
  done <<'END'
if p@ != nil and p@.x > 3 { p@.x = 3 }
if n == @ { p@ = new P { x: 3 } }
if n == @ { var t = p@ p@ = p# p# = t }
p@ = clamped(p@)
if p@ == nil { continue }
if p@ == nil { break }
if p@ == nil { return }
while p@ != nil and p@.x > 3 { p@.x = p@.x - 1 }
END
done
exit "$code"
