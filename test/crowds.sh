#!/bin/sh
# Tries each kind of statement on each of many names that may all share their records. Whatever the
# statement, the rewrite takes seconds, and its program agrees with the original.
set -eu

names=120
cpu_seconds=15

# Prints a text for each name, with # replaced by the name's number and @ by the one before.
for_each_name() {
  awk -v n="$names" -v text="$1" 'BEGIN {
    for (i = 0; i < n; i++) { line = text; gsub(/@/, i, line); gsub(/#/, i + 1, line); print line }
  }'
}

# Prints a program that runs a statement on each Line. Any two may be the same, or share a Point.
crowd() {
  echo 'record Point { x: int } record Line { a: Point, b: Point } global kept: Line'
  echo 'fn draw(p: Point): bool { p.x = p.x + 1 return true }'
  echo 'fn main(n: int) { print(work(n) == nil) }'
  echo 'fn work(n: int): Line { var l0 = new Line { a: new Point { x: 0 }, b: new Point { x: 0 } }'
  for_each_name 'var l# = n == @ ? l@ : new Line { a: l@.b, b: new Point { x: # } }'
  for_each_name "$1"
  for_each_name 'print(l#.a.x, l#.b == l0.b)'
  echo 'return nil }'
}

code=0
while read -r statement; do
  crowd "$statement" > crowd.rec
  (ulimit -t "$cpu_seconds"; exec "$PROGRAM" compare crowd.rec 3 > out) || {
    echo "exit code $?, within $cpu_seconds s, for: $statement"
    code=1
  }
done <<'END'
l@ = l#
l#.a.x = n
l#.a = l#.b
l#.b = new Point { x: n }
kept = l#
draw(l#.a)
if n == -1 { return l# }
if l@ == l# { print(#) }
while l#.a.x < n and draw(l#.a) {}
END
exit "$code"
