#!/bin/sh
# Tries each kind of statement on each of many names that may all share their records. Whatever the
# statement, the rewrite takes seconds, and its program agrees with the original.
. "$(dirname "$0")/helpers.sh"

# Prints a program that runs a statement on 120 Lines. Any two may be the same, or share a Point.
crowd() {
  echo 'record Point { x: int } record Line { a: Point, b: Point } global kept: Line'
  echo 'fn draw(p: Point): bool { p.x = p.x + 1 return true }'
  echo 'fn main(n: int) { print(work(n) == nil) }'
  echo 'fn work(n: int): Line { var l0 = new Line { a: new Point { x: 0 }, b: new Point { x: 0 } }'
  repeat 120 'var l# = n == @ ? l@ : new Line { a: l@.b, b: new Point { x: # } }'
  repeat 120 "$1"
  repeat 120 'print(l#.a.x, l#.b == l0.b)'
  echo 'return nil }'
}

while read -r statement; do
  crowd "$statement" | run_within 15 compare - 3 || fail "with: $statement"
done <<'END'
l@ = l#
l#.a.x = n
l#.a = l#.b
l#.b = new Point { x: n }
kept = l#
draw(l#.a)
if n == -1 { return l# }
if l@ == l# { print(#) }
while l#.a.x < n and draw(l#.a) {}
END
