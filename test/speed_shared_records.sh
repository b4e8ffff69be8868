#!/bin/sh
# Tries functions in which many names may share their records. Each has to be rewritten in seconds,
# and the new program has to agree with it.
. "$(dirname "$0")/helpers.sh"

# A long function, in which each name may share the record of every earlier one.
repeat 20000 'var p# = p@ if n == @ { p# = new P { x: 0 } } p#.x = p#.x + 1 print(p#.x)' |
  with_point | "$PROGRAM" compare - 3 > out
expect_totals 2 0

# Handing over 300 names that may share a record takes a second or two, and not minutes.
{
  repeat 300 'var p# = n == @ ? p@ : new P { x: # }'
  repeat 300 'g = p#'
} | with_point | run_within 20 compare - 3
expect_totals 300 299

# Prints a program that runs a statement on 120 Lines. Any two may be the same, or share a Point.
crowd() {
  echo 'record Point { x: int } record Line { a: Point, b: Point } global kept: Line'
  echo 'fn draw(p: Point): bool { p.x = p.x + 1 return true }'
  echo 'fn main(n: int) { print(work(n) == nil) }'
  echo 'fn work(n: int): Line { var l0 = new Line { a: new Point { x: 0 }, b: new Point { x: 0 } }'
  repeat 120 'var l# = n == @ ? l@ : new Line { a: l@.b, b: new Point { x: # } }'
  repeat 120 "$1"
  repeat 120 'print(l#.a.x, l#.b == l0.b)'
  echo 'return nil }'
}

# Each kind of statement is tried on each name.
while read -r statement; do
  crowd "$statement" | run_within 15 compare - 3 || fail "with: $statement"
done <<'END'
l@ = l#
l#.a.x = n
l#.a = l#.b
l#.b = new Point { x: n }
kept = l#
draw(l#.a)
if n == -1 { return l# }
if l@ == l# { print(#) }
while l#.a.x < n and draw(l#.a) {}
END
