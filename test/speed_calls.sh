#!/bin/sh
# Tries --through-calls on functions with many calls. Each has to be rewritten in seconds.
. "$(dirname "$0")/helpers.sh"

# Prints the walk's helpers and one of size 100, and a main whose body is on standard input.
with_helpers() {
  sed '/^fn main/,$d' "$examples/walk.rec"
  echo 'fn nearest(a: Point, b: Point): Point { a.y = 0 b.y = 0 a.x = a.x + 1'
  repeat 24 'if a.x == @ { return sub(a, b) } a.y = a.y + 1'
  echo 'return b }'
  echo 'fn main(n: int) { var total = 0 var p0 = at(0)'
  cat
  echo 'print(total) }'
}

# A main with calls on each of 300 lines, whose records are all still needed at its end.
for call in 'at(#)' 'nearest(at(#), p@)'; do
  {
    repeat 300 "var p# = $call total = total + norm2(sub(p#, p@))"
    repeat 300 'print(p#.x)'
  } | with_helpers | run_within 15 count --through-calls - 0
  expect_totals '6[0-9][0-9]' 0
done

# The same calls in a recursion that never ends.
{
  echo 'if n > 0 { main(n) }'
  repeat 300 'total = total + norm2(sub(at(#), p0))'
} | with_helpers | run_within 15 count --through-calls - 1
expect_text out 'more than a million calls are nested'

# Of 30,000 copies of 2,000 globals, just those stay whose global is set 20,000 calls down.
awk 'BEGIN {
  print "record P { x: int } fn show(p: P, k: int) { print(k) }"
  print "fn pick(p: P, k: int): int { return k }"
  for (i = 0; i < 2000; i++) printf "global g%d: int\n", i
  for (i = 0; i < 20000; i++) printf "fn f%d(): int { return f%d() }\n", i, i + 1
  print "fn f20000(): int {"
  for (i = 0; i < 2000; i += 2) printf "g%d = 1\n", i
  print "return 0 } fn main() {"
  for (i = 0; i < 28000; i++) printf "show(nil, g%d)\n", i % 2000
  for (i = 0; i < 2000; i++) printf "print(pick(nil, g%d), pick(nil, f0()))\n", i
  print "}"
}' > globals.rec
run_within 15 rewrite --through-calls globals.rec
copies="$(grep -c ' = g[0-9]*$' out) in all, $(grep -c ' = g[0-9]*[02468]$' out) even"
[ "$copies" = '1000 in all, 1000 even' ] || fail "the copies that stayed: $copies"
