#!/bin/sh
# Tries --through-calls on the built program, $PROGRAM, at full size. It runs in an empty folder.
set -eu

walk="$(dirname "$0")/../examples/walk.rec"

# Counts the program on standard input, within 15 s, and expects a line that matches a pattern.
expect_count() {
  (ulimit -t 15; exec "$PROGRAM" count --through-calls - "$1" > out)
  grep -qE -- "$2" out || { echo "expected '$2', but got: $(cat out)"; exit 1; }
}

# Prints a text N times, with each @ replaced by the count so far and each # by one more.
repeat() {
  awk -v n="$1" -v text="$2" 'BEGIN {
    for (i = 0; i < n; i++) { line = text; gsub(/@/, i, line); gsub(/#/, i + 1, line); print line }
  }'
}

# Prints the walk's helpers and one of size 100, and a main whose body is on standard input.
with_helpers() {
  sed '/^fn main/,$d' "$walk"
  echo 'fn nearest(a: Point, b: Point): Point { a.y = 0 b.y = 0 a.x = a.x + 1'
  repeat 24 'if a.x == @ { return sub(a, b) } a.y = a.y + 1'
  echo 'return b }'
  echo 'fn main(n: int) { var total = 0 var p0 = at(0)'
  cat
  echo 'print(total) }'
}

expect_count 1000000 'in all +2,000,001 +10$' < "$walk"

# A main with calls on each of 300 lines, whose records are all still needed at its end.
for call in 'at(#)' 'nearest(at(#), p@)'; do
  {
    repeat 300 "var p# = $call total = total + norm2(sub(p#, p@))"
    repeat 300 'print(p#.x)'
  } | with_helpers | expect_count 0 'in all +6[0-9][0-9] +0$'
done

# The same calls in a recursion that never ends.
{
  echo 'if n > 0 { main(n) }'
  repeat 300 'total = total + norm2(sub(at(#), p0))'
} | with_helpers | expect_count 1 'more than a million calls are nested'

# Of 30,000 copies of 2,000 globals, just those stay whose global is set 20,000 calls down.
awk 'BEGIN {
  print "record P { x: int } fn show(p: P, k: int) { print(k) }"
  print "fn pick(p: P, k: int): int { return k }"
  for (i = 0; i < 2000; i++) printf "global g%d: int\n", i
  for (i = 0; i < 20000; i++) printf "fn f%d(): int { return f%d() }\n", i, i + 1
  print "fn f20000(): int {"
  for (i = 0; i < 2000; i += 2) printf "g%d = 1\n", i
  print "return 0 } fn main() {"
  for (i = 0; i < 28000; i++) printf "show(nil, g%d)\n", i % 2000
  for (i = 0; i < 2000; i++) printf "print(pick(nil, g%d), pick(nil, f0()))\n", i
  print "}"
}' > globals.rec
(ulimit -t 15; exec "$PROGRAM" rewrite --through-calls globals.rec > out)
copies="$(grep -c ' = g[0-9]*$' out) in all, $(grep -c ' = g[0-9]*[02468]$' out) even"
[ "$copies" = '1000 in all, 1000 even' ] || { echo "the copies that stayed: $copies"; exit 1; }

# The longest chain of small functions, inside the deepest block, fits on the stack.
{
  echo 'record P { x: int } fn f0(p: P): int { return p.x'
  repeat 990 '+ p.x'
  echo '}'
  repeat 99 'fn f#(p: P): int { return f@(p) }'
  echo 'fn main(n: int) {'
  repeat 990 'if n > 0 {'
  echo 'print(f99(new P { x: 1 }))'
  repeat 991 '}'
} | expect_count 1 'in all +1 +0$'

# A chain of a million functions reaches the limit on calls without any recursion.
{
  echo 'record P { x: int } fn same(n: int): int { return n } fn x(p: P): int { return same(p.x) }'
  echo 'fn main(n: int) { f0() }'
  # Some awks take quadratic time for `repeat`.
  awk 'BEGIN { for (i = 0; i < 999997; i++) printf "fn f%d() { f%d() }\n", i, i + 1 }'
  echo 'fn f999997() { print(x(new P { x: 1 })) last() } fn last() { print(x(new P { x: 2 })) }'
} > chain.rec
"$PROGRAM" count --through-calls chain.rec 0 > out
grep -qE 'in all +2 +0$' out
grep -qF '(1 line), and then stopped: more than a million calls are nested' out
