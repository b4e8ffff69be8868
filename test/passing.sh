#!/bin/sh
# Gives two records 700 more names, each of which is only needed for one test. However the names
# are made and the tests are laid out, the rewrite takes seconds, and its program agrees with the
# original and builds nothing.
. "$(dirname "$0")/helpers.sh"

# Prints a loop that has the first text for each name, and then the second.
program() {
  echo 'record P { x: int } record Line { a: P, b: P }'
  echo 'fn pick(a: P, b: P, k: int): P { if a.x < k { return a } return b }'
  echo 'fn find(a: P, b: P, k: int): P { while true { if k % 2 == 0 { return a } return b } }'
  echo 'fn main(n: int) { var a = new P { x: n } var b = new P { x: 2 }'
  repeat 700 'var early@: P = nil'
  echo 'while n > 0 { n = n - 1 b = a a = new P { x: n }'
  repeat 700 "$1"
  repeat 700 "$2"
  echo '} print(a.x, b.x) }'
}

while read -r test; do
  while IFS='|' read -r arm ending; do
    program "$test $arm" "$ending" | run_within 5 count --through-calls - 5 &&
      expect_totals '[0-9,]+' 0 || fail "with: $test $arm $ending"
  done <<'END'
{ print(@) }
{ print(@) } else {|}
{|}
{ b.x = @ continue }
{ break }
{ return }
END
done <<'END'
if (a.x < @ ? a : b).x != @
if pick(a, b, @).x != @
if find(a, b, @).x != @
var t@ = a if t@.x != @
var l@ = new Line { a: a, b: b } if l@.b.x != @
early@ = a if early@.x != @
END
