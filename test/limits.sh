#!/bin/sh
# Tries programs at the language's limits on nesting and on nested calls.
. "$(dirname "$0")/helpers.sh"

# The deepest expression inside the deepest block fits on the stack.
{
  repeat 990 'if n > 0 {'
  echo 'if n > 5 { g = p0 } print(p0.x'
  repeat 990 '+ p0.x'
  echo ')'
  repeat 990 '}'
} | with_point | "$PROGRAM" compare - 3 > out
expect_totals 1 0

# So does the deepest expression with the most brackets, which has nothing to rewrite.
{
  echo 'record P { x: int } fn id(n: int): int { return n } fn main(n: int) { var p = new P { x: 1 }'
  repeat 999 'if n > 0 {'
  echo 'print('; repeat 999 '(id('; echo '(n)'; repeat 999 '))'; echo ')'
  echo 'print('; repeat 998 'not'; echo 'n > 0)'
  repeat 1000 '}'
} | "$PROGRAM" compare - 3 > out
expect_text out 'the same output \(2 lines\)'

# A program whose rewrite would pass the limit on nesting is refused, and nothing is printed.
code=0
{ echo 'if n > 5 { g = p0 } print(p0.x'; repeat 998 '+ p0.x'; echo ')'; } |
  with_point | "$PROGRAM" compare - 3 > out 2> err || code=$?
[ "$code" = 4 ]
[ ! -s out ]
expect_text err 'nested more than 1000 deep'

# The longest chain of small functions, inside the deepest block, fits on the stack.
{
  echo 'record P { x: int } fn f0(p: P): int { return p.x'
  repeat 990 '+ p.x'
  echo '}'
  repeat 99 'fn f#(p: P): int { return f@(p) }'
  echo 'fn main(n: int) {'
  repeat 990 'if n > 0 {'
  echo 'print(f99(new P { x: 1 }))'
  repeat 991 '}'
} | run_within 15 count --through-calls - 1
expect_totals 1 0

# A chain of a million functions reaches the limit on calls without any recursion.
{
  echo 'record P { x: int } fn same(n: int): int { return n } fn x(p: P): int { return same(p.x) }'
  echo 'fn main(n: int) { f0() }'
  repeat 999997 'fn f@() { f#() }'
  echo 'fn f999997() { print(x(new P { x: 1 })) last() } fn last() { print(x(new P { x: 2 })) }'
} > chain.rec
"$PROGRAM" count --through-calls chain.rec 0 > out
expect_totals 2 0
expect_text out '\(1 line\), and then stopped: more than a million calls are nested'
