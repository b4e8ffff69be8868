#!/bin/sh
# Tries the built program, $PROGRAM, at full size. It runs in an empty folder.
. "$(dirname "$0")/helpers.sh"

shoreline="$examples/shoreline.rec"

# Prints a main that begins with a point, and goes on with what's on standard input.
with_point() {
  echo 'record P { x: int } global g: P fn main(n: int) { var p0 = new P { x: 1 }'
  cat
  echo '}'
}

# Millions of points go, and the printed program runs as the original does.
"$PROGRAM" compare "$shoreline" 1000000 > out
expect_totals 3,000,010 20
mv out new.rec
"$PROGRAM" run "$shoreline" 200000 > before
"$PROGRAM" run new.rec 200000 > after
expect_text before 'it closes: true'
diff before after

# The new program can itself be rewritten.
"$PROGRAM" compare new.rec 200000 > out
expect_totals 4 4

# A long function, in which each name may share the record of every earlier one.
repeat 20000 'var p# = p@ if n == @ { p# = new P { x: 0 } } p#.x = p#.x + 1 print(p#.x)' |
  with_point | "$PROGRAM" compare - 3 > out
expect_totals 2 0

# Handing over 300 names that may share a record takes a second or two, and not minutes.
{
  repeat 300 'var p# = n == @ ? p@ : new P { x: # }'
  repeat 300 'g = p#'
} | with_point | run_within 20 compare - 3
expect_totals 300 299

# Loops that are nested deeply don't take exponential time.
{
  repeat 100 'var p# = p@ var i@ = 0 while i@ < 1 { i@ = i@ + 1 p@ = new P { x: p#.x + 1 }'
  repeat 100 '}'
} | with_point | "$PROGRAM" compare - 3 > out
expect_totals 101 0

# The deepest expression inside the deepest block fits on the stack.
{
  repeat 990 'if n > 0 {'
  echo 'if n > 5 { g = p0 } print(p0.x'
  repeat 990 '+ p0.x'
  echo ')'
  repeat 990 '}'
} | with_point | "$PROGRAM" compare - 3 > out
expect_totals 1 0

# So does the deepest expression with the most brackets, which has nothing to rewrite.
{
  echo 'record P { x: int } fn id(n: int): int { return n } fn main(n: int) { var p = new P { x: 1 }'
  repeat 999 'if n > 0 {'
  echo 'print('; repeat 999 '(id('; echo '(n)'; repeat 999 '))'; echo ')'
  echo 'print('; repeat 998 'not'; echo 'n > 0)'
  repeat 1000 '}'
} | "$PROGRAM" compare - 3 > out
expect_text out 'the same output \(2 lines\)'

# A program whose rewrite would pass the limit on nesting is refused, and nothing is printed.
code=0
{ echo 'if n > 5 { g = p0 } print(p0.x'; repeat 998 '+ p0.x'; echo ')'; } |
  with_point | "$PROGRAM" compare - 3 > out 2> err || code=$?
[ "$code" = 4 ]
[ ! -s out ]
expect_text err 'nested more than 1000 deep'

# Output that's lost is reported, by each command.
if [ -w /dev/full ]; then
  for command in 'rewrite -' 'compare - 10' 'count - 10' 'run - 10'; do
    code=0
    "$PROGRAM" $command < "$shoreline" > /dev/full 2> err || code=$?
    [ "$code" = 3 ]
    expect_text err 'the output is incomplete'
  done
fi
