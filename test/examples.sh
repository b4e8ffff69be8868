#!/bin/sh
# Tries the commands on the examples, at full size and with real files.
. "$(dirname "$0")/helpers.sh"

shoreline="$examples/shoreline.rec"

# Millions of points go, and the printed program runs as the original does.
"$PROGRAM" compare "$shoreline" 1000000 > out
expect_totals 3,000,010 20
mv out new.rec
"$PROGRAM" run "$shoreline" 200000 > before
"$PROGRAM" run new.rec 200000 > after
expect_text before 'it closes: true'
diff before after

# The new program can itself be rewritten.
"$PROGRAM" compare new.rec 200000 > out
expect_totals 4 4

# The points that the walk passes to its helpers go too.
run_within 15 count --through-calls - 1000000 < "$examples/walk.rec"
expect_totals 2,000,001 10

# Output that's lost is reported, by each command.
if [ -w /dev/full ]; then
  for command in 'rewrite -' 'compare - 10' 'count - 10' 'run - 10'; do
    code=0
    "$PROGRAM" $command < "$shoreline" > /dev/full 2> err || code=$?
    [ "$code" = 3 ]
    expect_text err 'the output is incomplete'
  done
fi
