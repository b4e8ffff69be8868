# What the scripts share. Each of them tries the built program, $PROGRAM, and runs in an empty
# folder. This file has no #! line, so that it isn't run as a test itself.
set -eu

examples="$(dirname "$0")/../examples"

# Says what went wrong. That ends the script, unless the caller has more to say after `||`.
fail() {
  echo "$1" >&2
  return 1
}

# repeat N TEXT
# Prints a text N times, with each @ replaced by the count so far and each # by one more.
repeat() {
  # The text is cut up just once, since some awks take quadratic time for a gsub on each line.
  awk -v n="$1" -v text="$2" 'BEGIN {
    count = split(text, pieces, /[@#]/)
    marks = text
    gsub(/[^@#]/, "", marks)
    for (i = 0; i < n; i++) {
      line = pieces[1]
      for (k = 1; k < count; k++) line = line (substr(marks, k, 1) == "@" ? i : i + 1) pieces[k + 1]
      print line
    }
  }'
}

# Prints a main that begins with a point, and goes on with what's on standard input.
with_point() {
  echo 'record P { x: int } global g: P fn main(n: int) { var p0 = new P { x: 1 }'
  cat
  echo '}'
}

# run_within SECONDS ARGUMENT...
# Expects the program to succeed within that much CPU time, and leaves its output in the file `out`.
run_within() {
  (ulimit -t "$1" && shift && exec "$PROGRAM" "$@" > out) || fail "exit code $?, for run_within $*"
}

# expect_text FILE PATTERN
expect_text() {
  grep -qE -- "$2" "$1" || fail "expected '$2' in $1, but got: $(tail "$1")"
}

# expect_totals BEFORE AFTER
# Expects `out` to give these totals of allocations. Each may be a pattern.
expect_totals() {
  expect_text out "in all +$1 +$2\$"
}
