# Reviews

## 2027-01-09, after "Leave out the helpers' needless copies"

One bug, which is about speed. No wrong program, count or explanation was found, and no panic.

### Bug: a moving window of 400 points takes 100 seconds to rewrite

The language has no arrays, so this keeps its last 400 points in variables, and clamps each of them
on every turn. It has 1,203 lines.

    awk -v n=400 'BEGIN {
      print "record P { x: int } fn main(n: int) {"
      for (i = 0; i < n; i++) print "var p" i " = new P { x: 0 }"
      print "while n > 0 {"
      for (i = n - 1; i > 0; i--) print "p" i " = p" (i - 1)
      print "p0 = new P { x: n }"
      for (i = 0; i < n; i++) print "if p" i ".x > 50 { p" i ".x = 50 }"
      print "print(p" (n - 1) ".x) n = n - 1 } }"
    }' > window.rec
    tmp/main rewrite window.rec

- **The right answer** is the same new program, in seconds. Without its `if` lines the file takes
  0.6 s, and a `main` of 8,000 lines with 4,000 live points and as many `if`s takes 3 s. NOTES.md warns
  of many names that share a record, but here no two do at any `if`, and the new program has just
  2,410 lines and no serial numbers.
- **What it did:** it printed a right program after 100 s. With 100, 200 and 300 points it takes 0.6,
  7.5 and 39 s, so twice the points take about 13 times as long.
- With each `if` in a helper, `clamp(p)`, it takes 0.1 s without `--through-calls` and 105 s with it.

### For the owner to decide

NOTES.md names each of these, and each was seen.
- **Names that may share a record make a huge program,** with no warning. With 300 of them, each
  changed once, 600 lines became 273,000. With 1,000, it printed 3 million lines in 55 s.
- **`compare` and `count` never free a record.** The shoreline at 30,000,000 steps took 1.4 GB, so
  a few hundred million steps would use up most machines' memory.
- **A program just inside the nesting limit runs, but can't be rewritten.** A sum of 999 `p.x`, where
  `p` may have been built, gets exit code 4 and "the new program can't be read back".

### What was tried

- About 87,000 programs from a new random generator, each with and without `--through-calls`, against
  a separate interpreter written from README.md. The output, the error, both totals and each `new`'s
  verdict agreed, though the lists of reasons weren't checked. A quarter were then rewritten again.
- 5,000 of them against the build from before the ticket. Without the option, it printed the same.
  With it, the explanation, the counts and the order of the caller's own variables were the same.
- The helpers' copies that stayed in 4,000 of them. None repeats a number or a truth. Each is a `nil`
  whose field is used, or has a write to its source, a call or a loop before its last read.
- The 16 given cases, the three examples at a million steps, and each depth around a million calls.
- Windows, rankings and polygons of up to 200 points, functions of 8,000 lines, 400 `else if`s and
  loops 30 deep. All but the window above took at most about 3 s.
- Negative and extreme arguments, CRLF, texts that look like code or aren't ASCII, an empty file,
  one cut short, a folder and a full disk. A byte order mark is refused at 1:1, with exit code 2.

## 2027-01-09, a second look at the same code

Two more bugs, about memory and speed. No wrong program, count or explanation was found, and no panic.
Both bugs use this file, whose `main` has one record variable and tries a list of tests on it.

    tests() { awk -v n="$1" -v between="$2" -v jump="$3" 'BEGIN {
      print "record P { x: int } record Quad { a: P, b: P, c: P, d: P }"
      print "fn turn(q: Quad, k: int): Quad { if q.a.x < k { return q }"
      print "  return new Quad { a: q.b, b: q.c, c: q.d, d: q.a } }"
      print "fn p(x: int): P { return new P { x: x } }"
      print "fn main(n: int) { var q = new Quad { a: p(0), b: p(1), c: p(2), d: p(3) }"
      print "while n > 0 { n = n - 1 q = new Quad { a: q.b, b: q.c, c: q.d, d: p(n) }"
      for (i = 0; i < n; i++)
        print (i ? between : ""), "if turn(q, " i ").a.x == " i " { print(" i ")", jump, "}"
      print "} }"
    }'; }

### Bug 1: a chain of 400 `else if`s takes 15 GB to rewrite

    tests 400 else "" | tmp/main rewrite --through-calls -   # Mind your memory: 200 takes 2 GB.

- **The right answer** is the same new program, in megabytes. The file has 407 lines, well inside the
  nesting limit, and without the word `else` it takes 13 MB and 0.03 s. NOTES.md warns of the output's
  size and the time when many names share a record. But this `main` has one name, and the output has
  just 4,023 lines and no serial numbers.
- **What it did:** it took 15.6 GB and 26 s. With 100, 200 and 300 tests it takes 0.3, 2 and 6.5 GB,
  so 500 would need about 30 GB, which wasn't tried. At 200, `count` found the new program right.
- It happens without the option too, and with plain points and no loop. A chain of 700 like
  `else if (a.x < 7 ? a : b).y == 7 { print(7) }` takes 4.8 GB.

### Bug 2: 600 `if`s that end in `continue` take 98 seconds to rewrite

    tests 600 "" continue | tmp/main rewrite --through-calls -

- **The right answer** is the same new program, in seconds. With `break` in place of `continue`, the
  file takes 0.13 s and 19 MB, and the output is as long: 6,024 lines, with no serial numbers.
- **What it did:** it took 98 s and 1.3 GB. With 200 and 400 tests it takes 5 and 33 s. At 200, `count`
  found the new program right.
- It happens without the option too. A loop with 800 cases, each of which begins
  `var t7 = cur  if t7.x > 7 { continue }` and then gives `cur` a new point, takes 20 s.

### The window above is still slow, and so is a sort

A loop over 200 points in variables that swaps each pair of neighbors if they're out of order takes
9 s to rewrite. With the points as fields of one record that may be stored, it takes 23 s. Half as many
take 0.6 and 1.6 s. Try these too when the window is mended.

### For the owner to decide

- **A deep recursion can need far more memory after the rewrite.** One that goes 900,000 deep, and only
  at the bottom makes three records of 100 fields that may be stored, takes 43 MB in `run` and 2.1 GB in
  `count`. It allocates no more records, so no rule is broken, but nothing warns of it.
- **A `run` that's interrupted can lose what it printed,** if its output goes to a file. Runs have no
  time limit, so that's the only way to end one that loops. On a terminal, the lines appear.

### What was tried

- **The lists of reasons,** which the first review left out. About 95,000 new random programs ran with
  and without the option, on a separate interpreter. Each record's first escape was listed, to the
  letter, with its line. The output and errors agreed, and so did the counts for each record type.
  The programs had statements split over lines, jumps out of loops, recursions, and records three deep.
- About 285,000 of those with a few words changed. Each was refused with exit code 2, or else passed
  the same checks, as 10,600 did.
- 25 shapes of large program, at up to 800 cases or 24,000 functions, for time and the output's size.
- Each example rewritten eight times over, helpers of size 99 to 101, and 100,000 open brackets.
- Odd numbers, options and line endings, a link, a pipe and a closed input. A text with a right-to-left
  mark or a tab is refused as having "no closing quote", and `-9223372036854775808` as not fitting.
