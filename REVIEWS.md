# Reviews

## 2027-01-09, after "Leave out the helpers' needless copies"

One bug, which is about speed. No wrong program, count or explanation was found, and no panic.

### Bug: a moving window of 400 points takes 100 seconds to rewrite

The language has no arrays, so this keeps its last 400 points in variables, and clamps each of them
on every turn. It has 1,203 lines.

    awk -v n=400 'BEGIN {
      print "record P { x: int } fn main(n: int) {"
      for (i = 0; i < n; i++) print "var p" i " = new P { x: 0 }"
      print "while n > 0 {"
      for (i = n - 1; i > 0; i--) print "p" i " = p" (i - 1)
      print "p0 = new P { x: n }"
      for (i = 0; i < n; i++) print "if p" i ".x > 50 { p" i ".x = 50 }"
      print "print(p" (n - 1) ".x) n = n - 1 } }"
    }' > window.rec
    tmp/main rewrite window.rec

- **The right answer** is the same new program, in seconds. Without its `if` lines the file takes
  0.6 s, and a `main` of 8,000 lines with 4,000 live points and as many `if`s takes 3 s. NOTES.md warns
  of many names that share a record, but here no two do at any `if`, and the new program has just
  2,410 lines and no serial numbers.
- **What it did:** it printed a right program after 100 s. With 100, 200 and 300 points it takes 0.6,
  7.5 and 39 s, so twice the points take about 13 times as long.
- With each `if` in a helper, `clamp(p)`, it takes 0.1 s without `--through-calls` and 105 s with it.

### For the owner to decide

NOTES.md names each of these, and each was seen.
- **Names that may share a record make a huge program,** with no warning. With 300 of them, each
  changed once, 600 lines became 273,000. With 1,000, it printed 3 million lines in 55 s.
- **`compare` and `count` never free a record.** The shoreline at 30,000,000 steps took 1.4 GB, so
  a few hundred million steps would use up most machines' memory.
- **A program just inside the nesting limit runs, but can't be rewritten.** A sum of 999 `p.x`, where
  `p` may have been built, gets exit code 4 and "the new program can't be read back".

### What was tried

- About 87,000 programs from a new random generator, each with and without `--through-calls`, against
  a separate interpreter written from README.md. The output, the error, both totals and each `new`'s
  verdict agreed, though the lists of reasons weren't checked. A quarter were then rewritten again.
- 5,000 of them against the build from before the ticket. Without the option, it printed the same.
  With it, the explanation, the counts and the order of the caller's own variables were the same.
- The helpers' copies that stayed in 4,000 of them. None repeats a number or a truth. Each is a `nil`
  whose field is used, or has a write to its source, a call or a loop before its last read.
- The 16 given cases, the three examples at a million steps, and each depth around a million calls.
- Windows, rankings and polygons of up to 200 points, functions of 8,000 lines, 400 `else if`s and
  loops 30 deep. All but the window above took at most about 3 s.
- Negative and extreme arguments, CRLF, texts that look like code or aren't ASCII, an empty file,
  one cut short, a folder and a full disk. A byte order mark is refused at 1:1, with exit code 2.
