# Notes

## Open questions about the spec
- **Is every call "handed elsewhere"?** Here it is. A record that's passed to a function, or returned
  from one, is built, even if the function only reads it. Nothing is inlined, so a loop that calls
  `distance(a, b)` on its points saves none of them.
- **Is a record "stored" when it's put in another short-lived record?** Here a small one isn't: a Point
  inside a dissolved Segment stays dissolved. A linked or very large one is.
- **How many names may share a record?** Here there's no limit, and nothing is built early to save
  work. But each change or build is repeated for every such name, so 300 of them can turn 600 lines
  into 230,000. The time grows faster still: 400 take seconds, and 1,000 can take most of a minute. A
  loop whose `if`s pass records along 200 names takes over 10 s, and 16 times that for twice as many.
- **The spec doesn't give the language.** README.md defines it.

## Rules that must always hold
1. The new program prints what mine printed, and stops with the same error if mine did.
2. Two names mean the same record in the new program exactly when they did in mine.
3. A change through one name is seen through every other.
4. No run allocates more records than it did before.
5. A record is built only in a run in which it escapes.
6. The printed program is one that the command can read and run.
7. A record that the explanation calls "never built" is never built, and a `new` that it calls
   "never reached" never runs.
8. The first way in which a record escapes is among the reasons that are listed for its `new`.

## Other rules
- A statement's records are built just before it runs. So one that stops partway with an error may
  have built a record that it never handed over, which is the one exception to rule 5.
- The explanation covers every run, so it can list an escape that no run reaches. It says "never
  reached" of code after a jump, or in an `if` or `while` whose whole test the optimizer decided, and
  drops that code. It doesn't work out arithmetic, `not`, `and` or `or`, so `if false and n > 0` stays.
- The new program keeps the original's names, but not its comments or layout. A function with no
  `new` is otherwise unchanged.
- A calculation that could stop the program stays, even if its field is never read.
- If both programs stop with the same error, `compare` says so and exits with 0.
- Blocks, and expressions, can each be nested 1,000 deep. Each `else if`, and each operator in a chain,
  counts as a level. If the rewrite would pass that, nothing is printed and the exit code is 4.
- A call's `(`, and a `return`'s value, have to begin on the same line as the word before them. A text
  has no escapes, and can't hold a quote or a control character.
- A run has no time limit, and never frees a record: each takes 8 bytes a field until the run ends.
