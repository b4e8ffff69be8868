# Notes

## Rules that must always hold
They hold with and without `--through-calls`.
1. The new program prints what the original printed, and stops with the same error if the original
   did, even one that came from working out a field that's never read.
2. Two names mean the same record in the new program exactly when they did in the original, and a
   change through one name is seen through every other.
3. No run allocates more records than it did before.
4. A run that ends without an error builds exactly the records that escape. One that stops with an
   error builds no others, except for the statement that it stops in, since a statement's records are
   built just before it runs.
5. The printed program is one that the command can read and run.
6. The explanation is true. A record that's "never built" is never built, a `new` that's "never
   reached" never runs, and the first way in which a record escapes is among the reasons for its `new`.
   A call or a return that's seen through is never a reason.

## Other rules

### Reading and running a program
- Blocks, expressions and brackets can each be nested 1,000 deep. Each `else if` counts as a level of
  blocks, and each operator in a chain as a level of its expression, but a pair of brackets doesn't.
- A call's `(`, and a `return`'s value, have to begin on the same line as the word before them.
- A text has no escapes, and can't hold a quote, a control character or a mark that changes its
  direction. If a quote follows such a character on its line, the error points to the character, as in
  "a text can't hold U+0009". Otherwise it points to the opening quote, and says that there's
  no closing one.
- A run has no time limit, and never frees a record: each takes 8 bytes a field until the run ends.
- A run that's interrupted may lose lines that it printed to a file or a pipe.
- If both programs stop with the same error, `compare` says so and exits with 0.

### The new program and its explanation
- The new program keeps the original's names, but not its comments or layout. A function with no
  `new` is otherwise unchanged, unless a call in it is seen through.
- If the rewrite adds levels that pass the limit on nesting, as the body of a small function may,
  nothing is printed and the exit code is 4. An unchanged function is never refused for its nesting.
- The explanation lists each `new` once, with the reasons from all the calls that reach it. It covers
  every run, so it can list an escape that no run reaches.
- It says "never reached" of code after a jump, or in an `if` or `while` whose whole test the optimizer
  decided, and that code is dropped. The optimizer doesn't work out arithmetic, `not`, `and` or `or`,
  so `if false and n > 0` stays.

### Time and memory
- These are each rewritten in under 5 s and 500 MB: 700 `else if`s or 800 `continue`s whose tests give a
  record another name, and a loop that moves 400 points along and clamps them, or that sorts 300.
- Any number of names may share a record, and nothing is built early to save work. So 300 such names
  can turn 600 lines into 230,000, and 1,000 can take most of a minute.
- A deep recursion may need more memory after the rewrite.

### Calls, with `--through-calls`
- A reason that's a call or a return ends by saying that the function "can reach a recursion", or else
  that it "is too large".
- A call that passes no record stays a call, unless it's inside one that `nest` stands in for. That's
  done wherever a run could reach the million nested calls, which includes 999,900 functions down a
  chain with no recursion.
- `main` always stays, and so does a function that isn't small, with what it calls. The `new`s of a
  small function that no call reaches are "never reached".

### A helper's copies, with `--through-calls`
- A helper's variables are its parameters, its own variables, its result, and the fields and serial
  numbers of their records. The caller's aren't, whatever their names, and nor are its `held`, `test`,
  `chosen`, `fresh`, `serial` and `returned`.
- A chain of copies goes as a whole. If it's needed, its first stays, and is read in place of the rest.
- Whether a copy's source may be set before a read goes by the paths through the code, taking any test
  to go either way. A call sets a global only if its function, or one that it can reach, assigns to it.
- `var f_result = 0` at a function's top sets the variable. So one that's declared there and assigned
  once more is set on two lines, and stays.
- In or below a recursion, all calls to a helper share its variables. So those of a helper that's
  called twice in one such function are often set on several lines, and stay.
- When a copy goes, the other lines keep their order and their names, and the explanation and the
  counts stay the same. Nothing is worked out afterward, so `true ? a : b` or an empty `if` may be
  printed.
