# Notes

## Open questions about the spec
- **The spec doesn't give the language.** README.md defines it.
- **Is a new program's length its number of lines?** It's taken to be. Where a needless assignment
  goes, its variable may have to be declared at the function's top, which can take more characters.

## Rules that must always hold
They hold with and without `--through-calls`.
1. The new program prints what mine printed, and stops with the same error if mine did.
2. Two names mean the same record in the new program exactly when they did in mine.
3. A change through one name is seen through every other.
4. No run allocates more records than it did before.
5. A record is built only in a run in which it escapes.
6. The printed program is one that the command can read and run.
7. A record that the explanation calls "never built" is never built, and a `new` that it calls
   "never reached" never runs.
8. The first way in which a record escapes is among the reasons that are listed for its `new`.
9. With `--through-calls`, a run that ends without an error builds exactly the records that escape.
   Being passed to a small function, or returned from one, isn't an escape, and is never a reason.

## Other rules
- Without `--through-calls`, every call is a hand-over. A small record inside a dissolved one stays
  dissolved. Any number of names may share a record, and nothing is built early to save work, so 300
  such names can turn 600 lines into 230,000, and 1,000 can take most of a minute.
- A statement's records are built just before it runs. So one that stops partway with an error may
  have built a record that it never handed over, which is the one exception to rule 5.
- The explanation covers every run, so it can list an escape that no run reaches. It says "never
  reached" of code after a jump, or in an `if` or `while` whose whole test the optimizer decided, and
  drops that code. It doesn't work out arithmetic, `not`, `and` or `or`, so `if false and n > 0` stays.
- The new program keeps the original's names, but not its comments or layout. A function with no
  `new` is otherwise unchanged, unless a call in it is seen through.
- A calculation that could stop the program stays, even if its field is never read.
- If both programs stop with the same error, `compare` says so and exits with 0.
- Blocks, expressions and brackets can each be nested 1,000 deep. Each `else if` counts as a level of
  blocks, and each operator in a chain as a level of its expression, but a pair of brackets doesn't.
  If the rewrite adds levels that pass the limit, nothing is printed and the exit code is 4. A function
  that it leaves unchanged is never refused for its nesting.
- A call's `(`, and a `return`'s value, have to begin on the same line as the word before them.
- A text has no escapes, and can't hold a quote, a control character or a mark that changes its
  direction. If a quote follows such a character on its line, the error points to the character, as in
  "a text can't hold U+0009". Otherwise it points to the opening quote, and says that there's no closing one.
- These are each rewritten in under 5 s and 500 MB: 700 `else if`s or 800 `continue`s whose tests give a
  record another name, and a loop that moves 400 points along and clamps them, or that sorts 300.
- A run has no time limit, and never frees a record: each takes 8 bytes a field until the run ends.
- A deep recursion may need more memory after the rewrite.
- A run that's interrupted may lose lines that it printed to a file or a pipe.
- `count` does all that `compare` does, with the same errors and exit codes, but prints only the lines
  from `// Allocations` on. Both take `--through-calls`, as `rewrite` does, and `run` refuses it.

With `--through-calls`:
- A function is small if it can't reach a recursion and its size is at most 100. That's the number of
  its statements at any depth, plus the callee's size for each call that's written in it.
- Each call to a small function that takes or returns a record is replaced by the function's body.
  Its variables are named after the function, as in `sub_a`. The limit on nesting covers the result.
- A helper's variables are those that are named after it in this way: its parameters, its own
  variables, its result, and the fields and serial numbers of their records. The caller's aren't,
  whatever their names, and nor are its `held`, `test`, `chosen`, `fresh`, `serial` and `returned`.
- A helper's variable is left out if just one line sets it, to a bare variable, global, number, `true`,
  `false` or `nil`. What it repeats is written wherever it was read, and a chain goes as a whole.
  The other lines keep their order and their names, and nothing is worked out afterward, so
  `true ? a : b` or an empty `if` may be printed. The explanation and the counts aren't affected.
- A copy stays if what it copied may be set before it's read (rule 1), or if it's `nil` and a field of
  it is used, since `nil.x` isn't in the language (rule 6). Of such a chain, the first stays and the
  rest read it.
- `var f_result = 0` at a function's top sets the variable. So one that's declared there and assigned
  once more is set on two lines, and stays.
- Whether a copy's source may be set before a read goes by the paths through the code, taking any test
  to go either way. A call sets a global only if its function, or one that it can reach, assigns to it.
- In or below a recursion, all calls to a helper share its variables. So those of a helper that's
  called twice in one such function are often set on several lines, and stay.
- A replaced call still counts toward the million nested calls. Where a run could get that deep (in
  or below a recursion, or 999,900 functions down a chain), the new program calls an added function,
  `nest`, in its place. The calls that are inside it are then replaced too, even if they pass no record.
  Every other call that passes no record stays a call.
- A small function that the new program doesn't call is left out, except `main`. If no call reaches
  it, its `new`s are "never reached". A function that isn't small always stays, with what it calls.
- Each `new` is listed once, with the reasons from all the calls that reach it. A reason that's a call
  or a return ends by saying that the function "can reach a recursion", or else that it "is too large".
