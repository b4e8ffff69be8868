# dissolve

dissolve is an optimizer for programs that make many records and throw them away at once. It reads a
program in a small language, which is described below, and prints one that does the same with fewer
allocations.

It *dissolves* each record, which means that it keeps the record's fields in plain variables. It builds
the real record only in a run where the record *escapes*, by being passed to a function, returned, or
stored in a global or in a real record.

## Running it

Build the command with `stet build -o tmp/dissolve`. It has four subcommands:

- `rewrite FILE` prints the new program, and explains why each record that remains has to be built.
- `compare FILE NUMBERS` does that too, and then runs both programs and counts their allocations.
- `count FILE NUMBERS` does all that `compare` does, with the same errors, but prints only the counts.
- `run FILE NUMBERS` just runs a program as it's written.

The numbers are the arguments of the program's `main`. If the file is `-`, standard input is read.

The exit code is 1 if the program that `run` runs stops with an error, and 2 for a mistake in the
command line or the program. It's 3 if output was lost, and 4 if the rewrite failed one of the checks
under "What you can rely on".

## An example

In examples/rare.rec, a point is only stored if `n` is large:

    record Point { x: int, y: int }

    global kept: Point

    fn main(n: int) {
      var p = new Point { x: n, y: 2 }
      if n > 100 {
        kept = p
        kept.x = 100
      }
      print(p.x, p == kept)
    }

This rewrites it, and runs both versions with 7 for `n`. The explanation and the counts are comments,
so the output can be run as it is.

    $ tmp/dissolve compare examples/rare.rec 7
    record Point { x: int, y: int }

    global kept: Point

    fn main(n: int) {
      var serial = 0
      var p_x = n
      var p_y = 2
      var p: Point = nil
      serial = serial + 1
      var p_id = serial
      if n > 100 {
        p = new Point { x: p_x, y: p_y }
        p_id = 0
        kept = p
        kept.x = 100
      }
      print(p_id != 0 ? p_x : p.x, p == kept and p_id == 0)
    }

    // Records, by their line and column in the original
    //   6:11 new Point: built only if it's
    //       stored in the global `kept` on line 8

    // Allocations  before   after
    //   Point           1       0
    //   in all          1       0
    // Both programs gave the same output (1 line).

The point now lives in `p_x` and `p_y`. Until a record is built, it has a serial number, here in `p_id`,
which then becomes 0. Names with the same number mean the same record, so when the record is changed or
built through one of them, the others are brought up to date. The numbers only appear where the answer
depends on the path that a run takes.

A larger example measures a shoreline in a million steps:

    $ tmp/dissolve count examples/shoreline.rec 1000000
    // Allocations     before      after
    //   Point      2,000,000         10
    //   Stretch    1,000,000          0
    //   Marker            10         10
    //   in all     3,000,010         20
    // Both programs gave the same output (4 lines).

Its stretches hold points, and both are dissolved. A record that's put in a field of a dissolved record
stays dissolved if it has at most 32 fields, counting those of the records that it can hold. A linked
record, such as a list's node, has to be built when it's put in a field.

## Seeing through calls

With `--through-calls`, a record doesn't escape by being passed to a small function, or returned from
one. `rewrite`, `compare` and `count` take this option, and `run` refuses it. This walk passes its points
to small functions, or *helpers*, so without the option it builds them all:

    $ tmp/dissolve count --through-calls examples/walk.rec 1000000
    // Allocations     before      after
    //   Point      2,000,001         10
    //   in all     2,000,001         10
    // Both programs gave the same output (1 line).

A function's size is the number of its statements, at any depth, plus the size of the function called
for each call that's written in it. It's small if that's at most 100, and it can't reach a recursion.
The explanation says why any other function wasn't seen through, in a line such as this:

    //       passed to `walk` on line 6 (`walk` can reach a recursion)

The body of a helper that takes or returns a record goes in place of each call to it, and a helper
that's no longer called is left out. In or below a recursion, you'll see calls such as `nest(2)`. They
only nest as deep as the original's call did, so that a run which goes past a million nested calls stops
at the same point.

A helper's variables are named after it, as in `sub_a_x`. One of them is a *copy* if it's set on just
one line, to a bare variable, global, number, `true`, `false` or `nil`. A copy is left out, and what it
repeats is written in its place. Your function's own variables all stay. So does a copy that's needed,
because it's `nil` and a field of it is used, or because what it copied may be set before it's read:

    var take_was = p_x
    p_x = 0
    print(take_was)

## The language

    record Point { x: int, y: int }     // a field is an int, a bool or a record
    global kept: Point                  // starts as 0, false or nil
    fn twice(n: int): int { return 2 * n }
    fn main(steps: int) { print("twice", twice(steps)) }

- **Statements:** `var x = e`, `var p: Point = nil`, `x = e`, `p.x = e`, `f(a, b)`, `print(a, b)`,
  `if e { … } else { … }`, `while e { … }`, `break`, `continue`, `return` and `return e`.
- **Operators,** loosest first: `c ? a : b`, `or`, `and`, `not`, `== != < <= > >=`, `+ -`, `* / %`,
  `-a`. Operands run from left to right, and `?:`, `or` and `and` skip the ones that they don't need.
- **Records** are made by `new Point { x: 1, y: 2 }`, and are never copied: assigning one gives it
  another name, and `==` asks whether two names mean the same one. Any name for one may be `nil`.
- **Types** are checked before a program runs. An int has 64 bits, and `/` rounds toward 0. `print`
  takes ints, bools and `"text"`, and puts a space between them.
- **A variable** lasts until the end of its block. It can't hide another variable or a global, and a
  name has one type throughout a function.
- **A program stops with an error** on overflow, division by zero, a field of nil, or more than a
  million nested calls.

## What you can rely on

The new program is meant to print what yours prints, stop with the same error, and never allocate more.
Two names should mean the same record just when they did before, and a change through one should be seen
through the other. NOTES.md has these rules in full.

- **For one run, you can have that checked.** `compare` and `count` run both programs on your numbers.
  They give counts only if both printed the same and ended in the same way, and the new one allocated
  no more records of any type. Otherwise they exit with 4.
- **A new program is only printed if it can be read back.** That's checked every time, by parsing its
  text and checking its types.
- **For all runs, it's tested and not proved.** Some single steps of the rewrite are proved. That the
  steps add up to a right program is only tested, on thousands of random programs.

### What's proved

The proofs use their own definition of what an expression means, in src/meaning.stet, which allows for
anything that a call may do. Of the interpreter that runs your programs, only `+ - * / %` and the
comparisons of ints are proved to agree with it: they're exact, or stop with the right error. The rest
of the interpreter is only tested, and so are reading a program and checking its types.

Three proofs are about the code that stands in for a dissolved record. **They suppose that all is well
just before that code runs:** that the new variables hold the original's records, and that what the
optimizer knows about them is true. In a real run, that's so only of the variables that will still be
read, since the optimizer stops keeping the others up to date. That this does no harm is only tested.

- A rewritten expression gives the original's answer, makes the same calls and stops with the same
  error. That includes `==` and `!=` on records, and reading a field through any name. It leaves out an
  expression that passes a dissolved record to a call or a `new`, or picks one by `?:`. Earlier steps
  deal with those.
- A change to a dissolved record's field reaches every name for the record, and no other variable. This
  leaves out a field that can hold another dissolved record.
- When a record is built, just one is made and every name for it gets it. Their serial numbers become
  0, so it isn't built again, and other records keep theirs. This supposes that the records inside it
  were built first.

These smaller steps are proved too:

- A condition that's negated gives the opposite answer, with the same calls and errors.
- A calculation that's judged safe to drop can't stop the program, make a call or allocate.
- An expression keeps its answer, its calls and its errors when other things are written in place of its
  variables, as they are when a helper's body is moved or its copies are left out. This supposes that
  each has the value of the variable that it replaces, and that no call in the expression changes that.
- The optimizer tracks which names may or must share a dissolved record, which are otherwise nil, and
  which `new` may have made it. If all that is true, it misses none of a record's names, nor its `new`.
  It stays true when the optimizer takes account of one `new`, one assignment, one record being built,
  one test of a serial number, or two paths meeting. Which of those a statement needs is only tested.
- A variable that the optimizer adds never has the name of an existing variable or global, and no two
  fields or serial numbers share a variable. `nest` never has the name of an existing function.
- A function is rightly judged small, too large or recursive, given its count of statements and what's
  known of each function that it calls. Counting those, and finding recursions, is only tested.
- Where copies repeat each other in a chain, all of them are chosen to go, unless the chain is needed.
  Then its first stays, and is read in place of the rest. Finding the chains, deciding which are needed
  and removing the lines are only tested.
- Given the results of two runs, `compare` gives counts exactly when they agree as described above.
  That the counts it prints are right is only tested.

### What's only tested

Hand-written cases and 5,000 random programs run in both versions on a separate, plain interpreter,
which watches how the original's records escape. 2,000 of them have odd record types, names that clash
with the optimizer's, and extreme numbers. Another 6,000 runs use `--through-calls`. The tests check
these things:

- The rewrite as a whole keeps the rules above. Nothing else checks what the proofs suppose, or any step
  that they don't name, such as making and assigning dissolved records, choosing where to build them,
  following branches, loops and jumps, putting a helper's body in place of a call, and printing.
- Nothing is built needlessly. A run that ends without an error allocates exactly as many records of
  each type as escaped.
- The explanation is true. The first way in which each record escaped is among its reasons, none
  escapes that's "never built", and no `new` runs that's "never reached".
- A run that nests too many calls stops at the same point. Hand-written cases try that at a million
  calls, and 500 random programs try it at limits of 1 to 5.
- Just the right copies are left out. For 1,100 random programs, the new program has to match, to the
  letter, a plain model that edits it a line at a time.
- The deepest expression that's accepted, in each of 121 shapes, can be read back once it's printed.
- Large programs are rewritten in seconds. The scripts test/speed_*.sh try functions with many branches,
  with many calls, with loops that move hundreds of points along, and with many names that share their
  records. Their memory was only measured by hand.

## Working on it

`stet prove` checks the proofs, and `stet test --scripts` runs the tests. To read the code, start with
src/optimizer.stet, which shows the passes in their order.
