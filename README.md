# dissolve

An optimizer that replaces short-lived records with plain variables. It builds a real record only in
the runs where the record escapes: it's passed to a function, returned, or stored in a global or in
a real record. With `--through-calls`, a call to a small function isn't an escape.

    stet build -o tmp/dissolve
    tmp/dissolve rewrite examples/rare.rec               # the new program, and why its records remain
    tmp/dissolve compare examples/shoreline.rec 1000000  # that, and both versions' allocations
    tmp/dissolve count examples/shoreline.rec 1000000    # only the allocations
    tmp/dissolve run examples/shoreline.rec 1000         # just run a program

The numbers are the arguments of the program's `main`, and `-` as the file reads standard input. The
shoreline goes from 3,000,010 records to 20. `count` does all that `compare` does, with the same errors
and exit codes, but prints only the lines from `// Allocations` on.

## An example

examples/rare.rec has this `main`:

    fn main(n: int) {
      var p = new Point { x: n, y: 2 }
      if n > 100 {
        kept = p
        kept.x = 100
      }
      print(p.x, p == kept)
    }

`tmp/dissolve compare examples/rare.rec 7` prints its declarations, and then this. The explanation
and the counts are comments, so the output can be run as it is.

    fn main(n: int) {
      var serial = 0
      var p_x = n
      var p_y = 2
      var p: Point = nil
      serial = serial + 1
      var p_id = serial
      if n > 100 {
        p = new Point { x: p_x, y: p_y }
        p_id = 0
        kept = p
        kept.x = 100
      }
      print(p_id != 0 ? p_x : p.x, p == kept and p_id == 0)
    }

    // Records, by their line and column in the original
    //   6:11 new Point: built only if it's
    //       stored in the global `kept` on line 8

    // Allocations  before   after
    //   Point           1       0
    //   in all          1       0
    // Both programs gave the same output (1 line).

A record that hasn't been built has a serial number, here in `p_id`, which becomes 0 once it's built.
Names with the same number mean the same record, so a change or a build is repeated for each of them.
The numbers only appear where the answer depends on the path that a run takes.

A record that's put in a field of a dissolved record stays dissolved if it's small: at most 32
fields, counting those of the records that it can hold. A linked record, such as a list's node, isn't.

## Seeing through calls

`rewrite`, `compare` and `count` take `--through-calls`, and `run` refuses it. A record that's passed to
a small function, or returned from one, then stays dissolved. This walk goes from 2,000,001 records to 10:

    tmp/dissolve count --through-calls examples/walk.rec 1000000

A function's size is the number of its statements, at any depth, plus the size of the function called
for each call that's written in it. It's small if that's at most 100, and it can't reach a recursion.
The explanation says why any other function wasn't seen through:

    //   6:37 new Point: built at once, since it's
    //       passed to `walk` on line 6 (`walk` can reach a recursion)

The body of a small function that takes or returns a record goes in place of each call to it, and a
small function that's no longer called is left out. In or below a recursion, you'll see calls such as
`nest(2)`. They only nest as deep as the original's call did, so that a run which goes past a million
nested calls stops at the same point.

A helper's variables are named after it, as in `sub_a_x`. One that's set on just one line, to a bare
variable, global, number, `true`, `false` or `nil`, is left out, and what it repeats is written in its
place. Your function's own variables all stay. So does a copy that's needed, because what it copied may
be set before it's read, or because it's `nil` and a field of it is used:

    var take_was = p_x
    p_x = 0
    print(take_was)

## The language

    record Point { x: int, y: int }     // a field is an int, a bool or a record
    global kept: Point                  // starts as 0, false or nil
    fn twice(n: int): int { return 2 * n }
    fn main(steps: int) { print("twice", twice(steps)) }

- **Statements:** `var x = e`, `var p: Point = nil`, `x = e`, `p.x = e`, `f(a, b)`, `print(a, b)`,
  `if e { … } else { … }`, `while e { … }`, `break`, `continue`, `return` and `return e`.
- **Operators,** loosest first: `c ? a : b`, `or`, `and`, `not`, `== != < <= > >=`, `+ -`, `* / %`,
  `-a`. Operands run from left to right, and `?:`, `or` and `and` skip the ones that they don't need.
- **Records** are made by `new Point { x: 1, y: 2 }`, and are never copied: assigning one gives it
  another name, and `==` asks whether two names mean the same one. Any name for one may be `nil`.
- **Types** are checked before a program runs. An int has 64 bits, and `/` rounds toward 0. `print`
  takes ints, bools and `"text"`, and puts a space between them.
- **A variable** lasts until the end of its block. It can't hide another variable or a global, and a
  name has one type throughout a function.
- **A program stops with an error** on overflow, division by zero, a field of nil, or more than a
  million nested calls.

The exit code is 1 if `run`'s program stops with an error, 2 for a mistake in the command line or the
program, 3 if output was lost, and 4 if the rewrite failed one of the checks below.

## What's proved, checked and tested

The proofs are about single steps of the rewrite. That the steps add up to a right program is only
tested. src/meaning.stet says what an expression means to the proofs, whatever its calls do. Of the
interpreter that runs your programs, only the arithmetic is proved to agree with it.

**Proved of the new program's code**

The first three suppose that all is well just before that code runs: the new variables hold the
original's records, and what the optimizer knows about them is true. In a real run, that's so only of
the variables that will still be read, since the optimizer forgets the others, and a later step
removes the assignments to them. That this does no harm is only tested.
- A rewritten expression gives the original's answer, makes the same calls and stops with the same
  error. That includes `==` and `!=` on records, and reading a field through any name. The proof doesn't
  cover handing over an unbuilt record, or picking one by `?:`, which earlier steps take care of.
- A change to an unbuilt record's field reaches every name for the record, and no other variable. The
  proof doesn't cover a field that holds a small record.
- A build evaluates its `new` once, gives the result to every name for the record, and clears their
  serial numbers, so the test that guards another build is false. Other records keep their numbers.
  This supposes that the records inside it were built first.
- A negated condition gives the opposite answer, with the same calls and errors.
- A calculation that's judged safe to drop can't stop the program, make a call or allocate.
- An expression that's copied from a small function gives the same answer, makes the same calls and
  stops with the same error, supposing that the caller's variables for it hold the function's values.
- So does an expression that reads what a helper's copies repeat, in place of the copies. This supposes
  that each copy still equals what it repeats, and that no call in the expression changes that.

**Proved of the rest**
- The optimizer tracks which names may or must share an unbuilt record, which are nil if they don't
  hold one, and which `new` may have made it. If all that is true, it misses none of a record's names,
  nor its `new`. It stays true through each single update: for a `new`, an assignment, a build, a test
  of a serial number or a meeting of two paths. Choosing the updates for a statement is only tested.
- A variable that the optimizer adds never has the name of an existing variable or global, and no two
  fields or serial numbers share a variable. `nest` never has the name of an existing function.
- Given a function's count of statements and what's known of each function that it calls, it's judged
  small, too large or recursive as above. Counting those, and finding recursions, is only tested.
- A helper's copies form chains, in which each repeats an earlier one. Every copy in a chain is chosen
  to go, unless the chain is needed: then its first stays, and is read in place of the rest. Finding the
  chains, deciding which are needed and removing the lines are only tested.
- The interpreter's `+ - * / %` and comparisons of ints are exact, or stop with the right error. The
  rest of it is only tested, as are reading a program and checking its types.
- Given the results of two runs, `compare` gives counts exactly when they printed the same, ended
  the same way, and the new one allocated no more of any record type. That the counts it prints
  are right is only tested.

**Checked each time**
- `rewrite`, `compare` and `count` parse and type-check the new program's text before they print.
- `compare` and `count` run that text and the original, on your numbers, and compare them as above.

**Only tested**

Hand-written cases and 5,000 random programs run in both versions on a separate, plain interpreter,
which watches how the original's records escape. 2,000 of them have random record types (empty,
linked, or on either side of 32 fields), names that clash with the optimizer's, and extreme numbers.
6,000 run with `--through-calls`, of which 5,000 are further ones whose functions call each other.
- That the rewrite as a whole is right: the same output and errors, the same answers to `==`, changes
  seen through every name, and no more allocations of any type. Nothing else checks what the proofs
  suppose, or the other steps: moving parts of expressions into statements, creating and assigning
  unbuilt records, choosing where to build and with which fields, carrying the analysis through
  branches, loops and records inside records, finding where a variable is no longer needed, and
  printing.
- The rest of inlining: passing arguments and results, `return`, sharing variables between calls and
  leaving functions out. That a run which goes too deep stops at the same point is tried at a million
  calls by hand-written cases, and at limits of 1 to 5 by 500 random programs.
- That leaving out a helper's copies changes no run, and that just the right ones go. For 1,100 random
  programs, the new program has to match, to the letter, a plain model that edits it a line at a time.
- That it builds nothing needlessly. A run of the new program that ends without an error has to
  allocate exactly as many records of each type as escaped.
- That the explanation is true. The first way in which each record escaped is among its reasons, none
  escapes that's "never built", and no `new` runs that's "never reached".
- That the deepest expression that's accepted, in each of 121 shapes, is read back once it's printed.

test/speed_shared_records.sh checks that each kind of statement is rewritten in seconds when 120 names
may all share their records. test/speed_calls.sh does so for a `main` with calls on each of 300 lines,
and for one with 30,000 copies. test/speed_branches.sh and test/speed_moving_points.sh allow 5 s for
chains of `else if`s, loops with many jumps, and loops that move hundreds of points along.
Their memory was only measured by hand.
