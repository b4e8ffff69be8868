// Runs the passes, in this order. Each takes what the one before it leaves, and the last column has
// the statements in that which aren't part of the language.
//
//   Pass       What it does                                    What it may leave
//   hoist      moves parts of expressions into statements      none
//   inliner    puts small functions in place of their calls    :inlined :leave_inlined
//   lifetimes  marks where record variables stop being needed  :inlined :leave_inlined :forget
//   rewriter   turns records into variables                    :inlined :leave_inlined :forget
//   tidy       removes assignments that are never read         :inlined :leave_inlined
//   lowering   writes inlined calls in the language            none
//   copies     leaves out the helpers' needless variables      none
//
// All but the last take one function at a time. `copies` waits until they're all done, since it
// asks which globals each call may set. It also reads the bodies that `tidy` left, for their paths.
//
// With --through-calls, `inliner` hoists each body that it copies, too. Without it no function
// counts as small, so `inliner`, `lowering` and `copies` have nothing to do.
import ./calls { Extent, Survey }
import ./copies
import ./fates { Fates }
import ./hoist
import ./inliner
import ./lifetimes
import ./locals { Locals }
import ./lowering
import ./nesting
import ./places { Places }
import ./rewriter
import ./syntax { Function, Program, Statement }
import ./tidy

pub data Optimized { program: Program, fates: Fates, extents: Map<Text, Extent> }

// What there is before `copies` runs.
pub data Draft {
  optimized: Optimized,
  // the body that `tidy` left of each function that was rewritten, if calls are seen through
  unlowered: Map<Text, List<Statement>>,
}

// The program must have been checked.
pub fn optimize(program: Program, through_calls: Bool = false) -> Optimized {
  var draft = dissolve(program, through_calls)
  copies.leave_out(edit draft.optimized.program, draft.unlowered)
  take draft.optimized
}

// Runs all but the last pass, on each function that the new program needs.
pub fn dissolve(program: Program, through_calls: Bool) -> Draft {
  survey = if through_calls { calls.survey(program) } else { Survey {} }
  var optimized = Optimized { program, fates: Map(), extents: survey.extents }
  var unlowered = Map<Text, List<Statement>>()

  // This only stays if it's called.
  nest = nesting.free_name(program)
  optimized.program.functions[nest] = nesting.function(program, nest)

  // A small function is only needed once a call to it has stayed. To rewrite it sooner would give
  // its records reasons that no call has, from its parameters and its returns.
  starts = program.functions.keys().filter(name => name == "main" or not survey.small.has(name))
  var needed = Set.of(starts), done = 0
  while done < needed.size {
    name = copy needed.key_at(done)
    if may_gain(optimized.program.functions[name], survey) {
      Dissolved { lowered, tidied, found } = dissolve_function(program, survey, name, nest)
      optimized.program.functions[name] = lowered
      if through_calls { unlowered[name] = tidied }
      fates.add_all(edit optimized.fates, found)
    }

    needed.extend(calls.callees(optimized.program.functions[name]))
    done += 1
  }

  optimized.program.functions.retain((name, _) => needed.has(name))
  Draft { optimized, unlowered }
}

// Says whether a function makes a record, or has a call to see through.
fn may_gain(function: Function, survey: Survey) -> Bool {
  syntax.has_expr(function.body, expr => {
    expr.kind is :new(_, _) or (expr.kind is :call(name) and survey.record_helpers.has(name))
  })
}

// A function as `lowering` left it, its body as `tidy` left it, and what the rewriter found out.
data Dissolved { lowered: Function, tidied: List<Statement>, found: Fates }

fn dissolve_function(program: Program, survey: Survey, name: Str, nest: Str) -> Dissolved {
  is_deep = survey.deep.has(name)
  var function =
    hoist.hoist(program, program.functions[name], survey.record_helpers, reuses: is_deep)
  function = inliner.inline_calls(program, function, survey, if is_deep { nest } else { none })

  places = Places(Locals(program, function.locals))
  function.body = lifetimes.mark(function.body, places)
  rewritten = rewriter.rewrite(name, function.body, places)
  function.body = take rewritten.body
  function.body = tidy.tidy(function.body, rewritten.places, function.locals)
  function.locals = rewritten.places.locals.slots

  lowered = lowering.lower(program, function)
  Dissolved { lowered, tidied: function.body, found: rewritten.fates }
}
