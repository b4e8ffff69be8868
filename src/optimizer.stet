// Puts the passes together.
import graph
import ./calls { Extent, Survey }
import ./copies
import ./fates { Fates }
import ./inliner
import ./lowering
import ./nesting
import ./rewriter
import ./syntax { Function, Program, Statement }

pub data Optimized { program: Program, fates: Fates, extents: Map<Text, Extent> }

// The program must have been checked.
pub fn optimize(program: Program, through_calls: Bool = false) -> Optimized {
  var unlowered = Map<Text, List<Statement>>()
  var optimized = dissolve(program, through_calls, edit unlowered)
  copies.leave_out(edit optimized.program, unlowered)
  optimized
}

// Does all but leave out the helpers' copies. With `through_calls`, this adds to `unlowered` the
// body of each function that it rewrites, as it was before its inlined calls were lowered.
pub fn dissolve(
  program: Program,
  through_calls: Bool,
  edit unlowered: Map<Text, List<Statement>>,
) -> Optimized {
  survey = if through_calls { calls.survey(program) } else { Survey {} }
  var optimized = Optimized { program, fates: Map(), extents: survey.extents }

  // This only stays if it's called.
  nest = nesting.free_name(program)
  optimized.program.functions[nest] = nesting.function(program, nest)

  // A small function is only rewritten once a call to it has stayed. Otherwise its parameters and
  // its returns would give its records reasons that no call has.
  needed = program.functions.keys().filter(name => name == "main" or not survey.small.has(name))
  kept = graph.reachable(needed, name => {
    if may_gain(optimized.program.functions[name], survey) {
      inlined = inliner.inline_calls(program, survey, name, nest)
      rewritten = rewriter.rewrite(program, name, inlined, edit optimized.fates)
      optimized.program.functions[name] = lowering.lower(program, rewritten)
      if through_calls { unlowered[name] = rewritten.body }
    }

    calls.callees(optimized.program.functions[name])
  })

  optimized.program.functions.retain((name, _) => kept.has(name))
  optimized
}

// Says whether a function makes a record, or has a call to see through.
fn may_gain(function: Function, survey: Survey) -> Bool {
  syntax.has_expr(function.body, expr => {
    expr.kind is :new(_, _) or (expr.kind is :call(name) and survey.record_helpers.has(name))
  })
}
