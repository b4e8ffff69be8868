// Puts the passes together.
import ./fates { Fates }
import ./hoist
import ./rewriter
import ./syntax { Function, Program }

pub data Optimized { program: Program, fates: Fates }

// The program must have been checked.
pub fn optimize(program: Program) -> Optimized {
  var optimized = Optimized { program, fates: Map() }
  for name, function in program.functions {
    if not makes_records(function) { continue }
    hoisted = hoist.hoist(program, function)
    optimized.program.functions[name] = rewriter.rewrite(program, hoisted, edit optimized.fates)
  }

  optimized
}

fn makes_records(function: Function) -> Bool {
  var count = 0
  syntax.for_each_expr(function.body, expr => if expr.kind is :new(_, _) { count += 1 })
  count > 0
}
