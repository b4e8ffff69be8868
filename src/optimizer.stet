// Puts the passes together.
import ./hoist
import ./rewriter
import ./syntax { Function, Program }

// The program must have been checked.
pub fn optimize(program: Program) -> Program {
  var optimized = copy program
  for name, function in program.functions {
    if not makes_records(function) { continue }
    optimized.functions[name] = rewriter.rewrite(program, hoist.hoist(program, function))
  }

  optimized
}

fn makes_records(function: Function) -> Bool {
  var count = 0
  syntax.for_each_expr(function.body, expr => if expr.kind is :new(_, _) { count += 1 })
  count > 0
}
