// Puts the passes together.
import ./hoist
import ./rewriter
import ./syntax { Program }

// The program must have been checked.
pub fn optimize(program: Program) -> Program {
  var optimized = copy program
  for name, function in program.functions {
    optimized.functions[name] = rewriter.rewrite(program, hoist.hoist(program, function))
  }

  optimized
}
