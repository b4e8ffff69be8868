// Puts other expressions in place of an expression's variables.
import ./meaning { Era, World, ask, evaluate, same_arguments }
import ./syntax { Expr }

// A variable that isn't in `stand_ins` stays as it is.
pub fn substituted(expr: Expr, stand_ins: Map<Text, Expr>) -> Expr {
  // It gives the original's answer, makes the same calls and stops in the same cases.
  claim every original: World, changed: World, era: Era {
    if differ_only_in_locals(original, changed) and stand_for(expr, stand_ins, original, changed) {
      evaluate(result, changed, era) == evaluate(expr, original, era)
    }
  }

  if expr.kind is :local(name) { return stand_ins.get(name) else expr }
  var operands = List<Expr>()
  for i, operand in expr.operands {
    invariant operands.size == i
    invariant every original: World, changed: World {
      if differ_only_in_locals(original, changed)
          and stand_for(expr, stand_ins, original, changed) {
        every j in 0..i {
          every era: Era {
            evaluate(operands[j], changed, era) == evaluate(expr.operands[j], original, era)
          }
        }
      }
    }

    operands.push(substituted(operand, stand_ins))
  }

  copied = Expr(expr.kind, operands, expr.at)
  prove every original: World, changed: World, era: Era {
    if differ_only_in_locals(original, changed) and stand_for(expr, stand_ins, original, changed) {
      ask(copied, 0, changed, era) == ask(expr, 0, original, era)
    }
  } by {
    same_arguments(expr, copied, original, changed, 0, era)
  }

  copied
}

spec fn differ_only_in_locals(original: World, changed: World) -> Bool {
  identical(changed.outside, original.outside)
    and identical(changed.unbuilt_fields, original.unbuilt_fields)
}

// Says whether what's written for each variable that an expression reads has, in the changed world
// and in every era, the value that the variable has in the original one.
spec fn stand_for(expr: Expr, stand_ins: Map<Text, Expr>, original: World, changed: World) -> Bool {
  if expr.kind is :local(name) {
    every era: Era {
      evaluate(stand_ins.get(name) else expr, changed, era) == :gives(original.local(name), era)
    }
  } else {
    every i in 0..expr.operands.size { stand_for(expr.operands[i], stand_ins, original, changed) }
  }
}
