import ./checker
import ./locals { Locals }
import ./printer

// Translates an expression where `sure` and `twin` name one dissolved record, `other` names
// another, `maybe` names either the first or a real one, and `real` isn't dissolved.
fn translated(expression: Str) -> Text {
  var program = checker.read_program("""
    record P \{ x: int }
    fn f(): P \{ return nil }
    fn g(sure: P, twin: P, other: P, maybe: P, real: P) \{ print({expression}) }
    fn main() \{}
    """)
  :print([expr]) = copy program.functions["g"].body[0] else panic("it's a print")
  places = Places(Locals(program, program.functions["g"].locals))
  var facts = Facts()
  facts.create(0, 0)
  facts.share(1, 0)
  facts.create(2, 0)
  var with_maybe = copy facts
  with_maybe.share(3, 0)
  facts = facts.merged(with_maybe)
  printer.expression(Reader { places, facts }.value(expr))
}

test "a field is read from wherever it is" {
  expect translated("sure.x + real.x") == "sure_x + real.x"
  expect translated("maybe.x") == "maybe_id != 0 ? maybe_x : maybe.x"
}

test "a test of identity is decided early where it can be" {
  expect translated("sure == twin") == "true"
  expect translated("sure == other or sure == nil or real == sure") == "false or false or false"
  expect translated("sure != maybe") == "sure_id != maybe_id"
  expect translated("maybe == real") == "maybe == real and maybe_id == 0"
  expect translated("maybe != nil") == "maybe != nil or maybe_id != 0"
}

test "a call is kept, even if its result can't matter" {
  expect translated("sure == f()") == "sure == f() and false"
}
