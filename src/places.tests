import ./checker

const source = `
  record Point { x: int, id: int }
  record Line { start: Point, rest: Chain }
  record Chain { next: Chain }
  global line_start_x: int
  fn main() { var line: Line = nil }
  `

test "a small record's fields get variables, whose names clash with nothing" {
  program = checker.read_program(source)
  places = Places(Locals(program, program.functions["main"].locals))
  line = syntax.local("line")
  start = places.of(Expr(:field("start"), [line])) else panic("a Point is small")
  expect places.get(start).fields.values() == ["line_start_x2", "line_start_id"]
  expect places.get(start).id == "line_start_id2"
  expect places.of(Expr(:field("rest"), [line])) is none
}

test "a record is small if it has at most 32 fields, counting those inside it" {
  half = List.filled_by(15, i => "f{i}: int").join(", ")
  program = checker.read_program("""
    record Half \{ {half} }
    record Full \{ a: Half, b: Half }
    record Over \{ a: Half, b: Half, c: int }
    fn main() \{}
    """)
  expect is_small(program, "Full") and not is_small(program, "Over")
}
