// Helpers for the tests that look at a rewritten program's text, or run it beside its original.
import ./checker
import ./model { Observed }
import ./syntax { Program }

// Returns the body of a printed program's main, on one line.
pub fn main_body(text: Str) -> Text {
  main = text.cut_text("fn main(").1 else panic("there's a main")
  main.cut_text("\n}\n").0.lines()[1..].map(line => line.trim()).join(" ")
}

// Runs a program and the text that it became on the plain interpreter. They have to print the same
// lines and end in the same way, and the new one can't allocate more. This returns both runs, the
// original's first.
pub fn expect_alike(
  original: Program,
  text: Str,
  arguments: [Int],
  through_calls: Bool = false,
  max_calls: Int = 1_000_000,
) -> (Observed, Observed) {
  before = model.observe(original, arguments, through_calls, max_calls)
  after = model.observe(checker.read_program(text), arguments, max_calls: max_calls)
  expect after.lines == before.lines and after.fault == before.fault
  expect after.records.size <= before.records.size
  (before, after)
}
