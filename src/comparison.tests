const original = Run { output: "1\n", fault: :overflow, allocations: [1200, 5] }
const records: List<Text> = ["Point", "Line"]

test "runs that agree get a table" {
  expect compare(records, original, Run { ..original, allocations: [3, 5] }) == [
    "Allocations  before   after",
    "  Point       1,200       3",
    "  Line            5       5",
    "  in all      1,205       8",
    "Both programs gave the same output (1 line), and then stopped: the number doesn't fit in 64 bits.",
  ]
}

test "any difference is refused" {
  expect compare(records, original, Run { ..original, output: "" }) fails :output
  expect compare(records, original, Run { ..original, fault: none }) fails :ending
  expect compare(records, original, Run { ..original, allocations: [0, 6] }) fails :allocations
}
