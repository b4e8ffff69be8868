// Runs both versions of a program, checks that they agree, and counts what each allocates.
import ./machine { Fault }
import ./syntax { Program }

pub data Run { output: Text, fault: Fault?, allocations: List<Int> }

pub fn Run.of(program: Program, arguments: [Int]) -> Run {
  var output = ""
  outcome = machine.run(program, arguments, line => output.add("{line}\n"))
  Run { output, fault: outcome.stop?.fault, allocations: outcome.allocations }
}

// Each of these would be a bug in the optimizer.
pub table Difference | message: Str {
  output             | "the new program prints something else"
  ending             | "the new program ends in another way"
  allocations        | "the new program allocates more records"
}

// Returns lines that give both runs' counts. `records` has the name of each record type.
pub fn compare(records: [Text], before: Run, after: Run) -> List<Text> {
  require before.allocations.size == records.size, after.allocations.size == records.size

  // Counts are given for exactly those runs in which the rewrite did no harm.
  claim succeeds
    == (after.output == before.output
      and after.fault == before.fault
      and every i in 0..records.size { after.allocations[i] <= before.allocations[i] })

  if after.output != before.output { fail Difference.output }
  if after.fault != before.fault { fail Difference.ending }
  for i in 0..records.size {
    if after.allocations[i] > before.allocations[i] { fail Difference.allocations }
  }

  count_table(records, before.allocations, after.allocations) + [agreement(before)]
}

fn count_table(records: [Text], before: [Int], after: [Int]) -> List<Text> {
  var rows: List<(Text, Text, Text)> = [("Allocations", "before", "after")]
  for i, record in records {
    rows.push(("  {record}", before[i].with_commas(), after[i].with_commas()))
  }

  rows.push(("  in all", before.sum().with_commas(), after.sum().with_commas()))

  name_width = rows.map(row => row.0.size).max() else panic("there's a heading")
  width = rows.map(row => row.1.size).max() else panic("there's a heading")
  rows.map(row => "{row.0.pad_end(name_width)}  {row.1.pad_start(width)}  {row.2.pad_start(width)}")
}

fn agreement(run: Run) -> Text {
  printed =
    "Both programs gave the same output ({run.output.count("\n").with_noun("line", "lines")})"
  if run.fault is some(fault) {
    "{printed}, and then stopped: {fault.message}."
  } else {
    "{printed}."
  }
}
