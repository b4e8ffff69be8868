// The command line. It exits with 1 if the program that it runs stops with an error, with 2 if the
// command line or the program can't be read, with 3 if output was lost, and with 4 if the rewrite
// failed one of its checks.
import cli
import io
import scan
import system
import ./checker
import ./comparison { Run }
import ./fates
import ./machine
import ./optimizer
import ./printer
import ./syntax { Program }

// Replaces short-lived records with plain variables.
type Command =
  // print the new program, and explain its records
  | rewrite(file: cli.FileOrDash, Options)
  // do that, then run both and count allocations
  | compare(file: cli.FileOrDash, numbers: List<Int>, Options)
  // compare, but print only the counts
  | count(file: cli.FileOrDash, numbers: List<Int>, Options)
  // run a program as it's written
  | run(file: cli.FileOrDash, numbers: List<Int>)

data Options {
  through_calls: Bool,  // keep records dissolved in calls to small functions
}

Command is cli.Cli

type Failure = stopped(Text) | bad_input(Text) | bad_rewrite(Text)

// A program, and the name and text of the file that it came from.
data Source { name: Text, text: Text, program: Program }

fn located(name: Str, text: Str, at: Size, message: Str) -> Text {
  position = scan.position(text, at)
  "{name}:{position.line}:{position.column}: {message}"
}

fn load(file: cli.FileOrDash) -> Source {
  name: Text = file.text()
  bytes = io.reader_or_stdin(file.path()).read_all() catch e { fail Failure.bad_input("{e}") }
  text = bytes.into_text() else fail Failure.bad_input("{name} isn't UTF-8")
  program = checker.read_program(text) catch e {
    fail Failure.bad_input(located(name, text, e.at, e.message))
  }

  Source { name, text, program }
}

fn check_arguments(program: Program, numbers: [Int]) {
  parameters = program.functions["main"].parameters
  if numbers.size != parameters.size {
    wanted = parameters.size.with_noun("number", "numbers")
    fail Failure.bad_input("main({parameters.join(", ")}) takes {wanted}, but got {numbers.size}")
  }
}

fn run(source: Source, numbers: [Int]) {
  check_arguments(source.program, numbers)
  io.with_stdout(add => {
    outcome = machine.run(source.program, numbers, line => add("{line}\n"))
    if outcome.stop is some(stop) {
      fail Failure.stopped(located(source.name, source.text, stop.at, stop.fault.message))
    }
  })
}

// Turns lines into comments, so that all of the output is still a program.
fn comments(lines: [Text]) -> Text { lines.map(line => "// {line}\n").join("") }

// The new program's text, the program that's read back from it, and the lines that explain it.
data Rewritten { text: Text, program: Program, explanation: List<Text> }

fn rewrite(source: Source, options: Options) -> Rewritten {
  optimized = optimizer.optimize(source.program, options.through_calls)
  text = printer.print(optimized.program)
  program = checker.read_program(text) catch e {
    fail Failure.bad_rewrite("the new program can't be read back: {e.message}")
  }

  explanation = fates.explain(source.text, source.program, optimized.fates, optimized.extents)
  Rewritten { text, program, explanation }
}

// Prints the new program and its explanation, and returns that program.
fn show_rewrite(source: Source, options: Options) -> Program {
  rewritten = rewrite(source, options)
  io.write_stdout(rewritten.text)
  io.write_stdout("\n" + comments(rewritten.explanation))
  rewritten.program
}

// Runs both programs, and returns their counts as comments.
fn counts(original: Program, rewritten: Program, numbers: [Int]) -> Text {
  after = Run.of(rewritten, numbers)
  before = Run.of(original, numbers)
  lines = comparison.compare(original.records.keys(), before, after) catch difference {
    fail Failure.bad_rewrite("this is a bug: {difference.message}")
  }

  comments(lines)
}

fn compare(source: Source, numbers: [Int], options: Options) {
  check_arguments(source.program, numbers)
  io.write_stdout("\n" + counts(source.program, show_rewrite(source, options), numbers))
}

fn count(source: Source, numbers: [Int], options: Options) {
  check_arguments(source.program, numbers)
  io.write_stdout(counts(source.program, rewrite(source, options).program, numbers))
}

fn obey(command: Command) {
  match command {
    :rewrite(file, options) => _ = show_rewrite(load(file), options)
    :compare(file, numbers, options) => compare(load(file), numbers, options)
    :count(file, numbers, options) => count(load(file), numbers, options)
    :run(file, numbers) => run(load(file), numbers)
  }
}

fn report(exit_code: u8, message: Str) -> u8 {
  io.report(exit_code, "dissolve: {system.unquoted_line(message)}")
}

fn main() -> u8 {
  command = cli.read<Command>("dissolve") catch e { return cli.report(e) }
  obey(command) catch e {
    return match e {
      Failure(:stopped(message)) => report(1, message)
      Failure(:bad_input(message)) => report(2, message)
      Failure(:bad_rewrite(message)) => report(4, message)
      io.Error(reason) => report(3, "the output is incomplete: {reason}")
    }
  }

  0
}
