// The command: it reads a program, and reports the first mistake in it.
import cli
import io
import scan
import system
import ./checker

// Replaces short-lived records with plain variables.
data Options { file: cli.FileOrDash }

Options is cli.Cli { file as "FILE" }

fn report(exit_code: u8, message: Str) -> u8 {
  io.report(exit_code, "dissolve: {system.unquoted_line(message)}")
}

fn main() -> u8 {
  options = cli.read<Options>("dissolve") catch e { return cli.report(e) }
  bytes = io.reader_or_stdin(options.file.path()).read_all() catch e { return report(2, "{e}") }
  source = bytes.utf8() else return report(2, "the program isn't UTF-8")
  _ = checker.read_program(source) catch e {
    position = scan.position(source, e.at)
    return report(2, "{position.line}:{position.column}: {e.message}")
  }

  0
}
