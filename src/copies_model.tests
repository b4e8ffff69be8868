// A slow, plain way to leave out the helpers' copies, by the rules in README.md and NOTES.md. It
// edits the printed program a line at a time, and knows a helper's variable only by its name.
import ./checker
import ./parser
import ./printer
import ./syntax { Expr, Kind, Program, Statement }

// The new text, and how many copies met each end.
pub data Edited { text: Text = "", dropped: Int = 0, stale: Int = 0, nil_owners: Int = 0 }

// `functions` are the original's. None of its variables may begin with one's name and an
// underscore.
pub fn leave_out(text: Str, functions: [Text]) -> Edited {
  var program = checker.read_program(text), edited = Edited {}
  for name in program.functions.keys() {
    alone = Program { functions: Map.of_pairs([(name, program.functions[name])]) }
    var lines: List<Text> = printer.print(alone).lines().map(line => "{line}")
    for i in reverse 0..lines.size {
      (variable, source) = assignment(lines[i]) else continue
      is_helpers = functions.any(function => variable.starts_with("{function}_"))
      if not (is_helpers and is_word(variable) and is_word(source)) { continue }
      if lines.count(line => assignment(line)?.0 == variable) > 1 { continue }
      trial = (lines[..i] + lines[i + 1..]).map(line => with_word(line, variable, source))
      if Walker { program, variable, source }.finds_stale_read(body_of(lines)) {
        edited.stale += 1
      } else if trial.any(line => line.contains("nil.")) {
        edited.nil_owners += 1
      } else {
        edited.dropped += 1
        lines = trial
      }
    }

    program.functions[name].body = body_of(lines)
  }

  edited.text = printer.print(program)
  edited
}

// Returns the two sides of a line such as `var p: Point = nil`.
fn assignment(line: Str) -> (Text, Text)? {
  (left, some(right)) = line.cut_text(" = ") else return none
  ("{left.trim().trim_prefix("var ").cut(':').0}", "{right}")
}

fn is_in_word(byte: u8) -> Bool { byte.is_letter() or byte.is_digit() or byte == '_' }

fn is_word(text: Str) -> Bool { text.bytes.all(is_in_word) }

fn with_word(line: Str, word: Str, other: Str) -> Text {
  if not line.contains(word) { return line }
  parts = line.bytes.chunks_by(is_in_word).map(part => part.utf8_lossy())
  parts.map(part => if part == word { "{other}" } else { part }).join("")
}

fn body_of(lines: [Text]) -> List<Statement> {
  parser.parse(lines.join("\n")).functions.values()[0].body
}

// What's so on one path: whether the source has been set since it was copied, and what the
// variable `returned` holds. Any other test may go either way.
data Path { is_stale: Bool, returned: Bool }

// Follows one copy along every path, from the top.
type Walker {
  program: read Program,
  variable: Text,
  source: Text,
  is_found: Bool = false,
  breaks: Set<Path> = Set(),
  continues: Set<Path> = Set(),
}

fn Walker.finds_stale_read(take self, body: [Statement]) -> Bool {
  _ = @block(body, Set.of([Path { is_stale: false, returned: false }]))
  @is_found
}

fn with_stale(paths: Set<Path>, is_stale: Bool) -> Set<Path> {
  Set.of(paths.map(path => Path { ..path, is_stale }))
}

fn Walker.block(edit self, block: [Statement], take paths: Set<Path>) -> Set<Path> {
  for statement in block { paths = @statement(statement, paths) }
  paths
}

fn Walker.statement(edit self, statement: Statement, paths: Set<Path>) -> Set<Path> {
  match statement {
    :assign(target, value) => {
      after = @values(target.operands + [value], paths)
      match printer.expression(target) {
        "returned" =>
          Set.of(after.map(path => Path { ..path, returned: value.kind == :truth(true) }))
        name if name == @variable => with_stale(after, false)
        name if name == @source => with_stale(after, true)
        else => after
      }
    }
    :call(call) => @value(call, paths)
    :print(items) => @values(items, paths)
    :branch(condition, yes, no) => {
      tested = @value(condition, paths)
      is_flag = condition.kind == :local("returned")
      after_yes = @block(yes, tested.filter(path => not is_flag or path.returned))
      after_yes.union(@block(no, tested.filter(path => not is_flag or not path.returned)))
    }
    :repeat(condition, body, _) => {
      outer = (replace(edit @breaks, Set()), replace(edit @continues, Set()))
      var tested = @value(condition, paths), size = -1
      while tested.size > size {
        size = tested.size
        again = @block(body, tested).union(@continues)
        tested.add_all(@value(condition, again))
      }

      after = tested.union(@breaks)
      (@breaks, @continues) = outer
      after
    }
    :break_loop => {
      @breaks.add_all(paths)
      Set()
    }
    :continue_loop => {
      @continues.add_all(paths)
      Set()
    }
    :leave(value, _) => {
      if value is some(expr) { _ = @value(expr, paths) }
      Set()
    }
    :inlined(_) | :leave_inlined | :forget(_) => panic("the parser doesn't make these")
  }
}

fn Walker.values(edit self, exprs: [Expr], take paths: Set<Path>) -> Set<Path> {
  for expr in exprs { paths = @value(expr, paths) }
  paths
}

fn Walker.value(edit self, expr: Expr, paths: Set<Path>) -> Set<Path> {
  if expr.kind is :choice {
    tested = @value(expr.operands[0], paths)
    after_yes = @value(expr.operands[1], tested)
    return after_yes.union(@value(expr.operands[2], tested))
  }

  after = @values(expr.operands, paths)
  if expr.kind == :local(@variable) and after.any(path => path.is_stale) { @is_found = true }
  if expr.kind is :call(name) and @sets_source(name, []) { with_stale(after, true) } else { after }
}

fn Walker.sets_source(self, function: Str, outer: [Text]) -> Bool {
  if outer.has(function) { return false }
  body = @program.functions[function].body
  var is_set = false
  syntax.for_each_statement(body, statement => {
    if statement is :assign(target, _) and target.kind == :global(@source) { is_set = true }
  })

  syntax.for_each_expr(body, expr => {
    if expr.kind is :call(name) and @sets_source(name, outer + [function]) { is_set = true }
  })

  is_set
}
