// Writes a program as source text. Each of its locals must have a type, as it does once it's
// checked.
import ./syntax { Expr, Function, Program, Slot, Statement, Type }

pub fn print(program: Program) -> Text {
  var sections = List<Text>()
  records = program.records.map((name, record) => "record {name} {braced(slots(record.fields))}\n")
  globals = program.globals.map((name, slot) => "global {declared(name, slot)}\n")
  for lines in [records, globals] {
    if not lines.is_empty() { sections.push(lines.join("")) }
  }

  for name, function in program.functions { sections.push(function_text(name, function)) }
  sections.join("\n")
}

fn declared(name: Str, slot: Slot) -> Text { "{name}: {slot.type.spelling()}" }

fn slots(all: Map<Text, Slot>) -> List<Text> { all.map((name, slot) => declared(name, slot)) }

fn braced(items: [Text]) -> Text {
  if items.is_empty() { "\{}" } else { "\{ {items.join(", ")} }" }
}

// Puts the expression in brackets unless it binds at least as tightly as `level`.
pub fn expression(expr: Expr, level: Int = syntax.choice_level) -> Text {
  operands = expr.operands
  (text, own_level): (Text, Int) = match expr.kind {
    :number(number) => ("{number}", syntax.atom_level)
    :truth(truth) => ("{truth}", syntax.atom_level)
    :nil => ("nil", syntax.atom_level)
    :text(words) => ("\"{words}\"", syntax.atom_level)
    :local(name) | :global(name) => (name, syntax.atom_level)
    :field(name) => ("{expression(operands[0], syntax.atom_level)}.{name}", syntax.atom_level)
    :invert => ("not {expression(operands[0], syntax.negate_level)}", syntax.not_level)
    :negate => ("-{expression(operands[0], syntax.atom_level)}", syntax.negate_level)
    :binary(operator) => {
      is_comparison = operator.level == syntax.comparison_level
      left = expression(operands[0], operator.level + if is_comparison { 1 } else { 0 })
      ("{left} {operator.symbol} {expression(operands[1], operator.level + 1)}", operator.level)
    }
    :choice => {
      condition = expression(operands[0], syntax.choice_level + 1)
      yes = expression(operands[1], syntax.choice_level + 1)
      ("{condition} ? {yes} : {expression(operands[2])}", syntax.choice_level)
    }
    :call(name) => ("{name}({arguments(operands)})", syntax.atom_level)
    :new(record, fields) => {
      items = List.filled_by(fields.size, i => "{fields[i]}: {expression(operands[i])}")
      ("new {record} {braced(items)}", syntax.atom_level)
    }
  }

  if own_level < level { "({text})" } else { text }
}

fn arguments(operands: [Expr]) -> Text { operands.map(operand => expression(operand)).join(", ") }

// A variable is declared by the first assignment to it in each block where it isn't yet in scope.
// One that's read outside all of those scopes has to be declared at the top of its function.
type Writer {
  locals: Map<Text, Slot>,
  scope: Set<Text>,
  read_out_of_scope: Set<Text> = Set(),
  text: Text = "",
  depth: Int = 1,
}

// Returns the lines that are printed at the top of a function, before its body.
pub fn declarations(function: Function) -> List<Statement> {
  var draft = Writer { locals: function.locals, scope: Set.of(function.parameters) }
  draft.block(function.body)
  draft.read_out_of_scope.map(local => syntax.set(local, zero(function.locals[local].type)))
}

fn function_text(name: Str, function: Function) -> Text {
  var writer = Writer { locals: function.locals, scope: Set.of(function.parameters) }
  for declaration in declarations(function) { writer.statement(declaration) }
  writer.block(function.body)
  parameters = function.parameters.map(local => declared(local, function.locals[local])).join(", ")
  result: Text = if function.result is some(slot) { ": {slot.type.spelling()}" } else { "" }
  "fn {name}({parameters}){result} \{\n{writer.text}}\n"
}

fn zero(type: Type) -> Expr {
  Expr(match type {
    :int => :number(0)
    :bool => :truth(false)
    else => :nil
  })
}

fn Writer.line(edit self, text: Str) { @text.add("{"  ".repeat(@depth)}{text}\n") }

fn Writer.note_reads(edit self, expr: Expr) {
  if expr.kind is :local(name) and not @scope.has(name) { @read_out_of_scope.add(name) }
  for operand in expr.operands { @note_reads(operand) }
}

fn Writer.value(edit self, expr: Expr) -> Text {
  @note_reads(expr)
  expression(expr)
}

fn Writer.block(edit self, block: [Statement]) {
  outer_size = @scope.size
  for statement in block { @statement(statement) }
  while @scope.size > outer_size { @scope.swap_remove(copy @scope.key_at(@scope.size - 1)) }
}

fn Writer.indented(edit self, block: [Statement]) {
  @depth += 1
  @block(block)
  @depth -= 1
}

fn Writer.statement(edit self, statement: Statement) {
  match statement {
    :assign(target, value) => @assignment(target, value)
    :call(call) => @line(@value(call))
    :print(items) => @line("print({items.map(item => @value(item)).join(", ")})")
    :branch(condition, yes, no) => @branch("if", condition, yes, no)
    :repeat(condition, body, _) => @branch("while", condition, body, [])
    :break_loop => @line("break")
    :continue_loop => @line("continue")
    :leave(some(value), _) => @line("return {@value(value)}")
    :leave(none, _) => @line("return")
    :inlined(_) | :leave_inlined | :forget(_) => panic(syntax.out_of_turn)
  }
}

fn Writer.assignment(edit self, target: Expr, value: Expr) {
  text = @value(value)
  if target.kind is :local(name) and @scope.add(name) {
    variable: Text = if value.kind is :nil { declared(name, @locals[name]) } else { name }
    @line("var {variable} = {text}")
  } else {
    @line("{@value(target)} = {text}")
  }
}

fn Writer.branch(edit self, opening: Str, condition: Expr, yes: [Statement], no: [Statement]) {
  @line("{opening} {@value(condition)} \{")
  @indented(yes)
  if no is [:branch(next, next_yes, next_no)] {
    return @branch("} else if", next, next_yes, next_no)
  }

  if not no.is_empty() {
    @line("} else \{")
    @indented(no)
  }

  @line("}")
}
