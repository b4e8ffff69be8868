// Reads a program's text, and checks that each variable is used within its scope.
import scan
import ./syntax { Expr, Function, Kind, Mistake, Operator, Program, Record, Slot, Statement, Type }

// Every pass over the tree is recursive, so this keeps them within the stack.
const max_nesting = 1000

const digits = ascii_set("0123456789")
const word_bytes = ascii_set_where(c => c is 'a'..='z' | 'A'..='Z' | '0'..='9' | '_')

const keywords: List<Text> = [
  "and", "bool", "break", "continue", "else", "false", "fn", "global", "if", "int", "new", "nil",
  "not", "or", "print", "record", "return", "true", "var", "while",
]

type Parser {
  input: scan.Scanner,
  scope: Set<Text> = Set(),
  locals: Map<Text, Slot> = Map(),
  open_loops: Int = 0,
}

pub fn parse(source: Str) -> Program {
  var parser = Parser { input: scan.new(source, scan.Comments { line: "//" }) }
  parser.program() catch TooDeep(_) { fail too_deep(parser.input.offset()) }
}

fn too_deep(at: Size) -> Mistake {
  Mistake { message: "this is nested more than {max_nesting} deep", at }
}

fn node(take kind: Kind, take operands: List<Expr>, at: Size) -> Expr {
  expr = Expr(kind, operands, at)
  if expr.height > max_nesting { fail too_deep(at) }
  expr
}

// Returns the position of the next token.
fn Parser.here(edit self) -> Size {
  _ = @input.skip_to_token()
  @input.offset()
}

fn Parser.expected(edit self, what: Str) -> Mistake {
  Mistake { message: "expected {what}", at: @here() }
}

fn Parser.eat(edit self, token: Str) -> Bool {
  if token[0].is_letter() { @input.eat_keyword(token, word_bytes) } else { @input.eat_token(token) }
}

fn Parser.need(edit self, token: Str) {
  if not @eat(token) { fail @expected("`{token}`") }
}

// Returns what's left of the current line, from its next token on.
fn Parser.rest_of_line(edit self) -> Str {
  @input.skip_while(blanks)
  @input.rest
}

const blanks = ascii_set(" \t\r")

fn Parser.name(edit self) -> Text {
  at = @here()
  word: Text = @input.eat_word(word_bytes)
  if word.is_empty() or word[0].is_digit() or keywords.has(word) {
    fail Mistake { message: "expected a name", at }
  }

  word
}

// Reads a name that's being declared, and refuses it if it `is_taken`.
fn Parser.new_name(edit self, is_taken: fn(Str) -> Bool) -> Text {
  at = @here()
  name = @name()
  if is_taken(name) { fail Mistake { message: "`{name}` is already declared", at } }
  name
}

// Says whether another item follows in a list that has `count` so far and ends with `close`.
fn Parser.has_item(edit self, count: Int, close: Str) -> Bool {
  if @eat(close) { return false }
  if count == 0 { return true }
  if not @eat(",") { fail @expected("`,` or `{close}`") }
  not @eat(close)
}

fn Parser.slot(edit self) -> Slot {
  at = @here()
  type: Type = if @eat("int") { :int } else if @eat("bool") { :bool } else { :record(@name()) }
  Slot { type, at }
}

// Reads a record's fields or a function's parameters.
fn Parser.slots(edit self, open: Str, close: Str) -> Map<Text, Slot> {
  @need(open)
  var slots = Map<Text, Slot>()
  while @has_item(slots.size, close) {
    name = @new_name(word => slots.has(word))
    @need(":")
    slots[name] = @slot()
  }

  slots
}

fn Parser.program(edit self) -> Program {
  var program = Program {}
  while @input.skip_to_token() is not none {
    if @eat("record") {
      name = @new_name(word => program.records.has(word))
      program.records[name] = Record { fields: @slots("\{", "}") }
    } else if @eat("global") {
      name = @new_name(word => program.globals.has(word))
      @need(":")
      program.globals[name] = @slot()
    } else if @eat("fn") {
      at = @here()
      name = @new_name(word => program.functions.has(word))
      program.functions[name] = @function(at)
    } else {
      fail @expected("`record`, `global` or `fn`")
    }
  }

  program
}

fn Parser.function(edit self, at: Size) -> Function {
  @locals = @slots("(", ")")
  parameters = @locals.keys()
  @scope = Set.of(parameters)
  result: Slot? = if @eat(":") { @slot() } else { none }
  body = @block()
  Function { parameters, result, locals: @locals, body, at }
}

fn Parser.block(edit self) -> List<Statement> {
  @need("\{")
  outer_size = @scope.size
  var block = List<Statement>()
  while not @eat("}") {
    if @input.is_at_end() { fail @expected("`}`") }
    block.push(@statement())
  }

  while @scope.size > outer_size { @scope.swap_remove(copy @scope.key_at(@scope.size - 1)) }
  block
}

fn Parser.statement(edit self) -> Statement {
  max_depth max_nesting

  at = @here()
  if @eat("var") { return @declaration() }
  if @eat("if") {
    condition = @expression()
    yes = @block()
    if not @eat("else") { return :branch(condition, yes, []) }
    var ahead = copy @input
    if ahead.eat_keyword("if", word_bytes) { return :branch(condition, yes, [@statement()]) }
    return :branch(condition, yes, @block())
  }

  if @eat("while") {
    condition = @expression()
    @open_loops += 1
    body = @block()
    @open_loops -= 1
    return :repeat(condition, body, at)
  }

  if @eat("break") { return @jump(:break_loop, at) }
  if @eat("continue") { return @jump(:continue_loop, at) }
  if @eat("return") {
    rest = @rest_of_line()
    is_bare = rest.is_empty() or rest[0] is '\n' | '}' or rest.starts_with("//")
    return :leave(if is_bare { none } else { @expression() }, at)
  }

  if @eat("print") {
    @need("(")
    return :print(@arguments())
  }

  target = @postfix()
  if target.kind is :call(_) { return :call(target) }
  if target.kind is not :local(_) | :global(_) | :field(_) {
    fail Mistake { message: "expected a statement", at }
  }

  @need("=")
  :assign(target, @expression())
}

fn Parser.jump(self, take statement: Statement, at: Size) -> Statement {
  if @open_loops == 0 { fail Mistake { message: "this isn't inside a loop", at } }
  statement
}

fn Parser.declaration(edit self) -> Statement {
  at = @here()
  name = @name()
  if @scope.has(name) { fail Mistake { message: "`{name}` is already declared", at } }
  if @eat(":") {
    slot = @slot()
    if @locals.get_or_insert(name, slot).type != slot.type {
      fail Mistake { message: "`{name}` has another type earlier in this function", at }
    }
  }

  @need("=")
  value = @expression()
  @scope.add(name)
  :assign(Expr(:local(name), [], at), value)
}

fn Parser.arguments(edit self) -> List<Expr> {
  var arguments = List<Expr>()
  while @has_item(arguments.size, ")") { arguments.push(@expression()) }
  arguments
}

// Reads an expression whose operators are all at `level` or above.
fn Parser.expression(edit self, level: Int = syntax.choice_level) -> Expr {
  max_depth max_nesting

  @operation(level)
}

// Reads an expression and the bracket that closes it. Brackets are counted apart from the levels of
// the tree, since the printer may put a pair around each of those.
fn Parser.bracketed(edit self) -> Expr {
  max_depth max_nesting

  inner = @operation(syntax.choice_level)
  @need(")")
  inner
}

// Does the work of `expression`, without counting a level.
fn Parser.operation(edit self, level: Int) -> Expr {
  start = @here()
  var left = if level <= syntax.not_level and @eat("not") {
    node(:invert, [@expression(syntax.not_level)], start)
  } else if @eat("-") {
    node(:negate, [@expression(syntax.negate_level)], start)
  } else {
    @postfix()
  }

  loop {
    at = @here()
    operator = @operator(level) else break
    left = node(:binary(operator), [left, @expression(operator.level + 1)], at)
  }

  at = @here()
  if level > syntax.choice_level or not @eat("?") { return left }
  yes = @expression()
  @need(":")
  node(:choice, [left, yes, @expression()], at)
}

fn Parser.operator(edit self, level: Int) -> Operator? {
  for operator in Operator.all {
    if operator.level >= level and @eat(operator.symbol) { return operator }
  }

  none
}

fn Parser.postfix(edit self) -> Expr {
  var expr = @atom()
  while @eat(".") {
    at = @here()
    expr = node(:field(@name()), [expr], at)
  }

  expr
}

fn Parser.atom(edit self) -> Expr {
  at = @here()
  if @eat("(") { return @bracketed() }
  if @eat("true") { return Expr(:truth(true), [], at) }
  if @eat("false") { return Expr(:truth(false), [], at) }
  if @eat("nil") { return Expr(:nil, [], at) }
  if @eat("new") { return @construction(at) }
  if @eat("\"") { return @text(at) }
  if @input.peek_byte() is some(first) and digits.has(first) {
    number = @input.eat_word(word_bytes).to_int()
      else fail Mistake { message: "this isn't a number that fits in 64 bits", at }
    return Expr(:number(number), [], at)
  }

  name = @name() catch _ { fail Mistake { message: "expected a value", at } }

  // A bracket on a later line begins a new statement.
  if @rest_of_line().starts_with("(") and @eat("(") { return node(:call(name), @arguments(), at) }
  Expr(if @scope.has(name) { :local(name) } else { :global(name) }, [], at)
}

fn Parser.text(edit self, at: Size) -> Expr {
  text: Text = @input.eat_chars_while(c => c != '"' and not c.is_unsafe_to_print())
  if @input.eat("\"") { return Expr(:text(text), [], at) }
  (line, _) = @input.rest.cut('\n')
  if not line.has('"') {
    fail Mistake { message: "this text has no closing quote", at }
  }

  (refused, _) = line.decode_char(0) else panic("something comes before the quote")
  code = Int(refused).hex(4).upper_ascii()
  fail Mistake { message: "a text can't hold U+{code}", at: @input.offset() }
}

fn Parser.construction(edit self, at: Size) -> Expr {
  record = @name()
  @need("\{")
  var fields = List<Text>(), values = List<Expr>()
  while @has_item(fields.size, "}") {
    fields.push(@name())
    @need(":")
    values.push(@expression())
  }

  node(:new(record, fields), values, at)
}
