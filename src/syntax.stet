// The tree of a program. Every position is a byte offset in the source.
import ./meaning { Era, World, does_no_harm, evaluate, inverted }
import ./places { PlaceId }

pub type Type = int | bool | nil | text | record(Text)

pub fn Type.spelling(self) -> Text {
  match self {
    :int => "int"
    :bool => "bool"
    :nil => "nil"
    :text => "text"
    :record(name) => name
  }
}

// An operator with a higher level binds tighter. One comes before any that its symbol begins with,
// since the parser tries them in this order.
pub table Operator | symbol: Str | level: Int {
  either           | "or"        | 1
  both             | "and"       | 2
  equal            | "=="        | 4
  unequal          | "!="        | 4
  at_most          | "<="        | 4
  at_least         | ">="        | 4
  less             | "<"         | 4
  greater          | ">"         | 4
  plus             | "+"         | 5
  minus            | "-"         | 5
  times            | "*"         | 6
  quotient         | "/"         | 6
  remainder        | "%"         | 6
}

pub const choice_level = 0
pub const not_level = 3
pub const comparison_level = 4
pub const negate_level = 7
pub const atom_level = 8

// What an expression does with its operands, which are evaluated from left to right.
pub type Kind =
  | number(Int)
  | truth(Bool)
  | nil
  | text(Text)
  | local(Text)
  | global(Text)
  | field(Text)  // has one operand, the record
  | invert       // `not a`
  | negate       // `-a`
  | binary(Operator)
  | choice  // `a ? b : c`
  | call(Text)
  | new(record: Text, fields: List<Text>)  // has an operand for each field, as they were written

pub data Expr { kind: Kind, operands: List<Expr>, at: Size, height: Int }

pub fn Expr.new(take kind: Kind, take operands: List<Expr> = [], at: Size = 0) -> Expr {
  height = 1 + (operands.map(operand => operand.height).max() else 0)
  Expr { kind, operands, at, height }
}

// A declaration is an assignment here. The parser checks scopes, and the printer restores them.
pub type Statement =
  | assign(target: Expr, value: Expr)  // to a local, a global or a field
  | call(Expr)
  | print(List<Expr>)
  | branch(condition: Expr, yes: List<Statement>, no: List<Statement>)
  // The passes know a loop by its key. No two in a function share one, unless it's `no_key`.
  | repeat(condition: Expr, body: List<Statement>, key: Size)
  | break_loop
  | continue_loop
  | leave(value: Expr?, at: Size)
  // These three aren't in the language. optimizer.stet shows which passes can meet them.
  | inlined(body: List<Statement>)  // a function's body, in place of a call to it
  | leave_inlined                   // jumps to the end of the nearest one
  | forget(List<PlaceId>)           // variables whose current records will never be read again

// The key of each loop that lowering adds. No pass reads a key after that.
pub const no_key = 0

// What a pass panics with if it meets a statement that only exists between other passes.
pub const out_of_turn = "by the order in optimizer.stet, this kind of statement can't be here"

// A field, a variable or a global.
pub data Slot {
  type: Type,
  at: Size,
  is_for_call: Bool = false,  // it was added for an inlined call, and is named after the function
}

pub data Record { fields: Map<Text, Slot> }

pub data Function {
  parameters: List<Text>,
  result: Slot?,
  // The parameters and the variables. Those whose types aren't written are added by the checker.
  locals: Map<Text, Slot>,
  body: List<Statement>,
  at: Size,
}

pub data Program {
  records: Map<Text, Record> = Map(),
  globals: Map<Text, Slot> = Map(),
  functions: Map<Text, Function> = Map(),
}

// Why a source isn't a program.
pub data Mistake { message: Text, at: Size }

pub fn local(name: Str) -> Expr { Expr(:local(name)) }

pub fn set(name: Str, take value: Expr) -> Statement { :assign(local(name), value) }

pub fn negation(condition: Expr) -> Expr {
  // It has the opposite answer, makes the same calls, and stops the program in the same cases.
  claim every world: World, era: Era {
    evaluate(result, world, era).matches(inverted(evaluate(condition, world, era)))
  }

  match condition.kind {
    :truth(truth) => Expr(:truth(not truth))
    :invert => condition.operands[0]
    :binary(:equal) => Expr(:binary(:unequal), condition.operands)
    :binary(:unequal) => Expr(:binary(:equal), condition.operands)
    :binary(:both) =>
      Expr(:binary(:either), [negation(condition.operands[0]), negation(condition.operands[1])])
    else => Expr(:invert, [condition])
  }
}

// Returns an `if`, turned around if only its `else` has anything in it.
pub fn branch(
  take condition: Expr,
  take yes: List<Statement>,
  take no: List<Statement>,
) -> Statement {
  if yes.is_empty() and not no.is_empty() {
    :branch(negation(condition), no, [])
  } else {
    :branch(condition, yes, no)
  }
}

// Returns a loop that runs `prelude` before each test of its condition.
pub fn loop_after(
  take prelude: List<Statement>,
  take condition: Expr,
  take body: List<Statement>,
  key: Size,
) -> Statement {
  if prelude.is_empty() { return :repeat(condition, body, key) }
  prelude.push(:branch(negation(condition), [:break_loop], []))
  :repeat(Expr(:truth(true)), prelude + body, key)
}

// Says whether `test` holds for this expression or for any that's inside it.
pub fn Expr.contains(self, test: fn(Expr) -> Bool) -> Bool {
  test(self) or @operands.any(operand => operand.contains(test))
}

// Says whether evaluating an expression can't print, change anything, allocate or stop the program.
pub fn Expr.is_harmless(self) -> Bool {
  claim if result { does_no_harm(self) }

  is_safe = match @kind {
    :field(_) | :negate | :call(_) | :new(_, _) => false
    :binary(:quotient | :remainder) => @operands[1].kind is :number(by) and by > 0
    :binary(operator) => operator.level <= comparison_level
    :number(_) | :truth(_) | :nil | :text(_) | :local(_) | :global(_) | :invert | :choice => true
  }

  if not is_safe { return false }
  for i, operand in @operands {
    invariant every earlier in 0..i { does_no_harm(@operands[earlier]) }

    if not operand.is_harmless() { return false }
  }

  true
}

// Calls `visit` on this expression, and on each that's inside it.
pub fn Expr.walk(self, visit: fn(Expr)) {
  visit(self)
  for operand in @operands { operand.walk(visit) }
}

// Calls `visit` on each expression in this statement and its blocks, and on each part of one.
pub fn Statement.walk(self, visit: fn(Expr)) {
  match self {
    :assign(target, value) => {
      target.walk(visit)
      value.walk(visit)
    }
    :call(expr) | :leave(some(expr), _) => expr.walk(visit)
    :print(items) => for item in items { item.walk(visit) }
    :branch(condition, yes, no) => {
      condition.walk(visit)
      for_each_expr(yes, visit)
      for_each_expr(no, visit)
    }
    :repeat(condition, body, _) => {
      condition.walk(visit)
      for_each_expr(body, visit)
    }
    :inlined(body) => for_each_expr(body, visit)
    :break_loop | :continue_loop | :leave(none, _) | :leave_inlined | :forget(_) => {}
  }
}

// Calls `visit` on each expression in a block, and on each part of one.
pub fn for_each_expr(block: [Statement], visit: fn(Expr)) {
  for statement in block { statement.walk(visit) }
}

// Calls `visit` on each statement in a block, at any depth.
pub fn for_each_statement(block: [Statement], visit: fn(Statement)) {
  for statement in block {
    visit(statement)
    match statement {
      :branch(_, yes, no) => {
        for_each_statement(yes, visit)
        for_each_statement(no, visit)
      }
      :repeat(_, body, _) | :inlined(body) => for_each_statement(body, visit)
      :assign(_, _)
        | :call(_)
        | :print(_)
        | :break_loop
        | :continue_loop
        | :leave(_, _)
        | :leave_inlined
        | :forget(_) => {}
    }
  }
}

// Says whether `test` holds for any expression in a block, or for any part of one.
pub fn has_expr(block: [Statement], test: fn(Expr) -> Bool) -> Bool {
  var is_found = false
  for_each_expr(block, expr => is_found = is_found or test(expr))
  is_found
}

// Says whether `test` holds for any statement in a block, at any depth.
pub fn has_statement(block: [Statement], test: fn(Statement) -> Bool) -> Bool {
  var is_found = false
  for_each_statement(block, statement => is_found = is_found or test(statement))
  is_found
}
