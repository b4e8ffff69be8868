// Checks a program's names and types. The later passes rely on all that's checked here.
import ./parser
import ./syntax { Expr, Function, Mistake, Program, Slot, Statement, Type }

// Parses and checks a program, and gives each of its variables a type.
pub fn read_program(source: Str) -> Program {
  var program = parser.parse(source)
  for _, record in program.records { check_slots(program, record.fields) }
  check_slots(program, program.globals)
  for _, function in program.functions {
    check_slots(program, function.locals)
    if function.result is some(slot) { check_slot(program, slot) }
  }

  for name in program.functions.keys() {
    locals = check_function(program, name)
    program.functions[name].locals = locals
  }

  main = program.functions.get("main") else fail mistake("there's no `fn main`", 0)
  if main.result is not none or main.parameters.any(name => main.locals[name].type != :int) {
    fail mistake("`main` can only take ints, and can't return a value", main.at)
  }

  program
}

// Returns the type of an expression that has been checked.
pub fn type_of(program: Program, locals: Map<Text, Slot>, expr: Expr) -> Type {
  match expr.kind {
    :number(_) | :negate => :int
    :truth(_) | :invert => :bool
    :nil => :nil
    :text(_) => :text
    :local(name) => locals[name].type
    :global(name) => program.globals[name].type
    :field(name) => program.records[record_of(program, locals, expr.operands[0])].fields[name].type
    :binary(operator) => if operator.level > syntax.comparison_level { :int } else { :bool }
    :choice =>
      type_of(program, locals, expr.operands[if expr.operands[1].kind is :nil { 2 } else { 1 }])
    :call(name) => program.functions[name].result?.type else panic("a checked call has a value")
    :new(record, _) => :record(record)
  }
}

// Returns the name of the record type of a checked expression whose field is used.
pub fn record_of(program: Program, locals: Map<Text, Slot>, expr: Expr) -> Text {
  :record(name) = type_of(program, locals, expr) else panic("only a record has fields")
  name
}

fn mistake(message: Str, at: Size) -> Mistake { Mistake { message, at } }

fn check_slot(program: Program, slot: Slot) {
  if slot.type is :record(name) and not program.records.has(name) {
    fail mistake("there's no record `{name}`", slot.at)
  }
}

fn check_slots(program: Program, slots: Map<Text, Slot>) {
  for _, slot in slots { check_slot(program, slot) }
}

type Checker { program: read Program, locals: Map<Text, Slot>, result: Slot? }

// Returns the function's locals.
fn check_function(program: Program, name: Str) -> Map<Text, Slot> {
  function = program.functions[name]
  var checker = Checker { program, locals: function.locals, result: function.result }
  checker.block(function.body)
  for local, slot in checker.locals {
    if program.globals.has(local) { fail mistake("`{local}` is the name of a global", slot.at) }
  }

  if function.result is not none and can_finish(function.body) {
    fail mistake("`{name}` can reach its end without returning a value", function.at)
  }

  checker.locals
}

// Says whether a run may get to the end of a block that has no inlined call in it.
pub fn can_finish(block: [Statement]) -> Bool {
  block.all(statement => match statement {
    :break_loop | :continue_loop | :leave(_, _) | :leave_inlined => false
    :branch(_, yes, no) => can_finish(yes) or can_finish(no)
    :repeat(condition, body, _) => condition.kind != :truth(true) or has_break(body)
    :assign(_, _) | :call(_) | :print(_) => true
    :inlined(_) | :forget(_) => panic(syntax.out_of_turn)
  })
}

fn has_break(block: [Statement]) -> Bool {
  block.any(
    statement => statement is :break_loop
      or (statement is :branch(_, yes, no) and (has_break(yes) or has_break(no)))
  )
}

fn Checker.block(edit self, block: [Statement]) {
  for statement in block { @statement(statement) }
}

fn Checker.statement(edit self, statement: Statement) {
  match statement {
    :assign(target, value) => if target.kind is :local(name) and not @locals.has(name) {
      type = @value(value)
      if type is :nil {
        fail mistake("write the type of `{name}`, as it starts as nil", target.at)
      }

      @locals[name] = Slot { type, at: target.at }
    } else {
      @require_type(value, @value(target))
    }
    :call(call) => _ = @call(call)
    :print(items) => for item in items {
      if item.kind is not :text(_) and @value(item) is not :int | :bool {
        fail mistake("only an int, a bool or a text can be printed", item.at)
      }
    }
    :branch(condition, yes, no) => {
      @require_type(condition, :bool)
      @block(yes)
      @block(no)
    }
    :repeat(condition, body, _) => {
      @require_type(condition, :bool)
      @block(body)
    }
    :break_loop | :continue_loop => {}
    :inlined(_) | :leave_inlined | :forget(_) => panic(syntax.out_of_turn)
    :leave(value, at) => match (value, @result) {
      (some(expr), some(slot)) => @require_type(expr, slot.type)
      (some(_), none) => fail mistake("this function doesn't return a value", at)
      (none, some(_)) => fail mistake("this function has to return a value", at)
      (none, none) => {}
    }
  }
}

fn fits(found: Type, wanted: Type) -> Bool {
  found == wanted or (found is :nil and wanted is :record(_))
}

fn mismatch(found: Type, wanted: Type, at: Size) -> Mistake {
  mistake("expected {wanted.spelling()}, but this is {found.spelling()}", at)
}

fn Checker.require_type(self, expr: Expr, wanted: Type) {
  found = @value(expr)
  if not fits(found, wanted) { fail mismatch(found, wanted, expr.at) }
}

fn Checker.require_alike(self, left: Expr, right: Expr) {
  (first, second) = (@value(left), @value(right))
  if not fits(first, second) and not fits(second, first) { fail mismatch(second, first, right.at) }
}

// Checks an expression, and returns its type.
fn Checker.value(self, expr: Expr) -> Type {
  operands = expr.operands
  match expr.kind {
    :number(_) | :truth(_) | :nil | :local(_) => {}
    :text(_) => fail mistake("a text can only be an argument of `print`", expr.at)
    :global(name) => if not @program.globals.has(name) {
      fail mistake("`{name}` isn't declared", expr.at)
    }
    :field(name) => {
      owner = @value(operands[0])
      if owner is :record(record) and @program.records[record].fields.get(name) is some(slot) {
        return slot.type
      }

      fail mistake("{owner.spelling()} has no field `{name}`", expr.at)
    }
    :invert => @require_type(operands[0], :bool)
    :negate => @require_type(operands[0], :int)
    :binary(:equal | :unequal) => @require_alike(operands[0], operands[1])
    :binary(:both | :either) => for operand in operands { @require_type(operand, :bool) }
    :binary(_) => for operand in operands { @require_type(operand, :int) }
    :choice => {
      @require_type(operands[0], :bool)
      @require_alike(operands[1], operands[2])
      if operands[1..].all(operand => operand.kind is :nil) {
        fail mistake("both choices are nil", expr.at)
      }
    }
    :call(name) => if @call(expr) is none {
      fail mistake("`{name}` doesn't return a value", expr.at)
    }
    :new(record, fields) => @construction(record, fields, expr)
  }

  type_of(@program, @locals, expr)
}

// Checks a call, and returns its result if it has one.
fn Checker.call(self, call: Expr) -> Slot? {
  :call(name) = call.kind else panic("this is only given calls")
  function = @program.functions.get(name) else fail mistake("there's no function `{name}`", call.at)
  if call.operands.size != function.parameters.size {
    wanted = function.parameters.size.with_noun("argument", "arguments")
    fail mistake("`{name}` takes {wanted}", call.at)
  }

  for i, parameter in function.parameters {
    @require_type(call.operands[i], function.locals[parameter].type)
  }

  function.result
}

fn Checker.construction(self, name: Str, fields: [Text], expr: Expr) {
  record = @program.records.get(name) else fail mistake("there's no record `{name}`", expr.at)
  var given = Set<Text>()
  for i, field in fields {
    slot = record.fields.get(field) else fail mistake("{name} has no field `{field}`", expr.at)
    if not given.add(field) { fail mistake("`{field}` is given twice", expr.at) }
    @require_type(expr.operands[i], slot.type)
  }

  for field, _ in record.fields {
    if not given.has(field) {
      fail mistake("this {name} needs a value for `{field}`", expr.at)
    }
  }
}
