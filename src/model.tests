// A slow, plain interpreter, written from README.md's account of the language. It also watches
// how records escape as the program runs, which says what the optimizer should build, and why.
import ./fates { Escape, Route }
import ./syntax { Expr, Operator, Program, Statement }

pub data Observed { lines: List<Text>, fault: Text?, records: List<Allocation> }

pub data Allocation {
  type: Text,
  site: Size,              // the position of its `new`
  escape: Escape? = none,  // the first way in which it escaped
}

pub fn Observed.escaped(self) -> List<Allocation> {
  @records.filter(record => record.escape is not none)
}

type Value = number(Int) | truth(Bool) | text(Text) | nil | record(Int)
type Flow = onward | broke | continued | returned(Value, at: Size)
data Object { allocation: Allocation, fields: Map<Text, Value> }
data Trap { fault: Text }

type World {
  program: read Program,
  small: List<Text>,    // the types of the records that can be in a field without escaping
  helpers: List<Text>,  // the functions that records can pass through without escaping
  calls_left: Int,      // how many more can be nested
  globals: Map<Text, Value> = Map(),
  objects: List<Object> = [],
  lines: List<Text> = [],
}

pub fn observe(
  program: Program,
  arguments: [Int],
  through_calls: Bool = false,
  max_calls: Int = 1_000_000,
) -> Observed {
  small = program.records.keys().filter(type => field_count(program, type) is some(n) and n <= 32)
  helpers = program.functions.keys()
    .filter(name => through_calls and size_of(program, name) is some(n) and n <= 100)
  var world = World { program, small, helpers, calls_left: max_calls }, fault: Text? = none
  for name, slot in program.globals {
    world.globals[name] = match slot.type {
      :int => :number(0)
      :bool => :truth(false)
      else => :nil
    }
  }

  _ = world.call("main", arguments.map(n => Value.number(n)), 0) catch e { fault = e.fault }
  Observed { lines: world.lines, fault, records: world.objects.map(object => object.allocation) }
}

// Counts a record's fields, and those of the records that it can hold. A linked one has no count.
pub fn field_count(program: Program, type: Str, outer: [Text] = []) -> Int? {
  if outer.has(type) { return none }
  var count = 0
  for _, slot in program.records[type].fields {
    count += 1
    if slot.type is :record(inner) { count += try field_count(program, inner, outer + [type]) }
  }

  count
}

// Counts a function's statements, and those of the function that's named by each call in it. One
// that can reach a recursion has no size.
pub fn size_of(program: Program, function: Str, outer: [Text] = []) -> Int? {
  if outer.has(function) { return none }
  body = program.functions[function].body
  var size = statement_count(body), called = List<Text>()
  syntax.for_each_expr(body, expr => if expr.kind is :call(name) { called.push(name) })
  for name in called { size += try size_of(program, name, outer + [function]) }
  size
}

fn statement_count(block: [Statement]) -> Int {
  block.sum(statement => match statement {
    :branch(_, yes, no) => 1 + statement_count(yes) + statement_count(no)
    :repeat(_, body, _) => 1 + statement_count(body)
    else => 1
  })
}

fn World.escape(edit self, value: Value, route: Route, at: Size, inside: Text? = none) {
  :record(id) = value else return
  if @objects[id].allocation.escape is not none { return }
  @objects[id].allocation.escape = Escape { route, at, inside }
  outermost: Text = inside else @objects[id].allocation.type
  for inner in @objects[id].fields.values() { @escape(inner, route, at, outermost) }
}

fn World.store(edit self, id: Int, field: Str, value: Value, at: Size) {
  @objects[id].fields[field] = value
  :record(inner) = value else return
  type = @objects[inner].allocation.type
  if not @small.has(type) {
    @escape(value, :unnestable(field, type), at)
  } else if @objects[id].allocation.escape is not none {
    @escape(value, :field(field), at)
  }
}

fn World.call(edit self, name: Str, arguments: [Value], at: Size) -> Value {
  function = @program.functions[name]
  var locals = Map<Text, Value>()
  for i, argument in arguments {
    if not @helpers.has(name) { @escape(argument, :passed(name), at) }
    locals[function.parameters[i]] = argument
  }

  :returned(result, return_at) = @block(edit locals, function.body) else return :nil
  if not @helpers.has(name) { @escape(result, :returned(name), return_at) }
  result
}

fn World.block(edit self, edit locals: Map<Text, Value>, block: [Statement]) -> Flow {
  for statement in block {
    flow = @statement(edit locals, statement)
    if flow is not :onward { return flow }
  }

  :onward
}

fn World.statement(edit self, edit locals: Map<Text, Value>, statement: Statement) -> Flow {
  match statement {
    :assign(target, expr) => {
      owners = @values(locals, target.operands)
      value = @value(locals, expr)
      match target.kind {
        :local(name) => locals[name] = value
        :global(name) => {
          @globals[name] = value
          @escape(value, :global(name), target.at)
        }
        :field(name) => @store(id_of(owners[0]), name, value, target.at)
        else => panic("not a target")
      }
    }
    :call(call) => _ = @value(locals, call)
    :print(items) => {
      words = @values(locals, items).map(item => shown(item))
      @lines.push(words.join(" "))
    }
    :branch(condition, yes, no) => {
      return if @holds(locals, condition) {
        @block(edit locals, yes)
      } else {
        @block(edit locals, no)
      }
    }
    :repeat(condition, body, _) => while @holds(locals, condition) {
      flow = @block(edit locals, body)
      if flow is :broke { break }
      if flow is :returned(_, _) { return flow }
    }
    :break_loop => return :broke
    :continue_loop => return :continued
    :leave(some(expr), at) => return :returned(@value(locals, expr), at)
    :leave(none, at) => return :returned(:nil, at)
    :inlined(_) | :leave_inlined | :forget(_) => panic("the parser doesn't make these")
  }

  :onward
}

fn World.holds(edit self, locals: Map<Text, Value>, expr: Expr) -> Bool {
  @value(locals, expr) == :truth(true)
}

fn World.values(edit self, locals: Map<Text, Value>, exprs: [Expr]) -> List<Value> {
  var values = List<Value>()
  for expr in exprs { values.push(@value(locals, expr)) }
  values
}

fn World.value(edit self, locals: Map<Text, Value>, expr: Expr) -> Value {
  parts = expr.operands
  match expr.kind {
    :number(n) => :number(n)
    :truth(truth) => :truth(truth)
    :nil => :nil
    :text(text) => :text(text)
    :local(name) => locals[name]
    :global(name) => @globals[name]
    :field(name) => {
      id = id_of(@value(locals, parts[0]))
      @objects[id].fields[name]
    }
    :invert => :truth(not @holds(locals, parts[0]))
    :negate => operate(:minus, [:number(0), @value(locals, parts[0])])
    :binary(:both) => :truth(@holds(locals, parts[0]) and @holds(locals, parts[1]))
    :binary(:either) => :truth(@holds(locals, parts[0]) or @holds(locals, parts[1]))
    :binary(operator) => operate(operator, @values(locals, parts))
    :choice => if @holds(locals, parts[0]) {
      @value(locals, parts[1])
    } else {
      @value(locals, parts[2])
    }
    :call(name) => {
      arguments = @values(locals, parts)
      if @calls_left == 0 { fail Trap { fault: "too_many_calls" } }
      @calls_left -= 1
      result = @call(name, arguments, expr.at)
      @calls_left += 1
      result
    }
    :new(type, fields) => {
      values = @values(locals, parts)
      id = @objects.size
      @objects.push(Object { allocation: Allocation { type, site: expr.at }, fields: Map() })
      for i, field in fields { @store(id, field, values[i], expr.at) }
      :record(id)
    }
  }
}

fn id_of(value: Value) -> Int {
  :record(id) = value else fail Trap { fault: "nil_field" }
  id
}

fn shown(value: Value) -> Text {
  match value {
    :number(n) => "{n}"
    :truth(truth) => "{truth}"
    :text(text) => text
    :nil | :record(_) => panic("not printable")
  }
}

fn operate(operator: Operator, values: [Value]) -> Value {
  if operator is :equal | :unequal {
    return :truth((values[0] == values[1]) == (operator is :equal))
  }

  [:number(left), :number(right)] = values else panic("not two numbers")
  (a, b) = (i128(left), i128(right))
  if b == 0 and operator is :quotient | :remainder { fail Trap { fault: "division_by_zero" } }
  exact = match operator {
    :plus => a + b
    :minus => a - b
    :times => a * b
    :quotient => a / b
    :remainder => a % b
    :less => return :truth(a < b)
    :greater => return :truth(a > b)
    :at_most => return :truth(a <= b)
    :at_least => return :truth(a >= b)
    else => panic("not arithmetic")
  }

  :number(Int.of(exact) else fail Trap { fault: "overflow" })
}
