// Compiles a checked program for a stack machine. Every value is an Int: false and nil are 0, true
// is 1, and a record is the address of its first field.
import ./checker
import ./syntax { Expr, Operator, Program, Slot, Statement }

pub type Instruction =
  | push(Int)
  | drop
  | load_local(Int)
  | save_local(Int)
  | load_global(Int)
  | save_global(Int)
  | load_field(Int)
  | save_field(Int)
  | allocate(Int)  // an index in `layouts`
  | calculate(Operator)
  | jump(Int)
  | jump_unless(Int)
  | call(Int)  // an index in `routines`
  | leave
  | print(Int)  // an index in `formats`

// The record that a `new` makes, and where each of its values goes in it.
pub data Layout { record: Int, offsets: List<Int> }
pub data Routine { start: Int, parameter_count: Int, local_count: Int }
pub type Item = text(Text) | number | truth

pub data Code {
  instructions: List<Instruction> = [],
  positions: List<Size> = [],  // where each instruction is in the source
  layouts: List<Layout> = [],
  formats: List<List<Item>> = [],
  routines: List<Routine> = [],
}

// A loop that's being compiled, and the jumps that will lead out of it.
data OpenLoop { start: Int, exits: List<Int> = [] }

type Compiler {
  program: read Program,
  locals: Map<Text, Slot> = Map(),
  loops: List<OpenLoop> = [],
  code: Code = Code {},
}

pub fn compile(program: Program) -> Code {
  var compiler = Compiler { program }
  for _, function in program.functions {
    compiler.locals = function.locals
    compiler.code.routines.push(Routine {
      start: compiler.code.instructions.size,
      parameter_count: function.parameters.size,
      local_count: function.locals.size,
    })

    compiler.block(function.body)
    compiler.statement(:leave(none, function.at))
  }

  take compiler.code
}

pub fn index_of<V>(names: Map<Text, V>, name: Str) -> Int {
  names.position(name) else panic("a checked name is declared")
}

fn Compiler.emit(edit self, instruction: Instruction, at: Size = 0) {
  @code.instructions.push(instruction)
  @code.positions.push(at)
}

// Emits a jump whose target `land` fills in later, and returns its address.
fn Compiler.leap(edit self, jump: Instruction) -> Int {
  @emit(jump)
  @code.instructions.size - 1
}

fn Compiler.land(edit self, leap: Int) {
  here = @code.instructions.size
  @code.instructions[leap] = if @code.instructions[leap] is :jump(_) {
    :jump(here)
  } else {
    :jump_unless(here)
  }
}

fn Compiler.offset(self, owner: Expr, field: Str) -> Int {
  index_of(@program.records[checker.record_of(@program, @locals, owner)].fields, field)
}

fn Compiler.block(edit self, block: [Statement]) {
  for statement in block { @statement(statement) }
}

fn Compiler.statement(edit self, statement: Statement) {
  match statement {
    :assign(target, value) => {
      for owner in target.operands { @value(owner) }
      @value(value)
      save: Instruction = match target.kind {
        :local(name) => :save_local(index_of(@locals, name))
        :global(name) => :save_global(index_of(@program.globals, name))
        :field(name) => :save_field(@offset(target.operands[0], name))
        else => panic("the parser allows no other target")
      }

      @emit(save, target.at)
    }
    :call(call) => {
      @value(call)
      @emit(:drop)
    }
    :print(items) => @print(items)
    :branch(condition, yes, no) => {
      @value(condition)
      to_no = @leap(:jump_unless(0))
      @block(yes)
      to_end = @leap(:jump(0))
      @land(to_no)
      @block(no)
      @land(to_end)
    }
    :repeat(condition, body, _) => {
      @loops.push(OpenLoop { start: @code.instructions.size })
      @value(condition)
      @leave_loop(:jump_unless(0))
      @block(body)
      @statement(:continue_loop)
      finished = @loops.pop() else panic("the loop was just pushed")
      for exit in finished.exits { @land(exit) }
    }
    :break_loop => @leave_loop(:jump(0))
    :continue_loop => @emit(:jump(@loops[@loops.size - 1].start))
    :inlined(_) | :leave_inlined | :forget(_) => panic(syntax.out_of_turn)
    :leave(value, _) => {
      if value is some(expr) { @value(expr) } else { @emit(:push(0)) }
      @emit(:leave)
    }
  }
}

fn Compiler.leave_loop(edit self, jump: Instruction) {
  exit = @leap(jump)
  @loops[@loops.size - 1].exits.push(exit)
}

fn Compiler.print(edit self, items: [Expr]) {
  var format = List<Item>()
  for item in items {
    if item.kind is :text(text) {
      format.push(:text(text))
    } else {
      @value(item)
      format.push(if checker.type_of(@program, @locals, item) is :bool { :truth } else { :number })
    }
  }

  @emit(:print(@code.formats.size))
  @code.formats.push(format)
}

fn Compiler.value(edit self, expr: Expr) {
  operands = expr.operands
  match expr.kind {
    :number(number) => @emit(:push(number))
    :truth(truth) => @emit(:push(if truth { 1 } else { 0 }))
    :nil => @emit(:push(0))
    :text(_) => panic("a checked text is only printed")
    :local(name) => @emit(:load_local(index_of(@locals, name)))
    :global(name) => @emit(:load_global(index_of(@program.globals, name)))
    :field(name) => @apply(:load_field(@offset(operands[0], name)), expr)
    :invert | :negate => {
      @emit(:push(0))
      @apply(:calculate(if expr.kind is :invert { :equal } else { :minus }), expr)
    }
    :binary(:both) => @choose(operands[0], operands[1], Expr(:truth(false)))
    :binary(:either) => @choose(operands[0], Expr(:truth(true)), operands[1])
    :binary(operator) => @apply(:calculate(operator), expr)
    :choice => @choose(operands[0], operands[1], operands[2])
    :call(name) => @apply(:call(index_of(@program.functions, name)), expr)
    :new(record, fields) => {
      offsets = fields.map(field => index_of(@program.records[record].fields, field))
      @code.layouts.push(Layout { record: index_of(@program.records, record), offsets })
      @apply(:allocate(@code.layouts.size - 1), expr)
    }
  }
}

fn Compiler.apply(edit self, instruction: Instruction, expr: Expr) {
  for operand in expr.operands { @value(operand) }
  @emit(instruction, expr.at)
}

fn Compiler.choose(edit self, condition: Expr, yes: Expr, no: Expr) {
  @value(condition)
  to_no = @leap(:jump_unless(0))
  @value(yes)
  to_end = @leap(:jump(0))
  @land(to_no)
  @value(no)
  @land(to_end)
}
