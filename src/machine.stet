// Runs a checked program, and counts the records that it allocates.
import ./bytecode { Code, Item, Layout, Routine }
import ./meaning
import ./syntax { Operator, Program }

// This stops a runaway recursion before it takes all the memory.
pub const max_calls = 1_000_000

pub table Fault    | message: Str {
  nil_field        | "nil has no fields"
  division_by_zero | "division by zero"
  overflow         | "the number doesn't fit in 64 bits"
  too_many_calls   | "more than a million calls are nested"
}

pub data Stop { fault: Fault, at: Size }

pub data Outcome {
  stop: Stop?,             // none if the program ran to its end
  allocations: List<Int>,  // for each record type, in the order they're declared
}

data Frame { return_to: Int, base: Int }

type Machine {
  stack: List<Int>,
  globals: List<Int>,
  allocations: List<Int>,
  heap: List<Int> = [0],  // Address 0 is nil. Nothing is ever freed.
  callers: List<Frame> = [],
  base: Int = 0,  // where the current call's locals begin on the stack
  next: Int = 0,
}

// Calls `print` with each line that the program prints.
pub fn run<E>(program: Program, arguments: [Int], print: fn(Str) fails E) -> Outcome {
  require arguments.size == program.functions["main"].parameters.size

  code = bytecode.compile(program)
  var machine = Machine {
    stack: arguments,
    globals: List.filled(program.globals.size, 0),
    allocations: List.filled(program.records.size, 0),
  }

  machine.enter(code.routines[bytecode.index_of(program.functions, "main")])
  loop {
    line = machine.run_to_print(code) catch fault {
      stop = Stop { fault, at: code.positions[machine.next - 1] }
      return Outcome { stop, allocations: machine.allocations }
    }

    if line is some(text) { print(text) } else { break }
  }

  Outcome { stop: none, allocations: machine.allocations }
}

// Runs until the program prints a line, and returns it. Returns none when the program has ended.
fn Machine.run_to_print(edit self, code: Code) -> Text? {
  loop {
    @next += 1
    match code.instructions[@next - 1] {
      :push(value) => @stack.push(value)
      :drop => _ = @pop()
      :load_local(index) => @stack.push(@stack[@base + index])
      :save_local(index) => {
        value = @pop()
        @stack[@base + index] = value
      }
      :load_global(index) => @stack.push(@globals[index])
      :save_global(index) => @globals[index] = @pop()
      :load_field(offset) => {
        address = @pop_record()
        @stack.push(@heap[address + offset])
      }
      :save_field(offset) => {
        value = @pop()
        address = @pop_record()
        @heap[address + offset] = value
      }
      :allocate(index) => @allocate(code.layouts[index])
      :calculate(operator) => {
        right = @pop()
        left = @pop()
        @stack.push(calculate(operator, left, right))
      }
      :jump(target) => @next = target
      :jump_unless(target) => if @pop() == 0 { @next = target }
      :call(index) => {
        if @callers.size == max_calls { fail Fault.too_many_calls }
        @callers.push(Frame { return_to: @next, base: @base })
        @enter(code.routines[index])
      }
      :leave => {
        value = @pop()
        caller = try @callers.pop()
        @stack.truncate(@base)
        @stack.push(value)
        (@next, @base) = (caller.return_to, caller.base)
      }
      :print(index) => return @pop_line(code.formats[index])
    }
  }
}

fn Machine.pop(edit self) -> Int { @stack.pop() else panic("an operand was pushed") }

fn Machine.pop_record(edit self) -> Int {
  address = @pop()
  if address == 0 { fail Fault.nil_field }
  address
}

fn Machine.enter(edit self, routine: Routine) {
  @base = @stack.size - routine.parameter_count
  @stack.grow_to(@base + routine.local_count, 0)
  @next = routine.start
}

fn Machine.allocate(edit self, layout: Layout) {
  address = @heap.size

  // A record with no fields still needs an address of its own.
  @heap.grow_by(max(layout.offsets.size, 1), 0)
  for offset in reverse layout.offsets { @heap[address + offset] = @pop() }
  @stack.push(address)
  @allocations[layout.record] += 1
}

fn Machine.pop_line(edit self, format: [Item]) -> Text {
  var words = List<Text>()
  for item in reverse format {
    words.push(match item {
      :text(text) => text
      :number => "{@pop()}"
      :truth => "{@pop() != 0}"
    })
  }

  words.reverse()
  words.join(" ")
}

fn calculate(operator: Operator, left: Int, right: Int) -> Int {
  // The arithmetic that runs is the arithmetic that the optimizer's claims are about.
  spec meant = meaning.operate(operator, :number(left), :number(right), 0)
  claim if meant is :gives(:number(number), _) { succeeds and result == number }
  claim if meant is :gives(:truth(truth), _) {
    succeeds and result == if truth { 1 } else { 0 }
  }

  claim if meant is :stops(wanted, _) { fails fault and fault == wanted }

  if operator is :quotient | :remainder and right == 0 { fail Fault.division_by_zero }
  exact: Int? = match operator {
    :plus => left.checked_add(right)
    :minus => left.checked_sub(right)
    :times => left.checked_mul(right)
    :quotient => left.checked_div(right)
    :remainder => if right == -1 { 0 } else { left % right }
    :equal => bit(left == right)
    :unequal => bit(left != right)
    :at_most => bit(left <= right)
    :at_least => bit(left >= right)
    :less => bit(left < right)
    :greater => bit(left > right)
    :both => bit(left != 0 and right != 0)
    :either => bit(left != 0 or right != 0)
  }

  exact else fail Fault.overflow
}

fn bit(truth: Bool) -> Int {
  if truth { 1 } else { 0 }
}
