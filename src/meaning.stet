// What an expression means, as README.md tells it. Only claims use this.
import ./machine { Fault }
import ./syntax { Expr, Kind, Operator, Statement }

// A record that hasn't been built is known by its id. No new program ever holds such a value: it's
// how the original sees that record.
pub type Value = number(Int) | truth(Bool) | nil | real(address: Int) | unbuilt(id: Int)

// Stands for the globals, the real records and the output, at one moment. The claims hold however
// eras are numbered, so two runs that end in the same era have done the same things in order.
pub type Era = u64

pub type Outcome =
  | gives(Value, Era)
  | stops(Fault, Era)
  // The types are wrong, or a record that hasn't been built is chosen or handed over.
  | meaningless

// All that's outside the function. The claims hold for any tables, so they cover every callee.
pub data Outside {
  globals: Map<(Era, Text), Value>,
  passing: Map<(Era, Value), Era>,     // the era after a value is passed to a call or a `new`
  answers: Map<(Era, Kind), Outcome>,  // what a call, a `new` or a read of a real field then does
}

pub spec data World {
  locals: SpecMap<Text, Value>,
  unbuilt_fields: SpecMap<(Int, Text), Value>,  // by the record's id and the field's name
  outside: Outside,
}

pub spec fn World.local(self, name: Text) -> Value { @locals.get(name) else :nil }

pub spec fn World.unbuilt_field(self, id: Int, name: Text) -> Value {
  @unbuilt_fields.get((id, name)) else :nil
}

// Says whether an outcome is the one that's wanted. Anything can stand in for a meaningless one.
pub spec fn Outcome.matches(self, wanted: Outcome) -> Bool {
  wanted is :meaningless or self == wanted
}

pub spec fn evaluate(expr: Expr, world: World, era: Era) -> Outcome {
  operands = expr.operands
  match expr.kind {
    :number(number) => :gives(:number(number), era)
    :truth(truth) => :gives(:truth(truth), era)
    :nil => :gives(:nil, era)
    :local(name) => :gives(world.local(name), era)
    :global(name) => built(:gives(world.outside.globals.get((era, name)) else :nil, era))
    :field(name) if operands.size == 1 => field_of(evaluate(operands[0], world, era), name, world)
    :invert if operands.size == 1 => inverted(evaluate(operands[0], world, era))
    :negate if operands.size == 1 => {
      first = evaluate(operands[0], world, era)
      :gives(value, next) = first else return first
      operate(:minus, :number(0), value, next)
    }
    :binary(operator) if operands.size == 2 => {
      first = evaluate(operands[0], world, era)
      :gives(left, next) = first else return first
      if operator is :both | :either {
        :truth(holds) = left else return :meaningless
        if holds == (operator is :either) { return first }
      }

      second = evaluate(operands[1], world, next)
      :gives(right, last) = second else return second
      operate(operator, left, right, last)
    }
    :choice if operands.size == 3 => {
      first = evaluate(operands[0], world, era)
      :gives(value, next) = first else return first
      :truth(holds) = value else return :meaningless
      built(
        if holds { evaluate(operands[1], world, next) } else { evaluate(operands[2], world, next) }
      )
    }
    :call(_) | :new(_, _) => ask(expr, 0, world, era)
    else => :meaningless
  }
}

// Says whether an expression never stops the program, and leaves all that's outside as it was.
pub spec fn does_no_harm(expr: Expr) -> Bool {
  every world: World, era: Era { evaluate(expr, world, era).is_quiet_since(era) }
}

pub spec fn Outcome.is_quiet_since(self, era: Era) -> Bool {
  match self {
    :gives(_, after) => after == era
    :stops(_, _) => false
    :meaningless => true
  }
}

// Passes on the operands of a call or a `new`, from the one at `index`, and returns the answer.
pub spec fn ask(expr: Expr, index: Int, world: World, era: Era) -> Outcome {
  if not (0 <= index < expr.operands.size) { return world.outside.answer(expr.kind, era) }
  operand = built(evaluate(expr.operands[index], world, era))
  :gives(value, next) = operand else return operand
  ask(expr, index + 1, world, world.outside.pass(value, next))
}

pub proof fn same_arguments(
  from: Expr,
  to: Expr,
  callee: World,
  caller: World,
  index: Int,
  era: Era,
) {
  require identical(caller.outside, callee.outside)
  require from.kind == to.kind, from.operands.size == to.operands.size
  require every i in 0..from.operands.size {
    every at: Era {
      evaluate(to.operands[i], caller, at) == evaluate(from.operands[i], callee, at)
    }
  }

  claim ask(to, index, caller, era) == ask(from, index, callee, era)
  decreases from.operands.size - index

  if 0 <= index < from.operands.size {
    if evaluate(from.operands[index], callee, era) is :gives(value, next) {
      same_arguments(from, to, callee, caller, index + 1, callee.outside.pass(value, next))
    }
  }
}

pub spec fn Outside.pass(self, value: Value, era: Era) -> Era {
  @passing.get((era, value)) else era
}

pub spec fn Outside.answer(self, kind: Kind, era: Era) -> Outcome {
  built(@answers.get((era, kind)) else :meaningless)
}

spec fn built(outcome: Outcome) -> Outcome {
  if outcome is :gives(:unbuilt(_), _) { :meaningless } else { outcome }
}

spec fn field_of(owner: Outcome, name: Text, world: World) -> Outcome {
  :gives(record, era) = owner else return owner
  match record {
    :nil => :stops(:nil_field, era)
    :real(_) => world.outside.answer(:field(name), world.outside.pass(record, era))
    :unbuilt(id) => :gives(world.unbuilt_field(id, name), era)
    :number(_) | :truth(_) => :meaningless
  }
}

pub spec fn inverted(outcome: Outcome) -> Outcome {
  match outcome {
    :gives(:truth(truth), era) => :gives(:truth(not truth), era)
    :gives(_, _) => :meaningless
    else => outcome
  }
}

pub spec fn operate(operator: Operator, left: Value, right: Value, era: Era) -> Outcome {
  match (operator, left, right) {
    (:equal, _, _) => :gives(:truth(left == right), era)
    (:unequal, _, _) => :gives(:truth(left != right), era)
    (:both, :truth(a), :truth(b)) => :gives(:truth(a and b), era)
    (:either, :truth(a), :truth(b)) => :gives(:truth(a or b), era)
    (:at_most, :number(a), :number(b)) => :gives(:truth(a <= b), era)
    (:at_least, :number(a), :number(b)) => :gives(:truth(a >= b), era)
    (:less, :number(a), :number(b)) => :gives(:truth(a < b), era)
    (:greater, :number(a), :number(b)) => :gives(:truth(a > b), era)
    (:plus, :number(a), :number(b)) => fitted(a + b, era)
    (:minus, :number(a), :number(b)) => fitted(a - b, era)
    (:times, :number(a), :number(b)) => fitted(a * b, era)
    (:quotient | :remainder, :number(_), :number(0)) => :stops(:division_by_zero, era)
    (:quotient, :number(a), :number(b)) => fitted(a / b, era)
    (:remainder, :number(a), :number(b)) => fitted(a % b, era)
    else => :meaningless
  }
}

spec fn fitted(exact: Int, era: Era) -> Outcome {
  if Int.min_value() <= exact <= Int.max_value() {
    :gives(:number(exact), era)
  } else {
    :stops(:overflow, era)
  }
}

pub spec data State { world: World, era: Era }

// Runs statements that only set locals and branch. Returns none if they do anything else, or stop.
pub spec fn execute(block: [Statement], start: State) -> State? {
  if block.size == 0 { return start }
  state = try execute(block[..block.size - 1], start)
  match block[block.size - 1] {
    :assign(target, expr) => {
      :local(name) = target.kind else return none
      :gives(value, era) = evaluate(expr, state.world, state.era) else return none
      State {
        world: World { ..state.world, locals: state.world.locals.with_entry(name, value) },
        era,
      }
    }
    :branch(condition, yes, no) => {
      :gives(:truth(holds), era) = evaluate(condition, state.world, state.era) else return none
      if holds { execute(yes, State { ..state, era }) } else { execute(no, State { ..state, era }) }
    }
    else => none
  }
}
