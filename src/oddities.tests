// Makes random programs that always end, and that have what those in samples.tests lack: random
// record types, names that the optimizer would like for itself, and numbers at the ends of 64 bits.
import random
import ./checker
import ./dice { Dice }
import ./model
import ./syntax { Type }

const variable_names: List<Text> = [
  "p", "p_x", "p_x2", "p_id", "p_a", "p_a_x", "p_a_id", "q", "q_x", "q_id", "serial", "serial2",
  "fresh", "fresh_x", "fresh_id", "held", "held2", "held_x", "test", "chosen", "chosen_id",
]

const field_names: List<Text> = ["x", "x2", "id", "a", "a_x", "a_id"]

const extremes: List<Text> = [
  "9223372036854775807",
  "(-9223372036854775807 - 1)",
  "4611686018427387904",
  "3037000500",
  "-1",
]

data Named { name: Text, type: Type }

// The padding is ints that bring a record close to the limit of 32 fields.
data Shape { fields: List<Named>, padding: Int, size: Int }

type Maker {
  rng: random.Rng,
  shapes: Map<Text, Shape>,
  escape_percent: Int,
  nil_percent: Int,
  extreme_percent: Int,
  variables: List<Named> = [],  // the parameters of `work`, and some globals
  loop_count: Int = 0,
}

Maker is Dice {
  fn below(edit self, count: Int) -> Int { @rng.below(count) }
}

// Returns a program whose main takes one int.
pub fn program(seed: Int) -> Text {
  var rng = random.new(seed)
  var maker = Maker {
    rng: random.stream(seed, 1),
    shapes: random_shapes(edit rng),
    escape_percent: [0, 3, 10, 25][rng.below(4)],
    nil_percent: [0, 0, 3][rng.below(3)],
    extreme_percent: [0, 2, 15][rng.below(3)],
  }

  records = maker.shapes.keys().map(name => Type.record(name))
  parameter_types = records + records + [Type.int, :bool]
  var names = copy variable_names
  rng.shuffle(edit names)
  for i, type in parameter_types + [Type.int, maker.record_type()] {
    maker.variables.push(Named { name: names[i], type })
  }

  parameters = copy maker.variables[..parameter_types.size]
  globals = copy maker.variables[parameter_types.size..]
  result = maker.record_type()
  """
    {maker.shapes.map((name, shape) => declarations(name, shape)).join("\n")}
    {globals.map(global => "global {global.declared()}").join("\n")}
    fn main(k: int) \{
    {setup(maker.shapes)}
    {globals.map(global => "{global.name} = {plain(global.type)}").join("\n")}
    print(work(k, {parameters.map(it => plain(it.type)).join(", ")}) == {plain(result)})
    }
    fn work(k: int, {parameters.map(it => it.declared()).join(", ")}): {result.spelling()} \{
    {maker.body()}
    return {if rng.chance(0.3) { maker.value(result, 1) } else { "nil" }}
    }
    """
}

fn Named.declared(self) -> Text { "{@name}: {@type.spelling()}" }

// A field mostly holds an earlier record. One that holds a later one may link the two.
fn random_shapes(edit rng: random.Rng) -> Map<Text, Shape> {
  var shapes = Map<Text, Shape>()
  count = rng.between(1, 4)
  for i in 0..count {
    var fields = List<Named>(), size = 0
    for name in rng.sample(field_names, rng.below(4)) {
      type: Type = match rng.below(10) {
        0 => :bool
        1 => :record("R{rng.below(count)}")
        2..=5 if i > 0 => :record("R{rng.below(i)}")
        else => :int
      }

      size += 1 + (shapes.get(type.spelling())?.size else 0)
      fields.push(Named { name, type })
    }

    padding = if rng.chance(0.15) { max(rng.between(31, 33) - size, 0) } else { 0 }
    shapes["R{i}"] = Shape { fields, padding, size: size + padding }
  }

  shapes
}

fn Shape.padded(self) -> List<Named> {
  @fields + List.filled_by(@padding, i => Named { name: "f{i}", type: :int })
}

// Returns a value that never fails, and that isn't nil once main has begun.
fn plain(type: Type) -> Text {
  match type {
    :record(name) => "kept_{name}"
    :bool => "true"
    else => "3"
  }
}

// Declares a record, a global for it, a helper that changes and keeps it, and one that returns it.
fn declarations(name: Str, shape: Shape) -> Text {
  changes = shape.fields.map(field => "v.{field.name} = {plain(field.type)}")
  """
    record {name} \{ {shape.padded().map(field => field.declared()).join(", ")} }
    global kept_{name}: {name}
    fn touch_{name}(v: {name}): int \{ print("touch") {changes.join(" ")} kept_{name} = v return 1 }
    fn same_{name}(v: {name}): {name} \{ return v }
    """
}

// Gives each record's global a value, and then fills in the fields that are still nil.
fn setup(shapes: Map<Text, Shape>) -> Text {
  creations = shapes.map((name, shape) => {
    fields = shape.padded().map(field => "{field.name}: {plain(field.type)}")
    "kept_{name} = new {name} \{ {fields.join(", ")} }"
  })

  (creations + shapes.keys().map(name => "touch_{name}(kept_{name})")).join("\n")
}

fn Maker.record_type(edit self) -> Type { :record("R{@rng.below(@shapes.size)}") }

fn Maker.variable(edit self, type: Type) -> Text {
  @one_of(@variables.filter(each => each.type == type).map(each => each.name))
}

fn Maker.body(edit self) -> Text {
  var text = ""
  for each in copy @variables {
    if each.type is :record(name) and @percent(75) {
      text.add("{each.name} = {@construction(name, 1)}\n")
    }
  }

  for _ in 0..@rng.between(1, 8) { text.add(@statement(2, false)) }

  // What's left out here is often never read at all.
  for each in copy @variables {
    if @percent(60) { text.add("print({@readings(each)})\n") }
  }

  text
}

// Returns items for a `print` that show what a variable holds.
fn Maker.readings(edit self, variable: Named) -> Text {
  :record(name) = variable.type else return variable.name
  var items: List<Text> = ["{variable.name} == {@variable(variable.type)}"]
  for field in copy @shapes[name].fields {
    path = Named { name: "{variable.name}.{field.name}", type: field.type }
    if @percent(60) { items.push(@readings(path)) }
    if items.size > 2 or (field.type is :record(_) and @percent(50)) { break }
  }

  items.join(", ")
}

fn Maker.block(edit self, depth: Int, in_loop: Bool) -> Text {
  var text = ""
  for _ in 0..@rng.between(1, 3) { text.add(@statement(depth - 1, in_loop)) }
  if in_loop and @percent(20) { text.add(@one_of(["break\n", "continue\n"])) }
  text
}

fn Maker.statement(edit self, depth: Int, in_loop: Bool) -> Text {
  type = @record_type()
  if @percent(@escape_percent) { return "touch_{type.spelling()}({@value(type, 1)})\n" }
  match @rng.below(if depth > 0 { 11 } else { 7 }) {
    0..=2 => {
      variable = copy @variables[@rng.below(@variables.size)]
      "{variable.name} = {@value(variable.type, 2)}\n"
    }
    3..=5 => {
      field = @rng.choice(@shapes[type.spelling()].fields) else return "print(\"// empty\")\n"
      "{@value(type, 1)}.{field.name} = {@value(field.type, 2)}\n"
    }
    6 => "print({@value(:int, 2)}, {@value(:bool, 2)})\n"
    7 | 8 => "if {@value(:bool, 2)} \{\n{@block(depth, in_loop)}}\n"
    9 => "if {@value(:bool, 2)} \{\n{@block(depth, in_loop)}} else \{\n{@block(depth, in_loop)}}\n"
    else => {
      @loop_count += 1
      i = "i{@loop_count}"
      header = "var {i} = 0\nwhile {i} < {@rng.below(4)} and ({@value(:bool, 1)} or k > 1)"
      "{header} \{\n{i} = {i} + 1\nk = k + 1\n{@block(depth, true)}}\n"
    }
  }
}

fn Maker.value(edit self, type: Type, depth: Int) -> Text {
  if depth > 0 and @percent(10) {
    return "({@value(:bool, depth - 1)} ? {@value(type, depth - 1)} : {@value(type, depth - 1)})"
  }

  reads = @shapes.keys().flat_map(owner => {
    @shapes[owner].fields.filter(field => field.type == type).map(field => (owner, field.name))
  })

  if @percent(if depth > 0 { 30 } else { 15 }) and @rng.choice(reads) is some((owner, field)) {
    return "{@value(:record(owner), max(depth - 1, 0))}.{field}"
  }

  match type {
    :record(name) => @record(name, depth)
    :bool => @truth(depth)
    else => @number(depth)
  }
}

fn Maker.number(edit self, depth: Int) -> Text {
  if @percent(@extreme_percent) { return @one_of(extremes) }
  if depth > 0 and @percent(@escape_percent) {
    type = @record_type()
    return "touch_{type.spelling()}({@value(type, depth - 1)})"
  }

  match @rng.below(if depth > 0 { 8 } else { 3 }) {
    0 => "{@rng.between(1, 9)}"
    1 => "k"
    2 => @variable(:int)
    3 => "-{@value(:int, depth - 1)}"
    4 => "({@value(:int, depth - 1)} {@one_of(["/", "%"])} {@one_of(["2", "3", "-1", "k"])})"
    else => "({@value(:int, depth - 1)} {@one_of(["+", "-", "*"])} {@value(:int, depth - 1)})"
  }
}

fn Maker.truth(edit self, depth: Int) -> Text {
  type: Type = if @percent(15) { :bool } else { @record_type() }
  below = max(depth - 1, 0)
  match @rng.below(if depth > 0 { 10 } else { 3 }) {
    0 | 1 => "(k % {@rng.between(2, 3)} == {@rng.below(2)})"
    2 => @one_of([@variable(:bool), "true", "false"])
    3..=5 => "({@value(type, below)} {@one_of(["==", "!="])} {@value(type, below)})"
    6 => "({@value(:int, below)} {@one_of(["<", "<=", ">", ">="])} {@value(:int, below)})"
    7 => if type is :bool { "(not {@value(type, below)})" } else { "({@value(type, 1)} != nil)" }
    else => "({@value(:bool, below)} {@one_of(["and", "or"])} {@value(:bool, below)})"
  }
}

fn Maker.record(edit self, name: Str, depth: Int) -> Text {
  if @percent(@nil_percent) { return "(k % 2 == 0 ? nil : {@variable(:record(name))})" }
  if depth == 0 or @percent(45) { return @variable(:record(name)) }
  if @percent(@escape_percent) { return "same_{name}({@value(:record(name), depth - 1)})" }
  @construction(name, depth - 1)
}

fn Maker.construction(edit self, name: Str, depth: Int) -> Text {
  shape = copy @shapes[name]
  var fields = shape.fields.map(field => "{field.name}: {@value(field.type, depth)}")
  for i in 0..shape.padding { fields.push("f{i}: {i}") }
  @rng.shuffle(edit fields)
  "new {name} \{ {fields.join(", ")} }"
}

test "the programs have each oddity, and most of them run to the end" {
  var seen = Map<Text, Int>()
  for seed in 0..300 {
    sample = checker.read_program(program(seed))
    seen.increment(model.observe(sample, [seed % 6]).fault else "finished")
    for name, record in sample.records {
      holds_itself = record.fields.any((_, slot) => slot.type == :record(name))
      seen.increment(match model.field_count(sample, name) {
        some(count) => "{count} fields"
        none => if holds_itself { "linked to itself" } else { "linked through another" }
      })
    }
  }

  records = ["0 fields", "32 fields", "33 fields", "linked to itself", "linked through another"]
  expect records.all(oddity => seen.has(oddity))
  expect ["overflow", "division_by_zero", "nil_field"].all(fault => seen.has(fault))
  expect seen["finished"] > 180
}
