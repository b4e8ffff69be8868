// Makes random programs that always end. They have few variables, so that names often share a
// record, and their helpers keep, change and return the records that they're given.
import random
import ./dice { Dice }

table Shape | title: Str | variables: [Text] {
  point     | "Point"    | ["p", "q", "r"]
  pair      | "Pair"     | ["s", "t"]
  box       | "Box"      | ["b", "c"]
  node      | "Node"     | ["m", "n"]
}

const helpers = `
  record Point { x: int, y: int }
  record Pair { a: Point, b: Point, ok: bool }
  record Box { pair: Pair, at: Point }
  record Node { x: int, at: Point, next: Node }
  global kept_point: Point
  global kept_pair: Pair
  global kept_box: Box
  global kept_node: Node
  fn say(v: int): int { print("say", v) return v }
  fn poke(): int { kept_point.x = kept_point.x + 1 return kept_point.y }
  fn touch_point(v: Point): int { v.x = v.x + 10 kept_point = v return v.y }
  fn touch_pair(v: Pair): int { var a = v.a v.a = v.b v.b = a kept_pair = v return a.x }
  fn touch_box(v: Box): int { v.at = v.pair.a v.pair = kept_pair return 1 }
  fn touch_node(v: Node): int { v.x = v.x + 10 kept_node = v return 2 }
  fn same_point(v: Point): Point { return v }
  fn same_pair(v: Pair): Pair { return v }
  fn same_box(v: Box): Box { return v }
  fn same_node(v: Node): Node { return v }
  fn main(k: int) {
    kept_point = new Point { x: 1, y: 2 }
    kept_pair = new Pair { a: kept_point, b: new Point { x: 3, y: 4 }, ok: true }
    kept_box = new Box { pair: kept_pair, at: kept_point }
    kept_node = new Node { x: 5, at: kept_point, next: nil }
    kept_node.next = kept_node
    var result = work(k, kept_point, kept_point, kept_point, kept_pair, kept_pair, kept_box, kept_box,
      kept_node, kept_node)
    print(result == kept_point, result == nil ? 0 : result.x, kept_point.x, kept_pair.a.y)
  }
  fn work(k: int, p: Point, q: Point, r: Point, s: Pair, t: Pair, b: Box, c: Box, m: Node, n: Node): Point {
  var maybe: Point = nil
  `

const endings = [
  "p.x, p.y",
  "q.x, q.y",
  "r.x",
  "p == q, q == r",
  "s.a.x, s.b.y, s.ok",
  "t.a.y, t.b.x",
  "s == t",
  "s.a == p, s.b == t.a",
  "b.pair.a.x, b.at.y",
  "c.pair == s, c.at == q, b == c",
  "m.x, n.at.x",
  "m == n, m.next == n",
  "maybe == nil, maybe == p",
  "k",
]

// A function that's made at random. It takes `k`, and then records of these shapes.
data Routine { name: Text, parameters: List<Shape>, result: Answer }
type Answer = nothing | number | truth | record(Shape)

type Maker {
  rng: random.Rng,
  escape_percent: Int,  // how often a record is handed over, where one could be
  nil_percent: Int,
  shapes: List<Shape>,              // the ones that statements are about
  inner: List<(Shape, Text)> = [],  // the variables of the blocks that are open
  loop_count: Int = 0,
  routines: List<Routine> = [],  // the ones that have been made, and so can be called
  result: Answer = :record(:point),
  return_percent: Int = 2,  // how often a block ends with a `return`
}

Maker is Dice {
  fn below(edit self, count: Int) -> Int { @rng.below(count) }
}

// Returns a program that has random functions, which call each other wherever a call can stand.
// If the seed is odd, they're all called from a recursion.
pub fn program_with_calls(seed: Int) -> Text {
  program(seed, routine_count: 1 + seed / 2 % 5, recurs: seed % 2 == 1)
}

// Returns a program whose main takes one int.
pub fn program(seed: Int, routine_count: Int = 0, recurs: Bool = false) -> Text {
  var rng = random.new(seed)
  var maker = Maker {
    rng: random.stream(seed, 1),
    escape_percent: [0, 3, 10, 25][rng.below(4)],
    nil_percent: [0, 0, 0, 4][rng.below(4)],
    shapes: Shape.all[..rng.between(1, 4)],
  }

  // In a sparse program, a variable is often named only inside a loop or a branch.
  density = [0.3, 0.8, 0.8][rng.below(3)]
  var text = ""
  for _ in 0..routine_count { text.add(maker.routine()) }
  text.add("{helpers}\n")
  if recurs {
    text.add("if k == 5 \{ maybe = work(2, q, q, p, t, s, b, c, m, n) }\n")
  }

  for shape in copy maker.shapes {
    for name in shape.variables {
      if rng.chance(density) { text.add("{name} = {maker.construction(shape, 1)}\n") }
    }
  }

  for _ in 0..rng.between(1, 10) { text.add(maker.statement(3, false)) }
  for ending in endings {
    if rng.chance(density) { text.add("print({ending})\n") }
  }

  "{text}return {if rng.chance(0.2) { "p" } else { "nil" }}\n}\n"
}

fn Maker.routine(edit self) -> Text {
  result: Answer =
    [Answer.nothing, :number, :truth, :record(@shape()), :record(:point)][@rng.below(5)]
  var routine = Routine { name: "f{@routines.size}", parameters: [], result }
  var header = "fn {routine.name}(k: int", body = "var maybe: Point = nil\n"
  parameter_percent = [0, 30, 80, 100][@rng.below(4)]
  for shape in Shape.all {
    for name in shape.variables {
      if @percent(parameter_percent) {
        routine.parameters.push(shape)
        header.add(", {name}: {shape.title}")
      } else {
        body.add("var {name} = kept_{shape.name}\n")
      }
    }
  }

  outer = (replace(edit @result, result), replace(edit @return_percent, 30))
  for _ in 0..@rng.between(0, 4) { body.add(@statement(@rng.below(3), false)) }
  if result is not :nothing { body.add(@leave()) }
  (@result, @return_percent) = outer
  @routines.push(routine)
  type: Text = match result {
    :nothing => ""
    :number => ": int"
    :truth => ": bool"
    :record(shape) => ": {shape.title}"
  }

  "{header}){type} \{\n{body}}\n"
}

fn Maker.leave(edit self) -> Text {
  match @result {
    :nothing => "return\n"
    :number => "return {@number(1)}\n"
    :truth => "return {@truth(1)}\n"
    :record(shape) => "return {@record(shape, 1)}\n"
  }
}

// Sometimes returns a call that gives this answer. Any call will do for nothing.
fn Maker.call(edit self, wanted: Answer, depth: Int) -> Text? {
  fitting = @routines.filter(routine => wanted is :nothing or routine.result == wanted)
  if depth == 0 or fitting.is_empty() or not @percent(20) { return none }
  routine = fitting[@rng.below(fitting.size)]
  var text = "{routine.name}({if @percent(70) { "k" } else { @number(depth - 1) }}"
  for shape in routine.parameters { text.add(", {@record(shape, @rng.below(depth))}") }
  text + ")"
}

fn Maker.shape(edit self) -> Shape { @shapes[@rng.below(@shapes.size)] }

fn Maker.variable(edit self, shape: Shape) -> Text {
  own = @inner.filter(each => each.0 == shape).map(each => each.1)
  if not own.is_empty() and @percent(50) {
    own[@rng.below(own.size)]
  } else {
    @one_of(shape.variables)
  }
}

fn Maker.block(edit self, depth: Int, in_loop: Bool) -> Text {
  var text = "\{\n"

  // A block's own variable has the same name as those of the blocks beside it.
  shape = @shape()
  own = "{shape.name}{depth}"
  has_own = @percent(40)
  if has_own {
    text.add("var {own} = {@record(shape, 2)}\n")
    @inner.push((shape, own))
  }

  for _ in 0..@rng.between(1, 4) { text.add(@statement(depth - 1, in_loop)) }
  if has_own { _ = @inner.pop() }
  if in_loop and @percent(15) { text.add(@one_of(["break\n", "continue\n"])) }
  if @percent(@return_percent) { text.add(@leave()) }
  text + "}"
}

fn Maker.statement(edit self, depth: Int, in_loop: Bool) -> Text {
  if @call(:nothing, 2) is some(call) { return "{call}\n" }
  shape = @shape()
  if @percent(@escape_percent) {
    value = @record(shape, 1)
    return if @percent(50) {
      "kept_{shape.name} = {value}\n"
    } else {
      "touch_{shape.name}({value})\n"
    }
  }

  match @rng.below(if depth > 0 { 14 } else { 9 }) {
    0..=2 => "{@variable(shape)} = {@record(shape, 2)}\n"
    3 | 4 => "{@record(:point, 1)}.{@one_of(["x", "y"])} = {@number(2)}\n"
    5 | 6 => match shape {
      :point => "maybe = {if @percent(25) { "nil" } else { @record(:point, 1) }}\n"
      :node => "{@record(:node, 1)}.next = {@record(:node, 1)}\n"
      :pair => "{@field_of_shape(:point, 1)} = {@record(:point, 2)}\n"
      :box => "{@field_of_shape(:pair, 1)} = {@record(:pair, 2)}\n"
    }
    7 => "print({@number(2)}, {@truth(2)})\n"
    8 => match @rng.below(4) {
      0 => "if maybe != nil \{ maybe.x = maybe.y + {@number(1)} }\n"
      1 => "if not (nil == maybe) and {@truth(0)} \{ {@one_of(["p", "q"])} = maybe }\n"
      2 => "if maybe == nil or maybe.x < {@number(1)} \{ maybe = {@record(:point, 1)} }\n"
      else => "print(maybe == nil ? -1 : maybe.x, maybe == {@record(:point, 0)})\n"
    }
    9 | 10 => "if {@truth(2)} {@block(depth, in_loop)}\n"
    11 => "if {@truth(2)} {@block(depth, in_loop)} else {@block(depth, in_loop)}\n"
    else => {
      @loop_count += 1
      i = "i{@loop_count}"
      extra = if @percent(30) { " and {@truth(2)}" } else { "" }
      header = "var {i} = 0\nwhile {i} < {@rng.below(5)}{extra}"
      "{header} \{\n{i} = {i} + 1\nk = k + 1\n{@block(depth, true)[1..]}\n"
    }
  }
}

fn Maker.number(edit self, depth: Int) -> Text {
  if @call(:number, depth) is some(call) { return call }
  if depth > 0 and @percent(@escape_percent) {
    shape = @shape()
    return "touch_{shape.name}({@record(shape, depth - 1)})"
  }

  match @rng.below(if depth > 0 { 12 } else { 3 }) {
    0 => "{@rng.below(10)}"
    1 => "k"
    2 => "{@record(:point, 0)}.{@one_of(["x", "y"])}"
    3..=5 => "{@record(:point, depth)}.{@one_of(["x", "y"])}"
    6..=8 => "({@number(depth - 1)} {@one_of(["+", "-"])} {@number(depth - 1)})"
    9 => "({@truth(depth - 1)} ? {@number(depth - 1)} : {@number(depth - 1)})"
    10 => if @percent(50) { "poke()" } else { "say({@number(depth - 1)})" }
    else => if @percent(10) { "(9 / {@number(depth - 1)})" } else { "{@record(:node, 0)}.x" }
  }
}

fn Maker.truth(edit self, depth: Int) -> Text {
  if @call(:truth, depth) is some(call) { return call }
  shape = @shape()
  match @rng.below(if depth > 0 { 9 } else { 3 }) {
    0 | 1 => "(k % {@rng.between(2, 3)} == {@rng.below(2)})"
    2..=4 => "({@record(shape, depth)} {@one_of(["==", "!="])} {@record(shape, depth)})"
    5 => "({@number(depth - 1)} < {@number(depth - 1)})"
    6 => if @percent(50) { "(not {@truth(depth - 1)})" } else { "({@record(shape, 1)} == nil)" }
    else => "({@truth(depth - 1)} {@one_of(["and", "or"])} {@truth(depth - 1)})"
  }
}

fn Maker.record(edit self, shape: Shape, depth: Int) -> Text {
  if @call(:record(shape), depth) is some(call) { return call }
  if @percent(@nil_percent) { return "(k % 2 == 0 ? nil : {@record(shape, 0)})" }
  if depth > 0 and @percent(@escape_percent) {
    return if @percent(50) {
      "kept_{shape.name}"
    } else {
      "same_{shape.name}({@record(shape, depth - 1)})"
    }
  }

  match @rng.below(if depth > 0 { 10 } else { 1 }) {
    0..=3 => @variable(shape)
    4..=6 => @construction(shape, depth - 1)
    7 => "({@truth(0)} ? {@record(shape, depth - 1)} : {@record(shape, depth - 1)})"
    else => if shape is :box or @shapes.size == 1 {
      @record(shape, 0)
    } else {
      @field_of_shape(shape, depth - 1)
    }
  }
}

// Returns a read of a field that holds this shape.
fn Maker.field_of_shape(edit self, shape: Shape, depth: Int) -> Text {
  match (shape, @shape()) {
    (:point, :box) => "{@record(:box, depth)}.{@one_of(["at", "pair.a", "pair.b"])}"
    (:point, :node) => "{@record(:node, depth)}.at"
    (:point, _) => "{@record(:pair, depth)}.{@one_of(["a", "b"])}"
    (:pair, _) => "{@record(:box, depth)}.pair"
    (:node, _) => "{@record(:node, depth)}.next"
    (:box, _) => panic("no field holds a Box")
  }
}

fn Maker.construction(edit self, shape: Shape, depth: Int) -> Text {
  var fields: List<Text> = match shape {
    :point => ["x: {@number(depth)}", "y: {@number(depth)}"]
    :pair => ["a: {@record(:point, depth)}", "b: {@record(:point, depth)}", "ok: {@truth(0)}"]
    :box => ["pair: {@record(:pair, depth)}", "at: {@record(:point, depth)}"]
    :node => [
      "x: {@number(depth)}",
      "at: {@record(:point, depth)}",
      "next: {@record(:node, depth)}",
    ]
  }

  @rng.shuffle(edit fields)
  "new {shape.title} \{ {fields.join(", ")} }"
}
