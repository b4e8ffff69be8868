// Makes random programs that always end, and whose helpers mostly move bare values about. So they
// have many copies, and often set what one was copied from.
import random
import ./dice { Dice }

const declarations = `
  record P { x: int, y: int }
  global g: int
  global h: int
  global kept: P
  global fuel: int
  fn goes_on(): bool { fuel = fuel + 1 return fuel % 3 != 0 and fuel < 30 }
  fn bump(): int { g = g + 10 return g }
  fn relay(): int { return bump() }
  fn peek(): int { return g + h }
  fn renew(): int { kept = new P { x: g, y: 77 } return 1 }
  `

type Maker {
  rng: random.Rng,
  helpers: List<Bool> = [],  // whether each one so far returns a record, and not an int
  numbers: List<Text> = [],  // the variables that are in scope
  records: List<Text> = [],
  result: Bool? = none,  // the same of the function that's being made, unless that's main
}

Maker is Dice {
  fn below(edit self, count: Int) -> Int { @rng.below(count) }
}

// Returns a program whose main takes one int. If the seed ends in 0, that's a recursion.
pub fn program(seed: Int) -> Text {
  var maker = Maker { rng: random.new(seed) }, text = "{declarations}\n"
  for i in 0..1 + seed % 3 {
    gives_record = maker.rng.chance(0.5)
    (maker.numbers, maker.records, maker.result) = (["k"], ["p"], gives_record)
    type = if gives_record { "P" } else { "int" }
    text.add("fn f{i}(p: P, k: int): {type} \{\n{maker.block(2, false, returns: true)}}\n")
    maker.helpers.push(gives_record)
  }

  (maker.numbers, maker.records, maker.result) = (["n"], ["a", "b"], none)
  """
    {text}fn main(n: int) \{
    {if seed % 10 == 0 { "if n > 3 \{ main(n - 2) }" } else { "" }}
    g = 100 h = 200 kept = new P \{ x: 300, y: 400 }
    var a = new P \{ x: n, y: 500 }
    var b = n % 2 == 0 ? a : new P \{ x: 600, y: 700 }
    {maker.block(2, false)}
    print({maker.call(false, 2) else "0"}, {maker.record(2)}.x)
    print(n, g, h, a.x, a.y, b.x, a == b, kept == a)
    }
    """
}

fn Maker.block(edit self, depth: Int, in_loop: Bool, returns: Bool = false) -> Text {
  outer = (copy @numbers, copy @records)
  var text = ""
  for _ in 0..@rng.between(1, 4) { text.add("{@statement(depth, in_loop)}\n") }
  if @result is some(gives_record) and (returns or @rng.chance(0.25)) {
    text.add("return {if gives_record { @record(1) } else { @number(1) }}\n")
  } else if in_loop and @rng.chance(0.3) {
    text.add(@one_of(["break\n", "continue\n"]))
  }

  (@numbers, @records) = outer
  text
}

fn Maker.statement(edit self, depth: Int, in_loop: Bool) -> Text {
  match @rng.below(if depth > 0 { 13 } else { 9 }) {
    0 | 1 => {
      (name, value) = ("v{@numbers.size}", @number(1))
      @numbers.push(name)
      "var {name} = {value}"
    }
    2 => {
      (name, value) = ("r{@records.size}", @record(1))
      @records.push(name)
      "var {name} = {value}"
    }
    3 => "{@one_of(@numbers + ["g", "h"])} = {@number(1)}"
    4 => "{@one_of(@records + ["kept"])} = {@record(1)}"
    5 | 6 => "{@record(0)}.{@one_of(["x", "y"])} = {@number(1)}"
    7 | 8 => "print({@number(2)}, {@number(1)})"
    9 => "if {@truth()} \{\n{@block(depth - 1, in_loop)}}"
    10 => "if {@truth()} \{\n{@block(depth - 1, in_loop)}} else \{\n{@block(depth - 1, in_loop)}}"
    else => "while {@one_of(["", "{@truth()} and "])}goes_on() \{\n{@block(depth - 1, true)}}"
  }
}

fn Maker.call(edit self, gives_record: Bool, depth: Int) -> Text? {
  fitting = List.filled_by(@helpers.size, i => i).filter(i => @helpers[i] == gives_record)
  index = try @rng.choice(fitting)
  "f{index}({if @rng.chance(0.03) { "nil" } else { @record(depth - 1) }}, {@number(depth - 1)})"
}

fn Maker.number(edit self, depth: Int) -> Text {
  if depth > 0 and @rng.chance(0.15) and @call(false, depth) is some(call) { return call }
  match @rng.below(if depth > 0 { 10 } else { 7 }) {
    0..=2 => @one_of(@numbers)
    3 | 4 => @one_of(["g", "g", "h", "{@rng.below(10)}"])
    5 | 6 => "{@record(0)}.{@one_of(["x", "y"])}"
    7 => @one_of(["bump()", "relay()", "peek()", "renew()"])
    8 => "({@number(depth - 1)} + {@number(depth - 1)})"
    else => "({@truth()} ? {@one_of(["bump()", @number(0)])} : {@number(depth - 1)})"
  }
}

fn Maker.truth(edit self) -> Text {
  if @rng.chance(0.3) { "{@record(0)} != {@record(0)}" } else { "{@number(0)} % 2 == 0" }
}

fn Maker.record(edit self, depth: Int) -> Text {
  if depth > 0 and @rng.chance(0.3) and @call(true, depth) is some(call) { return call }
  if depth > 0 and @rng.chance(0.4) { return "new P \{ x: {@number(0)}, y: {@number(0)} }" }
  if @rng.chance(0.2) { "kept" } else { @one_of(@records) }
}
