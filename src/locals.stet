// The variables of a function that's being rewritten.
import ./checker
import ./syntax { Expr, Program, Slot, Type }

pub type Locals {
  pub readonly program: read Program,
  pub readonly slots: Map<Text, Slot>,
  suffixes: Map<Text, Int>,  // the last number that was tried after each name
}

pub fn Locals.new(program: Program, take slots: Map<Text, Slot>) -> Locals {
  Locals { program, slots, suffixes: Map() }
}

// Adds a variable, and returns its name. That's `wanted`, with a number after it if it's taken.
pub fn Locals.add(edit self, wanted: Str, take type: Type, is_for_call: Bool = false) -> Text {
  // A new variable never takes over one that the program already has.
  claim not (old @slots).has(result) and not @program.globals.has(result)

  // It's taken from now on, so it's never given out twice.
  claim every each: Text {
    @slots.has(each) == (each == result or (old @slots).has(each))
  }

  var name: Text = wanted
  while @slots.has(name) or @program.globals.has(name) {
    edit suffix = @suffixes.get_or_insert(wanted, 1)
    suffix += 1
    name = "{wanted}{suffix}"
  }

  @slots[name] = Slot { type, at: 0, is_for_call }
  name
}

pub fn Locals.type_of(self, expr: Expr) -> Type { checker.type_of(@program, @slots, expr) }

pub fn Locals.is_record(self, expr: Expr) -> Bool { @type_of(expr) is :record(_) }
