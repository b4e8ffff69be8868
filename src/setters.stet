// Finds the calls that may set a global.
import bitset { BitSet }
import ./calls
import ./syntax { Program }

pub type Setters {
  globals: Set<Text>,       // the ones that can be asked about
  sets: Map<Text, BitSet>,  // the positions of those that each function may set, if there are any
}

pub fn find(program: Program, globals: Set<Text>) -> Setters {
  var sets = Map<Text, BitSet>()
  if globals.is_empty() { return Setters { globals, sets } }
  for group in calls.grouped(program) {
    // The functions in a recursion can all reach each other, so they set the same globals.
    var found = BitSet()
    for name in group {
      for callee in calls.callees(program.functions[name]) {
        if sets.get(callee) is some(more) { found.add_all(more) }
      }

      syntax.for_each_statement(program.functions[name].body, statement => {
        :assign(target, _) = statement else return
        :global(global) = target.kind else return
        if globals.position(global) is some(position) { found.add(position) }
      })
    }

    if found.is_empty() { continue }
    for name in group { sets[name] = found }
  }

  Setters { globals, sets }
}

// Says whether a function, or any that it can reach, assigns to a global.
pub fn Setters.may_set(self, function: Str, global: Str) -> Bool {
  position = @globals.position(global) else panic("the global was given to `find`")
  @sets.get(function) is some(found) and found.has(position)
}
