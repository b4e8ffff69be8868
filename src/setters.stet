// Finds the calls that may set a global.
import graph
import ./calls
import ./syntax { Program }

// For some globals, the functions that assign to each, and all the functions that can reach those.
pub type Setters = Map<Text, Set<Text>>

pub fn find(program: Program, globals: Set<Text>) -> Setters {
  if globals.is_empty() { return Map() }
  var callers = Map<Text, List<Text>>(), direct = Map<Text, List<Text>>()
  for name, function in program.functions {
    for callee in calls.callees(function) { callers.get_or_insert(callee, []).push(name) }
    syntax.for_each_statement(function.body, statement => {
      if statement is :assign(target, _) and target.kind is :global(global) {
        direct.get_or_insert(global, []).push(name)
      }
    })
  }

  Map.of(globals.keys(), global => {
    (global, graph.reachable(direct.get(global) else [], name => callers.get(name) else []))
  })
}
