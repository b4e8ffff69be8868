// What the calls between a program's functions say about each of them.
import graph
import ./syntax { Expr, Function, Program }

const max_small_size = 100

// How much a function comes to, along with all that it calls.
pub type Extent = small(size: Int) | too_large | recursive

// The empty survey has no small functions, so with it no call is seen through.
pub data Survey {
  extents: Map<Text, Extent> = Map(),
  small: Set<Text> = Set(),
  record_helpers: Set<Text> = Set(),  // the small functions that take or return a record
}

// The program must have been checked.
pub fn survey(program: Program) -> Survey {
  edges = program.functions.keys().flat_map(name => {
    callees(program.functions[name]).map(callee => (name, callee))
  })

  // Each group is a recursion or a single function, and comes after the groups that it calls.
  groups = graph.strongly_connected_components(program.functions.keys(), edges)
  extents = measure(program, groups)
  small = extents.filter((_, extent) => extent is :small(_)).keys()
  record_helpers = small.filter(name => passes_records(program.functions[name]))
  Survey { extents, small: Set.of(small), record_helpers: Set.of(record_helpers) }
}

pub fn Survey.sees_through(self, expr: Expr) -> Bool {
  expr.kind is :call(name) and @record_helpers.has(name)
}

fn passes_records(function: Function) -> Bool {
  function.result?.type is some(:record(_))
    or function.parameters.any(name => function.locals[name].type is :record(_))
}

// Returns the function that's named by each call that's written in this one.
pub fn callees(function: Function) -> List<Text> {
  var names = List<Text>()
  syntax.for_each_expr(function.body, expr => if expr.kind is :call(name) { names.push(name) })
  names
}

fn measure(program: Program, groups: [List<Text>]) -> Map<Text, Extent> {
  var known = Map<Text, Extent>()
  for group in groups {
    for name in group {
      function = program.functions[name]
      var statement_count: Size = 0
      syntax.for_each_statement(function.body, _ => statement_count += 1)

      // A callee that hasn't been measured yet is in the same recursion.
      called = callees(function).map(callee => known.get(callee) else Extent.recursive)
      known[name] = extent(statement_count, called)
    }
  }

  known
}

// `called` has an item for each call that's written in the function.
fn extent(statement_count: Size, called: [Extent]) -> Extent {
  if called.has(:recursive) { return :recursive }
  var size: Int = statement_count
  for callee in called {
    :small(more) = callee else return :too_large
    size += more
  }

  if size <= max_small_size { :small(size) } else { :too_large }
}
