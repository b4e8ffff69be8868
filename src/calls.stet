// What the calls between a program's functions say about each of them.
import graph
import ./machine { max_calls }
import ./syntax { Function, Program }

const max_small_size = 100

// How much a function comes to, along with all that it calls.
pub type Extent = small(size: Int) | too_large | recursive

// The empty survey has no small functions, so with it no call is seen through.
pub data Survey {
  extents: Map<Text, Extent> = Map(),
  small: Set<Text> = Set(),
  record_helpers: Set<Text> = Set(),  // the small functions that take or return a record
  // the functions in which a call to a small one might pass the limit on nested calls
  deep: Set<Text> = Set(),
}

// Each group is a recursion or a single function, and comes after the groups that it calls.
pub fn grouped(program: Program) -> List<List<Text>> {
  edges = program.functions.keys().flat_map(name => {
    callees(program.functions[name]).map(callee => (name, callee))
  })

  graph.strongly_connected_components(program.functions.keys(), edges)
}

// The program must have been checked.
pub fn survey(program: Program) -> Survey {
  groups = grouped(program)
  extents = measure(program, groups)
  small = extents.filter((_, extent) => extent is :small(_)).keys()
  record_helpers = small.filter(name => passes_records(program.functions[name]))
  Survey {
    extents,
    small: Set.of(small),
    record_helpers: Set.of(record_helpers),
    deep: deep_functions(program, groups),
  }
}

fn passes_records(function: Function) -> Bool {
  function.result?.type is some(:record(_))
    or function.parameters.any(name => function.locals[name].type is :record(_))
}

// Returns the function that's named by each call that's written in this one.
pub fn callees(function: Function) -> List<Text> {
  var names = List<Text>()
  syntax.for_each_expr(function.body, expr => if expr.kind is :call(name) { names.push(name) })
  names
}

fn measure(program: Program, groups: [List<Text>]) -> Map<Text, Extent> {
  var known = Map<Text, Extent>()
  for group in groups {
    for name in group {
      function = program.functions[name]
      var statement_count: Size = 0
      syntax.for_each_statement(function.body, _ => statement_count += 1)

      // A callee that hasn't been measured yet is in the same recursion.
      called = callees(function).map(callee => known.get(callee) else Extent.recursive)
      known[name] = extent(statement_count, called)
    }
  }

  known
}

// `called` has an item for each call that's written in the function.
fn extent(statement_count: Size, called: [Extent]) -> Extent {
  // A function is small exactly when all that it calls is, and the total is at most 100.
  spec total = statement_count + called.sum(callee => size_of(callee))
  claim result
    == if called.has(:recursive) {
      Extent.recursive
    } else if called.has(:too_large) or total > 100 {
      Extent.too_large
    } else {
      Extent.small(total)
    }

  if called.has(:recursive) { return :recursive }
  var size: Int = statement_count
  for callee in called {
    :small(more) = callee else return :too_large
    size += more
  }

  if size <= max_small_size { :small(size) } else { :too_large }
}

spec fn size_of(extent: Extent) -> Int {
  if extent is :small(size) { size } else { 0 }
}

fn deep_functions(program: Program, groups: [List<Text>]) -> Set<Text> {
  var depths = Map<Text, Int>()  // the most calls that can be open while each function runs
  var deep = Set<Text>()
  for group in reverse groups {
    for name in group {
      called = callees(program.functions[name])
      is_in_recursion = group.size > 1 or called.has(name)
      depth = if is_in_recursion { max_calls } else { depths.get(name) else 0 }
      for callee in called { depths[callee] = max(depths.get(callee) else 0, depth + 1) }

      // Each call that's nested inside a small function takes at least one of its statements.
      if depth + 1 + max_small_size > max_calls { deep.add(name) }
    }
  }

  deep
}
