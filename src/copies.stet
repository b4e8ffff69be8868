// Leaves out the helpers' variables that only repeat something else. This is a pass of its own, so
// that what stays has the order and the names that it would have had anyway.
import ./printer
import ./setters
import ./stale
import ./substitution { substituted }
import ./syntax { Expr, Kind, Program, Slot, Statement, local }

// A copy is a helper's variable that just one line sets, to a bare value. In a chain of them, each
// is only read while the first is in scope, and so always has its value.
pub data Chain { first: Text, source: Expr }

// `unlowered` has each rewritten function's body as it was before its inlined calls were lowered,
// which shows best which paths can run.
pub fn leave_out(edit program: Program, unlowered: Map<Text, List<Statement>>) {
  var found = Map<Text, Map<Text, Chain>>(), globals = Set<Text>()
  for name, _ in unlowered {
    // The printer's declarations are lines too, and their order depends on the reads.
    edit function = program.functions[name]
    function.body = printer.declarations(function) + function.body
    found[name] = find(function.locals, function.body)
    for _, chain in found[name] {
      if chain.source.kind is :global(global) { globals.add(global) }
    }
  }

  global_setters = setters.find(program, globals)
  for name, chains in found {
    edit body = program.functions[name].body
    needed = stale.find(unlowered[name], chains, global_setters).union(nil_owners(body, chains))
    body = without(body, needless(chains, needed))
  }
}

// Returns each copy's chain.
fn find(locals: Map<Text, Slot>, body: [Statement]) -> Map<Text, Chain> {
  var values = Map<Text, Expr?>()  // none once a second line has set the variable
  syntax.for_each_statement(body, statement => {
    :assign(target, value) = statement else return
    :local(name) = target.kind else return
    if locals[name].is_for_call {
      values[name] = if values.has(name) { none } else { value }
    }
  })

  // A variable is declared before it's read, so the start of a chain is found before the rest.
  var chains = Map<Text, Chain>()
  for name, only in values {
    source = only else continue
    if source.kind is :local(other) and chains.has(other) {
      chains[name] = copy chains[other]
    } else if source.kind is :local(_) | :global(_) | :number(_) | :truth(_) | :nil {
      chains[name] = Chain { first: name, source }
    }
  }

  chains
}

// Returns the first of each chain that holds nil and has a field used, since `nil.x` has no type.
fn nil_owners(body: [Statement], chains: Map<Text, Chain>) -> Set<Text> {
  var owners = Set<Text>()
  syntax.for_each_expr(body, expr => {
    :field(_) = expr.kind else return
    :local(name) = expr.operands[0].kind else return
    if chains.get(name) is some(chain) and chain.source.kind is :nil { owners.add(chain.first) }
  })

  owners
}

// Returns what to write in place of each copy that can go. `needed` has the first of each chain
// that can't go as a whole.
fn needless(chains: Map<Text, Chain>, needed: Set<Text>) -> Map<Text, Expr> {
  // Only copies go, and they all do but the first of each chain that's needed.
  claim every name: Text {
    result.has(name)
      == (chains.get(name) is some(chain) and not (name == chain.first and needed.has(name)))
  }

  // The source of a chain that's needed is never read in its place.
  claim every name, repeated in result {
    chains.get(name) is some(chain)
      and repeated.kind
        == if needed.has(chain.first) { Kind.local(chain.first) } else { chain.source.kind }
  }

  var repeats = Map<Text, Expr>()
  for name, chain in chains {
    if not needed.has(chain.first) {
      repeats[name] = chain.source
    } else if name != chain.first {
      repeats[name] = local(chain.first)
    }
  }

  repeats
}

// Drops the lines that set the variables in `repeats`, and replaces their reads.
fn without(block: [Statement], repeats: Map<Text, Expr>) -> List<Statement> {
  var out = List<Statement>()
  for statement in block {
    out.push(match statement {
      :assign(target, _) if target.kind is :local(name) and repeats.has(name) => continue
      :assign(target, value) => :assign(substituted(target, repeats), substituted(value, repeats))
      :call(call) => :call(substituted(call, repeats))
      :print(items) => :print(items.map(item => substituted(item, repeats)))
      :branch(condition, yes, no) =>
        :branch(substituted(condition, repeats), without(yes, repeats), without(no, repeats))
      :repeat(condition, body, key) =>
        :repeat(substituted(condition, repeats), without(body, repeats), key)
      :leave(value, at) => :leave(value.map(expr => substituted(expr, repeats)), at)
      :break_loop | :continue_loop => statement
      :inlined(_) | :leave_inlined | :forget(_) => panic(syntax.out_of_turn)
    })
  }

  out
}
