// Removes the assignments whose values are never used. The rewriter keeps every id and every copy
// of a field up to date, and most of them turn out not to be needed.
import bitset { BitSet }
import ./liveness { LoopEnds, Pass, Walked }
import ./places { Places }
import ./syntax { Expr, Slot, Statement }

// What's live is the variables whose current values may still be used, by their numbers.
type Tidier { places: read Places, protected: Set<Text> }

// `own` has the variables that the function had before it was rewritten. Its numbers and truths are
// the programmer's business, so assignments to them all stay. No run lasts long enough to overflow
// the counter that ids are taken from.
pub fn tidy(body: [Statement], places: Places, own: Map<Text, Slot>) -> List<Statement> {
  protected = Set.of(own.filter((_, slot) => slot.type is not :record(_)).keys())
  liveness.walk(Tidier { places, protected }, body, BitSet()).0
}

fn Tidier.number(self, variable: Str) -> Size {
  @places.locals.slots.position(variable) else panic("every variable has a slot")
}

fn Tidier.add_if_variable(self, expr: Expr, edit live: BitSet) {
  if expr.kind is :local(name) { live.add(@number(name)) }
}

// This doesn't trust a `while true`. That only keeps a few needless assignments, and to drop them
// would change the programs that are printed.
Tidier is Pass {
  Live = BitSet

  fn add_reads(edit self, expr: Expr, edit live: BitSet) {
    expr.walk(part => @add_if_variable(part, edit live))
  }

  fn plain(edit self, statement: Statement, edit live: BitSet, edit out: List<Statement>) {
    match statement {
      :assign(target, value) if target.kind is :local(name) => {
        is_needed = live.remove(@number(name)) or @protected.has(name)

        // Each id is read straight after it's counted, so a count that isn't read can be skipped.
        is_count = name == @places.counter
        if not is_needed and (is_count or value.is_harmless()) { return }
        if not is_count { @add_reads(value, edit live) }
      }
      // A variable that's next given a real record keeps its old fields, but they're never read.
      :forget(variables) => {
        for place in variables.flat_map(variable => @places.tree(variable)) {
          for _, field in @places.get(place).fields { live.remove(@number(field)) }
        }

        return
      }
      else => statement.walk(part => @add_if_variable(part, edit live))
    }

    out.push(statement)
  }

  fn branch(
    edit self,
    condition: Expr,
    take yes: Walked<BitSet>,
    take no: Walked<BitSet>,
    edit live: BitSet,
  ) -> Statement? {
    if yes.block.is_empty() and no.block.is_empty() and condition.is_harmless() { return none }
    @add_reads(condition, edit live)
    syntax.branch(condition, yes.block, no.block)
  }

  fn repeat(
    edit self,
    condition: Expr,
    take body: Walked<BitSet>,
    key: Size,
    _ends: LoopEnds<BitSet>,
    edit out: List<Statement>,
  ) {
    out.push(:repeat(condition, body.block, key))
  }
}
