// Marks where each variable that holds a record stops being needed. The rewriter keeps facts about
// each pair of names that may share a record, so it has to forget a name as soon as it can.
import bitset { BitSet }
import ./liveness { LoopEnds, Pass, Walked }
import ./places { PlaceId, Places }
import ./syntax { Expr, Statement }

// What's live is the places of the variables whose current values may still be read.
type Marker { places: read Places }

// Returns a function's body with its `:forget` statements. On every path, one comes between the
// last read of a variable's value and the variable's next assignment.
pub fn mark(body: [Statement], places: Places) -> List<Statement> {
  liveness.walk(Marker { places }, body, BitSet()).0
}

Marker is Pass {
  Live = BitSet

  // To list at each of many jumps all that it ends would take quadratic time. So that's forgotten
  // once, where the jumps land. A `return` carries no facts anywhere, so it needn't forget at all.
  jumps_keep_live = true

  // An inlined call that ends with such a loop always sets its result. Otherwise each such result
  // would seem to be live before its call, and the rewriter would keep facts about them all.
  trusts_while_true = true

  fn add_reads(edit self, expr: Expr, edit live: BitSet) {
    expr.walk(part => if @places.of_variable(part) is some(place) { live.add(place) })
  }

  fn plain(edit self, statement: Statement, edit live: BitSet, edit out: List<Statement>) {
    if statement is :forget(_) { panic(syntax.out_of_turn) }
    var ended = List<PlaceId>()
    statement.walk(expr => {
      if @places.of_variable(expr) is some(place) and live.add(place) { ended.push(place) }
    })

    if statement is :assign(target, value) and @places.of_variable(target) is some(place) {
      live.remove(place)
      @add_reads(value, edit live)
    }

    if not ended.is_empty() { out.push(:forget(ended)) }
    out.push(statement)
  }

  fn branch(
    edit self,
    condition: Expr,
    take yes: Walked<BitSet>,
    take no: Walked<BitSet>,
    edit live: BitSet,
  ) -> Statement? {
    @add_reads(condition, edit live)
    :branch(condition, entered(live, yes), entered(live, no))
  }

  fn repeat(
    edit self,
    condition: Expr,
    take body: Walked<BitSet>,
    key: Size,
    ends: LoopEnds<BitSet>,
    edit out: List<Statement>,
  ) {
    out.append(forgetting(ends.carried, ends.after))
    out.push(:repeat(condition, entered(ends.carried, body), key))
  }
}

// Returns a block, which first forgets whatever was live on the way in and isn't live in it.
fn entered(before: BitSet, take walked: Walked<BitSet>) -> List<Statement> {
  forgetting(before, walked.live) + walked.block
}

// Returns a `:forget` for the variables that stop being live between two points, if there are any.
fn forgetting(before: BitSet, after: BitSet) -> List<Statement> {
  var ended = copy before
  ended.remove_all(after)
  if ended.is_empty() { [] } else { [:forget(ended.list())] }
}
