// Marks where each variable that holds a record stops being needed. The rewriter keeps facts about
// each pair of names that may share a record, so it has to forget a name as soon as it can.
import bitset { BitSet }
import ./places { PlaceId, Places }
import ./syntax { Expr, Statement }

// The places of the variables whose current values may still be read.
type Live = BitSet

data LoopEnds {
  head: Live,
  after: Live,
  carried: Live,  // what may get to either of those without having been forgotten
}

type Marker {
  places: read Places,
  loops: List<LoopEnds> = [],
  after_calls: List<Live> = [],  // for each inlined call that's open
  // what was live at the top of each loop when it was last seen
  loop_heads: Map<Size, Live> = Map(),
}

// Returns a function's body with its `:forget` statements. On every path, one comes between the
// last read of a variable's value and the variable's next assignment.
pub fn mark(body: [Statement], places: Places) -> List<Statement> {
  var marker = Marker { places }, live: Live = BitSet()
  marker.block(body, edit live)
}

// Returns a `:forget` for the variables that stop being live between two points, if there are any.
fn forgetting(before: Live, after: Live) -> List<Statement> {
  var ended = copy before
  ended.remove_all(after)
  if ended.is_empty() { [] } else { [:forget(ended.list())] }
}

fn Marker.add_reads(self, edit live: Live, expr: Expr) {
  expr.walk(part => if @places.of_variable(part) is some(place) { live.add(place) })
}

// This and the functions below work backward: `live` is given for the end, and is left for the
// start. So `out` is in reverse.
fn Marker.block(edit self, block: [Statement], edit live: Live) -> List<Statement> {
  var out = List<Statement>()
  for statement in reverse block { @statement(statement, edit live, edit out) }
  out.reverse()
  out
}

fn Marker.statement(edit self, statement: Statement, edit live: Live, edit out: List<Statement>) {
  match statement {
    :assign(_, _) | :call(_) | :print(_) => @plain(statement, edit live, edit out)
    :branch(condition, yes, no) => out.push(@branch(condition, yes, no, edit live))
    :repeat(condition, body, key) => @repeat(condition, body, key, edit live, edit out)
    // To list at each of many jumps all that it ends would take quadratic time. So what the next
    // line needs stays live here, and is forgotten where the jump lands.
    :break_loop | :continue_loop => {
      edit ends = @loops[@loops.size - 1]
      live.add_all(if statement is :break_loop { ends.after } else { ends.head })
      ends.carried.add_all(live)
      out.push(statement)
    }
    :inlined(body) => {
      @after_calls.push(copy live)
      out.push(:inlined(@block(body, edit live)))
      _ = @after_calls.pop()
    }
    :leave_inlined => {
      live = copy @after_calls[@after_calls.size - 1]
      out.push(statement)
    }
    // The same goes for a `return`, which carries no facts anywhere.
    :leave(result, _) => {
      if result is some(value) { @add_reads(edit live, value) }
      out.push(statement)
    }
    :forget(_) => panic(syntax.out_of_turn)
  }
}

// Takes a statement that has no blocks, and goes on to the next.
fn Marker.plain(self, statement: Statement, edit live: Live, edit out: List<Statement>) {
  var ended = List<PlaceId>()
  statement.walk(expr => {
    if @places.of_variable(expr) is some(place) and live.add(place) { ended.push(place) }
  })

  if statement is :assign(target, value) and @places.of_variable(target) is some(place) {
    live.remove(place)
    @add_reads(edit live, value)
  }

  if not ended.is_empty() { out.push(:forget(ended)) }
  out.push(statement)
}

fn Marker.branch(
  edit self,
  condition: Expr,
  yes: [Statement],
  no: [Statement],
  edit live: Live,
) -> Statement {
  var live_in_yes = copy live, live_in_no = copy live
  marked_yes = @block(yes, edit live_in_yes)
  marked_no = @block(no, edit live_in_no)
  live = copy live_in_yes
  live.add_all(live_in_no)
  @add_reads(edit live, condition)
  :branch(
    condition,
    forgetting(live, live_in_yes) + marked_yes,
    forgetting(live, live_in_no) + marked_no,
  )
}

// Starting from the last visit's answer keeps nested loops from taking exponential time.
fn Marker.repeat(
  edit self,
  condition: Expr,
  body: [Statement],
  key: Size,
  edit live: Live,
  edit out: List<Statement>,
) {
  after = copy live

  // Only a jump leaves such a loop, so an inlined call that ends with one always sets its result.
  if condition.kind is :truth(true) { live.clear() }
  @add_reads(edit live, condition)
  if @loop_heads.get(key) is some(earlier) { live.add_all(earlier) }
  loop {
    @loops.push(LoopEnds { head: live, after, carried: live })
    var live_in_body = copy live
    marked = @block(body, edit live_in_body)
    ends = @loops.pop() else panic("the loop was just pushed")
    if live.has_all(live_in_body) {
      @loop_heads[key] = live
      out.append(forgetting(ends.carried, after))
      return out.push(:repeat(condition, forgetting(ends.carried, live_in_body) + marked, key))
    }

    live.add_all(live_in_body)
  }
}
