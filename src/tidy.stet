// Removes the assignments whose values are never used. The rewriter keeps every id and every copy
// of a field up to date, and most of them turn out not to be needed.
import bitset { BitSet }
import ./places { Places }
import ./syntax { Expr, Slot, Statement }

// The variables whose current values may still be used, by their numbers. It's copied at every
// branch, on every trip round a loop.
type Live = BitSet

data LoopEnds { head: Live, after: Live }

type Tidier {
  places: read Places,
  protected: Set<Text>,
  loops: List<LoopEnds> = [],
  after_calls: List<Live> = [],  // for each inlined call that's open
  // what was live at the top of each loop when it was last seen
  loop_heads: Map<Size, List<Size>> = Map(),
}

// `own` has the variables that the function had before it was rewritten. Its numbers and truths are
// the programmer's business, so assignments to them all stay. No run lasts long enough to overflow
// the counter that ids are taken from.
pub fn tidy(body: [Statement], places: Places, own: Map<Text, Slot>) -> List<Statement> {
  protected = Set.of(own.filter((_, slot) => slot.type is not :record(_)).keys())
  var tidier = Tidier { places, protected }, live: Live = BitSet()
  tidier.block(body, edit live)
}

fn Tidier.number(self, variable: Str) -> Size {
  @places.locals.slots.position(variable) else panic("every variable has a slot")
}

fn Tidier.add_reads(self, edit live: Live, expr: Expr) {
  if expr.kind is :local(name) { live.add(@number(name)) }
  for operand in expr.operands { @add_reads(edit live, operand) }
}

// This and `statement` work backward: `live` is given for the end, and is left for the start.
fn Tidier.block(edit self, block: [Statement], edit live: Live) -> List<Statement> {
  var kept = List<Statement>()
  for statement in reverse block {
    if @statement(statement, edit live) is some(needed) { kept.push(needed) }
  }

  kept.reverse()
  kept
}

fn Tidier.statement(edit self, statement: Statement, edit live: Live) -> Statement? {
  match statement {
    :assign(target, value) => {
      if target.kind is :local(name) {
        is_needed = live.remove(@number(name)) or @protected.has(name)

        // Each id is read straight after it's counted, so a count that isn't read can be skipped.
        if name == @places.counter {
          return if is_needed { statement } else { none }
        }

        if not is_needed and value.is_harmless() { return none }
      } else {
        @add_reads(edit live, target)
      }

      @add_reads(edit live, value)
    }
    :call(call) => @add_reads(edit live, call)
    :print(items) => for item in items { @add_reads(edit live, item) }
    :branch(condition, yes, no) => return @branch(condition, yes, no, edit live)
    :repeat(condition, body, key) => return @repeat(condition, body, key, edit live)
    :break_loop => live = copy @loops[@loops.size - 1].after
    :continue_loop => live = copy @loops[@loops.size - 1].head
    :inlined(body) => {
      @after_calls.push(copy live)
      kept = @block(body, edit live)
      _ = @after_calls.pop()
      return :inlined(kept)
    }
    :leave_inlined => live = copy @after_calls[@after_calls.size - 1]
    // A variable that's next given a real record keeps its old fields, but they're never read.
    :forget(variables) => {
      for place in variables.flat_map(variable => @places.tree(variable)) {
        for _, field in @places.get(place).fields { live.remove(@number(field)) }
      }

      return none
    }
    :leave(result, _) => {
      live.clear()
      if result is some(value) { @add_reads(edit live, value) }
    }
  }

  statement
}

fn Tidier.branch(
  edit self,
  condition: Expr,
  yes: [Statement],
  no: [Statement],
  edit live: Live,
) -> Statement? {
  var live_in_no = copy live
  kept_yes = @block(yes, edit live)
  kept_no = @block(no, edit live_in_no)
  live.add_all(live_in_no)
  if kept_yes.is_empty() and kept_no.is_empty() and condition.is_harmless() { return none }
  @add_reads(edit live, condition)
  syntax.branch(condition, kept_yes, kept_no)
}

// Starting from the last visit's answer keeps nested loops from taking exponential time.
fn Tidier.repeat(
  edit self,
  condition: Expr,
  body: [Statement],
  key: Size,
  edit live: Live,
) -> Statement {
  after = copy live
  @add_reads(edit live, condition)
  if @loop_heads.get(key) is some(earlier) { live.add_all(BitSet.of(earlier)) }
  loop {
    @loops.push(LoopEnds { head: live, after })
    var live_in_body = copy live
    kept = @block(body, edit live_in_body)
    _ = @loops.pop()
    if live.has_all(live_in_body) {
      @loop_heads[key] = live.list()
      return :repeat(condition, kept, key)
    }

    live.add_all(live_in_body)
  }
}
