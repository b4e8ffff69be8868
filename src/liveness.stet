// Walks a function's body backward, and tracks what's live: what some path will still read. The
// walk follows the branches, loops, jumps and inlined calls, and a `Pass` does the rest.
// The passes are in lifetimes.stet, tidy.stet and stale.stet, and each gives the reasons for its
// choices.
//
// Wherever a function here or in a pass takes `edit live`, that's given for the end of the code and
// is left for its start. In the same way, statements are added to `out` last first.
import ./live_sets { LiveSet }
import ./syntax { Expr, Statement }

// A block that has been walked: what the pass made of it, and what's live at its start.
pub data Walked<L> { block: List<Statement>, live: L }

pub data LoopEnds<L> {
  head: L,
  after: L,
  carried: L,  // the head, and with `jumps_keep_live`, all that's live at the loop's jumps
}

// A pass may be given the same code several times, until what's live in a loop stops growing. It
// must never make less live because more was.
pub trait Pass {
  type Live: LiveSet

  // Whether what the next line needs stays live at a `break`, a `continue` or a `return`.
  const jumps_keep_live: Bool = false

  // Whether only a jump can leave a `while true`. Otherwise its test may go either way, as any may.
  const trusts_while_true: Bool = false

  add_reads(edit self, expr: Expr, edit live: Self.Live)

  // Takes a statement that has no blocks, and isn't a jump.
  plain(edit self, statement: Statement, edit live: Self.Live, edit out: List<Statement>)

  // Takes an `if`. `live` has what either arm needs, and the condition is left for this to read.
  branch(
    edit self,
    condition: Expr,
    take yes: Walked<Self.Live>,
    take no: Walked<Self.Live>,
    edit live: Self.Live,
  ) -> Statement?

  // Takes a loop whose condition has been read, after the last trip round it.
  repeat(
    edit self,
    condition: Expr,
    take body: Walked<Self.Live>,
    key: Size,
    ends: LoopEnds<Self.Live>,
    edit out: List<Statement>,
  )
}

type Saved<L: LiveSet> = L.Saved

type Walk<P: Pass> {
  pass: P,
  loops: List<LoopEnds<P.Live>> = [],
  after_calls: List<P.Live> = [],  // for each inlined call that's open
  // what was live at the top of each inner loop when it was last seen
  loop_heads: Map<Size, Saved<P.Live>> = Map(),
}

// Returns what a pass makes of a function's body, and the pass as that left it. `live` is empty.
pub fn walk<P: Pass>(take pass: P, body: [Statement], take live: P.Live) -> (List<Statement>, P) {
  var walker = Walk { pass }
  out = walker.block(body, edit live)
  (out, walker.pass)
}

fn Walk.block(edit self, block: [Statement], edit live: P.Live) -> List<Statement> {
  var out = List<Statement>()
  for statement in reverse block { @statement(statement, edit live, edit out) }
  out.reverse()
  out
}

// Walks a block with its own copy of what's live.
fn Walk.apart(edit self, block: [Statement], take live: P.Live) -> Walked<P.Live> {
  out = @block(block, edit live)
  Walked { block: out, live }
}

fn Walk.statement(edit self, statement: Statement, edit live: P.Live, edit out: List<Statement>) {
  match statement {
    :assign(_, _) | :call(_) | :print(_) | :forget(_) => @pass.plain(statement, edit live, edit out)
    :branch(condition, yes, no) => {
      walked_yes = @apart(yes, live)
      walked_no = @apart(no, replace(edit live, copy walked_yes.live))
      live.add_all(walked_no.live)
      if @pass.branch(condition, walked_yes, walked_no, edit live) is some(kept) { out.push(kept) }
    }
    :repeat(condition, body, key) => @repeat(condition, body, key, edit live, edit out)
    :break_loop | :continue_loop => {
      edit ends = @loops[@loops.size - 1]
      if not P.jumps_keep_live { live.clear() }
      live.add_all(if statement is :break_loop { ends.after } else { ends.head })
      if P.jumps_keep_live { ends.carried.add_all(live) }
      out.push(statement)
    }
    :leave(result, _) => {
      if not P.jumps_keep_live { live.clear() }
      if result is some(value) { @pass.add_reads(value, edit live) }
      out.push(statement)
    }
    :inlined(body) => {
      @after_calls.push(copy live)
      out.push(:inlined(@block(body, edit live)))
      _ = @after_calls.pop()
    }
    :leave_inlined => {
      live = copy @after_calls[@after_calls.size - 1]
      out.push(statement)
    }
  }
}

// Goes round a loop until its body needs nothing that isn't already live at its top.
fn Walk.repeat(
  edit self,
  condition: Expr,
  body: [Statement],
  key: Size,
  edit live: P.Live,
  edit out: List<Statement>,
) {
  after = copy live
  if P.trusts_while_true and condition.kind is :truth(true) { live.clear() }
  @pass.add_reads(condition, edit live)

  // Starting from the last visit's answer keeps nested loops from taking exponential time.
  // An outermost loop is only visited once.
  if @loop_heads.get(key) is some(earlier) { live.add_saved(earlier) }
  loop {
    @loops.push(LoopEnds { head: live, after, carried: live })
    walked = @apart(body, live)
    ends = @loops.pop() else panic("the loop was just pushed")
    if live.has_all(walked.live) {
      if not @loops.is_empty() { @loop_heads[key] = live.saved() }
      return @pass.repeat(condition, walked, key, ends, edit out)
    }

    live.add_all(walked.live)
  }
}
