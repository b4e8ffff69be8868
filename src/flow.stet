// Carries the facts through branches, loops and inlined calls.
part of rewriter

// What holds where a loop's body jumps. Each is none if it never does.
data LoopExits { breaks: Facts? = none, continues: Facts? = none }

fn meet(take first: Facts?, take second: Facts?) -> Facts? {
  one = take first else return second
  if second is some(other) { one.merged(other) } else { one }
}

// Ends the current path, and returns what held on it.
fn Rewriter.suspend(edit self) -> Facts? {
  facts = replace(edit @facts, Facts())
  if replace(edit @is_reachable, false) { facts } else { none }
}

fn Rewriter.resume(edit self, take facts: Facts?) {
  @is_reachable = facts is not none
  @facts = facts else Facts()
}

// Returns the statements that `write` adds, in place of adding them.
fn Rewriter.captured(edit self, write: fn(edit Rewriter)) -> List<Statement> {
  outer = replace(edit @out, [])
  write(edit self)
  replace(edit @out, outer)
}

// Adds an `if`, and calls `write` for each of its arms. A literal condition leaves just one arm.
fn Rewriter.split(edit self, take condition: Expr, write: fn(edit Rewriter, Bool)) {
  if condition.kind is :truth(holds) { return write(edit self, holds) }
  before = copy @facts
  yes = @captured((edit arm) => write(edit arm, true))
  after_yes = @suspend()
  @resume(before)
  no = @captured((edit arm) => write(edit arm, false))
  after_no = @suspend()
  @resume(meet(after_yes, after_no))
  @out.push(:branch(condition, yes, no))
}

// Splits on whether a place is dissolved.
fn Rewriter.split_on(edit self, place: PlaceId, write: fn(edit Rewriter, Bool)) {
  @split(@reader().is_dissolved(place), (edit arm, is_dissolved) => {
    arm.assume(place, is_dissolved)
    write(edit arm, is_dissolved)
  })
}

fn Rewriter.assume(edit self, place: PlaceId, is_dissolved: Bool) {
  if is_dissolved { return @facts.assume(place, true) }
  for each in @places.tree(place) { @facts.assume(each, false) }
}

fn Rewriter.learn(edit self, condition: Expr, holds: Bool) {
  revealed = @reader().revealed_by(condition, holds)
  for place in revealed { @facts.assume(place, true) }
}

fn Rewriter.jump(edit self, statement: Statement) {
  @out.push(statement)
  facts = @suspend()
  edit exits = @loops[@loops.size - 1]
  edit target = if statement is :break_loop { exits.breaks } else { exits.continues }
  target = meet(target.take(), facts)
}

fn Rewriter.inlined(edit self, body: [Statement]) {
  @returns.push(none)
  rewritten = @captured((edit inside) => inside.block(body))
  returned = @returns.pop() else panic("the call was just pushed")
  at_end = @suspend()
  @resume(meet(at_end, returned))
  @out.push(:inlined(rewritten))
}

fn Rewriter.leave_inlined(edit self) {
  @out.push(:leave_inlined)
  facts = @suspend()
  edit returned = @returns[@returns.size - 1]
  returned = meet(returned.take(), facts)
}

// Rewrites the loop with weaker and weaker facts at its top, until its body keeps them true.
// Starting from the last visit's facts keeps nested loops from taking exponential time.
fn Rewriter.repeat(edit self, condition: Expr, body: [Statement], key: Size) {
  var head = if @loop_heads.get(key) is some(earlier) { @facts.merged(earlier) } else { @facts }
  loop {
    @resume(head)
    prelude = @captured((edit top) => top.build_within(condition))
    test = @value(condition)
    if test.kind is :truth(false) { return @out.append(prelude) }
    @loops.push(LoopExits { breaks: if test.kind is :truth(true) { none } else { @facts } })
    @learn(condition, true)
    rewritten = @captured((edit inside) => inside.block(body))
    exits = @loops.pop() else panic("the loop was just pushed")
    again = meet(@suspend(), exits.continues)
    if again is some(facts) {
      weaker = head.merged(facts)
      if weaker != head {
        head = weaker
        continue
      }
    }

    @out.push(syntax.loop_after(prelude, test, rewritten, key))
    @resume(exits.breaks)
    @loop_heads[key] = head
    return
  }
}
