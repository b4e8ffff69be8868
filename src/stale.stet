// Finds the copies that may be read after their source has been set, and so don't just repeat it.
import ./copies { Chain }
import ./setters { Setters }
import ./syntax { Expr, Kind, Statement }

// The chains that may still be read, each by its first variable. One of a literal is never here.
type Live = Set<Text>

data LoopEnds { head: Live, after: Live }

type Finder {
  chains: read Map<Text, Chain>,
  setters: read Setters,
  stale: Set<Text> = Set(),
  loops: List<LoopEnds> = [],
  after_calls: List<Live> = [],  // for each inlined call that's open
  // what was live at the top of each loop when it was last seen
  loop_heads: Map<Size, Live> = Map(),
}

// Returns the first variable of each such chain. `chains` has each copy's chain, and `setters` has
// each global that's the source of one.
pub fn find(body: [Statement], chains: Map<Text, Chain>, setters: Setters) -> Set<Text> {
  var finder = Finder { chains, setters }, live: Live = Set()
  finder.block(body, edit live)
  take finder.stale
}

// This and the functions below work backward: `live` is given for the end, and is left for the
// start.
fn Finder.block(edit self, block: [Statement], edit live: Live) {
  for statement in reverse block { @statement(statement, edit live) }
}

fn Finder.statement(edit self, statement: Statement, edit live: Live) {
  match statement {
    // The rest of a chain is always left out, so setting it doesn't count as reading the first.
    :assign(target, _) if target.kind is :local(name) and @chains.has(name) =>
      live.swap_remove(name)
    :assign(target, value) => {
      for first in live {
        if @chains[first].source.kind == target.kind { @stale.add(first) }
      }

      @value(value, edit live)
      @values(target.operands, edit live)
    }
    :call(call) => @value(call, edit live)
    :print(items) => @values(items, edit live)
    :branch(condition, yes, no) => {
      var live_in_no = copy live
      @block(yes, edit live)
      @block(no, edit live_in_no)
      live.add_all(live_in_no)
      @value(condition, edit live)
    }
    :repeat(condition, body, key) => @repeat(condition, body, key, edit live)
    :break_loop => live = copy @loops[@loops.size - 1].after
    :continue_loop => live = copy @loops[@loops.size - 1].head
    :inlined(body) => {
      @after_calls.push(copy live)
      @block(body, edit live)
      _ = @after_calls.pop()
    }
    :leave_inlined => live = copy @after_calls[@after_calls.size - 1]
    :forget(_) => panic(syntax.out_of_turn)
    :leave(result, _) => {
      live.clear()
      if result is some(value) { @value(value, edit live) }
    }
  }
}

// Starting from the last visit's answer keeps nested loops from taking exponential time.
fn Finder.repeat(edit self, condition: Expr, body: [Statement], key: Size, edit live: Live) {
  after = copy live
  if @loop_heads.get(key) is some(earlier) { live.add_all(earlier) }
  loop {
    @loops.push(LoopEnds { head: live, after })
    var again = copy live
    @block(body, edit again)
    _ = @loops.pop()
    again.add_all(after)
    @value(condition, edit again)
    if live.has_all(again) { break }
    live.add_all(again)
  }

  @loop_heads[key] = live
}

fn Finder.values(edit self, exprs: [Expr], edit live: Live) {
  for expr in reverse exprs { @value(expr, edit live) }
}

fn Finder.value(edit self, expr: Expr, edit live: Live) {
  match expr.kind {
    :local(name) => if @chains.get(name) is some(chain) {
      if chain.source.kind is :local(_) | :global(_) { live.add(chain.first) }
    }
    :call(function) => {
      for first in live {
        :global(global) = @chains[first].source.kind else continue
        if @setters.may_set(function, global) { @stale.add(first) }
      }

      @values(expr.operands, edit live)
    }
    :choice => {
      var live_in_no = copy live
      @value(expr.operands[1], edit live)
      @value(expr.operands[2], edit live_in_no)
      live.add_all(live_in_no)
      @value(expr.operands[0], edit live)
    }
    else => @values(expr.operands, edit live)
  }
}
