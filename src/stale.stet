// Finds the copies that may be read after their source has been set, and so don't just repeat it.
import ./copies { Chain }
import ./liveness { Live, LoopEnds, Pass, Walked }
import ./setters { Setters }
import ./syntax { Expr, Statement }

// What's live is the chains that may still be read, each by the index of its first variable in
// `chains`. One of a literal never is.
type Finder { chains: read Map<Text, Chain>, setters: read Setters, stale: Set<Text> = Set() }

// Returns the first variable of each such chain. `chains` has each copy's chain, and `setters` has
// each global that's the source of one.
pub fn find(body: [Statement], chains: Map<Text, Chain>, setters: Setters) -> Set<Text> {
  liveness.walk(Finder { chains, setters }, body).1.stale
}

// This only looks, so it keeps no statements. It doesn't trust a `while true`, since the rule for
// which copies stay takes any test to go either way.
Finder is Pass {
  // A call may set a global between two reads, so this takes an expression's parts in turn.
  fn add_reads(edit self, expr: Expr, edit live: Live) {
    match expr.kind {
      :local(name) => if @chains.get(name) is some(chain) {
        if chain.source.kind is :local(_) | :global(_) {
          live.add(@chains.position(chain.first) else panic("a chain's first is a copy too"))
        }
      }
      :call(function) => {
        for index in live.iter() {
          chain = @chains.value_at(index)
          :global(global) = chain.source.kind else continue
          if @setters.may_set(function, global) { @stale.add(chain.first) }
        }

        @add_all_reads(expr.operands, edit live)
      }
      :choice => {
        var live_in_no = copy live
        @add_reads(expr.operands[1], edit live)
        @add_reads(expr.operands[2], edit live_in_no)
        live.add_all(live_in_no)
        @add_reads(expr.operands[0], edit live)
      }
      else => @add_all_reads(expr.operands, edit live)
    }
  }

  fn plain(edit self, statement: Statement, edit live: Live, edit _out: List<Statement>) {
    match statement {
      // The rest of a chain is always left out, so setting it doesn't count as reading the first.
      :assign(target, _) if target.kind is :local(name) and @chains.position(name) is some(index) =>
        live.remove(index)
      :assign(target, value) => {
        for index in live.iter() {
          chain = @chains.value_at(index)
          if chain.source.kind == target.kind { @stale.add(chain.first) }
        }

        @add_reads(value, edit live)
        @add_all_reads(target.operands, edit live)
      }
      :call(call) => @add_reads(call, edit live)
      :print(items) => @add_all_reads(items, edit live)
      else => panic(syntax.out_of_turn)
    }
  }

  fn branch(
    edit self,
    condition: Expr,
    take _yes: Walked,
    take _no: Walked,
    edit live: Live,
  ) -> Statement? {
    @add_reads(condition, edit live)
    none
  }

  // The condition's calls come before the body's reads too, which weren't known when it was read.
  fn repeat(
    edit self,
    condition: Expr,
    take body: Walked,
    _key: Size,
    take _ends: LoopEnds,
    edit _out: List<Statement>,
  ) {
    @add_reads(condition, edit body.live)
  }
}

fn Finder.add_all_reads(edit self, exprs: [Expr], edit live: Live) {
  for expr in reverse exprs { @add_reads(expr, edit live) }
}
