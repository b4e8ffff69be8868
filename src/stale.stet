// Finds the copies that may be read after their source has been set, and so don't just repeat it.
import ./copies { Chain }
import ./liveness { LoopEnds, Pass, Walked }
import ./setters { Setters }
import ./syntax { Expr, Statement }

// The chains that may still be read, each by its first variable. One of a literal is never here.
type Firsts = Set<Text>

type Finder { chains: read Map<Text, Chain>, setters: read Setters, stale: Set<Text> = Set() }

// Returns the first variable of each such chain. `chains` has each copy's chain, and `setters` has
// each global that's the source of one.
pub fn find(body: [Statement], chains: Map<Text, Chain>, setters: Setters) -> Set<Text> {
  liveness.walk(Finder { chains, setters }, body, Set()).1.stale
}

// This only looks, so it keeps no statements. It doesn't trust a `while true`, since the rule for
// which copies stay takes any test to go either way.
Finder is Pass {
  Live = Firsts

  // A call may set a global between two reads, so this takes an expression's parts in turn.
  fn add_reads(edit self, expr: Expr, edit live: Firsts) {
    match expr.kind {
      :local(name) => if @chains.get(name) is some(chain) {
        if chain.source.kind is :local(_) | :global(_) { live.add(chain.first) }
      }
      :call(function) => {
        for first in live {
          :global(global) = @chains[first].source.kind else continue
          if @setters.may_set(function, global) { @stale.add(first) }
        }

        @add_all_reads(expr.operands, edit live)
      }
      :choice => {
        var live_in_no = copy live
        @add_reads(expr.operands[1], edit live)
        @add_reads(expr.operands[2], edit live_in_no)
        live.add_all(live_in_no)
        @add_reads(expr.operands[0], edit live)
      }
      else => @add_all_reads(expr.operands, edit live)
    }
  }

  fn plain(edit self, statement: Statement, edit live: Firsts, edit _out: List<Statement>) {
    match statement {
      // The rest of a chain is always left out, so setting it doesn't count as reading the first.
      :assign(target, _) if target.kind is :local(name) and @chains.has(name) =>
        live.swap_remove(name)
      :assign(target, value) => {
        for first in live {
          if @chains[first].source.kind == target.kind { @stale.add(first) }
        }

        @add_reads(value, edit live)
        @add_all_reads(target.operands, edit live)
      }
      :call(call) => @add_reads(call, edit live)
      :print(items) => @add_all_reads(items, edit live)
      else => panic(syntax.out_of_turn)
    }
  }

  fn branch(
    edit self,
    condition: Expr,
    take _yes: Walked<Firsts>,
    take _no: Walked<Firsts>,
    edit live: Firsts,
  ) -> Statement? {
    @add_reads(condition, edit live)
    none
  }

  // The condition's calls come before the body's reads too, which weren't known when it was read.
  fn repeat(
    edit self,
    condition: Expr,
    take body: Walked<Firsts>,
    _key: Size,
    _ends: LoopEnds<Firsts>,
    edit _out: List<Statement>,
  ) {
    @add_reads(condition, edit body.live)
  }
}

fn Finder.add_all_reads(edit self, exprs: [Expr], edit live: Firsts) {
  for expr in reverse exprs { @add_reads(expr, edit live) }
}
