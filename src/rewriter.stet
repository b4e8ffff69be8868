// Turns a function's records into variables, and builds each record where it escapes.
//
// Each place keeps its own copy of its dissolved record's fields. An assignment copies them along
// with the id, and a change or a build is repeated in every place that has the same id. So places
// may share a record on some paths and not on others, and nothing is built just because paths meet.
part escapes, flow

import ./facts { Facts, Origin }
import ./fates { Escape, Fate, Fates, Route, Site }
import ./places { PlaceId, Places }
import ./reads { Reader }
import ./syntax { Expr, Statement, local, set }
import ./writes

type Rewriter {
  name: Text,  // the function's
  places: Places,
  facts: Facts,
  fates: Fates = Map(),  // of each `new` that has been reached
  is_reachable: Bool = true,
  out: List<Statement> = [],
  loops: List<LoopExits> = [],
  returns: List<Facts?> = [],  // what holds where each open inlined call returns, if it does
  loop_heads: Map<Size, Facts> = Map(),  // what held at the top of each loop when it was last seen
}

pub data Rewritten {
  body: List<Statement>,
  places: Places,  // with any that had to be added
  fates: Fates,
}

// Rewrites the body of the function with this name.
pub fn rewrite(name: Str, body: [Statement], take places: Places) -> Rewritten {
  from places

  var rewriter = Rewriter { name, places, facts: Facts() }
  rewriter.block(body)
  Rewritten { body: rewriter.out, places: rewriter.places, fates: rewriter.fates }
}

fn Rewriter.reader(self) -> Reader { Reader { places: @places, facts: @facts } }

fn Rewriter.value(self, expr: Expr) -> Expr { @reader().value(expr) }

fn Rewriter.block(edit self, block: [Statement]) {
  for statement in block {
    if not @is_reachable { return }
    @statement(statement)
  }
}

fn Rewriter.forget(edit self, root: PlaceId) {
  for place in @places.tree(root) { @facts.clear(place) }
}

// A statement's records are built before any of it runs. The program can't tell, since the original
// had allocated them earlier still.
fn Rewriter.statement(edit self, statement: Statement) {
  match statement {
    :assign(target, expr) => if target.kind is :field(name) {
      @store(target, name, expr)
    } else if @places.of(target) is some(place) {
      @build_within(expr)
      is_hollow = @reader().is_hollow(expr)
      @assign(place, expr)
      if is_hollow and not @facts.may_be_dissolved(place) { @facts.set_nil(place) }
    } else {
      if target.kind is :global(name) {
        @hand_over(expr, Escape { route: :global(name), at: target.at })
      } else {
        @build_within(expr)
      }

      @out.push(:assign(target, @value(expr)))
    }
    :call(call) => {
      @build_within(call)
      @out.push(:call(@value(call)))
    }
    :print(items) => {
      for item in items { @build_within(item) }
      @out.push(:print(items.map(item => @value(item))))
    }
    :branch(condition, yes, no) => {
      @build_within(condition)
      @split(@value(condition), (edit arm, holds) => {
        arm.learn(condition, holds)
        arm.block(if holds { yes } else { no })
      })
    }
    :repeat(condition, body, key) => @repeat(condition, body, key)
    :break_loop | :continue_loop => @jump(statement)
    :inlined(body) => @inlined(body)
    :leave_inlined => @leave_inlined()
    :forget(variables) => {
      for variable in variables { @forget(variable) }
      @out.push(statement)
    }
    :leave(result, at) => {
      if result is some(expr) { @hand_over(expr, Escape { route: :returned(@name), at }) }
      @out.push(:leave(result.map(expr => @value(expr)), at))
      @is_reachable = false
    }
  }
}

// Makes a place name an expression's record, once `build_within` has seen the expression.
fn Rewriter.assign(edit self, target: PlaceId, expr: Expr) {
  if expr.kind is :new(record, fields) {
    root = @places.get(target).root
    if not expr.contains(inner => inner.kind == :local(root)) {
      return @create(target, fields, expr)
    }

    // The new fields are worked out from the old ones, which mustn't be overwritten yet.
    spare = @places.spare(record)
    @create(spare, fields, expr)
    @share(target, spare)
    @forget(spare)
  } else if @places.of(expr) is some(source) {
    @share(target, source, @value(expr))
  } else {
    @assign_real(target, @value(expr))
  }
}

fn Rewriter.assign_real(edit self, target: PlaceId, value: Expr) {
  @out.append(writes.real_assignment(@places, target, value))
  @forget(target)
}

fn Rewriter.create(edit self, target: PlaceId, fields: [Text], new: Expr) {
  place = copy @places.get(target)
  for i, field in fields {
    if place.inner.get(field) is some(inner) {
      if new.operands[i].kind is :new(_, inner_fields) {
        @create(inner, inner_fields, new.operands[i])
      } else {
        @assign(inner, new.operands[i])
      }
    } else {
      @out.push(set(place.fields[field], @value(new.operands[i])))
    }
  }

  counter = @places.counter
  @out.push(set(place.variable, Expr(:nil)))
  @out.push(set(counter, Expr(:binary(:plus), [local(counter), Expr(:number(1))])))
  @out.push(set(place.id, local(counter)))
  @fate(new.at).is_dissolved = true
  @facts.create(target, @origin(new.at))
}

// Makes the target name what the source names.
fn Rewriter.share(edit self, target: PlaceId, source: PlaceId, real: Expr? = none) {
  if target == source { return }
  @out.append(@copying(target, source, real))
  for (to, from) in @places.side_by_side(target, source) { @facts.share(to, from) }
}

// Returns the statements that copy one place to another. `real` is the source's real value, which
// is needed if a record on the way to it may be real.
fn Rewriter.copying(self, target: PlaceId, source: PlaceId, real: Expr? = none) -> List<Statement> {
  (to, from) = (@places.get(target), @places.get(source))
  value = if @facts.is_dissolved(source) { Expr(:nil) } else { real else local(from.variable) }
  if not @facts.may_be_dissolved(source) { return writes.real_assignment(@places, target, value) }

  var out: List<Statement> = [set(to.variable, value), set(to.id, local(from.id))]
  for field, variable in to.fields {
    if to.inner.get(field) is some(inner) {
      out.append(@copying(inner, from.inner[field]))
    } else {
      out.push(set(variable, local(from.fields[field])))
    }
  }

  out
}

// Copies a field that's a place to each other name for the owner's dissolved record. A `split` for
// each name would copy and merge all the facts each time.
fn Rewriter.copy_to_aliases(edit self, owner: PlaceId, field: Str) {
  source = @places.get(owner).inner[field]
  for alias in @facts.aliases(owner) {
    target = @places.get(alias).inner[field]
    if @facts.link(alias, owner) is :always {
      @share(target, source)
    } else {
      @out.push(:branch(@reader().have_same_id(alias, owner), @copying(target, source), []))
      for (to, from) in @places.side_by_side(target, source) { @facts.may_share(to, from) }
    }
  }
}

// Rewrites `target = expr`, where the target is a field.
fn Rewriter.store(edit self, target: Expr, field: Str, expr: Expr) {
  @build_within(target)
  escape = Escape { route: @unnestable(field, expr) else :field(field), at: target.at }
  owner = @places.of(target.operands[0]) else return @store_in_real(target, expr, escape)
  inner = @places.of(target)
  if inner is none { @hand_over(expr, escape) } else { @build_within(expr) }

  @split_on(owner, (edit arm, is_dissolved) => {
    if not is_dissolved { return arm.store_in_real(target, expr, escape) }
    if inner is some(place) {
      arm.assign(place, expr)
      arm.copy_to_aliases(owner, field)
    } else {
      arm.out.append(writes.change(arm.reader(), owner, field, arm.value(expr)))
    }
  })
}

fn Rewriter.store_in_real(edit self, target: Expr, expr: Expr, escape: Escape) {
  @hand_over(expr, escape)
  @out.push(:assign(Expr(target.kind, [@value(target.operands[0])], target.at), @value(expr)))
}
