// How the new program's variables stand for the original's records, in the terms that claims use.
part of reads

// One moment of a run, as each program sees it. A place that has been forgotten counts as holding
// nil, since the original never reads it again.
pub spec data Scene { original: World, rewritten: World, now: Snapshot }

// Says whether the rewritten variables stand for the original's, and all that's known of them is
// true.
pub spec fn Reader.fits(self, scene: Scene) -> Bool {
  scene.is_held_in(@places)
    and @facts.describe(scene.now)
    and every place in @revealed { id(scene.now, place) != 0 }
}

pub spec fn Scene.is_held_in(self, places: Places) -> Bool {
  identical(@original.outside, @rewritten.outside)
    and (every name: Text {
      @rewritten.local(name) is not :unbuilt(_)
        and @original.local(name) == @seen_in(name, places.roots.get(name))
    })
    and every place in 0..places.all.size { @is_held_by(place, places.all[place]) }
}

// What the original sees in a variable, which may be a place's.
spec fn Scene.seen_in(self, variable: Text, holder: PlaceId?) -> Value {
  if holder is some(place) and id(@now, place) != 0 {
    :unbuilt(id(@now, place))
  } else {
    @rewritten.local(variable)
  }
}

spec fn Scene.is_held_by(self, place: PlaceId, names: Place) -> Bool {
  held = content(@now, place)
  has_fields = every field: Text {
    @original.unbuilt_field(held.id, field)
      == if names.fields.get(field) is some(name) {
        @seen_in(name, names.inner.get(field))
      } else {
        Value.nil
      }
  }

  has_no_inner = every _, inner in names.inner {
    id(@now, inner) == 0 and not content(@now, inner).is_nil
  }

  @rewritten.local(names.id) == :number(held.id)
    and (if held.id != 0 or held.is_nil { @rewritten.local(names.variable) is :nil })
    and if held.id != 0 { has_fields } else { has_no_inner }
}

// Says whether the second expression does in the new program what the first does in the original.
pub spec fn Scene.translates(self, from: Expr, to: Expr) -> Bool {
  every era: Era {
    evaluate(to, @rewritten, era).matches(real_part(evaluate(from, @original, era)))
  }
}

spec fn real_part(outcome: Outcome) -> Outcome {
  if outcome is :gives(:unbuilt(_), era) { :gives(:nil, era) } else { outcome }
}

// Says whether a test in the new program gives this answer, and does nothing else.
pub spec fn Scene.answers(self, test: Expr, answer: Bool) -> Bool {
  every era: Era {
    evaluate(test, @rewritten, era) == :gives(:truth(answer), era)
  }
}

// Says whether a condition of the original can come out this way.
pub spec fn Scene.can_give(self, condition: Expr, holds: Bool) -> Bool {
  any era: Era {
    evaluate(condition, @original, era) is :gives(:truth(truth), _) and truth == holds
  }
}

// The rest are terms and lemmas for the steps of the proofs.

// Says whether a test in the new program does what `left == right` does in the original.
spec fn Scene.compares(self, left: Expr, right: Expr, test: Expr) -> Bool {
  every era: Era {
    evaluate(test, @rewritten, era).matches(compared(left, right, @original, era))
  }
}

spec fn compared(left: Expr, right: Expr, world: World, era: Era) -> Outcome {
  first = evaluate(left, world, era)
  :gives(a, next) = first else return first
  second = evaluate(right, world, next)
  :gives(b, last) = second else return second
  :gives(:truth(a == b), last)
}

// Says whether an expression of the original names the record with this id, and does nothing else.
// With an id of 0, it says that the expression doesn't name any record that hasn't been built.
spec fn Scene.names(self, expr: Expr, id: Int) -> Bool {
  every era: Era {
    outcome = evaluate(expr, @original, era)
    if id != 0 {
      Outcome.gives(:unbuilt(id), era).matches(outcome)
    } else {
      outcome is not :gives(:unbuilt(_), _)
    }
  }
}

spec fn Scene.is_nil(self, expr: Expr) -> Bool {
  every era: Era {
    Outcome.gives(:nil, era).matches(evaluate(expr, @original, era))
  }
}

spec fn Scene.content_of(self, place: PlaceId?) -> Content {
  if place is some(known) { content(@now, known) } else { Content {} }
}

spec fn Scene.id_of(self, places: Places, expr: Expr) -> Int {
  @content_of(places.read_by(expr)).id
}

spec fn Scene.follows_places(self, places: Places, expr: Expr) -> Bool {
  held = @content_of(places.read_by(expr))
  @names(expr, held.id) and (held.id != 0 or not held.is_nil or @is_nil(expr))
}

proof fn answer_is_built(expr: Expr, index: Int) {
  claim every world: World, era: Era { ask(expr, index, world, era) is not :gives(:unbuilt(_), _) }
  decreases expr.operands.size - index

  if 0 <= index < expr.operands.size { answer_is_built(expr, index + 1) }
}

// Only a place can name a record that hasn't been built, and its content says what it names.
proof fn places_are_followed(places: Places, expr: Expr) {
  claim every scene: Scene {
    if scene.is_held_in(places) { scene.follows_places(places, expr) }
  }

  answer_is_built(expr, 0)
  if expr.operands.size > 0 { places_are_followed(places, expr.operands[0]) }
}

// The outcome of `a and b`, where a has this outcome and b just gives this answer.
spec fn joined(outcome: Outcome, answer: Bool) -> Outcome {
  match outcome {
    :gives(:truth(truth), era) => :gives(:truth(truth and answer), era)
    :gives(_, _) => :meaningless
    else => outcome
  }
}

// Says whether an operand may be evaluated, going by what the first can give.
spec fn Scene.may_reach(self, expr: Expr, index: Int) -> Bool {
  match (expr.kind, index) {
    (:binary(:both) | :choice, 1) => expr.operands.size > 0 and @can_give(expr.operands[0], true)
    (:binary(:either), 1) | (:choice, 2) =>
      expr.operands.size > 0 and @can_give(expr.operands[0], false)
    else => true
  }
}

spec fn Scene.translates_operands(self, from: Expr, to: Expr) -> Bool {
  from.kind == to.kind
    and from.operands.size == to.operands.size
    and every i in 0..from.operands.size {
      if @may_reach(from, i) { @translates(from.operands[i], to.operands[i]) }
    }
}

proof fn arguments_carry_over(scene: Scene, from: Expr, to: Expr, index: Int, era: Era) {
  require identical(scene.original.outside, scene.rewritten.outside)
  require from.kind is :call(_) | :new(_, _), scene.translates_operands(from, to)

  claim ask(to, index, scene.rewritten, era).matches(ask(from, index, scene.original, era))
  decreases from.operands.size - index

  if 0 <= index < from.operands.size {
    if evaluate(from.operands[index], scene.original, era) is :gives(value, next) {
      arguments_carry_over(scene, from, to, index + 1, scene.original.outside.pass(value, next))
    }
  }
}

// Says whether an expression treats a record that hasn't been built in a way of its own.
spec fn Scene.is_special(self, expr: Expr) -> Bool {
  expr.kind is :binary(:equal | :unequal)
    or (expr.kind is :field(_) and expr.operands.size > 0 and not @names(expr.operands[0], 0))
}

proof fn operands_carry_over(scene: Scene, places: Places, from: Expr, to: Expr, era: Era) {
  require scene.is_held_in(places), scene.translates_operands(from, to), not scene.is_special(from)

  claim evaluate(to, scene.rewritten, era).matches(real_part(evaluate(from, scene.original, era)))

  prove from.operands.size < 1 or scene.translates(from.operands[0], to.operands[0])
  prove from.operands.size < 2
    or not scene.may_reach(from, 1)
    or scene.translates(from.operands[1], to.operands[1])
  prove from.operands.size < 3
    or not scene.may_reach(from, 2)
    or scene.translates(from.operands[2], to.operands[2])

  if from.kind is :call(_) | :new(_, _) {
    arguments_carry_over(scene, from, to, 0, era)
    answer_is_built(from, 0)
  }
}

// Two values are the same to the original just if their real values and their ids both are.
proof fn values_and_ids(
  scene: Scene,
  left: Expr,
  right: Expr,
  same_value: Expr,
  first: Int,
  second: Int,
  era: Era,
) {
  require same_value.kind is :binary(:equal), same_value.operands.size == 2
  require scene.translates(left, same_value.operands[0]),
    scene.translates(right, same_value.operands[1])
  require scene.names(left, first), scene.names(right, second)

  spec wanted = compared(left, right, scene.original, era)
  spec found = evaluate(same_value, scene.rewritten, era)
  claim joined(found, first == second).matches(wanted)
  claim if first == second and first != 0 and wanted is not :meaningless {
    found == :gives(:truth(true), era)
  }
}
