// Translates an expression, so that it reads a dissolved record's variables in place of its fields.
part reads_meaning

import ./facts { Content, Facts, Snapshot, content, id }
import ./meaning { Era, Outcome, Value, World, ask, evaluate }
import ./places { Place, PlaceId, Places }
import ./syntax { Expr, local, negation }

pub data Reader {
  places: read Places,
  facts: read Facts,
  // places that an earlier part of the expression showed are dissolved
  revealed: List<PlaceId> = [],
}

// An expression that names a dissolved record becomes nil, and a `new` stays as it is. So the
// caller has to build any record that the expression hands over first.
pub fn Reader.value(self, expr: Expr) -> Expr {
  // It gives the original's answer, makes the same calls, and stops the program in the same cases.
  claim every scene: Scene {
    if @fits(scene) { scene.translates(expr, result) }
  }

  if expr.kind is :binary(:equal) { return @identity(expr.operands[0], expr.operands[1]) }
  if expr.kind is :binary(:unequal) {
    return negation(@identity(expr.operands[0], expr.operands[1]))
  }

  plain = Expr(expr.kind, List.filled_by(expr.operands.size, i => @operand(expr, i)), expr.at)
  prove every scene: Scene {
    if @fits(scene) { scene.translates_operands(expr, plain) }
  }

  prove every scene: Scene, era: Era {
    if @fits(scene) and not scene.is_special(expr) {
      evaluate(plain, scene.rewritten, era).matches(real_part(evaluate(expr, scene.original, era)))
    }
  } by {
    operands_carry_over(scene, @places, expr, plain, era)
  }

  :field(name) = expr.kind else return plain
  owner = @dissolved_place(expr.operands[0]) else return plain
  variable = local(@places.get(owner).fields[name])
  if @knows_dissolved(owner) {
    variable
  } else {
    Expr(:choice, [@is_dissolved(owner), variable, plain])
  }
}

fn Reader.operand(self, expr: Expr, index: Int) -> Expr {
  claim every scene: Scene {
    if @fits(scene) and scene.may_reach(expr, index) {
      scene.translates(expr.operands[index], result)
    }
  }

  // What the first operand has to be for this one to be evaluated.
  needs = match (expr.kind, index) {
    (:binary(:both) | :choice, 1) => true
    (:binary(:either), 1) | (:choice, 2) => false
    else => return @value(expr.operands[index])
  }

  revealed = @revealed + @revealed_by(expr.operands[0], needs)
  Reader { ..self, revealed }.value(expr.operands[index])
}

// Returns places that must be dissolved if a condition has this outcome: they could only have been
// nil otherwise, and it shows that they aren't.
pub fn Reader.revealed_by(self, condition: Expr, holds: Bool) -> List<PlaceId> {
  claim every scene: Scene {
    if @fits(scene) and scene.can_give(condition, holds) {
      every place in result { id(scene.now, place) != 0 }
    }
  }

  match (condition.kind, holds) {
    (:invert, _) => @revealed_by(condition.operands[0], not holds)
    (:binary(:both), true) | (:binary(:either), false) => {
      @revealed_by(condition.operands[0], holds) + @revealed_by(condition.operands[1], holds)
    }
    (:binary(:unequal), true) | (:binary(:equal), false) => {
      (left, right) = (condition.operands[0], condition.operands[1])
      if left.kind is :nil {
        @revealed_unless_nil(right)
      } else if right.kind is :nil {
        @revealed_unless_nil(left)
      } else {
        []
      }
    }
    else => []
  }
}

fn Reader.revealed_unless_nil(self, expr: Expr) -> List<PlaceId> {
  claim every scene: Scene {
    if @fits(scene) and not scene.is_nil(expr) {
      every place in result { id(scene.now, place) != 0 }
    }
  }

  proof places_are_followed(@places, expr)
  if @dissolved_place(expr) is some(place) and @facts.is_hollow(place) { [place] } else { [] }
}

fn Reader.knows_dissolved(self, place: PlaceId) -> Bool {
  @facts.is_dissolved(place) or @revealed.has(place)
}

// Says whether an expression never gives a real record.
pub fn Reader.is_hollow(self, expr: Expr) -> Bool {
  claim every scene: Scene, era: Era {
    if @fits(scene) and result {
      Outcome.gives(:nil, era).matches(real_part(evaluate(expr, scene.original, era)))
    }
  }

  proof places_are_followed(@places, expr)
  expr.kind is :nil or (@places.of(expr) is some(place) and @facts.is_hollow(place))
}

// Returns a test of whether the place is dissolved, which is a literal if the facts decide it.
pub fn Reader.is_dissolved(self, place: PlaceId) -> Expr {
  claim every scene: Scene {
    if @fits(scene) { scene.answers(result, id(scene.now, place) != 0) }
  }

  if @knows_dissolved(place) { return truth(true) }
  if not @facts.may_be_dissolved(place) { return truth(false) }
  Expr(:binary(:unequal), [local(@places.get(place).id), Expr(:number(0))])
}

pub fn Reader.have_same_id(self, first: PlaceId, second: PlaceId) -> Expr {
  claim every scene: Scene {
    if @fits(scene) {
      scene.answers(result, id(scene.now, first) == id(scene.now, second))
    }
  }

  match @facts.link(first, second) {
    :always => truth(true)
    :sometimes => equality(local(@places.get(first).id), local(@places.get(second).id))
    :never_same => conjunction(negation(@is_dissolved(first)), negation(@is_dissolved(second)))
  }
}

// Returns the place that an expression reads, if that may be dissolved.
fn Reader.dissolved_place(self, expr: Expr) -> PlaceId? {
  claim result is none or result == @places.read_by(expr)
  claim every scene: Scene {
    if @fits(scene) { scene.names(expr, scene.content_of(result).id) }
  }

  proof places_are_followed(@places, expr)
  place = try @places.of(expr)
  if @facts.may_be_dissolved(place) { place } else { none }
}

// Two names mean the same thing if their real values and their ids are both equal.
fn Reader.identity(self, left: Expr, right: Expr) -> Expr {
  claim every scene: Scene {
    if @fits(scene) { scene.compares(left, right, result) }
  }

  same_value = equality(@value(left), @value(right))
  prove every scene: Scene, era: Era {
    first = scene.id_of(@places, left)
    second = scene.id_of(@places, right)
    if @fits(scene) {
      joined(evaluate(same_value, scene.rewritten, era), first == second)
        .matches(compared(left, right, scene.original, era))
    }
  } by {
    places_are_followed(@places, left)
    places_are_followed(@places, right)

    // An unbuilt record's real value is nil, so only its id tells it from nil or from another.
    values_and_ids(
      scene,
      left,
      right,
      same_value,
      scene.id_of(@places, left),
      scene.id_of(@places, right),
      era,
    )
  }

  (same_id, is_known) = match (@dissolved_place(left), @dissolved_place(right)) {
    (some(first), some(second)) =>
      (@have_same_id(first, second), @knows_dissolved(first) or @knows_dissolved(second))
    (some(only), none) | (none, some(only)) =>
      (negation(@is_dissolved(only)), @knows_dissolved(only))
    (none, none) => return same_value
  }

  prove every scene: Scene {
    if @fits(scene) {
      scene.answers(same_id, scene.id_of(@places, left) == scene.id_of(@places, right))
    }
  }

  ids_decide = is_known or (@is_hollow(left) and @is_hollow(right))
  if ids_decide and same_value.is_harmless() { same_id } else { conjunction(same_value, same_id) }
}

fn truth(truth: Bool) -> Expr { Expr(:truth(truth)) }

fn equality(take left: Expr, take right: Expr) -> Expr { Expr(:binary(:equal), [left, right]) }

fn conjunction(take left: Expr, take right: Expr) -> Expr {
  claim every scene: Scene, answer: Bool, era: Era {
    if scene.answers(old right, answer) {
      evaluate(result, scene.rewritten, era)
        .matches(joined(evaluate(old left, scene.rewritten, era), answer))
    }
  }

  if left.kind is :truth(false) or right.kind is :truth(true) { return left }
  if left.kind is :truth(true) or (right.kind is :truth(false) and left.is_harmless()) {
    return right
  }

  Expr(:binary(:both), [left, right])
}
