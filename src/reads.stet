// Translates an expression, so that it reads a dissolved record's variables in place of its fields.
import ./facts { Facts, PlaceId }
import ./places { Places }
import ./syntax { Expr, local, negation }

pub data Reader {
  places: read Places,
  facts: read Facts,
  // places that an earlier part of the expression showed are dissolved
  revealed: List<PlaceId> = [],
}

// An expression that names a dissolved record becomes nil, and a `new` stays as it is. So the
// caller has to build any record that the expression hands over first.
pub fn Reader.value(self, expr: Expr) -> Expr {
  if expr.kind is :binary(:equal) { return @identity(expr.operands[0], expr.operands[1]) }
  if expr.kind is :binary(:unequal) {
    return negation(@identity(expr.operands[0], expr.operands[1]))
  }

  plain = Expr(expr.kind, List.filled_by(expr.operands.size, i => @operand(expr, i)), expr.at)
  :field(name) = expr.kind else return plain
  owner = @dissolved_place(expr.operands[0]) else return plain
  variable = local(@places.get(owner).fields[name])
  if @knows_dissolved(owner) {
    variable
  } else {
    Expr(:choice, [@is_dissolved(owner), variable, plain])
  }
}

fn Reader.operand(self, expr: Expr, index: Int) -> Expr {
  // What the first operand has to be for this one to be evaluated.
  needs = match (expr.kind, index) {
    (:binary(:both) | :choice, 1) => true
    (:binary(:either), 1) | (:choice, 2) => false
    else => return @value(expr.operands[index])
  }

  revealed = @revealed + @revealed_by(expr.operands[0], needs)
  Reader { ..self, revealed }.value(expr.operands[index])
}

// Returns places that must be dissolved if a condition has this outcome: they could only have been
// nil otherwise, and it shows that they aren't.
pub fn Reader.revealed_by(self, condition: Expr, holds: Bool) -> List<PlaceId> {
  match (condition.kind, holds) {
    (:invert, _) => @revealed_by(condition.operands[0], not holds)
    (:binary(:both), true) | (:binary(:either), false) => {
      condition.operands.flat_map(operand => @revealed_by(operand, holds))
    }
    (:binary(:unequal), true) | (:binary(:equal), false) => {
      if not condition.operands.any(side => side.kind is :nil) { return [] }
      condition.operands
        .filter_map(side => @dissolved_place(side))
        .filter(place => @facts.is_hollow(place))
    }
    else => []
  }
}

fn Reader.knows_dissolved(self, place: PlaceId) -> Bool {
  @facts.is_dissolved(place) or @revealed.has(place)
}

// Says whether an expression never gives a real record.
pub fn Reader.is_hollow(self, expr: Expr) -> Bool {
  expr.kind is :nil or (@places.of(expr) is some(place) and @facts.is_hollow(place))
}

// Returns a test of whether the place is dissolved, which is a literal if the facts decide it.
pub fn Reader.is_dissolved(self, place: PlaceId) -> Expr {
  if @knows_dissolved(place) { return truth(true) }
  if not @facts.may_be_dissolved(place) { return truth(false) }
  Expr(:binary(:unequal), [local(@places.get(place).id), Expr(:number(0))])
}

pub fn Reader.have_same_id(self, first: PlaceId, second: PlaceId) -> Expr {
  match @facts.link(first, second) {
    :always => truth(true)
    :sometimes => equality(local(@places.get(first).id), local(@places.get(second).id))
    :never_same => conjunction(negation(@is_dissolved(first)), negation(@is_dissolved(second)))
  }
}

// Returns the place that an expression reads, if that may be dissolved.
fn Reader.dissolved_place(self, expr: Expr) -> PlaceId? {
  place = try @places.of(expr)
  if @facts.may_be_dissolved(place) { place } else { none }
}

// Two names mean the same thing if their real values and their ids are both equal.
fn Reader.identity(self, left: Expr, right: Expr) -> Expr {
  places = [left, right].filter_map(side => @dissolved_place(side))
  same_value = equality(@value(left), @value(right))
  same_id = match places {
    [first, second] => @have_same_id(first, second)
    [only] => negation(@is_dissolved(only))
    else => return same_value
  }

  ids_decide =
    places.any(place => @knows_dissolved(place)) or (@is_hollow(left) and @is_hollow(right))
  if ids_decide and same_value.is_harmless() { same_id } else { conjunction(same_value, same_id) }
}

fn truth(truth: Bool) -> Expr { Expr(:truth(truth)) }

fn equality(take left: Expr, take right: Expr) -> Expr { Expr(:binary(:equal), [left, right]) }

fn conjunction(take left: Expr, take right: Expr) -> Expr {
  if left.kind is :truth(false) or right.kind is :truth(true) { return left }
  if left.kind is :truth(true) or (right.kind is :truth(false) and left.is_harmless()) {
    return right
  }

  Expr(:binary(:both), [left, right])
}
