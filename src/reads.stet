// Translates an expression, so that it reads a dissolved record's variables in place of its fields.
import ./facts { Facts, PlaceId }
import ./places { Places }
import ./syntax { Expr, local, negation }

pub data Reader { places: read Places, facts: read Facts }

// An expression that names a dissolved record becomes nil, and a `new` stays as it is. So the
// caller has to build any record that the expression hands over first.
pub fn Reader.value(self, expr: Expr) -> Expr {
  if expr.kind is :binary(:equal) { return @identity(expr.operands[0], expr.operands[1]) }
  if expr.kind is :binary(:unequal) {
    return negation(@identity(expr.operands[0], expr.operands[1]))
  }

  plain = Expr(expr.kind, expr.operands.map(operand => @value(operand)), expr.at)
  :field(name) = expr.kind else return plain
  owner = @dissolved_place(expr.operands[0]) else return plain
  variable = local(@places.get(owner).fields[name])
  if @facts.is_dissolved(owner) {
    variable
  } else {
    Expr(:choice, [@is_dissolved(owner), variable, plain])
  }
}

// Returns a test of whether the place is dissolved, which is a literal if the facts decide it.
pub fn Reader.is_dissolved(self, place: PlaceId) -> Expr {
  if @facts.is_dissolved(place) { return truth(true) }
  if not @facts.may_be_dissolved(place) { return truth(false) }
  Expr(:binary(:unequal), [local(@places.get(place).id), Expr(:number(0))])
}

pub fn Reader.have_same_id(self, first: PlaceId, second: PlaceId) -> Expr {
  match @facts.link(first, second) {
    :always => truth(true)
    :sometimes => equality(local(@places.get(first).id), local(@places.get(second).id))
    :never_same => conjunction(negation(@is_dissolved(first)), negation(@is_dissolved(second)))
  }
}

// Returns the place that an expression reads, if that may be dissolved.
fn Reader.dissolved_place(self, expr: Expr) -> PlaceId? {
  place = try @places.of(expr)
  if @facts.may_be_dissolved(place) { place } else { none }
}

// Two names mean the same thing if their real values and their ids are both equal.
fn Reader.identity(self, left: Expr, right: Expr) -> Expr {
  places = [left, right].filter_map(side => @dissolved_place(side))
  same_value = equality(@value(left), @value(right))
  same_id = match places {
    [first, second] => @have_same_id(first, second)
    [only] => negation(@is_dissolved(only))
    else => return same_value
  }

  // Only another name for a dissolved record has its id.
  if places.any(place => @facts.is_dissolved(place)) and same_value.is_harmless() { return same_id }
  conjunction(same_value, same_id)
}

fn truth(truth: Bool) -> Expr { Expr(:truth(truth)) }

fn equality(take left: Expr, take right: Expr) -> Expr { Expr(:binary(:equal), [left, right]) }

fn conjunction(take left: Expr, take right: Expr) -> Expr {
  if left.kind is :truth(false) or right.kind is :truth(true) { return left }
  if left.kind is :truth(true) or (right.kind is :truth(false) and left.is_harmless()) {
    return right
  }

  Expr(:binary(:both), [left, right])
}
