// A place is a variable that holds a record, or a field of one that holds a small record, such as
// `line.start`. Each has variables of its own that stand in for a record that hasn't been built.
import ./facts { PlaceId }
import ./locals { Locals }
import ./syntax { Expr, Program, Statement }

// Without a limit, records that each hold two of the next would need exponentially many variables.
pub const max_inner_fields = 32

pub data Place {
  record: Text,
  root: Text,  // the variable that its path begins with
  variable: Text,  // holds nil while the record is dissolved, and otherwise the real value
  id: Text,  // holds 0 unless this record, and each that leads to it, is dissolved
  fields: Map<Text, Text>,  // each field's variable
  inner: Map<Text, PlaceId>,  // the fields that are places themselves
}

pub type Places {
  pub readonly locals: Locals,
  pub readonly counter: Text,  // the variable that holds the last id that was given out
  pub readonly all: List<Place>,
  pub readonly roots: Map<Text, PlaceId>,
  spares: Map<Text, PlaceId>,  // for each record type
}
  claim every name, root in @roots { 0 <= root < @all.size and @all[root].variable == name }
  claim every place in @all { place.leads_into(@all) }

// Says whether each inner place exists, and keeps its real value in its field's variable.
pub spec fn Place.leads_into(self, all: [Place]) -> Bool {
  every field, inner in @inner {
    0 <= inner < all.size and @fields.get(field) == all[inner].variable
  }
}

pub fn Places.new(take locals: Locals) -> Places {
  original = copy locals.slots
  counter = locals.add("serial", :int)
  var places = Places { locals, counter, all: [], roots: Map(), spares: Map() }
  for name, slot in original {
    if slot.type is :record(record) { places.roots[name] = places.add(name, name, record) }
  }

  places
}

// Says whether a record of this type can stay dissolved inside another. A linked one never can.
pub fn is_small(program: Program, record: Str) -> Bool {
  var waiting: List<Text> = [record], count = 0
  while waiting.pop() is some(next) {
    for _, slot in program.records[next].fields {
      count += 1
      if count > max_inner_fields { return false }
      if slot.type is :record(inner) { waiting.push(inner) }
    }
  }

  true
}

fn Places.add(edit self, root: Str, variable: Str, record: Str) -> PlaceId {
  claim 0 <= result < @all.size and @all[result].variable == variable
  claim (old @all).size <= @all.size
    and every i in 0..(old @all).size { identical(@all[i], (old @all)[i]) }
  claim identical(@roots, old @roots)

  slots = copy @locals.program.records[record].fields
  var fields = Map<Text, Text>(), inner = Map<Text, PlaceId>()
  for field, slot in slots {
    invariant (old @all).size <= @all.size
      and every i in 0..(old @all).size { identical(@all[i], (old @all)[i]) }
    invariant identical(@roots, old @roots)
    invariant every name, place in inner {
      not _rest.has(name) and 0 <= place < @all.size and fields.get(name) == @all[place].variable
    }

    fields[field] = @locals.add("{variable}_{field}", slot.type)
    if slot.type is :record(held) and is_small(@locals.program, held) {
      inner[field] = @add(root, fields[field], held)
    }
  }

  id = @locals.add("{variable}_id", :int)
  @all.push(Place { record, root, variable, id, fields, inner })
  @all.size - 1
}

pub fn Places.get(self, place: PlaceId) -> read Place { @all[place] }

// Returns the place that an expression reads, if it's one.
pub fn Places.of(self, expr: Expr) -> PlaceId? {
  claim result == @read_by(expr)

  match expr.kind {
    :local(name) => @roots.get(name)
    :field(name) => @all[try @of(expr.operands[0])].inner.get(name)
    else => none
  }
}

pub spec fn Places.read_by(self, expr: Expr) -> PlaceId? {
  claim if result is some(place) { 0 <= place < @all.size }

  match expr.kind {
    :local(name) => @roots.get(name)
    :field(name) if expr.operands.size > 0 => @all[try @read_by(expr.operands[0])].inner.get(name)
    else => none
  }
}

// Calls `visit` for each mention in a block of a variable that holds a record.
pub fn Places.for_each_variable(self, block: [Statement], visit: fn(PlaceId)) {
  syntax.for_each_expr(block, expr => {
    if expr.kind is :local(name) and @roots.get(name) is some(place) { visit(place) }
  })
}

// Returns a place and all the places inside it.
pub fn Places.tree(self, place: PlaceId) -> List<PlaceId> {
  [place] + @all[place].inner.values().flat_map(inner => @tree(inner))
}

// Returns a place that the program doesn't name, in which to put a record together.
pub fn Places.spare(edit self, record: Str) -> PlaceId {
  if @spares.get(record) is some(place) { return place }
  name = @locals.add("fresh", :record(record))
  place = @add(name, name, record)
  @spares[record] = place
  place
}
