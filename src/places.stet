// A place is a variable that holds a record, or a field of one that holds a small record, such as
// `line.start`. Each has variables of its own that stand in for a record that hasn't been built.
part places_meaning

import ./locals { Locals }
import ./syntax { Expr, Program, Slot }

// Without a limit, records that each hold two of the next would need exponentially many variables.
pub const max_inner_fields = 32

// A place's index in `Places.all`.
pub type PlaceId = Int

pub data Place {
  record: Text,
  root: Text,  // the variable that its path begins with
  variable: Text,  // holds nil while the record is dissolved, and otherwise the real value
  id: Text,  // holds 0 unless this record, and each that leads to it, is dissolved
  fields: Map<Text, Text>,  // each field's variable
  inner: Map<Text, PlaceId>,  // the fields that are places themselves
}

pub type Places {
  pub readonly locals: Locals,
  pub readonly counter: Text,  // the variable that holds the last id that was given out
  pub readonly all: List<Place>,
  pub readonly roots: Map<Text, PlaceId>,
  spares: Map<Text, PlaceId>,  // for each record type
}
  claim every name, root in @roots { 0 <= root < @all.size and @all[root].variable == name }
  claim every i, place in @all { place.leads_into(@all, i) }
  // No variable does two jobs, so setting one changes nothing else.
  claim every a in 0..@all.size {
    every b in 0..@all.size { @all[a].is_apart_from(@all[b], a == b) }
  }
  claim every place in @all { place.is_declared_in(@locals.slots) }

pub fn Places.new(take locals: Locals) -> Places {
  original = copy locals.slots
  counter = locals.add("serial", :int)
  var places = Places { locals, counter, all: [], roots: Map(), spares: Map() }
  for name, slot in original {
    invariant every each: Text {
      if original.has(each) { places.locals.slots.has(each) }
    }

    invariant every place in places.all { place.is_new_to(original) }

    if slot.type is :record(record) { places.roots[name] = places.add(name, name, record) }
  }

  places
}

// Says whether a record of this type can stay dissolved inside another. A linked one never can.
pub fn is_small(program: Program, record: Str) -> Bool {
  var waiting: List<Text> = [record], count = 0
  while waiting.pop() is some(next) {
    for _, slot in program.records[next].fields {
      count += 1
      if count > max_inner_fields { return false }
      if slot.type is :record(inner) { waiting.push(inner) }
    }
  }

  true
}

fn Places.add(edit self, root: Str, variable: Str, record: Str) -> PlaceId {
  proved require @locals.slots.has(variable) and every place in @all { place.id != variable }

  claim @grew_from(old self) and 0 <= result < @all.size and @all[result].variable == variable

  is_for_call = @locals.slots[variable].is_for_call
  slots = copy @locals.program.records[record].fields
  var fields = Map<Text, Text>(), inner = Map<Text, PlaceId>()
  for field, slot in slots {
    invariant @grew_from(old self)
    invariant every _, name in fields {
      @locals.slots.has(name)
        and not (old @locals.slots).has(name)
        and every place in @all { place.avoids(name) }
    }

    invariant every a: Text, b: Text {
      a == b or fields.get(a) is none or fields.get(a) != fields.get(b)
    }

    invariant every name, place in inner {
      not _rest.has(name) and 0 <= place < @all.size and fields.get(name) == @all[place].variable
    }

    fields[field] = @locals.add("{variable}_{field}", slot.type, is_for_call)
    if slot.type is :record(held) and is_small(@locals.program, held) {
      inner[field] = @add(root, fields[field], held)
    }
  }

  id = @locals.add("{variable}_id", :int, is_for_call)
  @all.push(Place { record, root, variable, id, fields, inner })
  @all.size - 1
}

pub fn Places.get(self, place: PlaceId) -> read Place { @all[place] }

// Returns the place that an expression reads, if it's one.
pub fn Places.of(self, expr: Expr) -> PlaceId? {
  claim result == @read_by(expr)

  match expr.kind {
    :local(name) => @roots.get(name)
    :field(name) => @all[try @of(expr.operands[0])].inner.get(name)
    else => none
  }
}

// Returns the place of an expression that's a bare variable, if that holds a record.
pub fn Places.of_variable(self, expr: Expr) -> PlaceId? {
  if expr.kind is :local(name) { @roots.get(name) } else { none }
}

// Returns a place and all the places inside it.
pub fn Places.tree(self, place: PlaceId) -> List<PlaceId> {
  claim result.has(place) and every each in result { @encloses(place, each) }

  var tree: List<PlaceId> = [place]
  for _, inner in @all[place].inner { tree.append(@tree(inner)) }

  tree
}

// Pairs two places of one record type, and then the places inside them.
pub fn Places.side_by_side(self, first: PlaceId, second: PlaceId) -> List<(PlaceId, PlaceId)> {
  (left, right) = (@tree(first), @tree(second))
  List.filled_by(left.size, i => (left[i], right[i]))
}

// Returns a place that the program doesn't name, in which to put a record together.
pub fn Places.spare(edit self, record: Str) -> PlaceId {
  if @spares.get(record) is some(place) { return place }
  name = @locals.add("fresh", :record(record))
  place = @add(name, name, record)
  @spares[record] = place
  place
}
