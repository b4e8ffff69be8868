// The terms that the claims about places use.
part of places

pub spec fn Places.read_by(self, expr: Expr) -> PlaceId? {
  claim if result is some(place) { 0 <= place < @all.size }

  match expr.kind {
    :local(name) => @roots.get(name)
    :field(name) if expr.operands.size > 0 => @all[try @read_by(expr.operands[0])].inner.get(name)
    else => none
  }
}

// Says whether a place is the outer one, or is inside it.
pub spec fn Places.encloses(self, outer: PlaceId, place: PlaceId) -> Bool {
  decreases outer

  0 <= outer < @all.size
    and (place == outer
      or any _, inner in @all[outer].inner { 0 <= inner < outer and @encloses(inner, place) })
}

// Returns the variable of a field, or with none, that of the id.
pub spec fn Place.variable_for(self, part: Text?) -> Text? {
  if part is some(field) { @fields.get(field) } else { @id }
}

pub spec fn Place.is_apart_from(self, other: Place, is_same: Bool) -> Bool {
  @variable != other.id and every mine: Text?, theirs: Text? {
    @variable_for(mine) is none
      or @variable_for(mine) != other.variable_for(theirs)
      or (is_same and mine == theirs)
  }
}

spec fn Place.is_declared_in(self, slots: Map<Text, Slot>) -> Bool {
  slots.has(@variable) and slots.has(@id) and every part: Text? {
    if @variable_for(part) is some(name) { slots.has(name) }
  }
}

spec fn Place.is_new_to(self, slots: Map<Text, Slot>) -> Bool {
  not slots.has(@id) and every part: Text? {
    if @variable_for(part) is some(name) { not slots.has(name) }
  }
}

spec fn Place.avoids(self, name: Text) -> Bool {
  @id != name and every part: Text? { @variable_for(part) != name }
}

// Says whether each inner place is one of the first `count`, and keeps its real value in its
// field's variable.
pub spec fn Place.leads_into(self, all: [Place], count: Int) -> Bool {
  every field, inner in @inner {
    0 <= inner < min(count, all.size) and @fields.get(field) == all[inner].variable
  }
}

// Says whether places have only been added, and with variables that are new.
spec fn Places.grew_from(self, earlier: Places) -> Bool {
  identical(@roots, earlier.roots)
    and earlier.all.size <= @all.size
    and (every i in 0..earlier.all.size { identical(@all[i], earlier.all[i]) })
    and (every i in earlier.all.size..@all.size { @all[i].is_new_to(earlier.locals.slots) })
    and every name: Text {
      if earlier.locals.slots.has(name) { @locals.slots.has(name) }
    }
}

// A field's variable belongs to just one place, and isn't any place's id.
pub proof fn field_is_apart(places: Places, field: Text) {
  spec all = places.all
  claim every a in 0..all.size {
    every b in 0..all.size {
      if all[a].fields.get(field) is some(name) {
        name != all[b].id and (a == b or all[b].fields.get(field) != name)
      }
    }
  }

  prove every place in all {
    place.variable_for(field) == place.fields.get(field) and place.variable_for(none) == place.id
  }
}

// An id's variable belongs to just one place, and isn't any place's real value.
pub proof fn ids_are_apart(places: Places) {
  spec all = places.all
  claim every a in 0..all.size {
    every b in 0..all.size {
      all[a].id != all[b].variable and (a == b or all[a].id != all[b].id)
    }
  }

  prove every place in all { place.variable_for(none) == place.id }
}
