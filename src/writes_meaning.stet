// The terms that the claims about changes and builds use.
part of writes

// Says whether a field has its new value in just the places that name the owner's record, and no
// other variable has changed. The `waiting` places may not have been reached yet.
pub spec fn has_changed(
  places: Places,
  scene: Scene,
  after: World,
  owner: PlaceId,
  field: Text,
  stored: Value,
  waiting: [PlaceId],
) -> Bool {
  (every p in 0..places.all.size {
    if places.all[p].fields.get(field) is some(name) {
      if id(scene.now, p) == id(scene.now, owner) {
        waiting.has(p) or after.local(name) == stored
      } else {
        after.local(name) == scene.rewritten.local(name)
      }
    }
  })
    and every name: Text {
      after.local(name) == scene.rewritten.local(name)
        or any p in 0..places.all.size { places.all[p].fields.get(field) == name }
    }
}

// Says whether a place's record is dissolved, and none that's inside it is.
pub spec fn is_ready(places: Places, scene: Scene, target: PlaceId) -> Bool {
  id(scene.now, target) != 0 and every outer: PlaceId, inner: PlaceId {
    if id(scene.now, outer) == id(scene.now, target)
        and inner != outer
        and places.encloses(outer, inner) {
      id(scene.now, inner) == 0
    }
  }
}

// Says whether each place that named the target's record has the real one and no id, and no other
// variable has changed. The `waiting` places haven't been reached yet.
pub spec fn has_built(
  places: Places,
  scene: Scene,
  after: World,
  target: PlaceId,
  made: Value,
  waiting: [PlaceId],
) -> Bool {
  (every p in 0..places.all.size {
    if id(scene.now, p) != id(scene.now, target) or waiting.has(p) {
      holds_id(places, scene, after, p)
    } else {
      after.local(places.all[p].id) == :number(0) and after.local(places.all[p].variable) == made
    }
  })
    and every name: Text {
      after.local(name) == scene.rewritten.local(name) or any p in 0..places.all.size {
        name == places.all[p].id
          or (name == places.all[p].variable and id(scene.now, p) == id(scene.now, target))
      }
    }
}

// Says whether a place has a real value, and nothing else has changed but ids within it, to 0.
pub spec fn has_assigned(
  places: Places,
  before: World,
  after: World,
  target: PlaceId,
  real: Value,
) -> Bool {
  0 <= target < places.all.size
    and after.local(places.all[target].variable) == real
    and every name: Text {
      name == places.all[target].variable
        or after.local(name) == before.local(name)
        or (after.local(name) == :number(0) and any p in 0..places.all.size {
          name == places.all[p].id and places.encloses(target, p)
        })
    }
}

spec fn holds_id(places: Places, scene: Scene, world: World, place: PlaceId) -> Bool {
  0 <= place < places.all.size
    and world.local(places.all[place].id) == :number(id(scene.now, place))
}

proof fn run_in_turn(first: [Statement], second: [Statement]) {
  claim every start: State {
    if execute(first, start) is some(state) {
      identical(execute(first + second, start), execute(second, state))
    }
  }

  if second.size > 0 { run_in_turn(first, second[..second.size - 1]) }
}

// Giving the record to one more of its names leaves the others as they were.
proof fn one_more_name(
  all: Places,
  scene: Scene,
  before: World,
  after: World,
  target: PlaceId,
  made: Value,
  alias: PlaceId,
  waiting: [PlaceId],
  rest: [PlaceId],
) {
  require is_ready(all, scene, target), id(scene.now, alias) == id(scene.now, target)
  require has_built(all, scene, before, target, made, waiting)
  require has_assigned(all, before, after, alias, made),
    after.local(all.all[alias].id) == :number(0)
  require every p: PlaceId { rest.has(p) == (waiting.has(p) and p != alias) }

  claim has_built(all, scene, after, target, made, rest)
  claim every p in 0..all.all.size {
    if before.local(all.all[p].variable) == made { after.local(all.all[p].variable) == made }
  }

  places.ids_are_apart(all)
}
