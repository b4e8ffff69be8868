// The terms that the claims about changes use.
part of writes

// Says whether a field has its new value in just the places that name the owner's record, and no
// other variable has changed. The `waiting` places may not have been reached yet.
pub spec fn has_changed(
  places: Places,
  scene: Scene,
  after: World,
  owner: PlaceId,
  field: Text,
  stored: Value,
  waiting: [PlaceId],
) -> Bool {
  (every p in 0..places.all.size {
    if places.all[p].fields.get(field) is some(name) {
      if id(scene.now, p) == id(scene.now, owner) {
        waiting.has(p) or after.local(name) == stored
      } else {
        after.local(name) == scene.rewritten.local(name)
      }
    }
  })
    and every name: Text {
      after.local(name) == scene.rewritten.local(name)
        or any p in 0..places.all.size { places.all[p].fields.get(field) == name }
    }
}

spec fn holds_id(places: Places, scene: Scene, world: World, place: PlaceId) -> Bool {
  0 <= place < places.all.size
    and world.local(places.all[place].id) == :number(id(scene.now, place))
}

proof fn run_in_turn(first: [Statement], second: [Statement]) {
  claim every start: State {
    if execute(first, start) is some(state) {
      identical(execute(first + second, start), execute(second, state))
    }
  }

  if second.size > 0 {
    run_in_turn(first, second[..second.size - 1])
    prove identical(
      (first + second)[..first.size + second.size - 1],
      first + second[..second.size - 1],
    )
  }
}
