// Writes the statements that change or build a dissolved record. Each is repeated for every place
// that may name the same record.
part writes_meaning

import ./facts { id }
import ./meaning { Era, State, Value, World, evaluate, execute }
import ./places { PlaceId, Places }
import ./reads { Reader, Scene }
import ./syntax { Expr, Statement, local, set }

// Sets a field that isn't a place, in a record that's dissolved. The value has been translated.
pub fn change(reader: Reader, owner: PlaceId, field: Str, value: Expr) -> List<Statement> {
  // The value is worked out once. Every name for the record sees it, and nothing else changes.
  claim every scene: Scene, era: Era {
    if reader.fits(scene)
        and id(scene.now, owner) != 0
        and evaluate(value, scene.rewritten, era) is :gives(stored, later) {
      execute(result, State { world: scene.rewritten, era }) is some(after)
        and after.era == later
        and has_changed(reader.places, scene, after.world, owner, field, stored, [])
    }
  }

  proof places.field_is_apart(reader.places, field)
  variable = reader.places.get(owner).fields[field]
  var out: List<Statement> = [set(variable, value)]
  aliases = reader.facts.aliases(owner)
  for i, alias in aliases {
    invariant every scene: Scene, era: Era {
      if reader.fits(scene)
          and id(scene.now, owner) != 0
          and evaluate(value, scene.rewritten, era) is :gives(stored, later) {
        execute(out, State { world: scene.rewritten, era }) is some(after)
          and after.era == later
          and has_changed(reader.places, scene, after.world, owner, field, stored, aliases[i..])
      }
    }

    update = set(reader.places.get(alias).fields[field], local(variable))

    // Neither id has changed, so the test of them still says whether this is the same record.
    prove every scene: Scene, world: World, stored: Value {
      if reader.fits(scene)
          and has_changed(reader.places, scene, world, owner, field, stored, aliases[i..]) {
        holds_id(reader.places, scene, world, alias)
          and holds_id(reader.places, scene, world, owner)
      }
    }

    // Copying a variable can't fail.
    prove every state: State {
      execute([update], state) is some(after)
        and after.era == state.era
        and identical(
          after.world.locals,
          state.world.locals.with_entry(
            reader.places.all[alias].fields[field],
            state.world.local(variable),
          ),
        )
    }

    add_if_same(edit out, reader, alias, owner, [update])
  }

  out
}

// Turns a dissolved record into the real one that `creation` makes. Those inside it have been
// built.
pub fn build(reader: Reader, target: PlaceId, creation: Expr) -> List<Statement> {
  // Just one record is made, and every name gets it. None keeps the id, so it isn't built again.
  claim every scene: Scene, era: Era {
    if reader.fits(scene)
        and is_ready(reader.places, scene, target)
        and evaluate(creation, scene.rewritten, era) is :gives(made, later) {
      execute(result, State { world: scene.rewritten, era }) is some(after)
        and after.era == later
        and has_built(reader.places, scene, after.world, target, made, [])
    }
  }

  proof places.ids_are_apart(reader.places)
  place = reader.places.get(target)
  var out: List<Statement> = [set(place.variable, creation)]
  aliases = reader.facts.aliases(target)
  for i, alias in aliases {
    invariant every scene: Scene, era: Era {
      if reader.fits(scene)
          and is_ready(reader.places, scene, target)
          and evaluate(creation, scene.rewritten, era) is :gives(made, later) {
        execute(out, State { world: scene.rewritten, era }) is some(after)
          and after.era == later
          and after.world.local(place.variable) == made
          and holds_id(reader.places, scene, after.world, target)
          and has_built(reader.places, scene, after.world, target, made, aliases[i..] + [target])
      }
    }

    update = real_assignment(reader.places, alias, local(place.variable))
    spec waiting = aliases[i..] + [target]
    spec rest = aliases[i + 1..] + [target]
    prove every p: PlaceId { rest.has(p) == (waiting.has(p) and p != alias) }
    prove every scene: Scene, state: State, made: Value {
      if is_ready(reader.places, scene, target)
          and has_built(reader.places, scene, state.world, target, made, waiting)
          and state.world.local(place.variable) == made {
        if id(scene.now, alias) == id(scene.now, target) {
          execute(update, state) is some(after)
            and after.era == state.era
            and after.world.local(place.variable) == made
            and has_built(reader.places, scene, after.world, target, made, rest)
        } else {
          has_built(reader.places, scene, state.world, target, made, rest)
        }
      }
    } by {
      if execute(update, state) is some(after) and id(scene.now, alias) == id(scene.now, target) {
        one_more_name(
          reader.places, scene, state.world, after.world, target, made, alias, waiting, rest,
        )
      }
    }

    add_if_same(edit out, reader, alias, target, update)
  }

  out.push(set(place.id, Expr(:number(0))))
  out
}

// Gives a place nil or a real record.
pub fn real_assignment(all: Places, target: PlaceId, value: Expr) -> List<Statement> {
  claim every start: State {
    if evaluate(value, start.world, start.era) is :gives(real, later) {
      execute(result, start) is some(after)
        and after.era == later
        and has_assigned(all, start.world, after.world, target, real)
        and after.world.local(all.all[target].id) == :number(0)
    }
  }

  proof places.ids_are_apart(all)
  var out: List<Statement> = [set(all.get(target).variable, value)]
  tree = all.tree(target)
  for i, place in tree {
    invariant every start: State {
      if evaluate(value, start.world, start.era) is :gives(real, later) {
        execute(out, start) is some(after)
          and after.era == later
          and has_assigned(all, start.world, after.world, target, real)
          and (tree[i..].has(target) or after.world.local(all.all[target].id) == :number(0))
      }
    }

    out.push(set(all.get(place).id, Expr(:number(0))))
  }

  out
}

// Adds statements that only run if two places have the same id.
fn add_if_same(
  edit out: List<Statement>,
  reader: Reader,
  alias: PlaceId,
  owner: PlaceId,
  body: [Statement],
) {
  claim every scene: Scene, start: State {
    if reader.facts.describe(scene.now)
        and id(scene.now, owner) != 0
        and reader.facts.link(alias, owner) is not :never_same
        and execute(old out, start) is some(state)
        and holds_id(reader.places, scene, state.world, alias)
        and holds_id(reader.places, scene, state.world, owner) {
      identical(
        execute(out, start),
        if id(scene.now, alias) == id(scene.now, owner) {
          execute(body, state)
        } else {
          some(state)
        },
      )
    }
  }

  is_same = reader.have_same_id(alias, owner)
  proof run_in_turn(out, body)
  if is_same.kind is :truth(true) { out.extend(body) } else { out.push(:branch(is_same, body, [])) }
}
