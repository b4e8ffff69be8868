// Writes the statements that change a dissolved record. Each is repeated for every place that may
// name the same record.
part writes_meaning

import ./facts { PlaceId, id }
import ./meaning { Era, State, Value, World, evaluate, execute }
import ./places { Places }
import ./reads { Reader, Scene }
import ./syntax { Expr, Statement, local, set }

// Sets a field that isn't a place, in a record that's dissolved. The value has been translated.
pub fn change(reader: Reader, owner: PlaceId, field: Str, value: Expr) -> List<Statement> {
  // The value is worked out once. Every name for the record sees it, and nothing else changes.
  claim every scene: Scene, era: Era {
    if reader.fits(scene)
        and id(scene.now, owner) != 0
        and evaluate(value, scene.rewritten, era) is :gives(stored, later) {
      execute(result, State { world: scene.rewritten, era }) is some(after)
        and after.era == later
        and has_changed(reader.places, scene, after.world, owner, field, stored, [])
    }
  }

  proof places.field_is_apart(reader.places, field)
  variable = reader.places.get(owner).fields[field]
  var out: List<Statement> = [set(variable, value)]
  aliases = reader.facts.aliases(owner)
  for i, alias in aliases {
    invariant every scene: Scene, era: Era {
      if reader.fits(scene)
          and id(scene.now, owner) != 0
          and evaluate(value, scene.rewritten, era) is :gives(stored, later) {
        execute(out, State { world: scene.rewritten, era }) is some(after)
          and after.era == later
          and has_changed(reader.places, scene, after.world, owner, field, stored, aliases[i..])
      }
    }

    update = set(reader.places.get(alias).fields[field], local(variable))
    add_if_same(edit out, reader, alias, owner, [update])
  }

  out
}

// Adds statements that only run if two places have the same id.
fn add_if_same(
  edit out: List<Statement>,
  reader: Reader,
  alias: PlaceId,
  owner: PlaceId,
  body: [Statement],
) {
  claim every scene: Scene, start: State {
    if reader.facts.describe(scene.now)
        and id(scene.now, owner) != 0
        and reader.facts.link(alias, owner) is not :never_same
        and execute(old out, start) is some(state)
        and holds_id(reader.places, scene, state.world, alias)
        and holds_id(reader.places, scene, state.world, owner) {
      identical(
        execute(out, start),
        if id(scene.now, alias) == id(scene.now, owner) {
          execute(body, state)
        } else {
          some(state)
        },
      )
    }
  }

  is_same = reader.have_same_id(alias, owner)
  proof run_in_turn(out, body)
  if is_same.kind is :truth(true) { out.extend(body) } else { out.push(:branch(is_same, body, [])) }
}
