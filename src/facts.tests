type Few = Int where 0 <= it <= 3

type Step =
  | create(Few)
  | clear(Few)
  | share(Few, Few)
  | may_share(Few, Few, does: Bool)
  | build(Few)
  | test_id(Few)

// Takes the steps both in the facts and in a run's real ids.
fn take_steps(edit facts: Facts, edit ids: List<Int>, steps: [Step]) {
  for step in steps {
    match step {
      :create(place) => {
        facts.create(place, 0)
        ids[place] = (ids.max() else 0) + 1
      }
      :clear(place) => {
        facts.clear(place)
        ids[place] = 0
      }
      :share(target, source) => if target != source {
        facts.share(target, source)
        ids[target] = ids[source]
      }
      :may_share(target, source, does) => if target != source {
        var shared = copy facts
        shared.share(target, source)
        wanted = facts.merged(shared)
        facts.may_share(target, source)
        expect Facts { ..facts, hollow: wanted.hollow } == wanted
        if does { ids[target] = ids[source] }
      }
      :build(place) => if ids[place] != 0 {
        facts.build(place)
        built = ids[place]
        ids = ids.map(id => if id == built { 0 } else { id })
      }
      :test_id(place) => facts.assume(place, ids[place] != 0)
    }
  }
}

fn are_true_of(facts: Facts, ids: [Int]) -> Bool {
  for a, id in ids {
    if id != 0 and not facts.may_be_dissolved(a) { return false }
    if id == 0 and facts.is_dissolved(a) { return false }
    for b, other in ids {
      if facts.link(a, b) is :always and id != other { return false }
      if a != b and id != 0 and id == other and not facts.aliases(a).has(b) { return false }
    }
  }

  true
}

test "the facts are true whichever branch a run takes" (branches: List<(List<Step>, List<Step>)>) {
  var facts = Facts(), ids: List<Int> = [0, 0, 0, 0]
  for (taken, skipped) in branches {
    var other = copy facts, other_ids = copy ids
    take_steps(edit other, edit other_ids, skipped)
    take_steps(edit facts, edit ids, taken)
    expect are_true_of(facts, ids)
    expect facts.merged(other) == other.merged(facts)
    facts = facts.merged(other)
    expect are_true_of(facts, ids) and are_true_of(facts, other_ids)
  }
}

test "a merge keeps what both paths agree on" {
  var shared = Facts()
  shared.create(0, 7)
  shared.share(1, 0)
  shared.create(2, 8)
  var apart = copy shared
  apart.create(1, 9)

  both = shared.merged(apart)
  expect both.is_dissolved(1) and both.origins_of(1) == [7, 9]
  expect both.link(0, 1) == :sometimes and both.link(0, 2) == :never_same
  expect shared.merged(Facts()).link(0, 1) == :always and not shared.merged(Facts()).is_dissolved(0)
}

// A loop is rewritten again until its facts stop changing.
test "a place that has been cleared leaves no trace" {
  var facts = Facts()
  facts.create(0, 0)
  before = copy facts
  facts.share(5000, 0)
  facts.create(6000, 700)
  facts.clear(5000)
  facts.clear(6000)
  expect facts == before and before.merged(facts) == before
}
