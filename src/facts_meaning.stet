// What the facts mean, in the terms that their claims use.
part of facts

// The ids that the places have at one moment of one run.
pub type Ids = Map<PlaceId, Int>

spec fn id(ids: Ids, place: PlaceId) -> Int { ids.get(place) else 0 }

// Says whether the facts are true of those ids. It leaves out the sites and the hollow places.
pub spec fn Facts.describe(self, ids: Ids) -> Bool {
  every a: PlaceId, b: PlaceId {
    (id(ids, a) == 0 or @may_be_dissolved(a))
      and (id(ids, a) != 0 or not @is_dissolved(a))
      and match @link(a, b) {
        :always => id(ids, a) == id(ids, b)
        :never_same => id(ids, a) != id(ids, b) or id(ids, a) == 0
        :sometimes => true
      }
  }
}

spec fn is_assignment(before: Ids, after: Ids, place: PlaceId, value: Int) -> Bool {
  every each: PlaceId {
    id(after, each) == if each == place { value } else { id(before, each) }
  }
}

// The rest are terms for the steps of the proofs.

spec fn stored(entries: Map<PlaceId, Entry>, a: PlaceId, b: PlaceId) -> Link? {
  if entries.get(a) is some(entry) { entry.links.get(b) } else { none }
}

spec fn certainty(entries: Map<PlaceId, Entry>, place: PlaceId) -> Bool? {
  if entries.get(place) is some(entry) { entry.is_certain } else { none }
}

spec fn keeps_others(
  before: Map<PlaceId, Entry>,
  after: Map<PlaceId, Entry>,
  place: PlaceId,
) -> Bool {
  every other: PlaceId {
    other == place or certainty(after, other) == certainty(before, other)
  }
}

spec fn merged_link(first: Facts, second: Facts, a: PlaceId, b: PlaceId) -> Link? {
  if stored(first.entries, a, b) is none and stored(second.entries, a, b) is none { return none }
  if first.link(a, b) is :always and second.link(a, b) is :always { :always } else { :sometimes }
}
