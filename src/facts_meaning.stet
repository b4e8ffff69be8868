// What the facts mean, in the terms that their claims use.
part of facts

// What a place holds. With an id, that's a record from the `new` numbered `origin`. Without one,
// it's nil or a real record.
pub data Content { id: Int = 0, origin: Origin = 0, is_nil: Bool = false }

// What the places hold at one moment of one run.
pub type Snapshot = Map<PlaceId, Content>

pub spec fn content(now: Snapshot, place: PlaceId) -> Content { now.get(place) else Content {} }

pub spec fn id(now: Snapshot, place: PlaceId) -> Int { content(now, place).id }

// Says whether the facts are true at that moment.
pub spec fn Facts.describe(self, now: Snapshot) -> Bool {
  @describe_ids(now) and @describe_nils(now) and @describe_origins(now)
}

spec fn Facts.describe_ids(self, now: Snapshot) -> Bool {
  every a: PlaceId, b: PlaceId {
    (id(now, a) == 0 or @may_be_dissolved(a))
      and (id(now, a) != 0 or not @is_dissolved(a))
      and match @link(a, b) {
        :always => id(now, a) == id(now, b)
        :never_same => id(now, a) != id(now, b) or id(now, a) == 0
        :sometimes => true
      }
  }
}

spec fn Facts.describe_nils(self, now: Snapshot) -> Bool {
  every a: PlaceId {
    id(now, a) != 0 or content(now, a).is_nil or not @is_hollow(a)
  }
}

spec fn Facts.describe_origins(self, now: Snapshot) -> Bool {
  every a: PlaceId { id(now, a) == 0 or @origins.has(a, content(now, a).origin) }
}

spec fn changes_only(before: Snapshot, after: Snapshot, place: PlaceId) -> Bool {
  every other: PlaceId {
    other == place or content(after, other) == content(before, other)
  }
}

// Says whether each name for a place's dissolved record has lost its id, and nothing else changed.
spec fn builds(before: Snapshot, after: Snapshot, place: PlaceId) -> Bool {
  id(before, place) != 0 and every other: PlaceId {
    if id(before, other) == id(before, place) {
      id(after, other) == 0
    } else {
      content(after, other) == content(before, other)
    }
  }
}

// The rest are terms for the steps of the proofs.

spec fn stored(links: Links, a: PlaceId, b: PlaceId) -> Link? {
  if links.get(a) is some(own) { own.get(b) } else { none }
}

spec fn keeps_others(before: Facts, after: Facts, place: PlaceId) -> Bool {
  (every other: PlaceId {
    other == place
      or (after.possible.has(other) == before.possible.has(other)
        and after.certain.has(other) == before.certain.has(other)
        and after.hollow.has(other) == before.hollow.has(other))
  })
    and every other: PlaceId, origin: Origin {
      other == place or after.origins.has(other, origin) == before.origins.has(other, origin)
    }
}

spec fn merged_link(first: Facts, second: Facts, a: PlaceId, b: PlaceId) -> Link? {
  if stored(first.links, a, b) is none and stored(second.links, a, b) is none { return none }
  if first.link(a, b) is :always and second.link(a, b) is :always { :always } else { :sometimes }
}
