// What's known, at one point in a function, about the places that may hold a dissolved record.
//
// As the new program runs, each place has an id. It's 0 if the place holds nil or a real record.
// Otherwise it's the serial number of a record that hasn't been built, and the places that name
// that record all have the same one. These facts say which tests of ids can be left out.
part facts_meaning

pub type PlaceId = Int

// Whether two places name the same dissolved record. With `always`, their ids may both be 0.
pub type Link = never_same | sometimes | always

data Entry {
  is_certain: Bool,
  sites: Set<Size>,           // the position of each `new` that may have made the record
  links: Map<PlaceId, Link>,  // A place that's left out is never the same.
}

pub type Facts {
  entries: Map<PlaceId, Entry>,  // A place with no entry isn't dissolved.
  hollow: Set<PlaceId>,          // the places that hold nil whenever they aren't dissolved
}
  claim every a: PlaceId, b: PlaceId { stored(@entries, a, b) == stored(@entries, b, a) }
  claim every a: PlaceId { stored(@entries, a, a) is none }
  claim every a: PlaceId, b: PlaceId { stored(@entries, a, b) is not some(:never_same) }

pub fn Facts.new() -> Facts {
  claim result.describe(Map())

  Facts { entries: Map(), hollow: Set() }
}

pub fn Facts.may_be_dissolved(self, place: PlaceId) -> Bool { @entries.has(place) }

pub fn Facts.is_dissolved(self, place: PlaceId) -> Bool {
  @entries.get(place) is some(entry) and entry.is_certain
}

pub fn Facts.is_hollow(self, place: PlaceId) -> Bool { @hollow.has(place) }

pub fn Facts.link(self, first: PlaceId, second: PlaceId) -> Link {
  if first == second { return :always }
  entry = @entries.get(first) else return if @entries.has(second) { :never_same } else { :always }
  entry.links.get(second) else :never_same
}

// Returns the other places that may name this one's dissolved record.
pub fn Facts.aliases(self, place: PlaceId) -> List<PlaceId> {
  // No other name for the record is missed, so none is left out of a change or a build.
  claim every now: Snapshot, other: PlaceId {
    if @describe(now)
        and other != place
        and id(now, place) != 0
        and id(now, other) == id(now, place) {
      result.has(other)
    }
  }

  claim every other: PlaceId {
    result.has(other) == (stored(@entries, place, other) is not none)
  }

  claim not result.has(place) and every i, other in result { not result[i + 1..].has(other) }

  entry = @entries.get(place) else return []
  entry.links.keys().sorted()
}

// Returns the position of each `new` that may have made the place's dissolved record.
pub fn Facts.sites(self, place: PlaceId) -> List<Size> {
  // The one that really made it is never missed, so a build is always blamed on it.
  claim every now: Snapshot {
    if @describe(now) and id(now, place) != 0 { result.has(content(now, place).site) }
  }

  claim every site: Size { result.has(site) == has_site(@entries, place, site) }

  entry = @entries.get(place) else return []
  entry.sites.keys()
}

// The place's id becomes 0.
pub fn Facts.clear(edit self, place: PlaceId) {
  claim every before: Snapshot, after: Snapshot {
    if (old self).describe(before)
        and changes_only(before, after, place)
        and id(after, place) == 0 {
      @describe(after)
    }
  }

  claim not @entries.has(place) and keeps_others(old @entries, @entries, place)
  claim every a: PlaceId { @is_hollow(a) == (a != place and (old self).is_hollow(a)) }
  claim every a: PlaceId, b: PlaceId {
    stored(@entries, a, b)
      == if a == place or b == place { none } else { stored(old @entries, a, b) }
  }

  @hollow.swap_remove(place)
  entry = @entries.swap_remove(place) else return
  for other, _ in entry.links {
    invariant not @entries.has(place) and keeps_others(old @entries, @entries, place)
    invariant every a: PlaceId, b: PlaceId {
      stored(@entries, a, b)
        == if a == place or (b == place and not _rest.has(a)) {
          none
        } else {
          stored(old @entries, a, b)
        }
    }

    @entries[other].links.swap_remove(place)
  }
}

// The place holds nil. It mustn't be a field, since building its record would leave this fact
// stale.
pub fn Facts.set_nil(edit self, place: PlaceId) {
  claim every before: Snapshot, after: Snapshot {
    if (old self).describe(before)
        and changes_only(before, after, place)
        and id(after, place) == 0
        and content(after, place).is_nil {
      @describe(after)
    }
  }

  @clear(place)
  @hollow.add(place)
}

// The place gets an id that no other has.
pub fn Facts.create(edit self, place: PlaceId, site: Size) {
  claim every before: Snapshot, after: Snapshot {
    if (old self).describe(before)
        and changes_only(before, after, place)
        and content(after, place).site == site
        and id(after, place) != 0
        and every other: PlaceId { id(before, other) != id(after, place) } {
      @describe(after)
    }
  }

  @clear(place)
  spec cleared = @entries
  @entries[place] = Entry { is_certain: true, sites: Set.of([site]), links: Map() }
  prove every a: PlaceId, b: PlaceId { stored(@entries, a, b) == stored(cleared, a, b) }
  prove keeps_others(old @entries, @entries, place)
  @hollow.add(place)
}

// The target gets the source's id.
pub fn Facts.share(edit self, target: PlaceId, source: PlaceId) {
  require target != source

  claim every before: Snapshot, after: Snapshot {
    if (old self).describe(before)
        and changes_only(before, after, target)
        and content(after, target) == content(before, source) {
      @describe(after)
    }
  }

  @clear(target)
  spec cleared = @entries
  var entry = copy @entries.get(source) else return
  entry.links[source] = :always
  prove every a: PlaceId {
    entry.links.get(a) == if a == source { some(Link.always) } else { stored(cleared, source, a) }
  }

  for other, link in entry.links {
    invariant not @entries.has(target) and keeps_others(old @entries, @entries, target)
    invariant every a: PlaceId, b: PlaceId {
      stored(@entries, a, b)
        == if b == target and not _rest.has(a) { entry.links.get(a) } else { stored(cleared, a, b) }
    }

    @entries[other].links[target] = link
  }

  spec links = entry.links
  @entries[target] = entry
  prove keeps_others(old @entries, @entries, target)
    and certainty(@entries, target) == certainty(old @entries, source)
  prove every site: Size {
    has_site(@entries, target, site) == has_site(old @entries, source, site)
  }

  prove every a: PlaceId, b: PlaceId {
    stored(@entries, a, b)
      == if a == target {
        links.get(b)
      } else if b == target {
        links.get(a)
      } else {
        stored(cleared, a, b)
      }
  }

  if @hollow.has(source) { @hollow.add(target) }
}

// The place's id has been tested.
pub fn Facts.assume(edit self, place: PlaceId, is_dissolved: Bool) {
  claim every now: Snapshot {
    if (old self).describe(now) and is_dissolved == (id(now, place) != 0) { @describe(now) }
  }

  if not @entries.has(place) { return }
  twins = @aliases(place).filter(other => @link(place, other) is :always) + [place]
  for twin in twins {
    if is_dissolved { @confirm(twin) } else { @clear(twin) }
  }
}

fn Facts.confirm(edit self, place: PlaceId) {
  claim every now: Snapshot {
    if (old self).describe(now) and id(now, place) != 0 { @describe(now) }
  }

  @entries[place].is_certain = true
  @hollow.add(place)
}

// Returns what holds where two paths meet.
pub fn Facts.merged(self, other: Facts) -> Facts {
  claim every now: Snapshot {
    if @describe(now) or other.describe(now) { result.describe(now) }
  }

  var entries = Map<PlaceId, Entry>()
  places = @entries.keys() + other.entries.keys().filter(place => not @entries.has(place))
  prove every a: PlaceId { places.has(a) == (@entries.has(a) or other.entries.has(a)) }
  for i, place in places {
    invariant every a: PlaceId {
      certainty(entries, a)
        == if places[..i].has(a) { some(@is_dissolved(a) and other.is_dissolved(a)) } else { none }
    }

    invariant every a: PlaceId, b: PlaceId {
      stored(entries, a, b) == if entries.has(a) { merged_link(self, other, a, b) } else { none }
    }

    invariant every a: PlaceId, site: Size {
      has_site(entries, a, site)
        == (entries.has(a) and (has_site(@entries, a, site) or has_site(other.entries, a, site)))
    }

    entries[place] = merged_entry(self, other, place)
  }

  prove every a: PlaceId, b: PlaceId { stored(entries, a, b) == merged_link(self, other, a, b) }
  Facts { entries, hollow: @hollow.intersection(other.hollow) }
}

fn merged_entry(first: Facts, second: Facts, place: PlaceId) -> Entry {
  claim result.is_certain == (first.is_dissolved(place) and second.is_dissolved(place))
  claim every b: PlaceId { result.links.get(b) == merged_link(first, second, place, b) }
  claim every site: Size {
    result.sites.has(site)
      == (has_site(first.entries, place, site) or has_site(second.entries, place, site))
  }

  var links = Map<PlaceId, Link>()
  aliases = first.aliases(place) + second.aliases(place)
  for i, alias in aliases {
    invariant every b: PlaceId {
      links.get(b) == if aliases[..i].has(b) { merged_link(first, second, place, b) } else { none }
    }

    is_always = first.link(place, alias) is :always and second.link(place, alias) is :always
    links[alias] = if is_always { :always } else { :sometimes }
  }

  Entry {
    is_certain: first.is_dissolved(place) and second.is_dissolved(place),
    sites: Set.of(first.sites(place) + second.sites(place)),
    links,
  }
}
