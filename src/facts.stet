// What's known, at one point in a function, about the places that may hold a dissolved record.
//
// As the new program runs, each place has an id. It's 0 if the place holds nil or a real record.
// Otherwise it's the serial number of a record that hasn't been built, and the places that name
// that record all have the same one. These facts say which tests of ids can be left out.
part facts_meaning

pub type PlaceId = Int

// Whether two places name the same dissolved record. With `always`, their ids may both be 0.
pub type Link = never_same | sometimes | always

data Entry {
  is_certain: Bool = false,
  sites: Set<Size> = Set(),           // the position of each `new` that may have made the record
  links: Map<PlaceId, Link> = Map(),  // A place that's left out is never the same.
}

pub type Facts {
  entries: Map<PlaceId, Entry>,  // A place with no entry isn't dissolved.
  hollow: Set<PlaceId>,          // the places that hold nil whenever they aren't dissolved
}
  claim every a: PlaceId, b: PlaceId { stored(@entries, a, b) == stored(@entries, b, a) }
  claim every a: PlaceId { stored(@entries, a, a) is none }
  claim every a: PlaceId, b: PlaceId { stored(@entries, a, b) is not some(:never_same) }

pub fn Facts.new() -> Facts {
  claim result.describe(Map())

  Facts { entries: Map(), hollow: Set() }
}

pub fn Facts.may_be_dissolved(self, place: PlaceId) -> Bool { @entries.has(place) }

pub fn Facts.is_dissolved(self, place: PlaceId) -> Bool {
  @entries.get(place) is some(entry) and entry.is_certain
}

pub fn Facts.is_hollow(self, place: PlaceId) -> Bool { @hollow.has(place) }

pub fn Facts.link(self, first: PlaceId, second: PlaceId) -> Link {
  if first == second { return :always }
  entry = @entries.get(first) else return if @entries.has(second) { :never_same } else { :always }
  entry.links.get(second) else :never_same
}

// Returns the other places that may name this one's dissolved record.
pub fn Facts.aliases(self, place: PlaceId) -> List<PlaceId> {
  // No other name for the record is missed, so none is left out of a change or a build.
  claim every now: Snapshot, other: PlaceId {
    if @describe(now)
        and other != place
        and id(now, place) != 0
        and id(now, other) == id(now, place) {
      result.has(other)
    }
  }

  claim every other: PlaceId {
    result.has(other) == (stored(@entries, place, other) is not none)
  }

  claim not result.has(place) and every i, other in result { not result[i + 1..].has(other) }

  entry = @entries.get(place) else return []
  entry.links.keys().sorted()
}

// Returns the position of each `new` that may have made the place's dissolved record.
pub fn Facts.sites(self, place: PlaceId) -> List<Size> {
  // The one that really made it is never missed, so a build is always blamed on it.
  claim every now: Snapshot {
    if @describe(now) and id(now, place) != 0 { result.has(content(now, place).site) }
  }

  claim every site: Size { result.has(site) == has_site(@entries, place, site) }

  entry = @entries.get(place) else return []
  entry.sites.keys()
}

// The place's id becomes 0.
pub fn Facts.clear(edit self, place: PlaceId) {
  claim every before: Snapshot, after: Snapshot {
    if (old self).describe(before)
        and changes_only(before, after, place)
        and id(after, place) == 0 {
      @describe(after)
    }
  }

  claim not @entries.has(place) and keeps_others(old @entries, @entries, place)
  claim every a: PlaceId { @is_hollow(a) == (a != place and (old self).is_hollow(a)) }
  claim every a: PlaceId, b: PlaceId {
    stored(@entries, a, b)
      == if a == place or b == place { none } else { stored(old @entries, a, b) }
  }

  @hollow.swap_remove(place)
  entry = @entries.swap_remove(place) else return
  for other, _ in entry.links {
    invariant not @entries.has(place) and keeps_others(old @entries, @entries, place)
    invariant every a: PlaceId, b: PlaceId {
      stored(@entries, a, b)
        == if a == place or (b == place and not _rest.has(a)) {
          none
        } else {
          stored(old @entries, a, b)
        }
    }

    @entries[other].links.swap_remove(place)
  }
}

// The place holds nil. It mustn't be a field, since building its record would leave this fact
// stale.
pub fn Facts.set_nil(edit self, place: PlaceId) {
  claim every before: Snapshot, after: Snapshot {
    if (old self).describe(before)
        and changes_only(before, after, place)
        and id(after, place) == 0
        and content(after, place).is_nil {
      @describe(after)
    }
  }

  @clear(place)
  @hollow.add(place)
}

// The place gets an id that no other has.
pub fn Facts.create(edit self, place: PlaceId, site: Size) {
  claim every before: Snapshot, after: Snapshot {
    if (old self).describe(before)
        and changes_only(before, after, place)
        and content(after, place).site == site
        and id(after, place) != 0
        and every other: PlaceId { id(before, other) != id(after, place) } {
      @describe(after)
    }
  }

  @clear(place)
  spec cleared = @entries
  @entries[place] = Entry { is_certain: true, sites: Set.of([site]), links: Map() }
  prove every a: PlaceId, b: PlaceId { stored(@entries, a, b) == stored(cleared, a, b) }
  prove keeps_others(old @entries, @entries, place)
  @hollow.add(place)
}

// The target gets the source's id.
pub fn Facts.share(edit self, target: PlaceId, source: PlaceId) {
  require target != source

  claim every before: Snapshot, after: Snapshot {
    if (old self).describe(before)
        and changes_only(before, after, target)
        and content(after, target) == content(before, source) {
      @describe(after)
    }
  }

  @clear(target)
  var entry = copy @entries.get(source) else return
  entry.links[source] = :always
  @insert(target, entry, @is_hollow(source))
}

// The target either gets the source's id or keeps its own. That's what merging the two outcomes
// would say, but this doesn't visit every pair of places.
pub fn Facts.may_share(edit self, target: PlaceId, source: PlaceId) {
  require target != source

  claim every before: Snapshot, after: Snapshot {
    if (old self).describe(before)
        and changes_only(before, after, target)
        and (content(after, target) == content(before, source)
          or content(after, target) == content(before, target)) {
      @describe(after)
    }
  }

  if not @entries.has(target) and not @entries.has(source) { return @clear(target) }
  var links = Map<PlaceId, Link>()
  others = @aliases(target) + @aliases(source) + [source]
  for i, other in others {
    invariant every a: PlaceId {
      links.get(a)
        == if others[..i].has(a) and a != target and @entries.has(a) {
          some(either(@link(target, a), @link(source, a)))
        } else {
          none
        }
    }

    if other != target and @entries.has(other) {
      links[other] = either(@link(target, other), @link(source, other))
    }
  }

  is_certain = @is_dissolved(target) and @is_dissolved(source)
  is_hollow = @is_hollow(target) and @is_hollow(source)
  sites = Set.of(@sites(target) + @sites(source))
  @clear(target)
  @insert(target, Entry { is_certain, sites, links }, is_hollow)
}

// Returns the link between two places that may be the same, if one of these links holds.
fn either(first: Link, second: Link) -> Link {
  if first is :always and second is :always { :always } else { :sometimes }
}

// Gives a place that has been cleared an entry, and links the others back to it.
fn Facts.insert(edit self, place: PlaceId, take entry: Entry, is_hollow: Bool) {
  proved require not @entries.has(place) and not entry.links.has(place)
  proved require every a: PlaceId { entry.links.get(a) is not some(:never_same) }
  proved require every a: PlaceId { not entry.links.has(a) or @entries.has(a) }

  claim keeps_others(old @entries, @entries, place)
  claim certainty(@entries, place) == some((old entry).is_certain)
  claim every site: Size {
    has_site(@entries, place, site) == (old entry).sites.has(site)
  }

  claim every a: PlaceId {
    @is_hollow(a) == ((a == place and is_hollow) or (old self).is_hollow(a))
  }

  claim every a: PlaceId, b: PlaceId {
    stored(@entries, a, b)
      == if a == place {
        (old entry).links.get(b)
      } else if b == place {
        (old entry).links.get(a)
      } else {
        stored(old @entries, a, b)
      }
  }

  for other, link in entry.links {
    invariant not @entries.has(place) and keeps_others(old @entries, @entries, place)
    invariant every a: PlaceId, b: PlaceId {
      stored(@entries, a, b)
        == if b == place and not _rest.has(a) {
          entry.links.get(a)
        } else {
          stored(old @entries, a, b)
        }
    }

    @entries[other].links[place] = link
  }

  @entries[place] = entry
  if is_hollow { @hollow.add(place) }
}

// The place's id has been tested.
pub fn Facts.assume(edit self, place: PlaceId, is_dissolved: Bool) {
  claim every now: Snapshot {
    if (old self).describe(now) and is_dissolved == (id(now, place) != 0) { @describe(now) }
  }

  if not @entries.has(place) { return }
  twins = @aliases(place).filter(other => @link(place, other) is :always) + [place]
  for twin in twins {
    if is_dissolved { @confirm(twin) } else { @clear(twin) }
  }
}

fn Facts.confirm(edit self, place: PlaceId) {
  claim every now: Snapshot {
    if (old self).describe(now) and id(now, place) != 0 { @describe(now) }
  }

  @entries[place].is_certain = true
  @hollow.add(place)
}

// The place's record is built, so each place that had its id now has 0.
pub fn Facts.build(edit self, place: PlaceId) {
  claim every before: Snapshot, after: Snapshot {
    if (old self).describe(before) and builds(before, after, place) { @describe(after) }
  }

  // Places with equal ids still have equal ids, so every link stays.
  names = @aliases(place) + [place]
  for i, name in names {
    invariant every now: Snapshot {
      if (old self).describe(now) { @describe(now) }
    }

    invariant every each in names[..i] { not @is_dissolved(each) and not @is_hollow(each) }

    @doubt(name)
  }

  @assume(place, false)
}

// The place may not be dissolved, and may then hold anything.
pub fn Facts.doubt(edit self, place: PlaceId) {
  claim every before: Snapshot, after: Snapshot {
    if (old self).describe(before)
        and changes_only(before, after, place)
        and content(after, place)
          == Content { ..content(before, place), is_nil: content(after, place).is_nil } {
      @describe(after)
    }
  }

  claim keeps_others(old @entries, @entries, place)
  claim @entries.has(place) == (old @entries).has(place) and not @is_dissolved(place)
  claim every site: Size {
    has_site(@entries, place, site) == has_site(old @entries, place, site)
  }

  claim every a: PlaceId { @is_hollow(a) == (a != place and (old self).is_hollow(a)) }
  claim every a: PlaceId, b: PlaceId { stored(@entries, a, b) == stored(old @entries, a, b) }

  if edit @entries.get(place) is some(entry) { entry.is_certain = false }
  @hollow.swap_remove(place)
}

// Returns what holds where two paths meet.
pub fn Facts.merged(self, other: Facts) -> Facts {
  claim every now: Snapshot {
    if @describe(now) or other.describe(now) { result.describe(now) }
  }

  var entries = Map<PlaceId, Entry>()
  places = @entries.keys() + other.entries.keys().filter(place => not @entries.has(place))
  prove every a: PlaceId { places.has(a) == (@entries.has(a) or other.entries.has(a)) }
  for i, place in places {
    invariant every a: PlaceId {
      certainty(entries, a)
        == if places[..i].has(a) { some(@is_dissolved(a) and other.is_dissolved(a)) } else { none }
    }

    invariant every a: PlaceId, b: PlaceId {
      stored(entries, a, b) == if entries.has(a) { merged_link(self, other, a, b) } else { none }
    }

    invariant every a: PlaceId, site: Size {
      has_site(entries, a, site)
        == (entries.has(a) and (has_site(@entries, a, site) or has_site(other.entries, a, site)))
    }

    entries[place] = merged_entry(self, other, place)
  }

  prove every a: PlaceId, b: PlaceId { stored(entries, a, b) == merged_link(self, other, a, b) }
  Facts { entries, hollow: @hollow.intersection(other.hollow) }
}

fn merged_entry(first: Facts, second: Facts, place: PlaceId) -> Entry {
  claim result.is_certain == (first.is_dissolved(place) and second.is_dissolved(place))
  claim every b: PlaceId { result.links.get(b) == merged_link(first, second, place, b) }
  claim every site: Size {
    result.sites.has(site)
      == (has_site(first.entries, place, site) or has_site(second.entries, place, site))
  }

  // This runs for each place at each branch, so it starts from a copy and looks up little.
  var entry = copy first.entries.get(place) else Entry {}
  entry.is_certain = first.is_dissolved(place) and second.is_dissolved(place)
  for alias, edit link in entry.links {
    if link is :always { link = either(link, second.link(place, alias)) }
  }

  other = second.entries.get(place) else return entry
  for alias, link in other.links {
    if not entry.links.has(alias) { entry.links[alias] = either(first.link(place, alias), link) }
  }

  entry.sites.add_all(other.sites)
  entry
}
