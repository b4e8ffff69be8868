// What's known, at one point in a function, about the places that may hold a dissolved record.
//
// As the new program runs, each place has an id. It's 0 if the place holds nil or a real record.
// Otherwise it's the serial number of a record that hasn't been built, and the places that name
// that record all have the same one. These facts say which tests of ids can be left out.
part facts_meaning

import bitset { BitSet }
import ./grid { Grid }
import ./places { PlaceId }

// The number that the facts know a `new` by. A function's are counted from 0, to keep the grid
// small.
pub type Origin = Size

// Whether two places name the same dissolved record. With `always`, their ids may both be 0.
pub type Link = never_same | sometimes | always

// A pair that's left out is never the same, and a place with no links has no entry.
type Links = Map<PlaceId, Map<PlaceId, Link>>

// These are copied and merged at every branch, on every trip round a loop. So all but the links are
// bits, which that handles many at a time.
pub type Facts {
  possible: BitSet,  // the places that may be dissolved
  certain: BitSet,   // the places that are
  hollow: BitSet,    // the places that hold nil whenever they aren't dissolved
  origins: Grid,     // for each place, each `new` that may have made its record
  links: Links,
}
  claim every a: PlaceId, b: PlaceId { stored(@links, a, b) == stored(@links, b, a) }
  claim every a: PlaceId { stored(@links, a, a) is none }
  claim every a: PlaceId, b: PlaceId { stored(@links, a, b) is not some(:never_same) }
  claim every a: PlaceId, b: PlaceId { stored(@links, a, b) is none or @possible.has(a) }

pub fn Facts.new() -> Facts {
  claim result.describe(Map())

  Facts { possible: BitSet(), certain: BitSet(), hollow: BitSet(), origins: Grid(), links: Map() }
}

pub fn Facts.may_be_dissolved(self, place: PlaceId) -> Bool { @possible.has(place) }

pub fn Facts.is_dissolved(self, place: PlaceId) -> Bool { @certain.has(place) }

pub fn Facts.is_hollow(self, place: PlaceId) -> Bool { @hollow.has(place) }

pub fn Facts.link(self, first: PlaceId, second: PlaceId) -> Link {
  if first == second { return :always }
  if not @possible.has(first) {
    return if @possible.has(second) { :never_same } else { :always }
  }

  links = @links.get(first) else return :never_same
  links.get(second) else :never_same
}

// Returns the other places that may name this one's dissolved record.
pub fn Facts.aliases(self, place: PlaceId) -> List<PlaceId> {
  // No other name for the record is missed, so none is left out of a change or a build.
  claim every now: Snapshot, other: PlaceId {
    if @describe(now)
        and other != place
        and id(now, place) != 0
        and id(now, other) == id(now, place) {
      result.has(other)
    }
  }

  claim every other: PlaceId {
    result.has(other) == (stored(@links, place, other) is not none)
  }

  claim not result.has(place) and every i, other in result { not result[i + 1..].has(other) }

  links = @links.get(place) else return []
  links.keys().sorted()
}

// Returns each `new` that may have made the place's dissolved record.
pub fn Facts.origins_of(self, place: PlaceId) -> List<Origin> {
  // The one that really made it is never missed, so a build is always blamed on it.
  claim every now: Snapshot {
    if @describe(now) and id(now, place) != 0 { result.has(content(now, place).origin) }
  }

  claim every origin: Origin { result.has(origin) == @origins.has(place, origin) }

  @origins.columns(place)
}

// The place's id becomes 0.
pub fn Facts.clear(edit self, place: PlaceId) {
  claim every before: Snapshot, after: Snapshot {
    if (old self).describe(before)
        and changes_only(before, after, place)
        and id(after, place) == 0 {
      @describe(after)
    }
  }

  claim not @possible.has(place) and not @certain.has(place) and not @hollow.has(place)
  claim keeps_others(old self, self, place)
  claim every a: PlaceId, b: PlaceId {
    stored(@links, a, b) == if a == place or b == place { none } else { stored(old @links, a, b) }
  }

  unlink(edit @links, place)
  @possible.remove(place)
  @certain.remove(place)
  @hollow.remove(place)
  @origins.clear_row(place)
}

fn unlink(edit links: Links, place: PlaceId) {
  proved require every a: PlaceId, b: PlaceId { stored(links, a, b) == stored(links, b, a) }

  claim every a: PlaceId, b: PlaceId {
    stored(links, a, b) == if a == place or b == place { none } else { stored(old links, a, b) }
  }

  own = links.swap_remove(place) else return
  for other, _ in own {
    invariant every a: PlaceId, b: PlaceId {
      stored(links, a, b)
        == if a == place or (b == place and not _rest.has(a)) {
          none
        } else {
          stored(old links, a, b)
        }
    }

    edit theirs = links[other]
    theirs.swap_remove(place)
    if theirs.is_empty() { links.swap_remove(other) }
  }
}

// The place holds nil. It mustn't be a field, since building its record would leave this fact
// stale.
pub fn Facts.set_nil(edit self, place: PlaceId) {
  claim every before: Snapshot, after: Snapshot {
    if (old self).describe(before)
        and changes_only(before, after, place)
        and id(after, place) == 0
        and content(after, place).is_nil {
      @describe(after)
    }
  }

  @clear(place)
  @hollow.add(place)
}

// The place gets an id that no other has.
pub fn Facts.create(edit self, place: PlaceId, origin: Origin) {
  claim every before: Snapshot, after: Snapshot {
    if (old self).describe(before)
        and changes_only(before, after, place)
        and content(after, place).origin == origin
        and id(after, place) != 0
        and every other: PlaceId { id(before, other) != id(after, place) } {
      @describe(after)
    }
  }

  @clear(place)
  @possible.add(place)
  @certain.add(place)
  @origins.add(place, origin)
  @hollow.add(place)
}

// The target gets the source's id.
pub fn Facts.share(edit self, target: PlaceId, source: PlaceId) {
  require target != source

  claim every before: Snapshot, after: Snapshot {
    if (old self).describe(before)
        and changes_only(before, after, target)
        and content(after, target) == content(before, source) {
      @describe(after)
    }
  }

  @clear(target)
  if not @possible.has(source) { return }
  var links = copy @links.get(source) else Map()
  links[source] = :always
  @insert(target, links)
  if @certain.has(source) { @certain.add(target) }
  if @hollow.has(source) { @hollow.add(target) }
  @origins.add_row(target, source)

  // The target now stands to every place as the source did, and the rest stand as they were.
  prove keeps_others(old self, self, target)
  prove every a: PlaceId, b: PlaceId {
    @link(a, b)
      == (old self).link(if a == target { source } else { a }, if b == target { source } else { b })
  }
}

// The target either gets the source's id or keeps its own. That's what merging the two outcomes
// would say, but this doesn't visit every pair of places.
pub fn Facts.may_share(edit self, target: PlaceId, source: PlaceId) {
  require target != source

  claim every before: Snapshot, after: Snapshot {
    if (old self).describe(before)
        and changes_only(before, after, target)
        and (content(after, target) == content(before, source)
          or content(after, target) == content(before, target)) {
      @describe(after)
    }
  }

  if not @possible.has(target) and not @possible.has(source) { return @clear(target) }
  var links = Map<PlaceId, Link>()
  others = @aliases(target) + @aliases(source) + [source]
  for i, other in others {
    invariant every a: PlaceId {
      links.get(a)
        == if others[..i].has(a) and a != target and @possible.has(a) {
          some(either(@link(target, a), @link(source, a)))
        } else {
          none
        }
    }

    if other != target and @possible.has(other) {
      links[other] = either(@link(target, other), @link(source, other))
    }
  }

  unlink(edit @links, target)
  @insert(target, links)
  if not @certain.has(source) { @certain.remove(target) }
  if not @hollow.has(source) { @hollow.remove(target) }
  @origins.add_row(target, source)
}

// Returns the link between two places that may be the same, if one of these links holds.
fn either(first: Link, second: Link) -> Link {
  if first is :always and second is :always { :always } else { :sometimes }
}

// Lets a place that has no links be dissolved, and links it both ways with others.
fn Facts.insert(edit self, place: PlaceId, take links: Map<PlaceId, Link>) {
  proved require not links.has(place) and every a: PlaceId { stored(@links, place, a) is none }
  proved require every a: PlaceId { links.get(a) is not some(:never_same) }
  proved require every a: PlaceId { not links.has(a) or @possible.has(a) }

  claim every a: PlaceId { @possible.has(a) == (a == place or (old @possible).has(a)) }
  claim every a: PlaceId, b: PlaceId {
    stored(@links, a, b)
      == if a == place {
        (old links).get(b)
      } else if b == place {
        (old links).get(a)
      } else {
        stored(old @links, a, b)
      }
  }

  for other, link in links {
    invariant every a: PlaceId, b: PlaceId {
      stored(@links, a, b)
        == if b == place and not _rest.has(a) { links.get(a) } else { stored(old @links, a, b) }
    }

    @links.get_or_insert_by(other, () => Map())[place] = link
  }

  if not links.is_empty() { @links[place] = links }
  @possible.add(place)
}

// The place's id has been tested.
pub fn Facts.assume(edit self, place: PlaceId, is_dissolved: Bool) {
  claim every now: Snapshot {
    if (old self).describe(now) and is_dissolved == (id(now, place) != 0) { @describe(now) }
  }

  if not @possible.has(place) { return }
  twins = @aliases(place).filter(other => @link(place, other) is :always) + [place]
  for twin in twins {
    if is_dissolved { @confirm(twin) } else { @clear(twin) }
  }
}

fn Facts.confirm(edit self, place: PlaceId) {
  claim every now: Snapshot {
    if (old self).describe(now) and id(now, place) != 0 { @describe(now) }
  }

  @certain.add(place)
  @hollow.add(place)
}

// The place's record is built, so each place that had its id now has 0.
pub fn Facts.build(edit self, place: PlaceId) {
  claim every before: Snapshot, after: Snapshot {
    if (old self).describe(before) and builds(before, after, place) { @describe(after) }
  }

  // Places with equal ids still have equal ids, so every link stays.
  names = @aliases(place) + [place]
  for i, name in names {
    invariant every now: Snapshot {
      if (old self).describe(now) { @describe(now) }
    }

    invariant every each in names[..i] { not @is_dissolved(each) and not @is_hollow(each) }

    @doubt(name)
  }

  @assume(place, false)
}

// The place may not be dissolved, and may then hold anything.
pub fn Facts.doubt(edit self, place: PlaceId) {
  claim every before: Snapshot, after: Snapshot {
    if (old self).describe(before)
        and changes_only(before, after, place)
        and content(after, place)
          == Content { ..content(before, place), is_nil: content(after, place).is_nil } {
      @describe(after)
    }
  }

  claim keeps_others(old self, self, place)
  claim not @is_dissolved(place) and not @is_hollow(place)

  @certain.remove(place)
  @hollow.remove(place)
}

// Returns what holds where two paths meet.
pub fn Facts.merged(take self, other: Facts) -> Facts {
  claim every now: Snapshot {
    if (old self).describe(now) or other.describe(now) { result.describe(now) }
  }

  var links: Links = Map()
  places = @links.keys() + other.links.keys().filter(place => not @links.has(place))
  prove every a: PlaceId { places.has(a) == (@links.has(a) or other.links.has(a)) }
  for i, place in places {
    invariant every a: PlaceId, b: PlaceId {
      stored(links, a, b) == if places[..i].has(a) { merged_link(self, other, a, b) } else { none }
    }

    links[place] = merged_links(self, other, place)
  }

  prove every a: PlaceId, b: PlaceId { stored(links, a, b) == merged_link(self, other, a, b) }
  @links = links
  @possible.add_all(other.possible)
  @certain.retain_all(other.certain)
  @hollow.retain_all(other.hollow)
  @origins.add_all(other.origins)
  self
}

fn merged_links(first: Facts, second: Facts, place: PlaceId) -> Map<PlaceId, Link> {
  claim every b: PlaceId { result.get(b) == merged_link(first, second, place, b) }

  // This runs for each place at each branch, so it starts from a copy and looks up little.
  var links = copy first.links.get(place) else Map()
  for alias, edit link in links {
    if link is :always { link = either(link, second.link(place, alias)) }
  }

  prove every b: PlaceId {
    links.get(b)
      == if stored(first.links, place, b) is none {
        none
      } else {
        merged_link(first, second, place, b)
      }
  }

  others = second.links.get(place) else return links
  for alias, link in others {
    invariant every b: PlaceId {
      links.get(b)
        == if stored(first.links, place, b) is none and _rest.has(b) {
          none
        } else {
          merged_link(first, second, place, b)
        }
    }

    if not links.has(alias) { links[alias] = either(first.link(place, alias), link) }
  }

  links
}
