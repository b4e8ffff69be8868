// What's known, at one point in a function, about the places that may hold a dissolved record.
//
// As the new program runs, each place has an id. It's 0 if the place holds nil or a real record.
// Otherwise it's the serial number of a record that hasn't been built, and the places that name
// that record all have the same one. These facts say which tests of ids can be left out.

pub type PlaceId = Int

// Whether two places name the same dissolved record. With `always`, their ids may both be 0.
pub type Link = never_same | sometimes | always

data Entry {
  is_certain: Bool,
  sites: Set<Size>,           // the position of each `new` that may have made the record
  links: Map<PlaceId, Link>,  // A place that's left out is never the same.
}

pub type Facts {
  entries: Map<PlaceId, Entry>,  // A place with no entry isn't dissolved.
  hollow: Set<PlaceId>,          // the places that hold nil whenever they aren't dissolved
}

pub fn Facts.new() -> Facts { Facts { entries: Map(), hollow: Set() } }

pub fn Facts.may_be_dissolved(self, place: PlaceId) -> Bool { @entries.has(place) }

pub fn Facts.is_dissolved(self, place: PlaceId) -> Bool {
  @entries.get(place) is some(entry) and entry.is_certain
}

pub fn Facts.is_hollow(self, place: PlaceId) -> Bool { @hollow.has(place) }

pub fn Facts.link(self, first: PlaceId, second: PlaceId) -> Link {
  if first == second { return :always }
  entry = @entries.get(first) else return if @entries.has(second) { :never_same } else { :always }
  entry.links.get(second) else :never_same
}

// Returns the other places that may name this one's dissolved record.
pub fn Facts.aliases(self, place: PlaceId) -> List<PlaceId> {
  entry = @entries.get(place) else return []
  entry.links.keys().sorted()
}

pub fn Facts.sites(self, place: PlaceId) -> List<Size> {
  entry = @entries.get(place) else return []
  entry.sites.keys()
}

// The place's id becomes 0.
pub fn Facts.clear(edit self, place: PlaceId) {
  @hollow.swap_remove(place)
  entry = @entries.swap_remove(place) else return
  for other, _ in entry.links { @entries[other].links.swap_remove(place) }
}

// The place holds nil. It mustn't be a field, since building its record would leave this fact
// stale.
pub fn Facts.set_nil(edit self, place: PlaceId) {
  @clear(place)
  @hollow.add(place)
}

// The place gets an id that no other has.
pub fn Facts.create(edit self, place: PlaceId, site: Size) {
  @clear(place)
  @entries[place] = Entry { is_certain: true, sites: Set.of([site]), links: Map() }
  @hollow.add(place)
}

// The target gets the source's id.
pub fn Facts.share(edit self, target: PlaceId, source: PlaceId) {
  require target != source

  @clear(target)
  var entry = copy @entries.get(source) else return
  entry.links[source] = :always
  for other, link in entry.links { @entries[other].links[target] = link }
  @entries[target] = entry
  if @hollow.has(source) { @hollow.add(target) }
}

// The place's id has been tested.
pub fn Facts.assume(edit self, place: PlaceId, is_dissolved: Bool) {
  if not @entries.has(place) { return }
  twins = @aliases(place).filter(other => @link(place, other) is :always)
  for each in twins + [place] {
    if is_dissolved {
      @entries[each].is_certain = true
      @hollow.add(each)
    } else {
      @clear(each)
    }
  }
}

// Returns what holds where two paths meet.
pub fn Facts.merged(self, other: Facts) -> Facts {
  var entries = Map<PlaceId, Entry>()
  for place, _ in @entries { entries[place] = merged_entry(self, other, place) }
  for place, _ in other.entries {
    if not entries.has(place) { entries[place] = merged_entry(self, other, place) }
  }

  Facts { entries, hollow: @hollow.intersection(other.hollow) }
}

fn merged_entry(first: Facts, second: Facts, place: PlaceId) -> Entry {
  var links = Map<PlaceId, Link>()
  for alias in first.aliases(place) + second.aliases(place) {
    is_always = first.link(place, alias) is :always and second.link(place, alias) is :always
    links[alias] = if is_always { :always } else { :sometimes }
  }

  Entry {
    is_certain: first.is_dissolved(place) and second.is_dissolved(place),
    sites: Set.of(first.sites(place) + second.sites(place)),
    links,
  }
}
