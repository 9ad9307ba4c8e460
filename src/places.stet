// Remembers where each number was seen, for --where.
import ./finder { Reason, Sighting }
import ./locations { Location }
import ./numbers { NumberId }

// The part of a location that a text is.
pub type Part = in_name | in_contents

// Lines and columns count from 1. `start` only tells apart the occurrences in one name.
pub type Spot = in_name(start: Size) | on_line(line: Size, column: Size?)

pub spec fn Spot.line(self) -> Int? {
  if self is :on_line(line, _) { line } else { none }
}

// One occurrence of a number, as one kind. Whether the number counts is only known at the end.
pub data Place { number: NumberId, kind: Size, reason: Reason, spot: Spot }

// A link that's named on the command line has the same path as the folder that it leads to.
pub data LocationKey { path: Text, is_folder: Bool }

pub fn key_of(location: Location) -> LocationKey {
  LocationKey { path: location.path, is_folder: location.is_folder }
}

// These are kept here, and not in each Location, so that they take no memory without --where.
pub type Places {
  pub readonly limit: Size,
  count: Size = 0,
  kept: Map<LocationKey, List<Place>> = Map(),
  with_unkept: Set<LocationKey> = Set(),
}
  // No more places are kept than the limit allows, and none is dropped while there's room.
  claim @count <= @limit and @count == @kept.values().sum(places => places.size)
  claim @with_unkept.is_empty() or @count == @limit

pub fn Places.new(limit: Size) -> Places { Places { limit } }

// They're in the order that they were found.
pub fn Places.kept_in(self, location: Location) -> [Place] { @kept.get(key_of(location)) else [] }

pub fn Places.has_unkept_in(self, location: Location) -> Bool { @with_unkept.has(key_of(location)) }

// Whether there's such a place, or the location is known to have more than were kept.
pub spec fn Places.accounts_for(
  self,
  key: LocationKey,
  number: NumberId,
  kind: Size,
  reason: Reason,
  line: Int?,
) -> Bool {
  opaque
  @with_unkept.has(key) or any place in (@kept.get(key) else []) {
    place.number == number
      and place.kind == kind
      and place.reason == reason
      and place.spot.line() == line
  }
}

pub fn Places.add(edit self, location: Location, place: Place) {
  // The place is kept, or its location is known to have more.
  claim @kept_in(location).has(place) or @has_unkept_in(location)
  claim @accounts_for(key_of(location), place.number, place.kind, place.reason, place.spot.line())
  claim every number: NumberId, kind: Size, reason: Reason, line: Int? {
    if (old self).accounts_for(key_of(location), number, kind, reason, line) {
      @accounts_for(key_of(location), number, kind, reason, line)
    }
  }

  // Nothing is forgotten, and nothing else is added, there or anywhere.
  claim @limit == old @limit and @with_unkept.has_all(old @with_unkept)
  claim every key in @with_unkept { key == key_of(location) or (old @with_unkept).has(key) }
  claim (old self).kept_in(location) == @kept_in(location)
    or (old self).kept_in(location) + [place] == @kept_in(location)
  claim every key: LocationKey {
    key == key_of(location) or @kept.get(key) == (old @kept).get(key)
  }

  // A folder's name is searched each time that it's reached.
  if place.spot is :in_name(_) and @kept_in(location).has(place) { return }
  if @count == @limit {
    @with_unkept.add(key_of(location))
  } else {
    @kept.get_or_insert(key_of(location), []).push(place)
    @count += 1
  }
}

// Follows the sightings through one text, so that its lines are only counted once.
pub type Locator { pub readonly part: Part, at: Size = 0, line: Size = 1 }

pub fn Locator.new(part: Part) -> Locator { Locator { part } }

pub spec fn Locator.is_from(self, text: [u8]) -> Bool {
  @at <= text.size and @line == line_at(text, @at)
}

// The line that a position is on. Those in a name have none.
pub spec fn line_in(part: Part, text: [u8], at: Size) -> Int? {
  if part is :in_contents { line_at(text, at) } else { none }
}

spec fn line_at(text: [u8], at: Size) -> Int {
  1 + text.first_items(at).count(byte => byte == '\n')
}

// Call this with each sighting in turn. The text is decoded, so all its lines end in LF.
pub fn Locator.spot_of(edit self, text: [u8], sighting: Sighting) -> Spot {
  claim @part == old @part and (result is :in_name(_)) == (@part is :in_name)
  claim if (old self).is_from(text) { @is_from(text) }
  claim if (old self).is_from(text) and result is :on_line(line, column) {
    line == line_at(text, sighting.start) and column == sighting.column
  }

  if @part is :in_name { return :in_name(sighting.start) }
  @line += text[@at..sighting.start].count(byte => byte == '\n')
  @at = sighting.start
  :on_line(@line, sighting.column)
}
