// Remembers where each number was seen, for --where.
import ./finder { Reason, Sighting }
import ./locations { Location }
import ./numbers { NumberId }

// The part of a location that a text is.
pub type Part = in_name | in_contents

// Lines and columns count from 1. `start` only tells apart the occurrences in one name.
pub type Spot = in_name(start: Size) | on_line(line: Size, column: Size?)

// One occurrence of a number, as one kind. Whether the number counts is only known at the end.
pub data Place { number: NumberId, kind: Size, reason: Reason, spot: Spot }

// A link that's named on the command line has the same path as the folder that it leads to.
data LocationKey { path: Text, is_folder: Bool }

fn key_of(location: Location) -> LocationKey {
  LocationKey { path: location.path, is_folder: location.is_folder }
}

// These are kept here, and not in each Location, so that they take no memory without --where.
pub type Places {
  limit: Size,
  count: Size = 0,
  kept: Map<LocationKey, List<Place>> = Map(),
  with_unkept: Set<LocationKey> = Set(),
}

pub fn Places.new(limit: Size) -> Places { Places { limit } }

// They're in the order that they were found.
pub fn Places.kept_in(self, location: Location) -> [Place] { @kept.get(key_of(location)) else [] }

pub fn Places.has_unkept_in(self, location: Location) -> Bool { @with_unkept.has(key_of(location)) }

pub fn Places.add(edit self, location: Location, place: Place) {
  // A folder's name is searched each time that it's reached.
  if place.spot is :in_name(_) and @kept_in(location).has(place) { return }
  if @count == @limit {
    @with_unkept.add(key_of(location))
  } else {
    @kept.get_or_insert(key_of(location), []).push(place)
    @count += 1
  }
}

// Follows the sightings through one text, so that its lines are only counted once.
pub type Locator { part: Part, at: Size = 0, line: Size = 1 }

pub fn Locator.new(part: Part) -> Locator { Locator { part } }

// Call this with each sighting in turn. The text is decoded, so all its lines end in LF.
pub fn Locator.spot_of(edit self, text: [u8], sighting: Sighting) -> Spot {
  if @part is :in_name { return :in_name(sighting.start) }
  @line += text[@at..sighting.start].count(byte => byte == '\n')
  @at = sighting.start
  :on_line(@line, sighting.column)
}
