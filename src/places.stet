// Remembers where each number was seen, for --where.
import ./finder { Reason, Sighting }
import ./numbers { NumberId }

// The part of a location that a text is.
pub type Part = in_name | in_contents

// Lines and columns count from 1. `start` only tells apart the occurrences in one name.
pub type Spot = in_name(start: Size) | on_line(line: Size, column: Size?)

// One occurrence of a number, as one kind. Whether the number counts is only known at the end.
pub data Place { number: NumberId, kind: Size, reason: Reason, spot: Spot }

// These are kept by path, and not in each Location, so that they take no memory without --where.
pub type Places {
  limit: Size,
  count: Size = 0,
  kept: Map<Text, List<Place>> = Map(),
  paths_with_unkept: Set<Text> = Set(),
}

pub fn Places.new(limit: Size) -> Places { Places { limit } }

// They're in the order that they were found.
pub fn Places.kept_in(self, path: Str) -> [Place] { @kept.get(path) else [] }

pub fn Places.has_unkept_in(self, path: Str) -> Bool { @paths_with_unkept.has(path) }

pub fn Places.add(edit self, path: Str, place: Place) {
  // A folder's name is searched each time that it's reached.
  if place.spot is :in_name(_) and @kept_in(path).has(place) { return }
  if @count == @limit {
    @paths_with_unkept.add(path)
  } else {
    @kept.get_or_insert(path, []).push(place)
    @count += 1
  }
}

// Follows the sightings through one text, so that its lines are only counted once.
pub type Locator { part: Part, at: Size = 0, line: Size = 1 }

pub fn Locator.new(part: Part) -> Locator { Locator { part } }

// Call this with each sighting in turn. The text is decoded, so all its lines end in LF.
pub fn Locator.spot_of(edit self, text: [u8], sighting: Sighting) -> Spot {
  if @part is :in_name { return :in_name(sighting.start) }
  @line += text[@at..sighting.start].count(byte => byte == '\n')
  @at = sighting.start
  :on_line(@line, sighting.column)
}
