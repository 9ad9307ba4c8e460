type SmallNumber = Int where 0 <= it < 5

fn holding(sightings: [(SmallNumber, Weight)]) -> Location {
  var location = Location { path: "a", is_folder: false, gap: none }
  for (number, weight) in sightings { location.note(NumberId(number), Finding { kind: 0, weight }) }
  location
}

// Gives each item's location, its count of numbers and its count of likely ones.
fn ranking(locations: [Location]) -> List<(Int, Int, Int)> {
  cleanup_list(locations)
    .map(item => (Int(item.location), Int(item.numbers.size), item.likely_count))
}

test "many repeats of one number rank below two distinct ones" {
  repeats = holding([(1, :likely), (1, :possible), (1, :likely)])
  expect ranking([repeats, holding([(2, :possible), (3, :possible)])]) == [(1, 2, 0), (0, 1, 1)]
}

test "a number that's likely in one file strengthens its sightings in others" {
  others = [holding([(1, :set_aside)]), holding([(1, :possible)]), holding([(1, :approved)])]
  expect ranking(others) == [(1, 1, 0)]
  expect ranking(others + [holding([(1, :likely)])]) == [(1, 1, 1), (3, 1, 1), (0, 1, 0)]
}

test "the ranking matches a plain model" (files: List<List<(SmallNumber, Weight)>>) {
  var rows = List<(Int, Int, Int)>()
  for index, file in files {
    var count = 0, likely = 0
    for number in 0..5 {
      is_confirmed = files.any(other => other.has((number, :likely)))
      is_seen = file.has((number, :likely)) or file.has((number, :possible))
      if is_seen or (is_confirmed and file.has((number, :set_aside))) { count += 1 }
      if is_seen and is_confirmed { likely += 1 }
    }

    if count > 0 { rows.push((index, count, likely)) }
  }

  expect ranking(files.map(file => holding(file))) == rows.sorted_by(row => (-row.1, -row.2, row.0))
}

test "a survey with a gap isn't clean" {
  expect verdict_of([], []) == :clean
  expect verdict_of([holding([]), Location { ..holding([]), gap: :too_long }], []) == :incomplete
}
