// Words the rows that --where adds. They're made of positions, reasons and the rules' names for
// kinds, so nothing from inside a file can get into one.
import ./finder { Reason }
import ./locations { Finding, Location }
import ./names { plain_characters }
import ./numbers { NumberId }
import ./places { Place, Places }
import ./rules { Rules }

// A row gives this many lines or ranges, and counts the rest.
const max_ranges = 20

// What the places in one row have in common.
data Row { area: Area, kind: Size, reason: Reason }
type Area = in_name | in_lines(column: Size?)

// Consecutive lines, with both ends included.
data Range { first: Size, last: Size }

// `counted` has the numbers that count for the location.
pub fn location_rows(
  location: Location,
  counted: Map<NumberId, Finding>,
  places: Places,
  rules: Rules,
) -> List<Text> {
  // Nobody takes the rows for all that there is, if some of the location wasn't read or kept.
  claim if location.gap is not none or places.has_unkept_in(location) {
    result.last() is some(row) and row == "there may be more"
  }

  var rows =
    group_places(places.kept_in(location), counted).map((row, lines) => row_text(row, lines, rules))
  if location.gap is not none or places.has_unkept_in(location) { rows.push("there may be more") }

  rows
}

// Gives each row's lines. A name is searched before the contents, and a number's kinds in the
// rules' order, so the rows come out in the order that they're printed.
fn group_places(places: [Place], counted: Map<NumberId, Finding>) -> Map<Row, List<Size>> {
  // Each place of a number that counts is in a row.
  claim every place in places {
    if counted.has(place.number) {
      result.get(row_of(place)) is some(lines)
        and (place.spot is not :on_line(line, _) or lines.has(line))
    }
  }

  // There's no other row, and no other line.
  claim every row, lines in result {
    (any place in places { counted.has(place.number) and is_in(place, row) })
      and every line in lines {
        any place in places {
          counted.has(place.number)
            and is_in(place, row)
            and place.spot is :on_line(given, _)
            and given == line
        }
      }
  }

  var lines_of = Map<Row, List<Size>>()
  for place in places {
    if not counted.has(place.number) { continue }
    edit lines = lines_of.get_or_insert(row_of(place), [])
    if place.spot is :on_line(line, _) { lines.push(line) }
  }

  lines_of
}

spec fn is_in(place: Place, row: Row) -> Bool {
  place.kind == row.kind and place.reason == row.reason and match place.spot {
    :in_name(_) => row.area is :in_name
    :on_line(_, column) => row.area == :in_lines(column)
  }
}

fn row_of(place: Place) -> Row {
  claim is_in(place, result)

  area: Area = if place.spot is :on_line(_, column) { :in_lines(column) } else { :in_name }
  Row { area, kind: place.kind, reason: place.reason }
}

fn row_text(row: Row, lines: [Size], rules: Rules) -> Text {
  position = match row.area {
    :in_name => "its name"
    :in_lines(none) => lines_text(lines)
    :in_lines(some(column)) => "column {column}, {lines_text(lines)}"
  }

  "{position}: {plain_characters(rules.kinds[row.kind].name).utf8_lossy()}, {row.reason.text}"
}

fn lines_text(lines: [Size]) -> Text {
  ranges = ranges_of(lines)
  if ranges is [only] and only.first == only.last { return "line {only.first}" }

  given = ranges.first_items(max_ranges)
  text = "lines {given.map(range => range.text()).join(", ")}"
  more = ranges[given.size..].sum(range => range.last - range.first + 1)
  if more == 0 { return text }
  "{text} and {more.with_commas()} more {if more == 1 { "line" } else { "lines" }}"
}

fn Range.text(self) -> Text {
  if @first == @last { "{@first}" } else { "{@first}-{@last}" }
}

// The ranges have each of the lines, and no other. They rise, and no two could be joined.
spec fn are_ranges_of(ranges: [Range], lines: [Size]) -> Bool {
  (every line in lines {
    any range in ranges { range.first <= line <= range.last }
  })
    and (every range in ranges {
      range.first <= range.last and every line in range.first..=range.last { lines.has(line) }
    })
    and every at in 1..ranges.size { ranges[at - 1].last + 1 < ranges[at].first }
}

fn ranges_of(lines: [Size]) -> List<Range> {
  claim are_ranges_of(result, lines)

  var ranges = List<Range>()
  rising = lines.sorted()
  for at, line in rising {
    invariant are_ranges_of(ranges, rising[..at])
    invariant at == 0 or (ranges.last() is some(latest) and latest.last == rising[at - 1])

    if edit ranges.last() is some(range) and line <= range.last + 1 {
      range.last = line
    } else {
      ranges.push(Range { first: line, last: line })
    }
  }

  ranges
}
