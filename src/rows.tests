import ./samples { office_rules }

expect lines_text([3412, 3412]) == "line 3412"
expect lines_text([1, 2]) == "lines 1-2"
expect lines_text([2, 3, 3, 4, 6, 1000, 1001]) == "lines 2-4, 6, 1000-1001"

test "after 20 lines or ranges, the rest are counted" {
  given = List.filled_by(20, index => Size(2 * index + 1))
  (count, more) = each(
    (0, ""),
    (1, " and 1 more line"),
    (2, " and 2 more lines"),
    (1203, " and 1,203 more lines"),
  )

  rest = List.filled_by(count, index => Size(100 + index))
  expect lines_text(given + rest + rest) == "lines {given.map(line => "{line}").join(", ")}{more}"
}

type Step = Int where 0 <= it <= 3

test "a row can be read back as its lines" (steps: List<Step>, rounds: Step) {
  var lines: List<Size> = [1]
  for _ in 0..=3 * rounds {
    for step in steps { lines.push(lines[lines.size - 1] + step) }
  }

  (listed, more) = lines_text(lines).cut_text(" and ")
  parts = (listed.cut(' ').1 else "").split(',').map(part => part.trim())
  var given = List<Size>()
  for part in parts {
    (first, last) = part.cut('-')
    for line in parse(first)..=parse(last else first) { given.push(line) }
  }

  lines.dedup()
  counted = more.map(text => parse(text.cut(' ').0.replace(",", ""))) else 0
  expect given == lines[..lines.size - counted]
  expect parts.size == min(20, lines.count(line => not lines.has(line + 1)))
}

fn parse(digits: Str) -> Size { Size(digits.parse_digits(10) else panic("not a number")) }

test "a kind's name can't break a row, or pass for a mask" {
  var rules = office_rules()
  rules.kinds[0].name = "pass\nport?"
  expect row_text(Row { area: :in_name, kind: 0, reason: :named }, [], rules)
    == "its name: pass\u{fffd}port\u{fffd}, named"
}
