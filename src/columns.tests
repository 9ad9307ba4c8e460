// Draws documents that look more or less like tables, and asks what becomes of their numbers.
import ./decoding { decode }
import ./finder { Reason, find_numbers }
import ./samples { office_rules, weights_in }

table Style | opening: Str | separator: Str | closing: Str {
  commas    | ""           | ","            | ""
  trailing  | ""           | ";"            | ";"
  tabs      | ""           | "\t"           | ""
  markdown  | "| "         | " | "          | " |"
  aligned   | ""           | "    "         | ""
}

fn Style.row(self, cells: [Str]) -> Text { "{@opening}{cells.join(@separator)}{@closing}\n" }

table Filler | text: Str {
  plain      | "Ann"
  harmless   | "invoice"
  remark     | "invoice sent"
  kind       | "ID"
  date       | "2027-01-09"
  empty      | ""
}

type Fillers = List<Filler> where 1 <= it.size <= 3
type Rows = List<Fillers> where it.size <= 4

fn Style.rows(self, rows: [Fillers]) -> Text {
  rows.map(row => @row(row.map(filler => filler.text))).join("")
}

fn expect_counted(text: Str, count: Int) {
  expect weights_in(text).count(weight => weight is :possible | :likely) == count
}

test "a form's field is counted, whatever is above it" (style: Style, above: Rows) {
  value = each("P12345671", "no. P12345671", "P12345671 / P76543219")
  expect_counted(style.rows(above) + style.row(["Passport:", value]), value.count("P"))
}

test "so is a list under its kind's name" (style: Style, above: Rows) {
  title = each("Passports:", "Here are the passports, all new, as promised, with names")
  list = style.row(["P12345671", "Ann"]) + style.row(["P76543219", "Bo"])
  expect_counted("{style.rows(above)}{title}\n{list}", 2)
}

test "a ledger's invoice numbers stay set aside, on each of its pages" (style: Style) {
  page = style.row(["name", "service", "invoice"]) + style.row(["Ann", "passport", "P12345671"])
  footer = each("", "Page 1\n", "Passport office\n", "Passport office, page 1\n")
  expect weights_in(page + footer + page) == [:set_aside, :set_aside]
}

// An export's rows, each with an invoice number and a passport number that only its heading names.
fn Style.export_row(self, notes: Str) -> Text { @row(["Bo", notes, "046454286", "P12345672"]) }

fn Style.export_headings(self) -> Text { @row(["name", "notes", "invoice", "passport"]) }

test "a title doesn't take the place of the headings" (style: Style, title: Filler) {
  text = style.row([title.text, "", "", ""]) + style.export_headings() + style.export_row("none")
  expect weights_in(text) == [:set_aside, :possible]
}

test "nor do stray lines among the rows" (style: Style, strays: Rows) {
  var text = style.export_headings(), is_named = false
  for index, stray in strays {
    // A blank line would end the table.
    text.add(style.row(["see"] + stray.first_items(2).map(filler => filler.text)))
    text.add(style.export_row("none"))

    // The invoice column is in doubt once a stray line has named a kind.
    if stray.first_items(2).has(:kind) { is_named = true }
    expect weights_in(text)[2 * index..]
      == [if is_named { :possible } else { :set_aside }, :possible]
  }
}

test "nor does anything in a quoted cell" (style: Style, note: Rows) {
  quoted = "\"{style.rows(note)}\""
  first = each(style.export_row(quoted), style.row(["Ann", quoted, "none", "none"]))
  weights = weights_in(style.export_headings() + first + style.export_row("none"))
  expect weights.size == 2 + 2 * first.count("P12345672")
  expect weights.chunks(2).all(row => row == [:set_aside, :possible])
}

test "a second table takes over, even with no blank line before it" (style: Style) {
  first = style.row(["invoice", "name"]) + style.row(["130692544", "Ann"])
  export = style.export_headings() + style.export_row("none")
  expect weights_in(first + export + style.row(["130692544", "Ann"]))
    == [:set_aside, :set_aside, :possible, :possible]
}

test "a quoted cell's own lines are read as ordinary text" {
  expect weights_in("name,notes,invoice\nAnn,\"passports:\nP12345672\n\",046454286")
    == [:possible, :set_aside]
}

test "a mark for inches doesn't join two rows" {
  expect weights_in("height,passport\n6\",\n,P12345672\n5\",\n") == [:possible]
}

data Remarks { first: Filler, second: Filler }
type RemarkRows = List<Remarks> where it.size <= 4

// The top row is either headings that don't call the last column harmless, or already data.
test "no row makes a column harmless for the rows below" (style: Style, rows: RemarkRows) {
  var text = style.row(["name", each("notes", "invoice", "ID"), each("document", "P76543219")])
  for row in rows {
    text.add(style.row(["Ann", row.first.text, row.second.text]))
  }

  text.add(style.row(["Bo", "none", "P12345671"]))
  expect weights_in(text).last() is some(:possible | :likely)
}

test "nor does a line of JSON" (names: Fillers) {
  members = names.map(name => "  \"{name.text}\": {each("null", "\"\"", "true")},\n").join("")
  expect_counted("\{\n{members}  \"refs\": [\n    \"P12345671\",\n    \"P76543219\"\n  ]\n}", 2)
}

test "real headings still do, below a spreadsheet's own top lines" (style: Style) {
  top = style.row(["Fees", "", "", ""]) + style.row(["Printed:", "Monday", "", ""])
  expect weights_in(top + style.export_headings() + style.export_row("none"))
    == [:set_aside, :possible]
}

table Subtitle | text: Str                     | names_passport: Bool | names_id: Bool {
  plain        | "Renewals"                    | false                | false
  passport     | "Passport renewals"           | true                 | false
  with_comma   | "Passport renewals, November" | true                 | false
  id           | "ID cards"                    | false                | true
  file         | "On file"                     | false                | false
}

// A spreadsheet pads a subtitle to the table's width.
data Section { subtitle: Subtitle, is_padded: Bool, has_total: Bool }
type Sections = List<Section> where 1 <= it.size <= 3

test "a subtitle never lists a number without its kind's shape" (style: Style, sections: Sections) {
  amount = if style is :commas { "80.00" } else { each("80.00", "80,00") }
  var text = style.row(["invoice", "service", "amount"]), expected = List<Bool>()
  var names_passport = false, names_id = false
  for section in sections {
    subtitle = section.subtitle
    is_padded = section.is_padded and not subtitle.text.has(',')
    text.add(if is_padded { style.row([subtitle.text, "", ""]) } else { "{subtitle.text}\n" })
    if section.has_total { text.add(style.row(["total", "passports", amount])) }
    for number in ["046454286", "P12345671"] { text.add(style.row([number, "new", amount])) }

    if subtitle.names_passport { names_passport = true }
    if subtitle.names_id { names_id = true }
    expected.extend([names_id, names_passport])
  }

  expect weights_in(text).map(weight => weight is not :set_aside) == expected
}

test "a padded subtitle still names its column, and a second table may follow it" {
  above = "invoice,name,fee\n130692544,Ann,1\nPassports,,\n"
  expect weights_in("{above}P12345671,Bo,1\nP12345672,Cy,1") == [:set_aside, :likely, :possible]
  expect weights_in("{above}ref,passport,fee\n046454286,P12345672,1")
    == [:set_aside, :possible, :possible]
}

test "a number's column is its cell's, whatever is in the other cells" (
  style: Style,
  before: Fillers,
  after: Fillers,
) {
  names = (before + after).map(_ => "name")
  cells = before.map(filler => "\"{filler.text}{style.separator}\"")
    + ["P12345671"]
    + after.map(filler => "\"{filler.text}\"")
  text = style.row(names + ["passport"]) + style.row(cells.map(cell => cell[..]))
  var columns = List<Size?>()
  find_numbers(office_rules(), text, sighting => columns.push(sighting.column))

  // A bar at the start of a row has an empty cell before it.
  expect columns == [before.size + if style is :markdown { 2 } else { 1 }]
}

// Surveys a file's text as it's written, and gives each number's column and reason.
fn places_in(text: Str) -> List<(Size?, Reason)> {
  var places = List<(Size?, Reason)>()
  find_numbers(
    office_rules(),
    decode(text),
    sighting => places.push((sighting.column, sighting.reason)),
  )
  places
}

// A column's heading and cells, and what the table in README.md makes of its numbers.
table Column | heading: Str | cell: Str   | reason: Reason? {
  name       | "name"       | "李明"      | none
  notes      | "notes"      | "paid"      | none
  passport   | "passport"   | "P12345671" | :named
  mistyped   | "passport"   | "P12345672" | :wrong_check_digit
  invoice    | "invoice"    | "046454286" | :looks_harmless
}

// `others` stand on each side of a column with numbers, so that there's always a table.
data Grid { before: Others, column: Column, after: Others }
  where column.reason is not none and before.size + after.size > 0

type Others = List<Column> where it.size <= 3

fn Grid.columns(self) -> List<Column> { @before + [@column] + @after }

fn Grid.row_of_places(self, first_column: Size = 1) -> List<(Size?, Reason)> {
  var places = List<(Size?, Reason)>()
  for index, column in @columns() {
    if column.reason is some(reason) { places.push((first_column + index, reason)) }
  }

  places
}

table WideMark | text: Str {
  comma        | "，"
  semicolon    | "；"
  bar          | "｜"
}

type WideMarks = List<WideMark> where it.size <= 3

// Puts marks in each of a row's cells that has neither a number nor a label.
fn with_marks(columns: [Column], marks: [WideMark], is_heading: Bool) -> List<Text> {
  tail = marks.map(mark => "{mark.text}京").join("")
  columns.map(column => {
    text = if is_heading { column.heading } else { column.cell }
    if column.reason is none { "{text}{tail}" } else { "{text}" }
  })
}

test "no full-width mark in a cell moves a number out from under its heading" (
  style: Style,
  grid: Grid,
  in_headings: WideMarks,
  in_rows: [WideMarks; 2],
) {
  var text = style.row(with_marks(grid.columns(), in_headings, true).map(cell => cell[..]))
  for marks in in_rows {
    text.add(style.row(with_marks(grid.columns(), marks, false).map(cell => cell[..])))
  }

  row = grid.row_of_places(if style is :markdown { 2 } else { 1 })
  expect places_in(text) == row + row
}

test "full-width separators still separate, in any mix with ordinary ones" (
  grid: Grid,
  is_wide: [[Bool; 7]; 3],
) {
  (ordinary, wide) = each((",", "，"), (";", "；"), ("|", "｜"), (" | ", " ｜ "))
  var text = ""
  for line in 0..3 {
    for index, column in grid.columns() {
      if index > 0 {
        text.add(if is_wide[line][index] { wide } else { ordinary })
      }

      text.add(if line == 0 { column.heading } else { column.cell })
    }

    text.add("\n")
  }

  // Otherwise a row might also line up by the ordinary ones alone.
  counts = text.lines().map(line => line.count(ordinary))
  is_clear =
    counts[0] is 0 or counts[0] == grid.columns().size - 1 or not counts[1..].has(counts[0])
  if is_clear {
    expect places_in(text) == grid.row_of_places() + grid.row_of_places()
  }
}

test "outside a table, a full-width mark ends a clause and splits a phrase" (mark: WideMark) {
  expect places_in("invoice{mark.text}P12345671") == [(none, :unnamed)]
  expect places_in("Ann{mark.text}invoice\nP12345671") == [(none, :unnamed)]
  expect places_in("passport{mark.text}fee P12345671") == [(none, :named)]
}

table Padding | text: Str  | repeats: Size {
  nothing     | " "        | 0
  one         | " "        | 1
  two         | " "        | 2
  long        | " "        | 130
  full_width  | "\u{3000}" | 2
}

// The padding before and after each cell of a row.
type RowPadding = [(Padding, Padding); 9]

fn padded_row(cells: [Str], separator: Str, padding: RowPadding) -> Text {
  var padded = List<Text>()
  for index, cell in cells {
    (left, right) = padding[index]
    padded.push("{left.text.repeat(left.repeats)}{cell}{right.text.repeat(right.repeats)}")
  }

  "{padded.join(separator)}\n"
}

test "no padding moves a number out from under its heading" (
  grid: Grid,
  padding: [RowPadding; 3],
  is_framed: Bool,
) {
  separator = each("|", "｜", ",", "，", ";", "\t")
  frame: List<Str> = if is_framed { [""] } else { [] }
  headings = frame + grid.columns().map(column => column.heading) + frame
  cells = frame + grid.columns().map(column => column.cell) + frame
  text = padded_row(headings, separator, padding[0])
    + padded_row(cells, separator, padding[1])
    + padded_row(cells, separator, padding[2])

  row = grid.row_of_places(first_column: 1 + frame.size)
  expect places_in(text) == row + row
}

table BarCell | text: Str {
  plain       | "Ann"
  empty       | ""
  harmless    | "invoice"
  kind        | "passport"
  date        | "2027-01-09"
  valid       | "P12345671"
  mistyped    | "P12345672"
}

type BarCells = List<BarCell> where 2 <= it.size <= 3

// `again` repeats the first row, as a report's next page does.
type BarLine = row(BarCells) | again | rule | title | spaced_title
type BarLines = List<(BarLine, RowPadding)> where it.size <= 6

fn bar_document(first: BarCells, lines: BarLines, is_padded: Bool) -> Text {
  lines
    .map(((line, padding)) => {
      cells = match line {
        :row(own) => own
        :again => first
        :rule => return "---+---\n"
        :title => return "Passport renewals\n"
        :spaced_title => return "Report  invoice\n"
      }

      texts = cells.map(cell => cell.text)
      if is_padded { padded_row(texts, "|", padding) } else { "{texts.join("|")}\n" }
    })
    .join("")
}

test "padding between bars changes no answer, however the lines line up" (
  first: BarCells,
  lines: BarLines,
) {
  expect places_in(bar_document(first, lines, is_padded: true))
    == places_in(bar_document(first, lines, is_padded: false))
}

// Drawn lines seldom make these.
test "nor on a report's next page, below a title with two spaces, or far from a row's end" {
  text = each(
    "name|invoice\nPassport renewals\nname  |  invoice\nAnn|P12345671",
    "Report  invoice\nname  | passport\nAnn  | P12345672",
    "name|invoice\npassport{" ".repeat(130)}|a|b\nAnn|P12345671",
  )

  expect places_in(text) == places_in(text.split('|').map(cell => cell.trim()).join("|"))
}

test "a table that's lined up with spaces may still have a bar in it" {
  text = each(
    "name   in|out   invoice   passport\nAnn   a | b   046454286   P12345672",
    "name   |   invoice   passport   fee\nAnn   |   046454286   P12345672   80",
  )

  expect places_in(text) == [(3, :looks_harmless), (4, :wrong_check_digit)]
}
