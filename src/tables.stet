// One table: which lines are its rows, and what the others are to it.
//
// A line here is what could be one row, so it goes on past a line break in a quoted cell. A `Row`
// is the cells of a line that lines up with the headings.
import ./cells { Span, filled_cells, splits_of }
import ./headings { Headings, has_numeric_cell, kinds_named }
import ./labels { Label, Vocabulary }
import ./separators { plain_line }

// `alternatives` has the headings for each way to split `heading_line`.
//
// A kind is in doubt once a line that isn't a row of data has named it, since what follows may be a
// list of those. The table `is_at_subtitle` from a subtitle until its next number.
pub type Table {
  heading_line: List<u8>,
  alternatives: List<Headings>,
  is_at_subtitle: Bool = false,
  pub readonly kinds_in_doubt: List<Label> = [],
}

// `alternative` is the index of the headings that the cells line up with.
pub data Row { alternative: Size, cells: List<Span> }

// What a line with no number is to a table. A spreadsheet pads a `subtitle` so that it lines up,
// with only one cell filled. A `stray` line may be anything else, including another table's
// headings.
pub type Role = repeated_headings | data_row | subtitle(Subtitle) | stray

pub data Subtitle { alternative: Size, column: Size }

pub fn Table.new(line: [u8], take alternatives: List<Headings>) -> Table {
  Table { heading_line: plain_line(line.trim()), alternatives }
}

pub fn Table.headings_of(self, row: Row) -> read Headings { @alternatives[row.alternative] }

// A line goes by the first headings that it lines up with, and isn't a row if those say nothing.
pub fn Table.line_up(self, line: [u8]) -> Row? {
  for alternative, headings in @alternatives {
    cells = headings.format.cells_of(line) else continue
    return if headings.has_labels() { Row { alternative, cells } } else { none }
  }

  none
}

pub fn Table.has_row(self, line: [u8]) -> Bool { @line_up(line) is not none }

// A line may line up with both tables, as one with decimal commas does with a subtitle that has a
// comma. Then it stays in the old one, if that has the separator that gives it the most cells.
pub fn Table.takes_line(self, line: [u8], from: Table?) -> Bool {
  if not @has_row(line) { return false }
  earlier = from else return true
  row = earlier.line_up(line) else return true
  separator = earlier.headings_of(row).format.separator
  not splits_of(line).any(split => split.format.separator == separator)
}

// It only goes on past a line break if its quotes begin a cell, and all of it lines up.
pub fn Table.first_line(self, text: [u8]) -> [u8] {
  unbroken = text[..text.find_or_end('\n')]
  var end = unbroken.size, is_quoted = has_open_quote(unbroken)
  while is_quoted and end < text.size {
    next = text[end + 1..].cut('\n').0
    if has_open_quote(next) { is_quoted = false }
    end += 1 + next.size
  }

  if end == unbroken.size { return unbroken }
  row = @line_up(text[..end]) else return unbroken
  cells = row.cells.map(cell => cell.of(text))
  is_row = cells.all(cell => not cell.has('\n') or cell.trim_start().starts_with("\""))
  if is_row { text[..end] } else { unbroken }
}

fn has_open_quote(text: [u8]) -> Bool { text.has('"') and text.count(byte => byte == '"') % 2 == 1 }

pub fn Table.role_of(self, vocabulary: Vocabulary, line: [u8]) -> Role {
  if plain_line(line.trim()) == @heading_line { return :repeated_headings }
  row = @line_up(line) else return :stray
  if @headings_of(row).is_title { return :stray }
  if @is_data(vocabulary, line, row) { return :data_row }
  [only] = filled_cells(line, row.cells) else return :stray
  column = row.cells.find(only) else panic("it's one of the cells")
  :subtitle(Subtitle { alternative: row.alternative, column })
}

fn Table.is_data(self, vocabulary: Vocabulary, line: [u8], row: Row) -> Bool {
  // A subtitle may be a second table's title, and then this row is its headings.
  if @is_at_subtitle and not has_numeric_cell(line, row.cells) { return false }

  // So is a row that names a kind in a harmless column. Going on with the first table would hide
  // the second one's numbers.
  for column, labels in @headings_of(row).labels {
    if not labels.has(:harmless) { continue }
    if not kinds_named(vocabulary, row.cells[column].of(line)).is_empty() { return false }
  }

  true
}

pub fn Table.doubt(edit self, kinds: [Label]) {
  for kind in kinds { @kinds_in_doubt.push_unique(kind) }
}

// Headings are repeated on a report's next page, which starts afresh.
pub fn Table.pass_repeated_headings(edit self) { @kinds_in_doubt.clear() }

// The kinds that a subtitle names are added to its column's heading.
pub fn Table.pass_subtitle(edit self, subtitle: Subtitle, kinds: [Label]) {
  edit labels = @alternatives[subtitle.alternative].labels[subtitle.column]
  for kind in kinds { labels.push_unique(kind) }
  @is_at_subtitle = true
}

pub fn Table.pass_number(edit self) { @is_at_subtitle = false }
