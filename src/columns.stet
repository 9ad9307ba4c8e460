// Follows the tables in a text, so that a number can be given its column's heading.
import ./labels { Label, Vocabulary }
import ./separators { has_wide, leading_wide, plain_line, trailing_wide, wide_size }
import ./words { words_of }

// A space stands for two or more, as in a table that's lined up by hand.
const cell_separators: [u8; 5] = ['\t', '|', ';', ',', ' ']

// Spaces beside one of these may be only padding.
const padded_marks = ascii_set("\t|;,")

// A longer line is taken for data, such as minified JSON.
const max_heading_row_bytes = 1 << 16

// One way to split a row of headings. `headings` has the labels of each column, and `layout` the
// words of the whole row. Headings with only one cell filled may be a title, and give way to any
// others.
data Reading { separator: u8, headings: List<List<Label>>, layout: Text, is_title: Bool }

// `readings` has one for each way that `split_row` gives.
// A kind is in doubt once a line that isn't one of its rows has named it, since what follows may be
// a list of those. That lasts until `heading_row` is repeated, as on a report's next page.
// A row with only one cell filled is a subtitle, and the table `is_at_subtitle` from there until
// its next number.
data Table {
  heading_row: List<u8>,
  readings: List<Reading>,
  is_at_subtitle: Bool = false,
  kinds_in_doubt: List<Label> = [],
}

// A line's cells, and the index of the table's reading that they line up with.
data Row { reading: Size, cells: List<(Size, Size)> }

// `column` counts from 1. `field` has the kinds that the row names, if it may be a form's field
// under a harmless heading.
pub data Cell {
  column: Size,
  start: Size,
  end: Size,
  heading: [Label],
  field: [Label],
  kinds_in_doubt: [Label],
  column_count: Size,
  layout: Str,
}

// A table lasts from a row of headings to the next blank line. Headings that don't line up with it
// may be just a stray line, so they wait in `next_table` for a row of their own.
// `most_filled` has the most cells that a row has filled since the last blank line, for each
// separator and count of cells.
//
// A row is a line, or more if a quoted cell goes on. `row` is where the last one with a number is.
// If that's a row of the table, `reading`, `cells` and `field` are its own, and `multiline` has the
// columns in which it has a line break.
pub type Columns {
  table: Table? = none,
  next_table: Table? = none,
  most_filled: Map<(u8, Size), Size> = Map(),
  row: (Size, Size)? = none,
  reading: Size = 0,
  cells: List<(Size, Size)> = [],
  field: List<Label> = [],
  multiline: Set<Size> = Set(),
}

pub fn Columns.new() -> Columns { Columns {} }

// Call this with the position of each number in turn. Rows that it passes over have no number, so
// they may be headings.
pub fn Columns.move_to(edit self, vocabulary: Vocabulary, text: [u8], at: Size) {
  if @row is some((_, end)) and at < end { return }
  var start = if @row is some((_, end)) { end + 1 } else { 0 }
  var size = @begin_row(text[start..])

  // A row with a number is data, so it counts as full. To save time, it's only split if the next
  // row has none.
  if start + size <= at and @row is some((from, to)) {
    for data in split_row(text[from..to]) { @most_filled[data.shape()] = data.cells.size }
  }

  while start + size <= at {
    @pass_row(vocabulary, text[start..start + size])
    start += size + 1
    size = @begin_row(text[start..])
  }

  if edit @table is some(table) { table.is_at_subtitle = false }
  row = text[start..start + size]
  lined_up = @table?.line_up(row)
  if lined_up is some(own) { @reading = own.reading }
  cells = lined_up?.cells else []
  @cells = cells.map(((from, to)) => (start + from, start + to))
  @multiline = multiline_columns(row, cells)
  is_harmless = @cell_at(at) is some(cell) and cell.heading.has(:harmless)
  @field = if is_harmless { field_labels(vocabulary, text, @cells, at) } else { [] }
  @row = (start, start + size)
}

// Returns the size of the row that the text begins with, and settles which table that's in.
fn Columns.begin_row(edit self, text: [u8]) -> Size {
  if @next_table is some(next) and next.takes_row(next.first_row(text), from: @table) {
    @table = @next_table.take()
  }

  table = @table else return text.find_or_end('\n')
  row = table.first_row(text)
  if @next_table is not none and table.has_row(row) { @next_table = none }
  row.size
}

// A row may line up with both tables, as one with decimal commas does with a subtitle that has a
// comma. Then it stays in the old one, if that has the separator that gives it the most cells.
fn Table.takes_row(self, row: [u8], from: Table?) -> Bool {
  if not @has_row(row) { return false }
  earlier = from else return true
  lined_up = earlier.line_up(row) else return true
  not split_row(row).any(split => split.separator == earlier.readings[lined_up.reading].separator)
}

// Lines are only joined if their quotes begin a cell, and together they line up with the table.
fn Table.first_row(self, text: [u8]) -> [u8] {
  line = text[..text.find_or_end('\n')]
  var end = line.size, is_quoted = has_open_quote(line)
  while is_quoted and end < text.size {
    next = text[end + 1..].cut('\n').0
    if has_open_quote(next) { is_quoted = false }
    end += 1 + next.size
  }

  if end == line.size { return line }
  joined = @line_up(text[..end]) else return line
  cells = joined.cells.map(((from, to)) => text[from..to])
  is_row = cells.all(cell => not cell.has('\n') or cell.trim_start().starts_with("\""))
  if is_row { text[..end] } else { line }
}

fn has_open_quote(line: [u8]) -> Bool { line.has('"') and line.count(byte => byte == '"') % 2 == 1 }

fn multiline_columns(row: [u8], cells: [(Size, Size)]) -> Set<Size> {
  var columns = Set<Size>()
  if not row.has('\n') { return columns }
  for column, (start, end) in cells {
    if row[start..end].has('\n') { columns.add(column) }
  }

  columns
}

// A row with just two filled cells may be a form's, as in "Passport: | P12345671", and then the
// lines above it aren't headings. `at` is the position of the row's first number.
fn field_labels(
  vocabulary: Vocabulary,
  text: [u8],
  cells: [(Size, Size)],
  at: Size,
) -> List<Label> {
  [(start, end), _] = filled_cells(text, cells) else return []
  if at < end { [] } else { kinds_named(vocabulary, text[start..end]) }
}

fn filled_cells(text: [u8], cells: [(Size, Size)]) -> List<(Size, Size)> {
  cells.filter(((start, end)) => not text[start..end].trim().is_empty())
}

fn kinds_named(vocabulary: Vocabulary, text: [u8]) -> List<Label> {
  vocabulary.heading_labels(text).filter(label => label is :kind(_))
}

// Returns the cell that has the position last passed to `move_to`. There's none in a cell of
// several lines, which may have lists and headings of its own.
pub fn Columns.cell_at(self, at: Size) -> Cell? {
  table = try @table
  column = @cells.partition_point(((_, end)) => end <= at)
  (start, end) = try @cells.get(column)
  if @multiline.has(column) { return none }
  reading = table.readings[@reading]
  Cell {
    column: column + 1,
    start,
    end,
    heading: reading.headings[column],
    field: @field,
    kinds_in_doubt: table.kinds_in_doubt,
    column_count: @cells.size,
    layout: reading.layout,
  }
}

fn Columns.pass_row(edit self, vocabulary: Vocabulary, row: [u8]) {
  if row.trim().is_empty() {
    (@table, @next_table) = (none, none)
    @most_filled.clear()
    return
  }

  if edit @table is some(table) {
    if plain_line(row.trim()) == table.heading_row {
      table.kinds_in_doubt.clear()
      return
    }

    lined_up = table.line_up(row)
    if lined_up is some(own)
        and not table.gives_way_to(row, own)
        and table.is_data_row(vocabulary, row, own) {
      return
    }

    kinds = kinds_named(vocabulary, row)
    for kind in kinds {
      table.kinds_in_doubt.push_unique(kind)
      if edit @next_table is some(next) { next.kinds_in_doubt.push_unique(kind) }
    }

    // A spreadsheet pads a subtitle so that it lines up. It adds to its column's heading.
    if lined_up is some(own)
        and not table.readings[own.reading].is_title
        and only_filled_column(row, own.cells) is some(column) {
      for kind in kinds {
        table.readings[own.reading].headings[column].push_unique(kind)
      }

      table.is_at_subtitle = true
      return
    }
  }

  var readings = List<Reading>()
  for split in split_row(row) {
    filled = filled_cells(row, split.cells).size
    edit most = @most_filled.get_or_insert(split.shape(), 0)
    readings.push(read_headings(vocabulary, row, split, is_fullest: filled > most))
    most = max(most, filled)
  }

  if not readings.any(reading => reading.has_labels()) { return }
  found = Table { heading_row: plain_line(row.trim()), readings }
  if @table is some(table) and not table.has_row(row) {
    @next_table = found
  } else {
    @table = found
  }
}

// Whether the row may be new headings, even if it lines up. A subtitle may be another table's
// title.
fn Table.gives_way_to(self, line: [u8], row: Row) -> Bool {
  @readings[row.reading].is_title or (@is_at_subtitle and not has_numeric_cell(line, row.cells))
}

fn only_filled_column(line: [u8], cells: [(Size, Size)]) -> Size? {
  [only] = filled_cells(line, cells) else return none
  cells.find(only)
}

// A row that names a kind in a harmless column is the heading row of a second table. Going on with
// the first would hide its numbers.
fn Table.is_data_row(self, vocabulary: Vocabulary, line: [u8], row: Row) -> Bool {
  for column, (start, end) in row.cells {
    if not @readings[row.reading].headings[column].has(:harmless) { continue }
    if not kinds_named(vocabulary, line[start..end]).is_empty() { return false }
  }

  true
}

fn Table.has_row(self, line: [u8]) -> Bool { @line_up(line) is not none }

// Full-width separators only count if the line doesn't line up without them. It isn't a row if it
// lines up with a reading in which the headings say nothing.
fn Table.line_up(self, line: [u8]) -> Row? {
  for index, reading in @readings {
    may_be_wide = index == @readings.size - 1
    cells = reading.cells_of(line, may_be_wide) else continue
    return if reading.has_labels() { Row { reading: index, cells } } else { none }
  }

  none
}

// Returns none unless the line has a cell for each column.
fn Reading.cells_of(self, line: [u8], may_be_wide: Bool) -> List<(Size, Size)>? {
  cells = split_cells(line, @separator, with_wide: false, max_cells: @headings.size)
  if cells.size == @headings.size {
    is_only_padded = @separator == ' ' and gaps_beside("|", line, cells) == cells.size - 1
    return if is_only_padded { none } else { cells }
  }

  if not may_be_wide or not has_wide(line) { return none }
  wide_cells = split_cells(line, @separator, with_wide: true, max_cells: @headings.size)
  if wide_cells.size == @headings.size { wide_cells } else { none }
}

fn Reading.has_labels(self) -> Bool { @headings.any(labels => not labels.is_empty()) }

data Split { separator: u8, cells: List<(Size, Size)> }

fn Split.shape(self) -> (u8, Size) { (@separator, @cells.size) }

// Returns the ways to split a line into two or more cells. The last is by whichever separator gives
// it the most. If another does once full-width separators are taken for text, that way comes first.
fn split_row(line: [u8]) -> List<Split> {
  if line.size > max_heading_row_bytes { return [] }
  with_wide = has_wide(line)
  finest = best_split(line, with_wide) else return []
  if with_wide
      and best_split(line, with_wide: false) is some(plain)
      and plain.shape() != finest.shape() {
    return [plain, finest]
  }

  [finest]
}

// Padding doesn't count towards a split by spaces, or it would outnumber the marks that it pads.
fn best_split(line: [u8], with_wide: Bool) -> Split? {
  var best: Split? = none, most = 1
  for separator in cell_separators {
    if not line.has(separator) and not (with_wide and separator is '|' | ';' | ',') { continue }
    cells = split_cells(line, separator, with_wide)
    count = cells.size - if separator == ' ' { gaps_beside(padded_marks, line, cells) } else { 0 }
    if count > most { (best, most) = (Split { separator, cells }, count) }
  }

  best
}

// Counts the gaps between a line's cells that are beside one of the marks, in either width.
fn gaps_beside(marks: AsciiSet, line: [u8], cells: [(Size, Size)]) -> Int {
  var count = 0
  for at in 1..cells.size {
    (before, after) = (line[..cells[at - 1].1], line[cells[at].0..])
    ends = [trailing_wide(before) else before.last(), leading_wide(after) else after.first()]
    if ends.any(end => end is some(byte) and marks.has(byte)) { count += 1 }
  }

  count
}

// A row `is_fullest` if it has more of its cells filled than each row above that it lines up with.
fn read_headings(vocabulary: Vocabulary, line: [u8], split: Split, is_fullest: Bool) -> Reading {
  Split { separator, cells } = split
  is_title = filled_cells(line, cells).size == 1

  // A row that may be data isn't trusted to make a column harmless.
  may_be_data = is_title or not is_fullest or has_numeric_cell(line, cells)
  headings = cells.map(((start, end)) => {
    vocabulary.heading_labels(line[start..end])
      .filter(label => label is not :harmless or not may_be_data)
  })

  var reading = Reading { separator, headings, layout: "", is_title }
  if reading.has_labels() {
    reading.layout = cells.map(((start, end)) => words_of(line[start..end]).join(" ")).join(",")
  }

  reading
}

fn has_numeric_cell(line: [u8], cells: [(Size, Size)]) -> Bool {
  cells.any(((start, end)) => is_numeric(line[start..end]))
}

fn is_numeric(cell: [u8]) -> Bool {
  cell.count(byte => byte.is_digit()) > cell.count(byte => byte.is_letter())
}

// Returns where each cell starts and ends. There are none if the line has too many, or ends inside
// quotes. If `with_wide`, the separator's full-width form separates them too.
fn split_cells(
  line: [u8],
  separator: u8,
  with_wide: Bool,
  max_cells: Int = Int.max_value(),
) -> List<(Size, Size)> {
  is_aligned = separator == ' '
  end = if is_aligned { line.trim_end().size } else { line.size }
  var start: Size = if is_aligned { line.skip(0, " ") } else { 0 }
  var cells = List<(Size, Size)>(), is_quoted = false, at = start
  while at < end {
    if line[at] == '"' { is_quoted = not is_quoted }
    is_wide = with_wide and line[at] == 0xef and leading_wide(line[at..]) == separator
    if (line[at] != separator and not is_wide)
        or is_quoted
        or (is_aligned and line.get(at + 1) != ' ') {
      at += 1
      continue
    }

    cells.push((start, at))
    if cells.size >= max_cells { return [] }
    at = if is_aligned { line.skip(at, " ") } else if is_wide { at + wide_size } else { at + 1 }
    start = at
  }

  if is_quoted or start > end { return [] }
  cells.push((start, end))
  cells
}
