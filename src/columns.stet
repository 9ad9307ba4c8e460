// Follows the tables in a text, so that a number can be given its column's heading.
import ./cells { Span, filled_cells, splits_of }
import ./headings { HeadingJudge, Headings, has_numeric_cell, kinds_named }
import ./labels { Label, Vocabulary }
import ./separators { plain_line }

// `alternatives` has the headings for each way to split `heading_row`.
// A kind is in doubt once a line that isn't one of its rows has named it, since what follows may be
// a list of those. That lasts until `heading_row` is repeated, as on a report's next page.
// A row with only one cell filled is a subtitle, and the table `is_at_subtitle` from there until
// its next number.
data Table {
  heading_row: List<u8>,
  alternatives: List<Headings>,
  is_at_subtitle: Bool = false,
  kinds_in_doubt: List<Label> = [],
}

// A line's cells, and the index of the table's headings that they line up with.
data Row { alternative: Size, cells: List<Span> }

// `column` counts from 1. `field` has the kinds that the row names, if it may be a form's field
// under a harmless heading.
pub data Cell {
  column: Size,
  start: Size,
  end: Size,
  heading: [Label],
  field: [Label],
  kinds_in_doubt: [Label],
  column_count: Size,
  layout: Str,
}

// A table lasts from a row of headings to the next blank line. Headings that don't line up with it
// may be just a stray line, so they wait in `next_table` for a row of their own.
//
// A row is a line, or more if a quoted cell goes on. `row` is where the last one with a number is.
// If that's a row of the table, `alternative`, `cells` and `field` are its own, and `multiline` has
// the columns in which it has a line break.
pub type Columns {
  table: Table? = none,
  next_table: Table? = none,
  judge: HeadingJudge = HeadingJudge.new(),
  row: (Size, Size)? = none,
  alternative: Size = 0,
  cells: List<Span> = [],
  field: List<Label> = [],
  multiline: Set<Size> = Set(),
}

pub fn Columns.new() -> Columns { Columns {} }

// Call this with the position of each number in turn. Rows that it passes over have no number, so
// they may be headings.
pub fn Columns.move_to(edit self, vocabulary: Vocabulary, text: [u8], at: Size) {
  if @row is some((_, end)) and at < end { return }
  var start = if @row is some((_, end)) { end + 1 } else { 0 }
  var size = @begin_row(text[start..])

  // To save time, the judge is only shown a row with a number if the next row has none.
  if start + size <= at and @row is some((from, to)) {
    @judge.pass_line_with_number(text[from..to])
  }

  while start + size <= at {
    @pass_row(vocabulary, text[start..start + size])
    start += size + 1
    size = @begin_row(text[start..])
  }

  if edit @table is some(table) { table.is_at_subtitle = false }
  row = text[start..start + size]
  lined_up = @table?.line_up(row)
  if lined_up is some(own) { @alternative = own.alternative }
  cells = lined_up?.cells else []
  @cells = cells.map(cell => Span { start: start + cell.start, end: start + cell.end })
  @multiline = multiline_columns(row, cells)
  is_harmless = @cell_at(at) is some(cell) and cell.heading.has(:harmless)
  @field = if is_harmless { field_labels(vocabulary, text, @cells, at) } else { [] }
  @row = (start, start + size)
}

// Returns the size of the row that the text begins with, and settles which table that's in.
fn Columns.begin_row(edit self, text: [u8]) -> Size {
  if @next_table is some(next) and next.takes_row(next.first_row(text), from: @table) {
    @table = @next_table.take()
  }

  table = @table else return text.find_or_end('\n')
  row = table.first_row(text)
  if @next_table is not none and table.has_row(row) { @next_table = none }
  row.size
}

// A row may line up with both tables, as one with decimal commas does with a subtitle that has a
// comma. Then it stays in the old one, if that has the separator that gives it the most cells.
fn Table.takes_row(self, row: [u8], from: Table?) -> Bool {
  if not @has_row(row) { return false }
  earlier = from else return true
  lined_up = earlier.line_up(row) else return true
  separator = earlier.alternatives[lined_up.alternative].format.separator
  not splits_of(row).any(split => split.format.separator == separator)
}

// Lines are only joined if their quotes begin a cell, and together they line up with the table.
fn Table.first_row(self, text: [u8]) -> [u8] {
  line = text[..text.find_or_end('\n')]
  var end = line.size, is_quoted = has_open_quote(line)
  while is_quoted and end < text.size {
    next = text[end + 1..].cut('\n').0
    if has_open_quote(next) { is_quoted = false }
    end += 1 + next.size
  }

  if end == line.size { return line }
  joined = @line_up(text[..end]) else return line
  cells = joined.cells.map(cell => cell.of(text))
  is_row = cells.all(cell => not cell.has('\n') or cell.trim_start().starts_with("\""))
  if is_row { text[..end] } else { line }
}

fn has_open_quote(line: [u8]) -> Bool { line.has('"') and line.count(byte => byte == '"') % 2 == 1 }

fn multiline_columns(row: [u8], cells: [Span]) -> Set<Size> {
  var columns = Set<Size>()
  if not row.has('\n') { return columns }
  for column, cell in cells {
    if cell.of(row).has('\n') { columns.add(column) }
  }

  columns
}

// A row with just two filled cells may be a form's, as in "Passport: | P12345671", and then the
// lines above it aren't headings. `at` is the position of the row's first number.
fn field_labels(vocabulary: Vocabulary, text: [u8], cells: [Span], at: Size) -> List<Label> {
  [first, _] = filled_cells(text, cells) else return []
  if at < first.end { [] } else { kinds_named(vocabulary, first.of(text)) }
}

// Returns the cell that has the position last passed to `move_to`. There's none in a cell of
// several lines, which may have lists and headings of its own.
pub fn Columns.cell_at(self, at: Size) -> Cell? {
  table = try @table
  column = @cells.partition_point(cell => cell.end <= at)
  Span { start, end } = try @cells.get(column)
  if @multiline.has(column) { return none }
  headings = table.alternatives[@alternative]
  Cell {
    column: column + 1,
    start,
    end,
    heading: headings.labels[column],
    field: @field,
    kinds_in_doubt: table.kinds_in_doubt,
    column_count: @cells.size,
    layout: headings.layout,
  }
}

fn Columns.pass_row(edit self, vocabulary: Vocabulary, row: [u8]) {
  if row.trim().is_empty() {
    (@table, @next_table) = (none, none)
    @judge.pass_blank_line()
    return
  }

  if edit @table is some(table) {
    if plain_line(row.trim()) == table.heading_row {
      table.kinds_in_doubt.clear()
      return
    }

    lined_up = table.line_up(row)
    if lined_up is some(own)
        and not table.gives_way_to(row, own)
        and table.is_data_row(vocabulary, row, own) {
      return
    }

    kinds = kinds_named(vocabulary, row)
    for kind in kinds {
      table.kinds_in_doubt.push_unique(kind)
      if edit @next_table is some(next) { next.kinds_in_doubt.push_unique(kind) }
    }

    // A spreadsheet pads a subtitle so that it lines up. It adds to its column's heading.
    if lined_up is some(own)
        and not table.alternatives[own.alternative].is_title
        and only_filled_column(row, own.cells) is some(column) {
      for kind in kinds {
        table.alternatives[own.alternative].labels[column].push_unique(kind)
      }

      table.is_at_subtitle = true
      return
    }
  }

  alternatives = @judge.headings_in(vocabulary, row) else return
  found = Table { heading_row: plain_line(row.trim()), alternatives }
  if @table is some(table) and not table.has_row(row) {
    @next_table = found
  } else {
    @table = found
  }
}

// Whether the row may be new headings, even if it lines up. A subtitle may be another table's
// title.
fn Table.gives_way_to(self, line: [u8], row: Row) -> Bool {
  @alternatives[row.alternative].is_title
    or (@is_at_subtitle and not has_numeric_cell(line, row.cells))
}

fn only_filled_column(line: [u8], cells: [Span]) -> Size? {
  [only] = filled_cells(line, cells) else return none
  cells.find(only)
}

// A row that names a kind in a harmless column is the heading row of a second table. Going on with
// the first would hide its numbers.
fn Table.is_data_row(self, vocabulary: Vocabulary, line: [u8], row: Row) -> Bool {
  for column, cell in row.cells {
    if not @alternatives[row.alternative].labels[column].has(:harmless) { continue }
    if not kinds_named(vocabulary, cell.of(line)).is_empty() { return false }
  }

  true
}

fn Table.has_row(self, line: [u8]) -> Bool { @line_up(line) is not none }

// A line isn't a row if it lines up with headings that say nothing.
fn Table.line_up(self, line: [u8]) -> Row? {
  for index, headings in @alternatives {
    cells = headings.format.cells_of(line) else continue
    return if headings.has_labels() { Row { alternative: index, cells } } else { none }
  }

  none
}
