// Follows the tables in a text, so that a number can be given its column's heading. "Line" and
// "row" mean what they do in tables.stet.
import ./cells { Span, filled_cells }
import ./headings { HeadingJudge, kinds_named }
import ./labels { Label, Vocabulary }
import ./tables { Row, Table }

// `column` counts from 1, and `start` and `end` are positions in the text. `field` has the kinds
// that the row names, if it may be a form's field under a harmless heading.
pub data Cell {
  column: Size,
  start: Size,
  end: Size,
  heading: [Label],
  field: [Label],
  kinds_in_doubt: [Label],
  column_count: Size,
  layout: Str,
}

// A line with a number. If it's one of the table's rows, `multiline` has the columns in which it
// has a line break, and `field` is as in a Cell.
data NumberLine {
  span: Span,
  row: Row? = none,
  multiline: Set<Size> = Set(),
  field: List<Label> = [],
}

// A table lasts from its headings to the next blank line. Headings that don't line up with it may
// be just a stray line, so they wait in `next_table` for a row of their own.
pub type Columns {
  table: Table? = none,
  next_table: Table? = none,
  judge: HeadingJudge = HeadingJudge.new(),
  current: NumberLine? = none,
}

pub fn Columns.new() -> Columns { Columns {} }

// Call this with the position of each number in turn. Lines that it passes over have no number, so
// they may be headings.
pub fn Columns.move_to(edit self, vocabulary: Vocabulary, text: [u8], at: Size) {
  previous = @current?.span
  if previous is some(span) and at < span.end { return }
  var next = @begin_line(text, previous.map(span => span.end + 1) else 0)

  // To save time, the judge is only shown a line with a number if the next line has none.
  if next.end <= at and previous is some(span) { @judge.pass_line_with_number(span.of(text)) }

  while next.end <= at {
    @pass_line(vocabulary, next.of(text))
    next = @begin_line(text, next.end + 1)
  }

  if edit @table is some(table) { table.pass_number() }
  @current = @number_line(vocabulary, text, next, at)
}

// Returns the cell that has the position last passed to `move_to`. There's none in a cell with a
// line break, which may have lists and headings of its own.
pub fn Columns.cell_at(self, at: Size) -> Cell? {
  (table, current) = (try @table, try @current)
  row = try current.row
  offset = current.span.start
  column = column_at(row, at - offset)
  cell = try row.cells.get(column)
  if current.multiline.has(column) { return none }
  headings = table.headings_of(row)
  Cell {
    column: column + 1,
    start: offset + cell.start,
    end: offset + cell.end,
    heading: headings.labels[column],
    field: current.field,
    kinds_in_doubt: table.kinds_in_doubt,
    column_count: row.cells.size,
    layout: headings.layout,
  }
}

fn column_at(row: Row, at: Size) -> Size { row.cells.partition_point(cell => cell.end <= at) }

// Returns the line that begins at `start`, and settles which table that's in.
fn Columns.begin_line(edit self, text: [u8], start: Size) -> Span {
  rest = text[start..]
  if @next_table is some(next) and next.takes_line(next.first_line(rest), from: @table) {
    @table = @next_table.take()
  }

  table = @table else return Span { start, end: start + rest.find_or_end('\n') }
  line = table.first_line(rest)
  if @next_table is not none and table.has_row(line) { @next_table = none }
  Span { start, end: start + line.size }
}

// Takes in a line that has no number.
fn Columns.pass_line(edit self, vocabulary: Vocabulary, line: [u8]) {
  if line.trim().is_empty() { return @pass_blank_line() }
  edit table = @table else return @look_for_headings(vocabulary, line)
  match table.role_of(vocabulary, line) {
    :data_row => {}
    :repeated_headings => table.pass_repeated_headings()
    :subtitle(subtitle) => {
      kinds = kinds_named(vocabulary, line)
      table.pass_subtitle(subtitle, kinds)
      @doubt(kinds)
    }
    :stray => {
      @doubt(kinds_named(vocabulary, line))
      @look_for_headings(vocabulary, line)
    }
  }
}

fn Columns.pass_blank_line(edit self) {
  (@table, @next_table) = (none, none)
  @judge.pass_blank_line()
}

fn Columns.doubt(edit self, kinds: [Label]) {
  if edit @table is some(table) { table.doubt(kinds) }
  if edit @next_table is some(table) { table.doubt(kinds) }
}

fn Columns.look_for_headings(edit self, vocabulary: Vocabulary, line: [u8]) {
  found = Table.new(line, @judge.headings_in(vocabulary, line) else return)
  if @table is some(table) and not table.has_row(line) {
    @next_table = found
  } else {
    @table = found
  }
}

// `at` is the position of the line's first number.
fn Columns.number_line(
  self,
  vocabulary: Vocabulary,
  text: [u8],
  span: Span,
  at: Size,
) -> NumberLine {
  line = span.of(text)
  table = @table else return NumberLine { span }
  row = table.line_up(line) else return NumberLine { span }
  multiline = multiline_columns(line, row)
  column = column_at(row, at - span.start)
  is_harmless = not multiline.has(column) and table.headings_of(row).labels[column].has(:harmless)
  field = if is_harmless { field_labels(vocabulary, line, row, at - span.start) } else { [] }
  NumberLine { span, row, multiline, field }
}

fn multiline_columns(line: [u8], row: Row) -> Set<Size> {
  var columns = Set<Size>()
  if not line.has('\n') { return columns }
  for column, cell in row.cells {
    if cell.of(line).has('\n') { columns.add(column) }
  }

  columns
}

// A row with just two filled cells may be a form's, as in "Passport: | P12345671", and then the
// lines above it aren't headings. `at` is where its first number is in the line.
fn field_labels(vocabulary: Vocabulary, line: [u8], row: Row, at: Size) -> List<Label> {
  [first, _] = filled_cells(line, row.cells) else return []
  if at < first.end { [] } else { kinds_named(vocabulary, first.of(line)) }
}
