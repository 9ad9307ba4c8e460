// Splits a line into cells, without regard to what they say.
import ./separators { Separator, Width, padded_marks }

// A longer line is taken for data, such as minified JSON.
const max_split_bytes = 1 << 16

// Where a cell is in its line, or a line in its text.
pub data Span { start: Size, end: Size }

pub fn Span.of(self, text: [u8]) -> [u8] { text[@start..@end] }

// How a line was split, which the lines below it have to follow if they're to line up.
pub data Format { separator: Separator, width: Width, cell_count: Size }

// Two lines that have the same outline line up with each other.
pub fn Format.outline(self) -> (Separator, Size) { (@separator, @cell_count) }

pub data Split { format: Format, cells: List<Span> }

// Returns the ways to split a line into two or more cells. The last is by whichever separator gives
// it the most. If another does once full-width separators are taken for text, that way comes first.
pub fn splits_of(line: [u8]) -> List<Split> {
  if line.size > max_split_bytes { return [] }
  finest = best_split(line, :either) else return []
  if finest.format.width.adds_to(line)
      and best_split(line, :ordinary) is some(plain)
      and plain.format.outline() != finest.format.outline() {
    return [plain, finest]
  }

  [finest]
}

// In a tie, the separator that's listed first wins.
fn best_split(line: [u8], width: Width) -> Split? {
  var best: Split? = none, most = 1
  for separator in Separator.all {
    if not separator.may_be_in(line, width) { continue }
    cells = split_cells(line, separator, width)
    count = cells.size - if separator is :spaces { padding_count(line, cells) } else { 0 }
    if count <= most { continue }
    (best, most) =
      (Split { format: Format { separator, width, cell_count: cells.size }, cells }, count)
  }

  best
}

// Padding doesn't count towards a split by spaces, or it would outnumber the marks that it pads.
fn padding_count(line: [u8], cells: [Span]) -> Int {
  var count = 0
  for at in 1..cells.size {
    marks = padded_marks(line, cells[at - 1].end, cells[at].start)
    if marks.any(mark => mark is not none) { count += 1 }
  }

  count
}

// Returns a line's cells if it lines up with this format. Full-width separators only count if it
// doesn't line up without them.
pub fn Format.cells_of(self, line: [u8]) -> List<Span>? {
  var cells = split_cells(line, @separator, :ordinary, max_cells: @cell_count)
  if cells.size != @cell_count and @width.adds_to(line) {
    cells = split_cells(line, @separator, @width, max_cells: @cell_count)
  }

  if cells.size != @cell_count or (@separator is :spaces and only_pads_bars(line, cells)) {
    return none
  }

  cells
}

// Such a line is a row with bars, however its spaces happen to fall.
fn only_pads_bars(line: [u8], cells: [Span]) -> Bool {
  every at in 1..cells.size {
    padded_marks(line, cells[at - 1].end, cells[at].start).has(:bar)
  }
}

// There are no cells if the line has too many, or ends inside quotes. In a table that's lined up
// with spaces, those at a line's ends separate nothing.
fn split_cells(
  line: [u8],
  separator: Separator,
  width: Width,
  max_cells: Int = Int.max_value(),
) -> List<Span> {
  end = if separator is :spaces { line.trim_end().size } else { line.size }
  var start: Size = if separator is :spaces { line.skip(0, " ") } else { 0 }
  if start > end { return [] }

  var cells = List<Span>(), is_quoted = false, at = start
  while line[at..end].find_where(byte => byte == '"' or separator.may_begin_with(byte))
      is some(offset) {
    at += offset
    if line[at] == '"' { is_quoted = not is_quoted }
    if not is_quoted and separator.end_from(line, at, width) is some(next) {
      cells.push(Span { start, end: at })
      if cells.size >= max_cells { return [] }
      (start, at) = (next, next)
    } else {
      at += 1
    }
  }

  if is_quoted { return [] }
  cells.push(Span { start, end })
  cells
}

pub fn filled_cells(line: [u8], cells: [Span]) -> List<Span> {
  cells.filter(cell => not cell.of(line).trim().is_empty())
}
