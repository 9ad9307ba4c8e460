// Judges whether a line is a table's headings, and what they say about each column.
import ./cells { Format, Span, Split, filled_cells, splits_of }
import ./labels { Label, Vocabulary }
import ./separators { Separator }
import ./words { words_of }

// What a line says as headings, when it's split in one way. `labels` has those of each column, and
// `layout` the words of the whole line. Headings with only one cell filled may be a title, and give
// way to any others.
pub data Headings { format: Format, labels: List<List<Label>>, layout: Text, is_title: Bool }

pub fn Headings.has_labels(self) -> Bool { @labels.any(labels => not labels.is_empty()) }

// Real headings fill more cells than any line above that they line up with. So `most_filled` has
// the most that a line has filled since the last blank one, for each outline.
pub type HeadingJudge { most_filled: Map<(Separator, Size), Size> = Map() }

pub fn HeadingJudge.new() -> HeadingJudge { HeadingJudge {} }

pub fn HeadingJudge.pass_blank_line(edit self) { @most_filled.clear() }

// A line with a number is data, so it counts as full.
pub fn HeadingJudge.pass_line_with_number(edit self, line: [u8]) {
  for split in splits_of(line) { @most_filled[split.format.outline()] = split.cells.size }
}

// Returns the line's headings for each way to split it, unless none has one of the rules' words.
pub fn HeadingJudge.headings_in(edit self, vocabulary: Vocabulary, line: [u8]) -> List<Headings>? {
  var alternatives = List<Headings>()
  for split in splits_of(line) {
    filled = filled_cells(line, split.cells).size
    edit most = @most_filled.get_or_insert(split.format.outline(), 0)
    alternatives.push(headings_of(vocabulary, line, split, is_fullest: filled > most))
    most = max(most, filled)
  }

  if alternatives.any(headings => headings.has_labels()) { alternatives } else { none }
}

fn headings_of(vocabulary: Vocabulary, line: [u8], split: Split, is_fullest: Bool) -> Headings {
  Split { format, cells } = split
  is_title = filled_cells(line, cells).size == 1

  // A line that may be data isn't trusted to make a column harmless.
  may_be_data = is_title or not is_fullest or has_numeric_cell(line, cells)
  labels = cells.map(cell => {
    vocabulary.heading_labels(cell.of(line))
      .filter(label => label is not :harmless or not may_be_data)
  })

  var headings = Headings { format, labels, layout: "", is_title }
  if headings.has_labels() {
    headings.layout = cells.map(cell => words_of(cell.of(line)).join(" ")).join(",")
  }

  headings
}

// A date or an amount shows that a line is data.
pub fn has_numeric_cell(line: [u8], cells: [Span]) -> Bool {
  cells.any(cell => is_numeric(cell.of(line)))
}

fn is_numeric(cell: [u8]) -> Bool {
  cell.count(byte => byte.is_digit()) > cell.count(byte => byte.is_letter())
}

pub fn kinds_named(vocabulary: Vocabulary, text: [u8]) -> List<Label> {
  vocabulary.heading_labels(text).filter(label => label is :kind(_))
}
