// Chooses the words that are read for each number in a text: those of its line, its cell, its
// column's heading, or the head of its list.
import ./candidates { Match }
import ./columns { Cell }
import ./labels { Label, Vocabulary, context_of, reach_bytes }
import ./words { last_words }

const ascii_letters = ascii_set_where(byte => byte.is_letter())

// Where a number stands. A remark is a table's cell with words in it.
type Setting = running_text | plain_cell | remark

// A number, with the labels that reach it from each side. The nearest of each come last.
pub type Labeled {
  pub readonly before: List<Label>,
  pub readonly after: List<Label> = [],
  end: Size,
  kinds: List<Size>,
  setting: Setting,
}

pub data Labeler { vocabulary: read Vocabulary, text: [u8] }

// `previous` is what this returned for the match before, and `next` is the match after.
pub fn Labeler.label(
  self,
  found: Match,
  cell: Cell?,
  take previous: Labeled?,
  next: Match?,
) -> Labeled {
  var number = match cell {
    some(in_table) => @label_in_cell(found, in_table, previous)
    none => @label_in_text(found, previous)
  }

  // Later words can add nothing to a number that's already named as the only kind it fits.
  is_settled = number.kinds.size == 1 and context_of(number.before, number.kinds) is :named(_)
  if not is_settled { number.after = @trailing_labels(found, cell, next) }
  number
}

fn Labeler.label_in_text(self, found: Match, take previous: Labeled?) -> Labeled {
  (lead, kinds) = (@text[..found.start], found.kinds())
  before = match take previous {
    some(last) if continues_list(lead[last.end..]) => @passed_down_list(last, lead, kinds)
    some(last) => @leading_labels(lead, last.end)
    none => @leading_labels(lead, 0)
  }

  Labeled { before, end: found.end, kinds, setting: :running_text }
}

// Numbers share a label while there's neither a word nor a blank line between them.
fn continues_list(gap: [u8]) -> Bool { gap.count(byte => byte == '\n') <= 1 and not has_words(gap) }

// Returns the labels that a list's number passes on to the next, which has these `kinds`. `lead` is
// all the text up to that one.
fn Labeler.passed_down_list(
  self,
  take previous: Labeled,
  lead: [u8],
  kinds: [Size],
) -> List<Label> {
  // A list doesn't go on from a table's cell.
  if previous.setting is not :running_text { return [] }

  // A list of invoice numbers ends at a number of another shape, or with its sentence.
  var labels = take previous.before
  if kinds != previous.kinds or @vocabulary.last_stop(lead, previous.end) is not none {
    labels.retain(label => label is not :harmless)
  }

  labels
}

// `lead` is all the text up to the number. With no words on its line, a number takes the line above
// as its heading, unless that line has a number of its own.
fn Labeler.leading_labels(self, lead: [u8], previous_end: Size) -> List<Label> {
  start = line_start(lead, previous_end)
  if start == previous_end or has_words(lead[start..]) {
    return @vocabulary.labels_before(lead, start)
  }

  above = line_start(lead[..start - 1], previous_end)
  has_number = previous_end > 0 and above == previous_end
  if has_number { [] } else { @vocabulary.labels_above(lead, above) }
}

fn Labeler.label_in_cell(self, found: Match, cell: Cell, previous: Labeled?) -> Labeled {
  (lead, kinds) = (@text[..found.start], found.kinds())
  previous_end = previous?.end else 0

  // Looking back past another number is limited, so that a cell full of them stays quick.
  start = max(cell.start, min(previous_end, found.start - reach_bytes))
  is_remark = (previous_end > cell.start and previous?.setting == :remark)
    or has_words(lead[start..])
    or has_words(@text[found.end..cell.end].first_items(reach_bytes))

  // Where the heading says nothing, the row is read as a sentence, which it may well be.
  before = if cell.heading.is_empty() {
    @vocabulary.labels_before(lead, line_start(lead, previous_end))
  } else if is_remark {
    column_labels(cell, kinds, is_remark) + @vocabulary.labels_before(lead, start)
  } else {
    column_labels(cell, kinds, is_remark)
  }

  Labeled { before, end: found.end, kinds, setting: if is_remark { :remark } else { :plain_cell } }
}

// A harmless heading doesn't cover a remark, since those can go in any column.
fn column_labels(cell: Cell, kinds: [Size], is_remark: Bool) -> List<Label> {
  may_be_harmless = not is_remark and not kinds.any(kind => cell.kinds_in_doubt.has(:kind(kind)))
  heading = cell.heading.filter(label => label is not :harmless or may_be_harmless)
  if cell.field.is_empty() { heading } else { cell.field + heading }
}

// Looking stops at the end of the number's cell or line, or at the next number.
fn Labeler.trailing_labels(self, found: Match, cell: Cell?, next: Match?) -> List<Label> {
  limit = min(cell?.end else @text.size, next?.start else @text.size)
  (same_line, _) = @text[found.end..limit].cut('\n')
  if next is some(later) and later.start == found.end + same_line.size {
    @vocabulary.labels_after(same_line, later.kinds())
  } else {
    @vocabulary.labels_after(same_line)
  }
}

fn has_words(text: [u8]) -> Bool {
  text.find_in(ascii_letters) is not none
    or (not text.is_ascii() and not last_words(text, 1).is_empty())
}

// Returns where the text's last line begins, or `from` if that's later.
fn line_start(text: [u8], from: Size) -> Size { from + (text[from..].find_last('\n') else -1) + 1 }
