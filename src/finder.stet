// Goes through a text, and weighs each match by its check digit and its context.
import ./candidates { Fit, Match }
import ./checks { CheckResult }
import ./codes { HexRun }
import ./columns { Cell, Columns }
import ./labels { Context, Label, context_of, reach_bytes }
import ./matches { next_match }
import ./rules { Rules }
import ./words { last_words }

// How strongly a sighting calls for a cleanup, from the weakest up. A number that's `set_aside`
// looks like an identifier but is called something harmless. The finder doesn't know where a text
// is kept, so it's the caller that lowers a weight to `approved`.
pub type Weight = approved | set_aside | possible | likely

// Why a sighting has its weight.
pub table Reason    | weight: Weight | text: Str {
  named             | :likely        | "named"
  wrong_check_digit | :possible      | "wrong check digit"
  unnamed           | :possible      | "unnamed"
  disputed          | :possible      | "disputed"
  looks_harmless    | :set_aside     | "looks harmless"
}

// `start` is the number's position in the text. If it's in a table's cell, `column` is that cell's,
// and `layout` stands for the table's headings.
pub data Sighting {
  number: [u8],
  kind: Size,
  reason: Reason,
  start: Size,
  column: Size?,
  layout: Str?,
}

// Narrower tables are too often alike for their headings to say where they came from.
const min_layout_columns = 3

// None means that it's just some number. A named one with a wrong check digit may be mistyped.
table weigh(context: Context, check: CheckResult) -> Reason? {
  :named(_) | :invalid => :wrong_check_digit
  :named(_) | _        => :named
  _         | :invalid => none
  :unclear  | _        => :unnamed
  :disputed | _        => :disputed
  :harmless | _        => :looks_harmless
}

// A number that the text calls one of the office's kinds is always counted.
claim every kind: Size, check: CheckResult {
  weigh(:named(kind), check)?.weight is some(:possible | :likely)
}

// Calls `note` for each sighting, in order.
pub fn find_numbers<E>(rules: Rules, text: [u8], note: fn(Sighting) fails E) {
  // The search goes through the whole text, and each match is weighed as each kind that it fits.
  claim if succeeds {
    next_match(text: text, from: 0) called
      and after next_match(_, _, _, _) returned some(found) { is_handled(text, found) }
  }

  var columns = Columns.new(), labels = List<Label>(), is_remark = false, run = HexRun.new()
  var next = next_match(rules, text, 0, edit run)
  var previous_end: Size = 0, previous_kinds = List<Size>()
  while next.take() is some(found) {
    invariant after next_match(_, _, _, _) returned some(earlier) {
      next == earlier or is_handled(text, earlier)
    }

    next = next_match(rules, text, found.end, edit run)
    columns.move_to(rules.vocabulary, text, found.start)
    cell = columns.cell_at(found.start)

    before = text[..found.start]
    kinds = kinds_of(found)
    if cell is some(in_table) {
      // Looking back past another number is limited, so that a cell full of them stays quick.
      lead_start = max(in_table.start, min(previous_end, found.start - reach_bytes))
      is_remark = (is_remark and previous_end > in_table.start)
        or has_words(before[lead_start..])
        or has_words(text[found.end..in_table.end].first_items(reach_bytes))
      labels = cell_labels(rules, in_table, kinds, before, previous_end, lead_start, is_remark)
    } else if previous_end == 0 or not continues_list(before[previous_end..]) {
      labels = leading_labels(rules, before, previous_end)
    } else if kinds != previous_kinds
        or rules.vocabulary.last_stop(before, previous_end) is not none {
      // A list of invoice numbers ends at a number of another shape, or with its sentence.
      labels.retain(label => label is not :harmless)
    }

    // Later words can add nothing to a number that's already named as the only kind it fits.
    is_settled = kinds.size == 1 and context_of(labels, kinds) is :named(_)
    limit = cell?.end else text.size
    after = if is_settled { [] } else { trailing_labels(rules, text[..limit], found, next) }
    note_sightings(found, labels, after, cell, note)
    (previous_end, previous_kinds) = (found.end, kinds)

    // A list doesn't go on from a table's cell.
    if cell is not none { labels.clear() }
  }
}

spec fn is_handled(text: [u8], found: Match) -> Bool {
  next_match(text: text, from: found.end) called
    and every fit in found.fits { weigh_as(fit, found) returned _ }
}

fn kinds_of(found: Match) -> List<Size> { found.fits.map(fit => fit.kind) }

// A row of the table in README.md is known by the reason that it gives a right check digit.
spec fn is_in_row(reason: Reason?, fit: Fit, row: Reason) -> Bool {
  if fit.check is not :invalid { return reason == row }
  if row is :named { reason is some(:wrong_check_digit) } else { reason is none }
}

// The weights in that table.
claim every reason: Reason {
  reason.weight == match reason {
    :named => Weight.likely
    :wrong_check_digit | :unnamed | :disputed => Weight.possible
    :looks_harmless => Weight.set_aside
  }
}

// Weighs a match as one of the kinds that it fits, by the labels that reach it from each side.
fn weigh_as(fit: Fit, found: Match, before: [Label], after: [Label]) -> Reason? {
  require found.fits.has(fit)

  // A number is never set aside while a word for its kind reaches it, from either side.
  claim if (before + after).has(:kind(fit.kind)) { result?.weight is not some(:set_aside) }

  // It's only set aside by a harmless word or heading, or by the code that it's in.
  claim if result?.weight is some(:set_aside) {
    (before + after).has(:harmless) or found.is_in_code
  }

  // A named one isn't ignored, unless its check digit is wrong or it's named as another kind too.
  claim if before.has(:kind(fit.kind)) and fit.check is not :invalid and result is none {
    any rival in found.fits {
      rival.kind != fit.kind and (before + after).has(:kind(rival.kind))
    }
  }

  // A kind's word after a number counts, whatever stands before it.
  claim if after.has(:kind(fit.kind)) and fit.check is not :invalid {
    result?.weight is some(:possible | :likely)
  }

  // An invoice number that no word for its kinds reaches isn't counted.
  claim if before.has(:harmless)
      and found.fits.all(each => not (before + after).has(:kind(each.kind))) {
    result?.weight is none | some(:set_aside)
  }

  // The table in README.md, for a number that no other kind's word competes for. A harmless word
  // has no say if the kind's word comes between it and the number.
  spec labels = after + before
  spec is_named = labels.has(:kind(fit.kind))
  spec has_rival = any rival in found.fits {
    rival.kind != fit.kind and labels.has(:kind(rival.kind))
  }

  spec is_harmless = any at in 0..labels.size {
    labels[at] is :harmless and not labels[at..].has(:kind(fit.kind))
  }

  claim if not has_rival {
    is_in_row(result, fit, match (is_named, is_harmless) {
      (true, false) => :named
      (true, true) => :disputed
      (false, false) => if found.is_in_code { :looks_harmless } else { :unnamed }
      (false, true) => :looks_harmless
    })
  }

  // Where kinds compete, the nearest word before the number wins.
  claim if before.last() == :kind(fit.kind) { is_in_row(result, fit, :named) }

  // Nothing is likely without a word for its kind, or with a wrong check digit.
  claim if result?.weight is some(:likely) { is_named and fit.check is not :invalid }

  // The last label has the most say, so a harmless word disputes a kind that's named afterwards.
  context: Context = match context_of(after + before, kinds_of(found)) {
    // A number that's named as one kind is only taken for another if a word after it says so.
    :named(kind) if kind != fit.kind => if after.has(:kind(fit.kind)) {
      :disputed
    } else {
      return none
    }
    :unclear if found.is_in_code => :harmless
    given => given
  }

  weigh(context, fit.check)
}

fn note_sightings<E>(
  found: Match,
  before: [Label],
  after: [Label],
  cell: Cell?,
  note: fn(Sighting) fails E,
) {
  claim if succeeds {
    every fit in found.fits { weigh_as(fit, found) returned _ }
  }

  layout = if cell is some(in_table) and in_table.column_count >= min_layout_columns {
    in_table.layout
  } else {
    none
  }

  for fit in found.fits {
    reason = weigh_as(fit, found, before, after) else continue
    note(Sighting {
      number: found.number,
      kind: fit.kind,
      reason,
      start: found.start,
      column: cell?.column,
      layout,
    })
  }
}

// A harmless heading only covers a cell without words, since remarks can go in any column. Where
// the heading says nothing, the row is read as a sentence, which it may well be. `before` is all
// the text up to the number, and the cell's own is read from `lead_start`.
fn cell_labels(
  rules: Rules,
  cell: Cell,
  kinds: [Size],
  before: [u8],
  previous_end: Size,
  lead_start: Size,
  is_remark: Bool,
) -> List<Label> {
  if cell.heading.is_empty() {
    return rules.vocabulary.labels_before(before, line_start(before, previous_end))
  }

  may_be_harmless = not is_remark and not kinds.any(kind => cell.kinds_in_doubt.has(:kind(kind)))
  var heading = cell.heading.filter(label => label is not :harmless or may_be_harmless)
  if not cell.field.is_empty() { heading = cell.field + heading }
  if is_remark { heading + rules.vocabulary.labels_before(before, lead_start) } else { heading }
}

// Numbers share a label while there's neither a word nor a blank line between them.
fn continues_list(gap: [u8]) -> Bool { gap.count(byte => byte == '\n') <= 1 and not has_words(gap) }

fn has_words(text: [u8]) -> Bool {
  text.any(byte => byte.is_letter()) or (not text.is_ascii() and not last_words(text, 1).is_empty())
}

// Returns where the text's last line begins, or `from` if that's later.
fn line_start(text: [u8], from: Size) -> Size { from + (text[from..].find_last('\n') else -1) + 1 }

// `before` is all the text up to the number. With no words on its line, a number takes the line
// above as its heading, unless that line has a number of its own.
fn leading_labels(rules: Rules, before: [u8], previous_end: Size) -> List<Label> {
  start = line_start(before, previous_end)
  if start == previous_end or has_words(before[start..]) {
    return rules.vocabulary.labels_before(before, start)
  }

  above = line_start(before[..start - 1], previous_end)
  has_number = previous_end > 0 and above == previous_end
  if has_number { [] } else { rules.vocabulary.labels_above(before, above) }
}

// `text` ends where the number's cell does, if it's in one. Looking stops there, at the end of the
// line, or at the next number.
fn trailing_labels(rules: Rules, text: [u8], found: Match, next: Match?) -> List<Label> {
  (same_line, _) = text[found.end..min(next?.start else text.size, text.size)].cut('\n')
  if next is some(later) and later.start == found.end + same_line.size {
    rules.vocabulary.labels_after(same_line, kinds_of(later))
  } else {
    rules.vocabulary.labels_after(same_line)
  }
}
