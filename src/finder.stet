// Goes through a text, and weighs each match by its check digit and its context.
import ./candidates { Fit, Match }
import ./checks { CheckResult }
import ./codes { HexRun }
import ./columns { Cell, Columns }
import ./labeler { Labeled, Labeler }
import ./labels { Context, Label, context_of }
import ./matches { next_match }
import ./rules { Rules }

// How strongly a sighting calls for a cleanup, from the weakest up. A number that's `set_aside`
// looks like an identifier but is called something harmless. The finder doesn't know where a text
// is kept, so it's the caller that lowers a weight to `approved`.
pub type Weight = approved | set_aside | possible | likely

// Why a sighting has its weight.
pub table Reason    | weight: Weight | text: Str {
  named             | :likely        | "named"
  wrong_check_digit | :possible      | "wrong check digit"
  unnamed           | :possible      | "unnamed"
  disputed          | :possible      | "disputed"
  looks_harmless    | :set_aside     | "looks harmless"
}

// `start` is the number's position in the text. If it's in a table's cell, `column` is that cell's,
// and `layout` stands for the table's headings.
pub data Sighting {
  number: [u8],
  kind: Size,
  reason: Reason,
  start: Size,
  column: Size?,
  layout: Str?,
}

// Narrower tables are too often alike for their headings to say where they came from.
const min_layout_columns = 3

// None means that it's just some number. A named one with a wrong check digit may be mistyped.
table weigh(context: Context, check: CheckResult) -> Reason? {
  :named(_) | :invalid => :wrong_check_digit
  :named(_) | _        => :named
  _         | :invalid => none
  :unclear  | _        => :unnamed
  :disputed | _        => :disputed
  :harmless | _        => :looks_harmless
}

// A number that the text calls one of the office's kinds is always counted.
claim every kind: Size, check: CheckResult {
  weigh(:named(kind), check)?.weight is some(:possible | :likely)
}

// Calls `note` for each sighting, in order.
pub fn find_numbers<E>(rules: Rules, text: [u8], note: fn(Sighting) fails E) {
  // The search goes through the whole text, and each match is weighed as each kind that it fits.
  claim if succeeds {
    next_match(text: text, from: 0) called
      and after next_match(_, _, _, _) returned some(found) { is_handled(text, found) }
  }

  labeler = Labeler { vocabulary: rules.vocabulary, text }
  var columns = Columns.new(), run = HexRun.new(), previous: Labeled? = none
  var next = next_match(rules, text, 0, edit run)
  while next.take() is some(found) {
    invariant after next_match(_, _, _, _) returned some(earlier) {
      next == earlier or is_handled(text, earlier)
    }

    next = next_match(rules, text, found.end, edit run)
    columns.move_to(rules.vocabulary, text, found.start)
    cell = columns.cell_at(found.start)
    labeled = labeler.label(found, cell, previous.take(), next)
    note_sightings(found, labeled.before, labeled.after, cell, note)
    previous = labeled
  }
}

spec fn is_handled(text: [u8], found: Match) -> Bool {
  next_match(text: text, from: found.end) called
    and every fit in found.fits { weigh_as(fit, found) returned _ }
}

// A row of the table in README.md is known by the reason that it gives a right check digit.
spec fn is_in_row(reason: Reason?, fit: Fit, row: Reason) -> Bool {
  if fit.check is not :invalid { return reason == row }
  if row is :named { reason is some(:wrong_check_digit) } else { reason is none }
}

// The weights in that table.
claim every reason: Reason {
  reason.weight == match reason {
    :named => Weight.likely
    :wrong_check_digit | :unnamed | :disputed => Weight.possible
    :looks_harmless => Weight.set_aside
  }
}

// Weighs a match as one of the kinds that it fits, by the labels that reach it from each side.
fn weigh_as(fit: Fit, found: Match, before: [Label], after: [Label]) -> Reason? {
  require found.fits.has(fit)

  // A number is never set aside while a word for its kind reaches it, from either side.
  claim if (before + after).has(:kind(fit.kind)) { result?.weight is not some(:set_aside) }

  // It's only set aside by a harmless word or heading, or by the code that it's in.
  claim if result?.weight is some(:set_aside) {
    (before + after).has(:harmless) or found.is_in_code
  }

  // A named one isn't ignored, unless its check digit is wrong or it's named as another kind too.
  claim if before.has(:kind(fit.kind)) and fit.check is not :invalid and result is none {
    any rival in found.fits {
      rival.kind != fit.kind and (before + after).has(:kind(rival.kind))
    }
  }

  // A kind's word after a number counts, whatever stands before it.
  claim if after.has(:kind(fit.kind)) and fit.check is not :invalid {
    result?.weight is some(:possible | :likely)
  }

  // An invoice number that no word for its kinds reaches isn't counted.
  claim if before.has(:harmless)
      and found.fits.all(each => not (before + after).has(:kind(each.kind))) {
    result?.weight is none | some(:set_aside)
  }

  // The table in README.md, for a number that no other kind's word competes for. A harmless word
  // has no say if the kind's word comes between it and the number.
  spec labels = after + before
  spec is_named = labels.has(:kind(fit.kind))
  spec has_rival = any rival in found.fits {
    rival.kind != fit.kind and labels.has(:kind(rival.kind))
  }

  spec is_harmless = any at in 0..labels.size {
    labels[at] is :harmless and not labels[at..].has(:kind(fit.kind))
  }

  claim if not has_rival {
    is_in_row(result, fit, match (is_named, is_harmless) {
      (true, false) => :named
      (true, true) => :disputed
      (false, false) => if found.is_in_code { :looks_harmless } else { :unnamed }
      (false, true) => :looks_harmless
    })
  }

  // Where kinds compete, the nearest word before the number wins.
  claim if before.last() == :kind(fit.kind) { is_in_row(result, fit, :named) }

  // Nothing is likely without a word for its kind, or with a wrong check digit.
  claim if result?.weight is some(:likely) { is_named and fit.check is not :invalid }

  // The last label has the most say, so a harmless word disputes a kind that's named afterwards.
  context: Context = match context_of(after + before, found.kinds()) {
    // A number that's named as one kind is only taken for another if a word after it says so.
    :named(kind) if kind != fit.kind => if after.has(:kind(fit.kind)) {
      :disputed
    } else {
      return none
    }
    :unclear if found.is_in_code => :harmless
    given => given
  }

  weigh(context, fit.check)
}

fn note_sightings<E>(
  found: Match,
  before: [Label],
  after: [Label],
  cell: Cell?,
  note: fn(Sighting) fails E,
) {
  claim if succeeds {
    every fit in found.fits { weigh_as(fit, found) returned _ }
  }

  layout = if cell is some(in_table) and in_table.column_count >= min_layout_columns {
    in_table.layout
  } else {
    none
  }

  for fit in found.fits {
    reason = weigh_as(fit, found, before, after) else continue
    note(Sighting {
      number: found.number,
      kind: fit.kind,
      reason,
      start: found.start,
      column: cell?.column,
      layout,
    })
  }
}
