// Finds the next match in a text, by choosing among the candidates that overlap:
//
// 1. A candidate is dropped if another, which begins inside it, `rules_out` its marks.
// 2. Of those that are left at one position, the one with the most `Strength` wins, and then the
//    longest.
// 3. The first position's winner is the match, unless a stronger one begins inside it. That one
//    takes its place, if the match so far doesn't rule it out. A tie goes to the earlier one.
import ./candidates { Match, can_begin, describe, end_of_candidate }
import ./checks { CheckResult }
import ./codes { HexRun }
import ./rules { Rules }

const digits = ascii_set("0123456789")

// How convincing a candidate is. Each field only breaks a tie in those above it. One in a code
// would be set aside, and one with a wrong check digit ignored, so either would lose a real number
// by winning. That's why "100 046 454 286" isn't taken for 100046454.
data Strength { is_outside_code: Bool, passes_check: Bool, is_alone: Bool }

Strength is Ordered

const max_strength = Strength { is_outside_code: true, passes_check: true, is_alone: true }

// Having no check digit is as good as a right one here. The rivals may be of different kinds, and a
// kind without one mustn't always lose.
fn strength(found: Match) -> Strength {
  Strength {
    is_outside_code: not found.is_in_code,
    passes_check: best_check(found) is not :invalid,
    is_alone: found.is_alone,
  }
}

fn best_check(found: Match) -> CheckResult {
  found.fits.max_by(fit => Int(fit.check))?.check else panic("a candidate fits a kind")
}

// Whether the marks of `even`, the same in every gap, show that an overlapping candidate of its
// kind is a mistake. That's how the row number in "103 046-454-286" is told from the number.
fn rules_out(even: Match, other: Match, text: [u8]) -> Bool {
  :same(mark) = even.marks else return false
  if not even.fits.any(fit => other.fits.any(each => each.kind == fit.kind)) { return false }
  match other.marks {
    // Only a better check digit saves mixed marks. Unlike in `strength`, a right one is better than
    // none: these two share a kind, so no kind loses by it.
    :mixed => Int(best_check(even)) >= Int(best_check(other))

    // Several row numbers, or a long one, make no mixed marks, as in "103 100 046-454-286".
    :same(' ') | :few => other.marks != even.marks
      and other.start < even.start
      and other.end < even.end
      and text[even.start - 1] != mark
      and best_check(even) is :valid

    // Dashes or dots in every gap, or no gaps at all, are how a number is written on purpose.
    :same(_) | :unmarked => false
  }
}

// Returns the first match that begins at or after `from`. Pass the same `run` to each call for one
// text.
pub fn next_match(rules: Rules, text: [u8], from: Size, edit run: HexRun) -> Match? {
  proved require run.is_from(text)
  claim run.is_from(text)
  claim if result is some(found) { found.start >= from and found.is_from(text) }
  claim if result is some(found) { found.has_true_code(text) }

  var best = try first_winner(rules, text, from, edit run)
  for start in best.start + 1..best.end {
    if strength(best) == max_strength { break }
    if winner_at(rules, text, start, edit run) is some(rival)
        and strength(rival) > strength(best)
        and not rules_out(best, rival, text) {
      best = rival
    }
  }

  best
}

fn first_winner(rules: Rules, text: [u8], from: Size, edit run: HexRun) -> Match? {
  proved require run.is_from(text)
  claim run.is_from(text)
  claim if result is some(found) { found.start >= from and found.is_from(text) }

  // Every shape has a digit, so only the text just before a digit has to be tried.
  var start = from
  loop {
    digit = start + try text[start..].find_in(digits)
    for at in max(start, digit - rules.widest_shape)..=digit {
      if winner_at(rules, text, at, edit run) is some(found) { return found }
    }

    start = text.skip(digit, digits)
  }
}

// Takes the first two steps, for the candidates that begin at `start`.
fn winner_at(rules: Rules, text: [u8], start: Size, edit run: HexRun) -> Match? {
  proved require run.is_from(text)
  claim run.is_from(text)
  claim if result is some(found) { found.start == start and found.is_from(text) }

  if not can_begin(text, start) { return none }

  var best: Match? = none
  for kind in rules.kinds {
    for shape in kind.shapes {
      end = end_of_candidate(shape, text, start) else continue
      if best?.end == end { continue }
      found = describe(rules, text, start, end, edit run)
      if best is some(rival) and (strength(rival), rival.end) > (strength(found), end) { continue }
      if not is_ruled_out(rules, text, found, edit run) { best = found }
    }
  }

  best
}

// Tries each candidate that begins inside this one, and has another mark in every gap of a shape of
// its kinds.
fn is_ruled_out(rules: Rules, text: [u8], found: Match, edit run: HexRun) -> Bool {
  proved require run.is_from(text)
  claim run.is_from(text)

  if not could_be_ruled_out(found, text) { return false }
  for start in found.start..found.end {
    if not can_begin(text, start) { continue }
    for fit in found.fits {
      for shape in rules.kinds[fit.kind].shapes {
        end = end_of_candidate(shape, text, start) else continue
        marks = shape.marks_in(text[start..end])
        if marks is not :same(_) or marks == found.marks { continue }
        if rules_out(describe(rules, text, start, end, edit run), found, text) { return true }
      }
    }
  }

  false
}

// This only saves time. It passes over most candidates, for which `rules_out` would always say no.
fn could_be_ruled_out(found: Match, text: [u8]) -> Bool {
  match found.marks {
    :mixed | :few => true

    // Its rival would have to run on past its end, and has no space or line break in it.
    :same(' ') => text.get(found.end) is not none | some(' ' | '\n')

    // `rules_out` spares these, whatever overlaps them.
    :same(_) | :unmarked => false
  }
}
