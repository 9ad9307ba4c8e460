// Finds the stretches of text that have one of the office's shapes.
import ./checks { CheckResult, check_number }
import ./codes { HexRun, begins_fraction, is_in_fraction, is_in_hex, is_joined }
import ./rules { Rules }
import ./shapes { Marks, Shape, is_symbol, spelled_by, symbols_of }

const digits = ascii_set("0123456789")

// A kind whose shape a match has, and what that kind's check digit says.
pub data Fit { kind: Size, check: CheckResult }

pub data Match {
  start: Size,
  end: Size,
  number: List<u8>,  // in capitals, without its gaps
  fits: List<Fit>,
  marks: Marks,
  is_alone: Bool,    // no more digits are joined to it
  is_in_code: Bool,  // it's part of a hexadecimal code, such as a hash, or of a decimal fraction
}

// The match's number is the one that its stretch of the text spells.
pub spec fn Match.is_from(self, text: [u8]) -> Bool {
  @start <= @end <= text.size and @number == spelled_by(text[@start..@end])
}

// A match only counts as part of a code if that's a decimal fraction, or is all hexadecimal.
pub spec fn Match.has_true_code(self, text: [u8]) -> Bool {
  if @is_in_code {
    is_in_fraction(text, @start) or is_in_hex(text, @start, @end)
  }
}

// Returns the first match that begins at or after `from`. Of matches that overlap, one may be ruled
// out by its marks. Then the most convincing one wins, so that "100 046 454 286" isn't read as
// 100046454. Pass the same `run` to each call for one text.
pub fn next_match(rules: Rules, text: [u8], from: Size, edit run: HexRun) -> Match? {
  proved require run.is_from(text)
  claim run.is_from(text)
  claim if result is some(found) { found.start >= from and found.is_from(text) }
  claim if result is some(found) { found.has_true_code(text) }

  var best = try first_match(rules, text, from, edit run)
  for start in best.start + 1..best.end {
    if best.strength() == max_strength { break }
    if match_at(rules, text, start, edit run) is some(rival)
        and rival.strength() > best.strength()
        and not best.rules_out(rival, text) {
      best = rival
    }
  }

  best
}

fn first_match(rules: Rules, text: [u8], from: Size, edit run: HexRun) -> Match? {
  proved require run.is_from(text)
  claim run.is_from(text)
  claim if result is some(found) { found.start >= from and found.is_from(text) }

  // Every shape has a digit, so only the text just before a digit has to be tried.
  var start = from
  loop {
    digit = start + try text[start..].find_in(digits)
    for at in max(start, digit - rules.widest_shape)..=digit {
      if match_at(rules, text, at, edit run) is some(found) { return found }
    }

    start = text.skip(digit, digits)
  }
}

fn match_at(rules: Rules, text: [u8], start: Size, edit run: HexRun) -> Match? {
  proved require run.is_from(text)
  claim run.is_from(text)
  claim if result is some(found) { found.start == start and found.is_from(text) }

  if not can_begin(text, start) { return none }

  var best: Match? = none
  for kind in rules.kinds {
    for shape in kind.shapes {
      end = end_of_reading(shape, text, start) else continue
      if best?.end == end { continue }
      found = describe(rules, text, start, end, edit run)
      if best is some(rival) and (rival.strength(), rival.end) > (found.strength(), end) {
        continue
      }

      if not is_ruled_out(rules, text, found, edit run) { best = found }
    }
  }

  best
}

// Looks at each reading that begins inside the match.
fn is_ruled_out(rules: Rules, text: [u8], found: Match, edit run: HexRun) -> Bool {
  proved require run.is_from(text)
  claim run.is_from(text)

  // To save time, most matches are passed over: nothing could rule them out.
  is_safe = match found.marks {
    :same(' ') => text.get(found.end) is none | some(' ' | '\n')
    :same(_) => true
    :few => found.number.size == found.end - found.start
    :mixed => false
  }

  if is_safe { return false }

  for start in found.start..found.end {
    if not can_begin(text, start) { continue }
    for fit in found.fits {
      for shape in rules.kinds[fit.kind].shapes {
        end = end_of_reading(shape, text, start) else continue
        marks = shape.marks_in(text[start..end])
        if marks is not :same(_) or marks == found.marks { continue }
        if describe(rules, text, start, end, edit run).rules_out(found, text) { return true }
      }
    }
  }

  false
}

// Whether this match's marks show that another, which overlaps it, is a misreading. That's how the
// row number in "103 046-454-286" is told from the number.
fn Match.rules_out(self, other: Match, text: [u8]) -> Bool {
  :same(mark) = @marks else return false
  if not @fits.any(fit => other.fits.any(each => each.kind == fit.kind)) { return false }
  match other.marks {
    :mixed => @check_rank() >= other.check_rank()

    // Several row numbers, or a long one, make no mixed marks, as in "103 100 046-454-286".
    :same(' ') | :few => other.start < @start
      and other.end < @end
      and text[@start - 1] != mark
      and @fits.any(fit => fit.check is :valid)
    :same(_) => false
  }
}

fn Match.check_rank(self) -> Int {
  Int(@fits.any(fit => fit.check is not :invalid)) + Int(@fits.any(fit => fit.check is :valid))
}

// Returns the end of the longest reading that begins at `start`, whether or not it would win.
pub fn end_of_any_reading(rules: Rules, text: [u8], start: Size) -> Size? {
  if not can_begin(text, start) { return none }
  rules.kinds
    .flat_map(kind => kind.shapes.filter_map(shape => end_of_reading(shape, text, start)))
    .max()
}

fn can_begin(text: [u8], start: Size) -> Bool { is_symbol(text[start]) and is_edge(text, start) }

fn end_of_reading(shape: Shape, text: [u8], start: Size) -> Size? {
  end = try shape.end_of_match(text, start)
  if is_edge(text, end) { end } else { none }
}

fn describe(rules: Rules, text: [u8], start: Size, end: Size, edit run: HexRun) -> Match {
  proved require run.is_from(text)
  claim run.is_from(text)
  claim result.start == start and result.is_from(text) and result.has_true_code(text)

  number = symbols_of(text[start..end])
  var fits = List<Fit>(), marks = Marks.few
  for index, kind in rules.kinds {
    for shape in kind.shapes {
      if shape.end_of_match(text, start) != end { continue }
      if marks is :few { marks = shape.marks_in(text[start..end]) }
      if fits.last()?.kind != index {
        fits.push(Fit { kind: index, check: check_number(kind.check, number) })
      }
    }
  }

  // Nobody groups a fraction's digits with dashes, so "1.046-454-286" is a list's item.
  in_fraction = begins_fraction(text, start) and marks is not :same('-')
  is_alone = not in_fraction and not is_joined(text, start, end)
  is_in_code = in_fraction or (not is_alone and run.covers(text, start, end))
  Match { start, end, number, fits, marks, is_alone, is_in_code }
}

const max_strength = 7

fn Match.strength(self) -> Int {
  4 * Int(not @is_in_code) + 2 * Int(@fits.any(fit => fit.check is not :invalid)) + Int(@is_alone)
}

// A number can't begin or end in the middle of a run of digits, or of a word. It can after a change
// of case, as in scanP12345671, and after an escape such as \n.
fn is_edge(text: [u8], at: Size) -> Bool {
  if at == 0 or at == text.size { return true }
  match around_accent(text, at) else (text[at - 1], text[at]) {
    ('0'..='9', '0'..='9') => false
    ('a'..='z', 'A'..='Z') => true
    (before, after) => not (before.is_letter() and after.is_letter()) or text.get(at - 2) == '\\'
  }
}

// If one accented letter or accent begins or ends at `at`, returns the plain letters on each side
// of it, as in Büro. Longer runs don't count, since any script in an older encoding reads as those.
fn around_accent(text: [u8], at: Size) -> (u8, u8)? {
  if text[at - 1] < 0x80 and text[at] < 0x80 { return none }
  for start in max(at - 3, 1)..=at {
    (char, size) = text.decode_char(start) else continue
    if start != at and start + size != at { continue }
    if Int(char) is not 0xc0..=0xd6 | 0xd8..=0xf6 | 0xf8..=0x24f | 0x300..=0x36f | 0x1e00..=0x1eff {
      continue
    }

    (before, after) = (text[start - 1], try text.get(start + size))
    if before.is_letter() and after.is_letter() { return (before, after) }
  }

  none
}
