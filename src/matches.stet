// Finds the stretches of text that have one of the office's shapes.
import ./checks { CheckResult, check_number }
import ./codes { HexRun, begins_fraction, is_in_fraction, is_in_hex, is_joined }
import ./rules { Rules }
import ./shapes { is_symbol, spelled_by, symbols_of }

const digits = ascii_set("0123456789")

// A kind whose shape a match has, and what that kind's check digit says.
pub data Fit { kind: Size, check: CheckResult }

pub data Match {
  start: Size,
  end: Size,
  number: List<u8>,  // in capitals, without its gaps
  fits: List<Fit>,
  is_alone: Bool,    // no more digits are joined to it
  is_in_code: Bool,  // it's part of a hexadecimal code, such as a hash, or of a decimal fraction
}

// The match's number is the one that its stretch of the text spells.
pub spec fn Match.is_from(self, text: [u8]) -> Bool {
  @start <= @end <= text.size and @number == spelled_by(text[@start..@end])
}

// A match only counts as part of a code if that's a decimal fraction, or is all hexadecimal.
pub spec fn Match.has_true_code(self, text: [u8]) -> Bool {
  if @is_in_code {
    is_in_fraction(text, @start) or is_in_hex(text, @start, @end)
  }
}

// Returns the first match that begins at or after `from`. Of matches that overlap, the most
// convincing one wins, so that "100 046 454 286" isn't read as 100046454. Pass the same `run` to
// each call for one text.
pub fn next_match(rules: Rules, text: [u8], from: Size, edit run: HexRun) -> Match? {
  proved require run.is_from(text)
  claim run.is_from(text)
  claim if result is some(found) { found.start >= from and found.is_from(text) }
  claim if result is some(found) { found.has_true_code(text) }

  var best = try first_match(rules, text, from, edit run)
  for start in best.start + 1..best.end {
    if best.strength() == max_strength { break }
    if match_at(rules, text, start, edit run) is some(rival)
        and rival.strength() > best.strength() {
      best = rival
    }
  }

  best
}

fn first_match(rules: Rules, text: [u8], from: Size, edit run: HexRun) -> Match? {
  proved require run.is_from(text)
  claim run.is_from(text)
  claim if result is some(found) { found.start >= from and found.is_from(text) }

  // Every shape has a digit, so only the text just before a digit has to be tried.
  var start = from
  loop {
    digit = start + try text[start..].find_in(digits)
    for at in max(start, digit - rules.widest_shape)..=digit {
      if match_at(rules, text, at, edit run) is some(found) { return found }
    }

    start = text.skip(digit, digits)
  }
}

fn match_at(rules: Rules, text: [u8], start: Size, edit run: HexRun) -> Match? {
  proved require run.is_from(text)
  claim run.is_from(text)
  claim if result is some(found) { found.start == start and found.is_from(text) }

  if not is_symbol(text[start]) or not is_edge(text, start) { return none }

  var best: Match? = none
  for kind in rules.kinds {
    for shape in kind.shapes {
      end = shape.end_of_match(text, start) else continue
      if not is_edge(text, end) or best?.end == end { continue }
      found = describe(rules, text, start, end, edit run)
      if best is some(rival) and (rival.strength(), rival.end) > (found.strength(), end) {
        continue
      }

      best = found
    }
  }

  best
}

fn describe(rules: Rules, text: [u8], start: Size, end: Size, edit run: HexRun) -> Match {
  proved require run.is_from(text)
  claim run.is_from(text)
  claim result.start == start and result.is_from(text) and result.has_true_code(text)

  number = symbols_of(text[start..end])
  var fits = List<Fit>()
  for index, kind in rules.kinds {
    if kind.shapes.any(shape => shape.end_of_match(text, start) == end) {
      fits.push(Fit { kind: index, check: check_number(kind.check, number) })
    }
  }

  in_fraction = begins_fraction(text, start)
  is_alone = not in_fraction and not is_joined(text, start, end)
  is_in_code = in_fraction or (not is_alone and run.covers(text, start, end))
  Match { start, end, number, fits, is_alone, is_in_code }
}

const max_strength = 7

fn Match.strength(self) -> Int {
  4 * Int(not @is_in_code) + 2 * Int(@fits.any(fit => fit.check is not :invalid)) + Int(@is_alone)
}

// A number can't begin or end in the middle of a run of digits, or of a word. It can after a change
// of case, as in scanP12345671, and after an escape such as \n.
fn is_edge(text: [u8], at: Size) -> Bool {
  if at == 0 or at == text.size { return true }
  match around_accent(text, at) else (text[at - 1], text[at]) {
    ('0'..='9', '0'..='9') => false
    ('a'..='z', 'A'..='Z') => true
    (before, after) => not (before.is_letter() and after.is_letter()) or text.get(at - 2) == '\\'
  }
}

// If one accented letter or accent begins or ends at `at`, returns the plain letters on each side
// of it, as in Büro. Longer runs don't count, since any script in an older encoding reads as those.
fn around_accent(text: [u8], at: Size) -> (u8, u8)? {
  if text[at - 1] < 0x80 and text[at] < 0x80 { return none }
  for start in max(at - 3, 1)..=at {
    (char, size) = text.decode_char(start) else continue
    if start != at and start + size != at { continue }
    if Int(char) is not 0xc0..=0xd6 | 0xd8..=0xf6 | 0xf8..=0x24f | 0x300..=0x36f | 0x1e00..=0x1eff {
      continue
    }

    (before, after) = (text[start - 1], try text.get(start + size))
    if before.is_letter() and after.is_letter() { return (before, after) }
  }

  none
}
