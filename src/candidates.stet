// Tells which stretches of text have one of the office's shapes. Each is only a candidate, since it
// may overlap others, and matches.stet chooses among them.
import ./checks { CheckResult, check_number }
import ./codes { HexRun, begins_fraction, is_in_fraction, is_in_hex, is_joined }
import ./rules { Rules }
import ./shapes { Marks, Shape, is_symbol, spelled_by, symbols_of }

// A kind whose shape a match has, and what that kind's check digit says.
pub data Fit { kind: Size, check: CheckResult }

pub data Match {
  start: Size,
  end: Size,
  number: List<u8>,  // in capitals, without its gaps
  fits: List<Fit>,
  marks: Marks,
  is_alone: Bool,    // no more digits are joined to it
  is_in_code: Bool,  // it's part of a hexadecimal code, such as a hash, or of a decimal fraction
}

pub fn Match.kinds(self) -> List<Size> { @fits.map(fit => fit.kind) }

// The match's number is the one that its stretch of the text spells.
pub spec fn Match.is_from(self, text: [u8]) -> Bool {
  @start <= @end <= text.size and @number == spelled_by(text[@start..@end])
}

// A match only counts as part of a code if that's a decimal fraction, or is all hexadecimal.
pub spec fn Match.has_true_code(self, text: [u8]) -> Bool {
  if @is_in_code {
    is_in_fraction(text, @start) or is_in_hex(text, @start, @end)
  }
}

// Returns the end of the longest candidate that begins at `start`, whether or not it would win.
pub fn end_of_any_candidate(rules: Rules, text: [u8], start: Size) -> Size? {
  if not can_begin(text, start) { return none }
  rules.kinds
    .flat_map(kind => kind.shapes.filter_map(shape => end_of_candidate(shape, text, start)))
    .max()
}

pub fn can_begin(text: [u8], start: Size) -> Bool {
  is_symbol(text[start]) and is_edge(text, start)
}

pub fn end_of_candidate(shape: Shape, text: [u8], start: Size) -> Size? {
  end = try shape.end_of_match(text, start)
  if is_edge(text, end) { end } else { none }
}

pub fn describe(rules: Rules, text: [u8], start: Size, end: Size, edit run: HexRun) -> Match {
  proved require run.is_from(text)
  claim run.is_from(text)
  claim result.start == start and result.is_from(text) and result.has_true_code(text)

  number = symbols_of(text[start..end])
  var fits = List<Fit>(), marks = Marks.few
  for index, kind in rules.kinds {
    for shape in kind.shapes {
      if shape.end_of_match(text, start) != end { continue }
      if marks is :few { marks = shape.marks_in(text[start..end]) }
      if fits.last()?.kind != index {
        fits.push(Fit { kind: index, check: check_number(kind.check, number) })
      }
    }
  }

  in_fraction = begins_fraction(text, start, marks)
  is_alone = not in_fraction and not is_joined(text, start, end)
  is_in_code = in_fraction or (not is_alone and run.covers(text, start, end))
  Match { start, end, number, fits, marks, is_alone, is_in_code }
}

// A number can't begin or end in the middle of a run of digits, or of a word. It can after a change
// of case, as in scanP12345671, and after an escape such as \n.
fn is_edge(text: [u8], at: Size) -> Bool {
  if at == 0 or at == text.size { return true }
  match around_accent(text, at) else (text[at - 1], text[at]) {
    ('0'..='9', '0'..='9') => false
    ('a'..='z', 'A'..='Z') => true
    (before, after) => not (before.is_letter() and after.is_letter()) or text.get(at - 2) == '\\'
  }
}

// If one accented letter or accent begins or ends at `at`, returns the plain letters on each side
// of it, as in Büro. Longer runs don't count, since any script in an older encoding reads as those.
fn around_accent(text: [u8], at: Size) -> (u8, u8)? {
  if text[at - 1] < 0x80 and text[at] < 0x80 { return none }
  for start in max(at - 3, 1)..=at {
    (char, size) = text.decode_char(start) else continue
    if start != at and start + size != at { continue }
    if Int(char) is not 0xc0..=0xd6 | 0xd8..=0xf6 | 0xf8..=0x24f | 0x300..=0x36f | 0x1e00..=0x1eff {
      continue
    }

    (before, after) = (text[start - 1], try text.get(start + size))
    if before.is_letter() and after.is_letter() { return (before, after) }
  }

  none
}
