// The shape of a number, such as `@ #### ####`, and how to recognize one in text.

// One character of a number. `exactly` holds a digit or a capital letter.
type Slot = digit | letter | letter_or_digit | exactly(u8)

// `may_follow_gap` is true if people may write a space, a dash or a dot before this character.
data Position { slot: Slot, may_follow_gap: Bool }

// Every shape has a place for a digit, so text without digits never holds a number.
pub type Shape { positions: List<Position>, gap_count: Size }

pub table ShapeError | message: Str {
  bad_character      | "may only have #, @, *, capital letters, digits, spaces, dashes and dots"
  misplaced_gap      | "may only have a space, a dash or a dot between two other characters"
  no_digit           | "needs at least one # or digit"
}

// The characters that numbers are made of, as opposed to the punctuation in and around them.
pub fn is_symbol(byte: u8) -> Bool { byte is '0'..='9' | 'A'..='Z' | 'a'..='z' }

// The number that a text spells: its digits and letters, in capitals.
pub spec fn spelled_by(text: [u8]) -> [u8] {
  text.filter(byte => byte is '0'..='9' | 'A'..='Z' | 'a'..='z').map(byte => byte.upper_ascii())
}

// Writing a gap, or one letter in lower case, doesn't make it another number.
pub proof fn spelling_is_ignored(head: [u8], byte: u8, tail: [u8]) {
  claim if byte is ' ' | '-' | '.' { spelled_by(head + [byte] + tail) == spelled_by(head + tail) }
  claim spelled_by(head + [byte.lower_ascii()] + tail) == spelled_by(head + [byte] + tail)
}

pub fn symbols_of(text: [u8]) -> List<u8> {
  claim result == spelled_by(text)

  var symbols = List<u8>()
  for byte in text {
    if is_symbol(byte) { symbols.push(byte.upper_ascii()) }
  }

  symbols
}

fn is_gap(byte: u8) -> Bool { byte is ' ' | '-' | '.' }

fn Slot.accepts(self, byte: u8) -> Bool {
  match self {
    :digit => byte.is_digit()
    :letter => byte.is_letter()
    :letter_or_digit => is_symbol(byte)
    :exactly(symbol) => byte.upper_ascii() == symbol
  }
}

pub fn Shape.parse(pattern: Str) -> Shape {
  var positions = List<Position>(), may_follow_gap = false
  for byte in pattern.bytes {
    if is_gap(byte) {
      if may_follow_gap or positions.is_empty() { fail ShapeError.misplaced_gap }
      may_follow_gap = true
      continue
    }

    slot: Slot = match byte {
      '#' => :digit
      '@' => :letter
      '*' => :letter_or_digit
      '0'..='9' | 'A'..='Z' => :exactly(byte)
      else => fail ShapeError.bad_character
    }

    positions.push(Position { slot, may_follow_gap })
    may_follow_gap = false
  }

  if may_follow_gap { fail ShapeError.misplaced_gap }
  if not pattern.bytes.any(byte => byte is '#' | '0'..='9') { fail ShapeError.no_digit }
  Shape { gap_count: positions.count(position => position.may_follow_gap), positions }
}

// Returns the end of the number of this shape that begins at `start`, whatever is around it.
pub fn Shape.end_of_match(self, text: [u8], start: Size) -> Size? {
  var at = start
  for position in @positions {
    if position.may_follow_gap and is_gap(try text.get(at)) { at += 1 }
    if not position.slot.accepts(try text.get(at)) { return none }
    at += 1
  }

  at
}

// The spaces, dashes and dots that a number is written with. It has the `same` one in every gap of
// its shape, or `mixed` ones. It has `few` if it has one mark, but not in every gap.
pub type Marks = same(u8) | mixed | few | unmarked

// `written` has this shape.
pub fn Shape.marks_in(self, written: [u8]) -> Marks {
  mark_count = written.size - @positions.size
  if mark_count == 0 { return :unmarked }
  mark = written.first_where(byte => is_gap(byte)) else panic("it has marks")
  if written.count(byte => byte == mark) < mark_count { return :mixed }
  if mark_count == @gap_count { :same(mark) } else { :few }
}
