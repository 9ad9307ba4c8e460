// What separates a table's cells, and the ways that it may be written: in full width, or padded
// with spaces.
//
// Decoding leaves the full-width comma, semicolon and bar as they are, since in a table they may be
// either separators or a cell's text. Anywhere else, they mean what the ordinary ones do.

// `spaces` stands for two or more, as in a table that's lined up by hand. The rest are marks.
pub table Separator | byte: u8 | has_wide_form: Bool {
  tab               | '\t'     | false
  bar               | '|'      | true
  semicolon         | ';'      | true
  comma             | ','      | true
  spaces            | ' '      | false
}

// Whether only a separator's ordinary form counts, or its full-width one too.
pub type Width = ordinary | either

// In UTF-8, each full-width separator has this size, and begins with this byte.
const wide_size = 3
const wide_lead: u8 = 0xef

// Returns the full-width separator that the text begins with.
pub fn leading_wide(text: [u8]) -> Separator? {
  if text.first() != wide_lead { return none }
  match text[1..] {
    [0xbc, 0x8c, ..] => :comma
    [0xbc, 0x9b, ..] => :semicolon
    [0xbd, 0x9c, ..] => :bar
    else => none
  }
}

pub fn trailing_wide(text: [u8]) -> Separator? { leading_wide(text.last_items(wide_size)) }

// Whether this width may split the line in more places than the ordinary one does.
pub fn Width.adds_to(self, line: [u8]) -> Bool {
  self is :either
    and line.has(wide_lead)
    and any at in 0..line.size { leading_wide(line[at..]) is not none }
}

// These two are quick tests, which are only sure when they say no.
pub fn Separator.may_begin_with(self, byte: u8) -> Bool { byte == @byte or byte == wide_lead }

pub fn Separator.may_be_in(self, line: [u8], width: Width) -> Bool {
  line.has(@byte) or (width is :either and @has_wide_form and line.has(wide_lead))
}

// If this separator begins at `at`, returns where it ends.
pub fn Separator.end_from(self, line: [u8], at: Size, width: Width) -> Size? {
  if line[at] == @byte {
    if self is not :spaces { return at + 1 }
    return if line.get(at + 1) == ' ' { line.skip(at, " ") } else { none }
  }

  if width is :either and leading_wide(line[at..]) == self { at + wide_size } else { none }
}

// Spaces beside a mark may be only its padding. Returns the marks, in either width, on each side of
// the spaces in `line[start..end]`.
pub fn padded_marks(line: [u8], start: Size, end: Size) -> [Separator?; 2] {
  (before, after) = (line[..start], line[end..])
  [
    trailing_wide(before) else mark_of(before.last()),
    leading_wide(after) else mark_of(after.first()),
  ]
}

fn mark_of(byte: u8?) -> Separator? {
  Separator.all.first_where(separator => separator is not :spaces and separator.byte == byte)
}

// Returns a line with ordinary separators in place of full-width ones, and no spaces beside a bar.
pub fn plain_line(line: [u8]) -> List<u8> {
  var plain = List<u8>(), at = 0
  plain.reserve(line.size)
  loop {
    end = at + (line[at..].find_where(byte => byte == '|' or byte == wide_lead) else line.size - at)
    plain.extend(line[at..end])
    if end == line.size { return plain }
    wide = leading_wide(line[end..])
    byte = wide?.byte else line[end]
    at = end + if wide is none { 1 } else { wide_size }
    if byte == '|' {
      plain.truncate((plain.find_last_where(each => each != ' ') else -1) + 1)
      at = line.skip(at, " ")
    }

    plain.push(byte)
  }
}
