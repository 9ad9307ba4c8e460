// The full-width comma, semicolon and bar. Decoding leaves these as they are, since in a table they
// may be either separators or a cell's text. Anywhere else, they mean what the ordinary ones do.

pub const wide_size = 3

// If the text begins with a full-width separator, returns the ordinary one.
pub fn leading_wide(text: [u8]) -> u8? {
  match text {
    [0xef, 0xbc, 0x8c, ..] => ','
    [0xef, 0xbc, 0x9b, ..] => ';'
    [0xef, 0xbd, 0x9c, ..] => '|'
    else => none
  }
}

pub fn trailing_wide(text: [u8]) -> u8? { leading_wide(text.last_items(wide_size)) }

pub fn has_wide(text: [u8]) -> Bool {
  text.has(0xef) and any at in 0..text.size { leading_wide(text[at..]) is not none }
}

// Returns a line with ordinary separators in place of full-width ones.
pub fn plain_line(line: [u8]) -> List<u8> {
  if not has_wide(line) { return copy line }
  var plain = List<u8>()
  for byte in line {
    plain.push(byte)
    if trailing_wide(plain) is some(ordinary) {
      plain.truncate(plain.size - wide_size)
      plain.push(ordinary)
    }
  }

  plain
}
