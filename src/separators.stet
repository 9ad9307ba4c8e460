// The ways that a separator may be written. Decoding leaves the full-width comma, semicolon and bar
// as they are, since in a table they may be either separators or a cell's text. Anywhere else, they
// mean what the ordinary ones do.

pub const wide_size = 3

// If the text begins with a full-width separator, returns the ordinary one.
pub fn leading_wide(text: [u8]) -> u8? {
  match text {
    [0xef, 0xbc, 0x8c, ..] => ','
    [0xef, 0xbc, 0x9b, ..] => ';'
    [0xef, 0xbd, 0x9c, ..] => '|'
    else => none
  }
}

pub fn trailing_wide(text: [u8]) -> u8? { leading_wide(text.last_items(wide_size)) }

pub fn has_wide(text: [u8]) -> Bool {
  text.has(0xef) and any at in 0..text.size { leading_wide(text[at..]) is not none }
}

// Returns a line with ordinary separators in place of full-width ones, and no spaces beside a bar.
pub fn plain_line(line: [u8]) -> List<u8> {
  if not has_wide(line) and not line.has('|') { return copy line }
  var plain = List<u8>(), at = 0
  while at < line.size {
    wide = leading_wide(line[at..])
    byte = wide else line[at]
    at += if wide is none { 1 } else { wide_size }
    if byte == '|' {
      while plain.last() == ' ' { plain.truncate(plain.size - 1) }
      at = line.skip(at, " ")
    }

    plain.push(byte)
  }

  plain
}
