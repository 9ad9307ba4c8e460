// The ways that a separator may be written. Decoding leaves the full-width comma, semicolon and bar
// as they are, since in a table they may be either separators or a cell's text. Anywhere else, they
// mean what the ordinary ones do.

pub const wide_size = 3

// If the text begins with a full-width separator, returns the ordinary one.
pub fn leading_wide(text: [u8]) -> u8? {
  match text {
    [0xef, 0xbc, 0x8c, ..] => ','
    [0xef, 0xbc, 0x9b, ..] => ';'
    [0xef, 0xbd, 0x9c, ..] => '|'
    else => none
  }
}

pub fn trailing_wide(text: [u8]) -> u8? { leading_wide(text.last_items(wide_size)) }

pub fn has_wide(text: [u8]) -> Bool {
  text.has(0xef) and any at in 0..text.size { leading_wide(text[at..]) is not none }
}

// Returns a line with ordinary separators in place of full-width ones, and no spaces beside a bar.
pub fn plain_line(line: [u8]) -> List<u8> {
  var plain = List<u8>(), at = 0
  plain.reserve(line.size)
  loop {
    end = at + (line[at..].find_where(byte => byte is '|' | 0xef) else line.size - at)
    plain.extend(line[at..end])
    if end == line.size { return plain }
    wide = leading_wide(line[end..])
    byte = wide else line[end]
    at = end + if wide is none { 1 } else { wide_size }
    if byte == '|' {
      plain.truncate((plain.find_last_where(each => each != ' ') else -1) + 1)
      at = line.skip(at, " ")
    }

    plain.push(byte)
  }
}
