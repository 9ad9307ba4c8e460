// Turns a file's bytes into plain text, in which a number has one spelling: ASCII.
import unicode
import ./separators { leading_wide }

// Control characters that text doesn't have. Tabs, line ends, escapes and the ASCII field
// separators are left out.
const binary_bytes = ascii_set_where(byte => byte is 0..=6 | 14..=25)

const unchanged_bytes = ascii_set_where(byte => byte != '\r')

// The encodings of a mail's part that leave its text as it is.
const plain_encodings: List<Text> = ["7bit", "8bit", "binary"]

// In UTF-16, only rare characters give a run of this many bytes that are ASCII digits.
const min_plain_digits = 4

// Programs that show PDFs accept a header that begins anywhere in a file's first 1,024 bytes.
const pdf_header = "%PDF-"
const max_pdf_offset = 1023

// Says whether a file that begins with these bytes is worth reading on. A PDF may have no control
// characters at all, but its pages are encoded.
pub fn looks_like_text(head: [u8]) -> Bool {
  not head.starts_with(pdf_header) and decode(head).find_in(binary_bytes) is none
}

// Says whether a text file may have a number that doesn't show in `text`, which is its bytes
// decoded.
pub fn may_hide_numbers(bytes: [u8], text: [u8]) -> Bool {
  if has_encoded_parts(text) or may_be_pdf(bytes) { return true }
  order = utf16_order(bytes) else return false
  has_plain_digits(bytes) or is_out_of_step(bytes, order)
}

// Says whether a text file may be a PDF with something before its header, and not just a note about
// one. A shell may have turned all of it into UTF-16.
fn may_be_pdf(bytes: [u8]) -> Bool {
  if bytes.first_items(max_pdf_offset + pdf_header.size).contains(pdf_header) { return true }
  order = utf16_order(bytes) else return false
  units = utf16_units(bytes.first_items(max_pdf_offset + 2 * pdf_header.size), order)
  Text.from_utf16(units).contains(pdf_header)
}

// Says whether decoded text has parts in which a number wouldn't be seen, such as the attachments
// of a saved e-mail.
fn has_encoded_parts(text: [u8]) -> Bool {
  if text.find_in(binary_bytes) is not none { return true }
  for line in text.split('\n') {
    (header, value) = line.cut(':')
    if header.equals_no_case_ascii("content-transfer-encoding")
        and value is some(encoding)
        and not plain_encodings.any(plain => encoding.trim().equals_no_case_ascii(plain)) {
      return true
    }
  }

  false
}

// Says whether a UTF-16 file has a number in plain text too, which decoding would garble. That
// happens when one program adds to a file that another began.
fn has_plain_digits(bytes: [u8]) -> Bool {
  var digits = 0
  for byte in bytes {
    if byte.is_digit() { digits += 1 } else if byte is not ' ' | '-' | '.' { digits = 0 }
    if digits == min_plain_digits { return true }
  }

  false
}

// Says whether part of a UTF-16 file is out of step: shifted by a byte, or in the other byte order.
// Such a part mostly reads as Chinese, so this goes by what no intact text has.
fn is_out_of_step(bytes: [u8], order: ByteOrder) -> Bool {
  units = utf16_units(bytes, order)
  bytes.size % 2 == 1 or any at in 0..units.size {
    // With their bytes swapped, a byte-order mark, an LF and a 1 aren't characters. The last
    // pattern is a CRLF whose LF has run into the next byte.
    units[at..] is [0xfffe | 0x0a00 | 0x3100, ..] | [0x0d00, 0x0a00..=0x0aff, ..]
  }
}

// Reads UTF-16 if there's a byte-order mark, and otherwise UTF-8. Returns UTF-8 with LF line ends.
pub fn decode(bytes: [u8]) -> List<u8> {
  order = utf16_order(bytes) else return normalize(bytes)
  normalize(Text.from_utf16(utf16_units(bytes, order)))
}

type ByteOrder = little_endian | big_endian

// A file is only UTF-16 if it begins with a byte-order mark.
fn utf16_order(bytes: [u8]) -> ByteOrder? {
  match bytes {
    [0xff, 0xfe, ..] => :little_endian
    [0xfe, 0xff, ..] => :big_endian
    else => none
  }
}

fn utf16_units(bytes: [u8], order: ByteOrder) -> List<u16> {
  match order {
    :little_endian => bytes.chunks(2).filter_map(pair => pair.le16(0))
    :big_endian => bytes.chunks(2).filter_map(pair => pair.be16(0))
  }
}

// A byte that isn't valid UTF-8 is taken as Latin-1, which keeps the digits of any older encoding.
// Full-width separators stay, since a table has to tell them from ordinary ones.
pub fn normalize(bytes: [u8]) -> List<u8> {
  var text = List<u8>(), at = 0
  loop {
    end = bytes.skip(at, unchanged_bytes)
    text.extend(bytes[at..end])
    byte = bytes.get(end) else return text
    (char, size) = bytes.decode_char(end) else (Char(byte), 1)
    at = end + size

    if char == '\r' {
      if bytes.get(at) != '\n' { text.push('\n') }
    } else if ascii_lookalike(char) is some(ascii) and leading_wide(bytes[end..]) is none {
      text.push(ascii)
    } else if not unicode.is_default_ignorable(char) {
      text.extend("{char}")
    }
  }
}

// Returns the ASCII for a digit of any script, a full-width character, a space or a dash.
pub fn ascii_lookalike(char: Char) -> u8? {
  if unicode.digit_value(char) is some(digit) { return '0' + u8(digit) }
  if Int(char) is 0xff01..=0xff5e { return u8(Int(char) - 0xfee0) }
  match unicode.category(char) {
    :space_separator => ' '
    :dash_punctuation => '-'
    else => none
  }
}
