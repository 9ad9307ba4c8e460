// Makes paths and messages fit to print. A name may have a number that the survey never matched,
// because it's mistyped, lacks its letter or was never reached, so this hides whatever might be
// one.
import unicode
import ./candidates { end_of_any_candidate }
import ./decoding { ascii_lookalike }
import ./numbers { mask }
import ./rules { Rules }
import ./shapes { is_symbol }

// This many digits are hidden even if they fit no shape.
const min_hidden_digits = 6

pub fn printable_path(rules: Rules, path: Str) -> List<u8> {
  plain = plain_characters(path)
  var shown = hide_long_digits(plain)
  for start in 0..plain.size {
    end = end_of_any_candidate(rules, plain, start) else continue
    for edit byte in shown[start..end] {
      if is_symbol(byte) { byte = mask }
    }
  }

  shown
}

// For errors that come before the rules are known.
pub fn printable_message(message: Str) -> Text {
  hide_long_digits(plain_characters(message)).utf8_lossy()
}

// Spells digits and full-width letters in ASCII, so that they can't slip past the masking. What
// could move the cursor, hide, or pass for a mask becomes U+FFFD.
pub fn plain_characters(text: Str) -> List<u8> {
  var plain = ""
  for char in text.chars {
    if ascii_lookalike(char) is some(ascii) and is_symbol(ascii) {
      plain.push_char(Char(ascii))
    } else if char == Char(mask) or is_unprintable(char) {
      plain.push_char('\u{fffd}')
    } else {
      plain.push_char(char)
    }
  }

  plain.into_bytes()
}

// Private-use characters stand for the bytes of a name that aren't UTF-8.
fn is_unprintable(char: Char) -> Bool {
  char.is_unsafe_to_print()
    or unicode.is_default_ignorable(char)
    or unicode.category(char) is :control | :private_use
}

// Digits count together until a letter, a slash or a date comes between them.
fn hide_long_digits(text: [u8]) -> List<u8> {
  var shown = copy text, stretch = List<Int>(), at = 0
  while at < text.size {
    date_size = size_of_date(text, at)
    if date_size is not none or text[at].is_letter() or text[at] == '/' {
      stretch.clear()
    } else if text[at].is_digit() {
      stretch.push(at)
      if stretch.size >= min_hidden_digits {
        for position in stretch.last_items(min_hidden_digits) { shown[position] = mask }
      }
    }

    at += date_size else 1
  }

  shown
}

// Exports are often named by their date, as 2026-11-03 or 20261103, and staff need to see that.
fn size_of_date(text: [u8], at: Size) -> Size? {
  if not text[at].is_digit() or text.get(at - 1) is some('0'..='9') { return none }
  dash: Size = if text.get(at + 4) == '-' and text.get(at + 7) == '-' { 1 } else { 0 }
  size = 8 + 2 * dash
  year = try (try text.slice(at, at + 4)).parse_digits(10)
  month = try (try text.slice(at + 4 + dash, at + 6 + dash)).parse_digits(10)
  day = try (try text.slice(at + size - 2, at + size)).parse_digits(10)
  is_date = 1990 <= year <= 2099 and 1 <= month <= 12 and 1 <= day <= 31
  if is_date and text.get(at + size) is not some('0'..='9') { size } else { none }
}
