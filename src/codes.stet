// Tells whether a number is only part of a code, such as a hash or a decimal fraction.
import ./shapes { Marks, is_symbol }

const digits = ascii_set("0123456789")
const hex_digits = ascii_set("0123456789abcdefABCDEF")

// How far to look each way for more digits that are joined to a number.
const joined_reach_bytes = 64

pub spec fn is_in_fraction(text: [u8], start: Int) -> Bool {
  2 <= start < text.size and text[start - 2..=start] is ['0'..='9', '.', '0'..='9']
}

// There's no letter after F in the number, or joined to it by other letters and digits.
pub spec fn is_in_hex(text: [u8], start: Int, end: Int) -> Bool {
  every at in 0..text.size {
    if text[at] is 'g'..='z' | 'G'..='Z' {
      any gap in 0..text.size {
        (at < gap < start or end <= gap < at) and text[gap] is not '0'..='9' | 'a'..='z' | 'A'..='Z'
      }
    }
  }
}

// Whether a number with these marks is what follows a decimal point. Nobody groups a fraction's
// digits with dashes, so "1.046-454-286" is a list's item.
pub fn begins_fraction(text: [u8], start: Size, marks: Marks) -> Bool {
  text[..start] is [.., '0'..='9', '.'] and text[start].is_digit() and marks is not :same('-')
}

// Letters around a number, as in ID046454286, leave it a number. More digits may make it a code,
// unless that's the machine-readable line of a passport, which is padded with <<.
pub fn is_joined(text: [u8], start: Size, end: Size) -> Bool {
  before = text[..start].last_items(joined_reach_bytes)
  after = text[end..].first_items(joined_reach_bytes)
  head = before[(before.find_last_where(byte => not is_symbol(byte)) else -1) + 1..]
  tail = after[..after.find_where(byte => not is_symbol(byte)) else after.size]
  has_more_digits = head.find_in(digits) is not none or tail.find_in(digits) is not none
  has_more_digits and not after[tail.size..].starts_with("<<")
}

// The last run of hexadecimal digits that was measured in a text. It's kept so that a long one
// isn't measured again for each number in it.
pub type HexRun { start: Size = 0, end: Size = 0 }

pub fn HexRun.new() -> HexRun { HexRun {} }

pub spec fn HexRun.is_from(self, text: [u8]) -> Bool {
  @end <= text.size and every at in @start..@end { hex_digits.has(text[at]) }
}

// Whether a number is hexadecimal, along with all the letters and digits that are joined to it.
pub fn HexRun.covers(edit self, text: [u8], start: Size, end: Size) -> Bool {
  proved require @is_from(text)
  claim @is_from(text)
  claim if result { is_in_hex(text, start, end) }

  if text[start..end].any(byte => is_symbol(byte) and not hex_digits.has(byte)) { return false }
  @move_to(text, start)
  if text.get(@start - 1) is some(before) and is_symbol(before) { return false }
  @move_to(text, end)
  not (text.get(@end) is some(after) and is_symbol(after))
}

fn HexRun.move_to(edit self, text: [u8], at: Size) {
  if @start < at < @end { return }
  @start = (text[..at].find_last_where(byte => not hex_digits.has(byte)) else -1) + 1
  @end = text.skip(at, hex_digits)
}
