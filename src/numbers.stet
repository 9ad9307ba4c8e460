// Holds every number that was matched. Other modules keep only ids, and can't get a number back.
import ./shapes { is_symbol, symbols_of }

pub type NumberId = distinct Int

// What's printed in place of a digit or a letter. A shell matches it with any one character.
pub const mask: u8 = '?'

// `sizes` has each length that a number has.
pub type Numbers { matched: Set<List<u8>> = Set(), sizes: Set<Size> = Set() }
  claim every number in @matched { @sizes.has(number.size) }
  claim every number in @matched { number.size > 0 and not number.has(mask) }

pub fn Numbers.new() -> Numbers { Numbers {} }

// The id that a number was recorded with, if it has been.
pub spec fn Numbers.id_for(self, number: [u8]) -> NumberId? {
  NumberId(try @matched.position(number))
}

// No two numbers share an id, and each one that has an id is among those that are masked.
pub proof fn ids_are_distinct(numbers: Numbers, first: [u8], second: [u8]) {
  require numbers.id_for(first) is not none
  claim (numbers.id_for(first) == numbers.id_for(second)) == (first == second)
  claim numbers.matched.has(first)
}

// Whether each of the earlier numbers is still here, with the same id.
pub spec fn Numbers.extends(self, earlier: Numbers) -> Bool {
  every number: List<u8> {
    if earlier.id_for(number) is some(id) { @id_for(number) == id }
  }
}

// `number` is in capitals and has no gaps, so that it has one id however it was written.
pub fn Numbers.id_of(edit self, number: [u8]) -> NumberId {
  require number.size > 0 and not number.has(mask)
  claim @matched.has(number) and @matched.has_all(old @matched)
  claim @id_for(number) == result and @extends(old self)

  @matched.add(number)
  @sizes.add(number.size)
  NumberId(@matched.position(number) else panic("the number was just added"))
}

// What a reader could piece a number together from: the digits and letters, in capitals, with
// nothing between them but masks. The claims use this, so that a slip in the code can't change
// them.
spec fn as_read(text: [u8]) -> [u8] {
  text.filter(byte => is_read(byte)).map(byte => byte.upper_ascii())
}

spec fn is_read(byte: u8) -> Bool { byte is '0'..='9' | 'A'..='Z' | 'a'..='z' | '?' }

fn legible(text: [u8]) -> List<u8> {
  claim result == as_read(text)

  text.filter(byte => is_legible(byte)).map(byte => byte.upper_ascii())
}

fn is_legible(byte: u8) -> Bool { is_symbol(byte) or byte == mask }

// Whether the text has a matched number in it, in any case and with any punctuation.
pub spec fn Numbers.appear_in(self, text: [u8]) -> Bool { @any_within(as_read(text)) }

spec fn Numbers.any_within(self, symbols: [u8]) -> Bool {
  any start in 0..symbols.size {
    any end in start..=symbols.size { @matched.has(symbols[start..end]) }
  }
}

// Each number in the text is masked in full, and nothing else has changed.
pub spec fn Numbers.is_masking_of(self, masked: [u8], text: [u8]) -> Bool {
  masked.size == text.size and every at in 0..text.size {
    masked[at] == if @include_byte(text, at) { mask } else { text[at] }
  }
}

// Whether the byte at `at` is a digit or a letter of a matched number.
spec fn Numbers.include_byte(self, text: [u8], at: Int) -> Bool {
  0 <= at < text.size and is_read(text[at]) and @cover(as_read(text), as_read(text[..at]).size)
}

spec fn Numbers.cover(self, symbols: [u8], at: Int) -> Bool {
  any start in 0..symbols.size {
    any end in start..=symbols.size { start <= at < end and @matched.has(symbols[start..end]) }
  }
}

// Returns the text with every matched number masked.
pub fn Numbers.hide_in(self, text: [u8]) -> List<u8> {
  claim not @appear_in(result)
  claim @is_masking_of(result, text)

  symbols = legible(text)
  masked = @mask_within(symbols)
  var output = List<u8>(), next = 0
  for at, byte in text {
    invariant next == as_read(text[..at]).size and next <= masked.size
    invariant as_read(output) == masked[..next]
    invariant output.size == at and every done in 0..at {
      output[done] == if @include_byte(text, done) { mask } else { text[done] }
    }

    proof read_in_parts(text, at)
    if is_legible(byte) {
      output.push(if masked[next] == mask { mask } else { byte })
      next += 1
    } else {
      output.push(byte)
    }
  }

  output
}

proof fn read_in_parts(text: [u8], at: Int) {
  require 0 <= at < text.size
  claim as_read(text) == as_read(text[..at]) + as_read([text[at]]) + as_read(text[at + 1..])
  claim as_read(text[..at + 1]) == as_read(text[..at]) + as_read([text[at]])
}

// It searches the original, so that both of two overlapping numbers are masked in full.
fn Numbers.mask_within(self, symbols: [u8]) -> List<u8> {
  claim not @any_within(result)
  claim result.size == symbols.size and every at in 0..symbols.size {
    result[at] == if @cover(symbols, at) { mask } else { symbols[at] }
  }

  var masked = copy symbols
  for start in 0..symbols.size {
    for size in @sizes {
      invariant masked.size == symbols.size and every at in 0..symbols.size {
        masked[at] == symbols[at] or (masked[at] == mask and @cover(symbols, at))
      }

      // Each number so far is masked in full.
      invariant every from in 0..=start {
        every end in from..=symbols.size {
          if @matched.has(symbols[from..end]) and (from < start or not _rest.has(end - from)) {
            every at in from..end { masked[at] == mask }
          }
        }
      }

      if size <= symbols.size - start and @matched.has(symbols[start..start + size]) {
        masked[start..start + size].fill(mask)
      }
    }
  }

  masked
}
