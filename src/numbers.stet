// Holds every number that was matched. Other modules keep only ids, and can't get a number back.
import ./shapes { is_symbol, symbols_of }

pub type NumberId = distinct Int

// What's printed in place of a digit or a letter. A shell matches it with any one character.
pub const mask: u8 = '?'

// `sizes` has each length that a number has.
pub type Numbers { matched: Set<List<u8>> = Set(), sizes: Set<Size> = Set() }
  claim every number in @matched { @sizes.has(number.size) }
  claim every number in @matched { number.size > 0 and not number.has(mask) }

pub fn Numbers.new() -> Numbers { Numbers {} }

// `number` is in capitals and has no gaps, so that it has one id however it was written.
pub fn Numbers.id_of(edit self, number: [u8]) -> NumberId {
  require number.size > 0 and not number.has(mask)
  claim @matched.has(number) and @matched.has_all(old @matched)

  @matched.add(number)
  @sizes.add(number.size)
  NumberId(@matched.position(number) else panic("the number was just added"))
}

// What a reader could piece a number together from: the digits and letters, in capitals, with
// nothing between them but masks.
fn legible(text: [u8]) -> List<u8> {
  text.filter(byte => is_legible(byte)).map(byte => byte.upper_ascii())
}

fn is_legible(byte: u8) -> Bool { is_symbol(byte) or byte == mask }

// Whether the text has a matched number in it, in any case and with any punctuation.
pub spec fn Numbers.appear_in(self, text: [u8]) -> Bool { @any_within(legible(text)) }

spec fn Numbers.any_within(self, symbols: [u8]) -> Bool {
  any start in 0..symbols.size {
    any end in start..=symbols.size { @matched.has(symbols[start..end]) }
  }
}

// Returns the text with every matched number masked.
pub fn Numbers.hide_in(self, text: [u8]) -> List<u8> {
  claim not @appear_in(result)
  claim is_masked_copy(result, text)

  symbols = legible(text)
  masked = @mask_within(symbols)
  var output = List<u8>(), next = 0
  for at, byte in text {
    invariant next == legible(text[..at]).size and next <= masked.size
    invariant legible(output) == masked[..next]

    proof legible_of_parts(text, at)
    if is_legible(byte) {
      output.push(if masked[next] == mask { mask } else { byte })
      next += 1
    } else {
      output.push(byte)
    }
  }

  prove legible(output) == masked
  output
}

proof fn legible_of_parts(text: [u8], at: Int) {
  require 0 <= at < text.size
  claim legible(text) == legible(text[..at]) + legible([text[at]]) + legible(text[at + 1..])
  claim legible(text[..at + 1]) == legible(text[..at]) + legible([text[at]])
}

// It searches the original, so that both of two overlapping numbers are masked in full.
fn Numbers.mask_within(self, symbols: [u8]) -> List<u8> {
  claim not @any_within(result)
  claim is_masked_copy(result, symbols)

  var masked = copy symbols
  for start in 0..symbols.size {
    for size in @sizes {
      // Each number so far begins with a mask. A stretch without one is unchanged, so it's no
      // number.
      invariant is_masked_copy(masked, symbols)
      invariant every from in 0..start {
        every end in from..=symbols.size {
          if @matched.has(symbols[from..end]) { masked[from] == mask }
        }
      }

      invariant every end in start..=symbols.size {
        if @matched.has(symbols[start..end]) and not _rest.has(end - start) {
          masked[start] == mask
        }
      }

      if size <= symbols.size - start and @matched.has(symbols[start..start + size]) {
        masked[start..start + size].fill(mask)
      }
    }
  }

  masked
}

spec fn is_masked_copy(masked: [u8], original: [u8]) -> Bool {
  masked.size == original.size
    and every at in 0..masked.size { masked[at] == original[at] or masked[at] == mask }
}
