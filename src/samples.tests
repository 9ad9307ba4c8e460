// Rules and helpers that several modules' tests share.
import ./finder { Weight, find_numbers }
import ./rules { KindEntry, Rules, RulesFile }

// P12345671, P76543219, P11111110 and AB1234564 are valid passports, and 046454286 and 130692544
// are valid national IDs. A file number has no check digit.
pub fn office_rules() -> Rules {
  Rules.from_file(RulesFile {
    kinds: [
      KindEntry {
        name: "passport",
        shapes: ["@ #### ####", "@@ ### ####"],
        check: :icao,
        words: ["passport", "travel document"],
      },
      KindEntry { name: "national ID", shapes: ["###-###-###"], check: :luhn, words: ["ID"] },
      KindEntry { name: "file number", shapes: ["V-######"], words: ["file"] },
    ],
    harmless_words: ["invoice", "inv", "passport fee"],
  })
}

// Gives the weight of each sighting in a text, by those rules.
pub fn weights_in(text: Str) -> List<Weight> {
  var weights = List<Weight>()
  find_numbers(office_rules(), text, sighting => weights.push(sighting.reason.weight))
  weights
}

// It only has a byte-order mark if the text begins with one.
pub fn utf16(text: Str, is_big_endian: Bool = false) -> List<u8> {
  var units = List<u16>(), bytes = List<u8>()
  units.extend_utf16(text)
  for unit in units {
    if is_big_endian { bytes.put_be16(unit) } else { bytes.put_le16(unit) }
  }

  bytes
}
