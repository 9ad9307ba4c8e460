import ./samples { utf16 }

test "UTF-16 reads the same as UTF-8" (text: Text, is_big_endian: Bool) {
  expect decode(utf16("\u{feff}{text}", is_big_endian)) == decode(text)
}

test "any bytes become valid UTF-8" (bytes: List<u8>) { expect decode(bytes).utf8() is not none }

test "digits, spaces and dashes become ASCII, and invisible characters go" {
  expect decode("\u{feff}Ｐ１２\u{a0}٣٤\u{2011}5\u{200b}6 é") == "P12 34-56 é".bytes
}

// Each script's digits run from its zero. The last is the mathematical bold, outside the BMP.
test "the digits of each common script keep their values" {
  zero: u32 = each(0x660, 0x6f0, 0x966, 0x9e6, 0xbe6, 0xe50, 0x1040, 0x17e0, 0xff10, 0x1d7ce)
  var digits = ""
  for value in 0..10 {
    digits.push_char(Char.of(zero + u32(value)) else panic("not a digit"))
  }

  expect decode(digits) == "0123456789".bytes
}

expect decode(['n', 0xba, 0xa0, '1']) == "nº 1".bytes
expect decode("a\r\nb\rc\n") == "a\nb\nc\n".bytes

test "documents and archives don't pass for text" {
  expect looks_like_text(each("", "a\tb\r\n", "\u{1b}[0m"))
  expect looks_like_text(utf16("\u{feff}notes", each(false, true)))
  expect not looks_like_text(each("PK\u{3}\u{4}", "%PDF-1.7\n", "n\u{0}o\u{0}"))
}

test "binary data and attachments are noticed" {
  expect has_encoded_parts(each("text\u{0}", "To: a\nContent-Transfer-Encoding: BASE64\n\nUDEy"))
  expect not has_encoded_parts("Content-Transfer-Encoding: 8bit\n\nbase64")
}
