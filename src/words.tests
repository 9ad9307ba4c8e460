fn split(text: Str) -> Text { words_of(text).join(" ") }

expect split("Passport no.: 12ab") == "passport no ab"
expect split("applicant_passportNo IDNumber IDs") == "applicant passport no id number ids"
expect split("NUMÉRO Паспорт") == "numero паспорт"
expect split("护照号x") == "护 照 号 x"
expect split("12, -") == ""

test "any bytes can be split, even if they stop inside a character" (bytes: List<u8>) {
  expect words_of(bytes).all(word => not word.contains(" "))
}

table Piece | text: Str {
  small     | "ab"
  capital   | "C"
  accent    | "é"
  han       | "护"
  digit     | "1"
  space     | " "
}

test "the first or last few words are those of the whole text" (pieces: List<Piece>) {
  text = pieces.map(piece => "{piece.text}").join("")
  count = each(1, 2, 5)
  expect split_words(text, max_count: count) == split_words(text).first_items(count)
  expect last_words(text, count) == split_words(text).last_items(count)
}
