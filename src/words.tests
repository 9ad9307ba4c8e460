fn split(text: Str) -> Text { words_of(text).join(" ") }

expect split("Passport no.: 12ab") == "passport no ab"
expect split("applicant_passportNo IDNumber IDs") == "applicant passport no id number ids"
expect split("NUMÉRO Паспорт") == "numero паспорт"
expect split("护照号x") == "护 照 号 x"
expect split("12, -") == ""

test "any bytes can be split, even if they stop inside a character" (bytes: List<u8>) {
  expect words_of(bytes).all(word => not word.contains(" "))
}
