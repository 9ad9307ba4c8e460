fn hidden(text: Str, matched: [Str]) -> Text {
  var numbers = Numbers.new()
  for number in matched { _ = numbers.id_of(number) }
  numbers.hide_in(text).into_text() else panic("masking keeps text valid")
}

test "a number keeps its id, and no other has it" {
  var numbers = Numbers.new()
  first = numbers.id_of("P123")
  expect numbers.id_of("P124") != first
  expect numbers.id_of("P123") == first
}

test "a number is hidden in any case, and across any punctuation" {
  expect hidden("scanp1_2/é3.txt", ["P123"]) == "scan??_?/é?.txt"
  expect hidden("9P1239 and 77", ["P123", "77"]) == "9????9 and ??"
}

test "numbers that overlap are both hidden in full" {
  expect hidden("12345", ["123", "345"]) == "?????"
}

test "hiding one number doesn't put another together" {
  expect hidden("1772", ["77", "12"]) == "1??2"
}

test "other text is left alone" (text: Text) {
  if not text.contains("7") { expect hidden(text, ["P77"]) == text }
}
