import json

type Digit = u8 where '0' <= it <= '9'

test "published examples pass, and their neighbors don't" {
  expect check_number(:luhn, "79927398713") == :valid
  expect check_number(:luhn, "79927398710") == :invalid
  expect check_number(:luhn, "AB4111111111111111") == :valid

  // These are the document number and the birth date on the specimen in ICAO Doc 9303.
  expect check_number(:icao, each("L898902C36", "7408122")) == :valid
  expect check_number(:icao, "L898902C35") == :invalid
}

test "a weighted rule can describe an ISBN, whose check digit may be X" {
  isbn = json.decode<Check>(
    `{"weighted": {"weights": [1, 2, 3, 4, 5, 6, 7, 8, 9], "characters": "0123456789X"}}`
  )

  expect check_number(isbn, each("0306406152", "080442957X")) == :valid
  expect check_number(isbn, "0306406153") == :invalid
}

test "a weighted rule needs weights and characters" {
  rule = each(`{"weights": [], "characters": "01"}`, `{"weights": [1], "characters": ""}`)
  expect json.try_decode<Check>("\{\"weighted\": {rule}}") is none
}

test "exactly one check digit is right" (body: List<Digit>) {
  rule = each(Check.luhn, Check.icao)
  digits = body.map(digit => u8(digit))
  expect "0123456789".bytes.count(last => check_number(rule, digits + [last]) == :valid) == 1
}

expect check_number(none, "123") == :no_rule
