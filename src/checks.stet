// Check digit rules. The check digit is always a number's last character.
import json { Json }

pub type Check =
  | luhn  // as on payment cards. Letters are left out of the sum.
  | icao  // as on passports, with the weights 7, 3, 1
  | weighted(Weighted)

// The weights repeat from the left. The sum's remainder, on division by the size of `characters`,
// picks the check digit from `characters`.
pub data Weighted { weights: Weights, characters: CheckCharacters }

type Weights = List<u16> where it.size > 0, "needs at least one weight"

type CheckCharacters = Text
  where it.size >= 2 and it.bytes.all(byte => byte is '0'..='9' | 'A'..='Z' | '-'),
    "needs two or more digits, capital letters or dashes"

pub Check is Json

// What a number's check digit says about it, from the worst up.
pub type CheckResult = invalid | no_rule | valid

// `number` has only digits and capital letters.
pub fn check_number(check: Check?, number: [u8]) -> CheckResult {
  rule = check else return :no_rule
  last = number.last() else return :invalid
  body = number[..number.size - 1]
  expected = match rule {
    :luhn => luhn_digit(body)
    :icao => weighted_character(body, [7, 3, 1], "0123456789")
    :weighted(weighted) => weighted_character(body, weighted.weights, weighted.characters)
  }

  if last == expected { :valid } else { :invalid }
}

fn luhn_digit(body: [u8]) -> u8 {
  var sum = 0, is_doubled = true
  for symbol in reverse body {
    digit = Int(symbol.to_digit(10) else continue)
    sum += if is_doubled { 2 * digit / 10 + 2 * digit % 10 } else { digit }
    is_doubled = not is_doubled
  }

  '0' + u8((10 - sum % 10) % 10)
}

// A is worth 10, B is worth 11, and so on.
fn weighted_character(body: [u8], weights: [u16], characters: [u8]) -> u8 {
  var sum = 0
  for index, symbol in body {
    value = symbol.to_digit(36) else panic("a number has only digits and letters")
    sum += Int(value) * weights[index % weights.size]
  }

  characters[sum % characters.size]
}
