import ./samples { office_rules }

fn weights_in(text: Str) -> Text {
  var weights = List<Text>()
  find_numbers(office_rules(), text, sighting => weights.push("{sighting.weight.name}"))
  weights.join(" ")
}

test "the check digit and the label are weighed together" {
  expect weights_in("passport P12345671") == "likely"
  expect weights_in("passport P12345672") == "possible"
  expect weights_in("Ann P12345671") == "possible"
  expect weights_in("Ann P12345672") == ""
  expect weights_in("invoice P12345671") == "set_aside"
  expect weights_in("invoice P12345672") == ""
}

test "a kind without a check digit goes by its label" {
  expect weights_in("file V-123456, see V-654321 and invoice V-111111")
    == "likely possible set_aside"
}

test "a label covers a list, up to a word or a blank line" {
  expect weights_in("Passports:\n1. P12345671\n2. P76543219\n\nP11111110")
    == "likely likely possible"
  expect weights_in("invoices 046454286, 130692544 for Ann P12345671")
    == "set_aside set_aside possible"
}

test "a label after a number counts, unless it belongs to the next" {
  expect weights_in("P12345671 is her passport") == "likely"
  expect weights_in("P12345671 passport P76543219") == "possible likely"
  expect weights_in("P12345671\npassport") == "possible"
  expect weights_in("invoice P12345671 for a passport") == "set_aside"
}

test "the end of a sentence isn't a heading for the next line" {
  expect weights_in("I have paid the invoice\nP12345671") == "possible"
  expect weights_in("Ann P76543219 owes an invoice\nP12345671") == "possible possible"
}

test "a number inside a code needs a label" {
  expect weights_in("sha 3f046454286e") == "set_aside"
  expect weights_in("ID 3f046454286e") == "likely"
}
