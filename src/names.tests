import system
import ./rules { KindEntry, Rules, RulesFile }
import ./samples { office_rules }

fn shown(path: Str) -> Text { printable_path(office_rules(), path).utf8_lossy() }

test "whatever has a number's shape is hidden, even with a wrong check digit" {
  expect shown("notes/scanP12345672.txt") == "notes/scan?????????.txt"
  expect shown("ab 123-4564/x") == "?? ???-????/x"
}

// These have too few digits to be hidden for that alone.
test "so is each of two candidates that overlap" {
  kind = KindEntry { name: "a", shapes: ["@#-@#-@#"], check: each(none, :icao) }
  rules = Rules.from_file(RulesFile { kinds: [kind] })
  (first, second, third) = (each(" ", "-", ""), each(" ", "-", ""), each(" ", "-", ""))
  for digit in 0..10 {
    expect printable_path(rules, "A1{first}B2{second}C{digit}{third}D4")
      == "??{first}??{second}??{third}??".bytes
  }
}

test "a number that lacks its letter or is oddly split is hidden" {
  expect shown("12345671.txt") == "????????.txt"
  expect shown("P12_34 - 56(71)") == "P??_?? - ??(??)"
}

test "digits of other scripts, and invisible characters, don't get a number through" {
  expect shown("Ｐ١٢٣٤٥٦٧١") == "?????????"
  expect shown("1234\u{200b}5671") == "????\u{fffd}????"
}

test "dates and short numbers stay" {
  path = each("export-2026-11-03 (2).csv", "log_20261103.txt", "2026/11/03/12345.txt", "é – 1")
  expect shown(path) == path
}

test "a name can't start a new line or move the cursor" {
  name = system.decode_file_name(['a', '\n', 0x1b, 0xff, '?'])
  expect shown(name) == "a\u{fffd}\u{fffd}\u{fffd}\u{fffd}"
}

expect printable_message("can't read P12345671.json") == "can't read P????????.json"
