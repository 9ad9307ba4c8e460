import ./rules { KindEntry, RulesFile }
import ./samples { office_rules, weights_in }

test "the check digit and the label are weighed together" {
  expect weights_in("passport P12345671") == [:likely]
  expect weights_in("passport P12345672") == [:possible]
  expect weights_in("Ann P12345671") == [:possible]
  expect weights_in("Ann P12345672").is_empty()
  expect weights_in("invoice P12345671") == [:set_aside]
  expect weights_in("invoice P12345672").is_empty()
}

test "each weight has its reason" {
  (text, expected) = each(
    ("passport P12345671", "named"),
    ("passport P12345672", "wrong check digit"),
    ("Ann P12345671", "unnamed"),
    ("ID P12345671", "unnamed"),
    ("invoice P12345671 is her passport", "disputed"),
    ("invoice P12345671", "looks harmless"),
    ("sha 3f046454286e", "looks harmless"),
  )

  var reasons = List<Text>()
  find_numbers(office_rules(), text, sighting => reasons.push(sighting.reason.text))
  expect reasons.join(", ") == expected
}

test "a kind without a check digit goes by its label" {
  expect weights_in("file V-123456, see V-654321 and invoice V-111111")
    == [:likely, :possible, :set_aside]
}

test "a label covers a list, up to a word or a blank line" {
  expect weights_in("Passports:\n1. P12345671\n2. P76543219\n\nP11111110")
    == [:likely, :likely, :possible]
  expect weights_in("invoices 046454286, 130692544 for Ann P12345671")
    == [:set_aside, :set_aside, :possible]
}

test "a label after a number counts, unless it belongs to the next" {
  expect weights_in("P12345671 is her passport") == [:likely]
  expect weights_in("P12345671 passport P76543219") == [:possible, :likely]
  expect weights_in("P12345671\npassport") == [:possible]
  expect weights_in("invoice P12345671 for a passport") == [:possible]
}

test "a harmless word above a number, or at the head of its list, is disputed too" {
  expect weights_in("Invoices:\nP12345671 is her passport") == [:possible]
  expect weights_in("invoices 046454286, 130692544 (her ID)") == [:set_aside, :possible]
}

test "a kind's word reaches eight words, however many bytes they take" {
  between = each("подтверждение ".repeat(6), "_".repeat(200), "1 + ".repeat(50))
  expect weights_in("invoice P12345671 {between} passport") == [:possible]
  expect weights_in("passport {between} invoice P12345671") == [:possible]
  expect weights_in("name,invoice\nAnn,passport {between} P12345671") == [:likely]
}

test "a remark in a harmless column is a remark to its end" {
  weights = weights_in("name,invoice\nAnn,IDs: {"046454286 / ".repeat(30)}")
  expect weights.size == 30 and not weights.has(:set_aside)
}

test "a word after a number doesn't weaken the same word before it" {
  expect weights_in("invoice for passport P12345671, her new passport") == [:likely]
}

test "a word after a number counts even if another kind is named before it" {
  rules = Rules.from_file(RulesFile {
    kinds: [
      KindEntry { name: "staff", shapes: ["#########"], words: ["staff"] },
      KindEntry { name: "national ID", shapes: ["#########"], check: :luhn, words: ["ID"] },
    ],
  })

  (text, expected) = each(
    ("staff say 046454286 is her ID", "0 likely, 1 possible"),
    ("staff say 046454287 is her ID", "0 likely"),
    ("staff say 046454286 is hers", "0 likely"),
    ("046454286 is her ID", "1 likely"),
  )

  var sightings = List<Text>()
  find_numbers(
    rules,
    text,
    sighting => sightings.push("{sighting.kind} {sighting.reason.weight.name}"),
  )
  expect sightings.join(", ") == expected
}

test "the end of a sentence isn't a heading for the next line" {
  expect weights_in("I have paid the invoice\nP12345671") == [:possible]
  expect weights_in("Ann P76543219 owes an invoice\nP12345671") == [:possible, :possible]
}

test "a number inside a code needs a label" {
  expect weights_in("sha 3f046454286e") == [:set_aside]
  expect weights_in("ID 3f046454286e") == [:likely]
  expect weights_in(each("ID on invoice 046454286e3", "invoice 046454286e3 ID")) == [:possible]
}

table Joined | letters: Str | repeats: Size | is_hex: Bool {
  small      | "f"          | 1             | true
  capital    | "Ae"         | 1             | true
  long       | "c"          | 200           | true
  other      | "g"          | 1             | false
  last       | "Za"         | 1             | false
}

type Run = List<Joined> where it.size <= 4

test "joined text sets a number aside exactly if it's all hexadecimal" (head: Run, tail: Run) {
  (number, is_hex) = each(("P12345671", false), ("C12345670", true), ("046-454-286", true))
  before = head.map(each => "7{each.letters}".repeat(each.repeats)).join("")
  after = tail.map(each => "{each.letters}7".repeat(each.repeats)).join("")
  joined = head + tail
  is_code = is_hex and not joined.is_empty() and joined.all(each => each.is_hex)
  weight: Weight = if is_code { :set_aside } else { :possible }

  // The second number shows that one run says nothing about the next.
  expect weights_in("x_{before}{number}{after} x 3f130692544") == [weight, :set_aside]
}

test "a heading labels its column, whatever separates the cells" {
  separator = each(",", ";", "\t", " | ", "   ")
  table = "Export of 3 May\nname,invoice,ID\nAnn,046454286,130692544\nBo,130692544,046454286\n"
  expect weights_in(table.replace(",", separator)) == [:set_aside, :likely, :set_aside, :likely]
}

test "a quoted cell can hold the separator" {
  expect weights_in("name,ID,invoice\n\"Lee, Ann\",046454286,\"130692544\"")
    == [:likely, :set_aside]
}

test "a label doesn't spread to the next column or row" {
  expect weights_in("invoice,ref\n046454286,130692544\n") == [:set_aside, :possible]
  expect weights_in("ref,invoice\n046454286,130692544\n046454286\n")
    == [:possible, :set_aside, :possible]
}

test "a row that doesn't line up isn't trusted to its headings" {
  expect weights_in("name,invoice,ID\nLee, Ann,046454286,\nBo,046454286,")
    == [:possible, :set_aside]
  expect weights_in("name,invoice\nAnn,1\n\nBo,046454286") == [:possible]
}

test "a remark is read for itself, even in a harmless column" {
  expect weights_in("name,invoice\nAnn,passport P12345671\nBo,see P12345671")
    == [:likely, :possible]
  expect weights_in("name,passport\nAnn,invoice P12345671") == [:possible]
  expect weights_in("invoice,notes\n1,P12345671 is her passport") == [:likely]
}

test "a data row isn't taken for headings, but a second table's are" {
  expect weights_in("passport,notes\n,invoice sent\nP12345671,P76543219") == [:likely, :possible]
  expect weights_in("name,invoice\nAnn,1\nname,passport\nAnn,P12345671") == [:likely]
}

test "a log entry that mentions an invoice isn't a heading for later entries" {
  expect weights_in("2026-11-03,invoice\n2026-11-04,P12345671") == [:possible]
}

test "sentences that happen to line up as a table keep their labels" {
  expect weights_in("Passports, as promised\nher passport, on invoice P12345671") == [:possible]
  expect weights_in("invoice,type,number\n1,passport,P12345671") == [:likely]
}

test "an invoice's label doesn't cover the passport that follows its number" {
  expect weights_in("invoice 046454286, P12345671") == [:set_aside, :possible]
  expect weights_in("Invoice 17\nP12345671") == [:possible]
}

table Piece | text: Str {
  passport  | "P12345671"
  word      | "passport"
  harmless  | "invoice"
  comma     | ","
  quote     | "\""
  spaces    | "  "
  new_line  | "\n"
}

test "no layout makes a valid number go unseen" (pieces: List<Piece>) {
  text = pieces.map(piece => "{piece.text} ").join("")
  expect weights_in(text).size == pieces.count(piece => piece is :passport)
}
