// Draws documents that look more or less like tables, and asks what becomes of their numbers.
import ./finder { Weight, find_numbers }
import ./samples { office_rules }

table Style | opening: Str | separator: Str | closing: Str {
  commas    | ""           | ","            | ""
  trailing  | ""           | ";"            | ";"
  tabs      | ""           | "\t"           | ""
  markdown  | "| "         | " | "          | " |"
  aligned   | ""           | "    "         | ""
}

fn Style.row(self, cells: [Str]) -> Text { "{@opening}{cells.join(@separator)}{@closing}\n" }

table Filler | text: Str {
  plain      | "Ann"
  harmless   | "invoice"
  remark     | "invoice sent"
  kind       | "ID"
  date       | "2027-01-09"
  empty      | ""
}

type Fillers = List<Filler> where 1 <= it.size <= 3
type Rows = List<Fillers> where it.size <= 4

fn Style.rows(self, rows: [Fillers]) -> Text {
  rows.map(row => @row(row.map(filler => filler.text))).join("")
}

fn weights_in(text: Str) -> List<Weight> {
  var weights = List<Weight>()
  find_numbers(office_rules(), text, sighting => weights.push(sighting.weight))
  weights
}

fn expect_counted(text: Str, count: Int) {
  expect weights_in(text).count(weight => weight is :possible | :likely) == count
}

test "a form's field is counted, whatever is above it" (style: Style, above: Rows) {
  value = each("P12345671", "no. P12345671", "P12345671 / P76543219")
  expect_counted(style.rows(above) + style.row(["Passport:", value]), value.count("P"))
}

test "so is a list under its kind's name" (style: Style, above: Rows) {
  title = each("Passports:", "Here are the passports, all new, as promised, with names")
  list = style.row(["P12345671", "Ann"]) + style.row(["P76543219", "Bo"])
  expect_counted("{style.rows(above)}{title}\n{list}", 2)
}

test "a ledger's invoice numbers stay set aside, on each of its pages" (style: Style) {
  page = style.row(["name", "service", "invoice"]) + style.row(["Ann", "passport", "P12345671"])
  footer = each("", "Page 1\n", "Passport office\n", "Passport office, page 1\n")
  expect weights_in(page + footer + page) == [:set_aside, :set_aside]
}
