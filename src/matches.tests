import unicode
import ./candidates { Fit }
import ./decoding { normalize }
import ./rules { KindEntry, Rules, RulesFile }
import ./samples { office_rules }

// Lists the numbers found, with those that are inside a code in parentheses.
fn found_by(rules: Rules, text: Str) -> Text {
  var numbers = List<Text>(), from: Size = 0, run = HexRun.new()
  while next_match(rules, text, from, edit run) is some(found) {
    number = found.number.utf8_lossy()
    numbers.push(if found.is_in_code { "({number})" } else { number })
    from = found.end
  }

  numbers.join(" ")
}

fn found_in(text: Str) -> Text { found_by(office_rules(), text) }

test "every spelling gives the same number" {
  text = each("P12345671", "p 1234-5671.", "scanP12345671x", `a\nP12345671`, "护照P12345671")
  expect found_in(text) == "P12345671"
}

test "part of a longer number or of a word isn't a match" {
  expect found_in(each("P1234567123", "1046454286", "export 20261103", "XYP12345671")) == ""
}

test "nor is the end or the start of a word with an accent" {
  expect found_in(each("Büro 555 1230", "numéro 1234567", "nume\u{301}ro 1234567")) == ""
}

test "a hash and a fraction are codes, but a passport's machine-readable line isn't" {
  expect found_in(each("3f046454286e", "3.046454286")) == "(046454286)"
  expect found_in(each("ID046454286", "046454286.0")) == "046454286"
  expect found_in("P12345671UTO7408122F1204159ZE184226B<<<<<10") == "P12345671"
}

test "of matches that overlap, one with a valid check digit wins" {
  expect found_in("100 046 454 286") == "046454286"
  expect found_in("046 454 286 130 692 544") == "046454286 130692544"
}

test "a valid one wins even if it's joined to more digits, but not over a valid one that isn't" {
  expect found_in("v2x046 454 286 123") == "046454286"
  expect found_in("v2x103 046 454 286") == "046454286"
}

test "mixed marks only win with the only right check digit" {
  expect found_in("103 046-454-287") == "103046454"
  expect found_in("102 046-454-287") == "046454287"
  expect found_in("046-454-287 007") == "046454287"
  expect found_in("046-454-287 103") == "454287103"
}

test "other overlaps go to the first of those that are as convincing" {
  text = each("103 046 454 286", "103-046-454-286", "103 046-454 286", "103-046-454 286 103")
  expect found_in(text) == "103046454"
  expect found_in("103046 454 286 103") == "103046454"
}

test "marks settle nothing between two kinds, and do between two shapes of one" {
  long = KindEntry { name: "long", shapes: ["###-###-###-###"] }
  short = KindEntry { name: "short", shapes: ["###-###-###"] }
  both = KindEntry { name: "both", shapes: long.shapes + short.shapes }
  text = each("103 046-454-286", "046-454-286 103")
  expect found_by(Rules.from_file(RulesFile { kinds: [long, short] }), text).size == 12
  expect found_by(Rules.from_file(RulesFile { kinds: [both] }), text) == "046454286"
}

test "a kind with no check digit doesn't lose to another kind's right one" {
  unchecked = KindEntry { name: "unchecked", shapes: ["@ ###"] }
  checked = KindEntry { name: "checked", shapes: ["###-###-###"], check: :luhn }
  rules = Rules.from_file(RulesFile { kinds: [unchecked, checked] })
  expect found_by(rules, "P 046 454 286") == "P046"
}

test "but mixed marks with a right check digit win over a number that only fits such a kind" {
  unchecked = KindEntry { name: "unchecked", shapes: ["###-###-###"] }
  rules = Rules.from_file(RulesFile { kinds: [unchecked, KindEntry { ..unchecked, check: :luhn }] })
  expect found_by(rules, "103 046-454-287") == "103046454"
  expect found_by(rules, "102 046-454-287") == "046454287"
}

test "marks never rule out a number that has none" {
  kind = KindEntry { name: "a", shapes: ["@########", "########-#"], check: :icao }
  expect found_by(Rules.from_file(RulesFile { kinds: [kind] }), "P12345671-{each(0..10)}")
    == "P12345671"
}

table Mark | text: Str {
  space    | " "
  dash     | "-"
  dot      | "."
}

type Group = Int where 0 <= it <= 999
type Groups = List<Group> where it.size <= 2

// Every row number of up to three digits is tried, alone or at the end of a longer one.
test "a row number takes no digit from a number with one mark in every gap" (more: Groups) {
  mark = each(Mark.all)
  joint = each(Mark.all.filter(other => other != mark))
  number = "046 454 286".replace(" ", mark.text)
  head = more.map(group => group.zero_pad(3)).join("")
  rules = office_rules()
  for row in 0..1000 {
    // After a dot, groups with spaces between them may be a decimal fraction's.
    expected = if (joint, mark) is (:dot, :space) { "(046454286)" } else { "046454286" }

    // A row number with nine digits has a national ID's shape itself.
    own = if "{head}{row}".size == 9 { "{head}{row} " } else { "" }
    expect found_by(rules, "{head}{row}{joint.text}{number}") == own + expected
  }
}

// The row numbers may make a number among themselves.
test "nor do several with spaces between them" (rows: List<Group>, last: Group) {
  number = each("046-454-286", "046.454.286")
  head = rows.map(row => "{row} ").join("")
  rules = office_rules()
  for row in 100..120 {
    expect found_by(rules, "{head}{row} {last} {number}").ends_with("046454286")
  }
}

test "a match lists each kind that it fits" {
  rules = Rules.from_file(RulesFile {
    kinds: [
      KindEntry { name: "a", shapes: ["#########"], check: :icao },
      KindEntry { name: "b", shapes: ["@#"] },
      KindEntry { name: "c", shapes: ["*########"], check: :luhn },
    ],
  })

  var run = HexRun.new()
  expect next_match(rules, "046454286", 0, edit run)?.fits
    == [Fit { kind: 0, check: :invalid }, Fit { kind: 2, check: :valid }]
}

test "a number that stands alone is found, whatever is around it" (before: Text, after: Text) {
  expect found_in("{before}(AB 123 4564){after}").contains("AB1234564")
}

type Letters = Int where 1 <= it <= 3

test "no number takes letters from a word with an accent inside" (head: Letters, tail: Letters) {
  accent = each("é", "ß", "ł", "ệ", "e\u{301}")
  mixed = "{"b".repeat(head)}{accent}{"r".repeat(tail)}"
  word = each(mixed, unicode.upper(mixed))
  kind = KindEntry { name: "a", shapes: ["@ ###", "@@ ###", "### @", "### @@"] }
  expect found_by(Rules.from_file(RulesFile { kinds: [kind] }), "{word} 123 {word}") == ""
}

test "other letters don't hide a number that they touch, even in an older encoding" {
  gbk = normalize([0xbb, 0xa4, 0xd5, 0xd5]).utf8_lossy()
  text = each("ПАСПОРТP12345671", "nºp12345671", "RenéP12345671", "{gbk}P12345671")
  expect found_in(text) == "P12345671"
}
