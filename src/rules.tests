import ./decoding { normalize }
import ./samples { office_rules }

fn with_one_kind(shapes: Patterns, words: List<Text>) -> Rules {
  Rules.from_file(RulesFile { kinds: [KindEntry { name: "passport", shapes, words }] })
}

test "each kind's words name that kind" {
  expect office_rules().vocabulary.labels_before("passport, ID or invoice ")
    == [:kind(0), :kind(1), :harmless]
}

test "a mistake is located but not quoted" {
  expect with_one_kind(["##", "p12345675"], []) fails InvalidRules {
    message: "kinds[0].shapes[1] may only have #, @, *, capital letters, digits, spaces, dashes and dots",
  }

  expect with_one_kind(["##"], ["#"]) fails InvalidRules {
    message: "kinds[0].words[0] has no letters",
  }
}

table Piece | text: Str {
  letter    | "i"
  digit     | "7"
  arabic    | "\u{667}"
  dash      | "-"
  space     | " "
}

fn spelled(pieces: [Piece]) -> Text { pieces.map(piece => "{piece.text}").join("") }

test "a phrase is refused, or works as it's written" (pieces: List<Piece>, is_harmless: Bool) {
  phrase = spelled(pieces.first_items(8))
  has_digit = phrase.contains("7") or phrase.contains("\u{667}")
  var file = RulesFile { kinds: [KindEntry { name: "passport", shapes: ["#"] }] }
  if is_harmless { file.harmless_words.push(phrase) } else { file.kinds[0].words.push(phrase) }
  rules = Rules.from_file(file) catch _ {
    expect not phrase.contains("i") or has_digit
    return
  }

  label: Label = if is_harmless { :harmless } else { :kind(0) }
  expect rules.vocabulary.labels_before(normalize("{phrase} ")) == [label]

  // Only its letters are compared, so a digit would let it match what it doesn't say.
  expect not has_digit
}

test "a phrase with an invisible character matches itself in a file" {
  phrase = each("کد\u{200c}ملی", "Reise\u{ad}pass")
  vocabulary = with_one_kind(["##"], [phrase]).vocabulary
  expect vocabulary.labels_before(normalize("{phrase} ")) == [:kind(0)]
}
