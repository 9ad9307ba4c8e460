import ./decoding { normalize }

fn vocabulary() -> Vocabulary {
  var vocabulary = Vocabulary.new()
  for phrase in ["passport", "travel document", "护照"] { _ = vocabulary.add(phrase, :kind(0)) }
  for phrase in ["invoice", "order", "passport fee"] { _ = vocabulary.add(phrase, :harmless) }
  _ = vocabulary.add("tax ID", :kind(1))
  vocabulary
}

fn before(text: Str) -> Context { context_of(vocabulary().labels_before(text), [0]) }

fn under(heading: Str) -> Context { context_of(vocabulary().heading_labels(heading), [0]) }

test "a kind is named however its phrase is written" {
  expect before(each("PASSPORTS: ", "travel_document=", `"passportNo": "`, "护照号码")) == :named(0)
}

test "part of a word or of a phrase is no label" {
  expect before(each("border ", "travel ", "passporting ", "tax ID ")) == :unclear
}

test "a harmless label counts only when it's close" {
  expect before(each("invoice ", "Order no. ", "invoice number is ", "passport fee ")) == :harmless
  expect before(each("invoice sent to Ann ", "invoice paid, ", "invoice 17 ")) == :unclear
}

test "labels that disagree never make a number harmless" {
  expect before("invoice for passport ") == :named(0)
  expect before("passport (see invoice) ") == :disputed
}

test "a longer phrase doesn't hide a kind's word across a comma or a sentence's end" {
  for joint in [", ", "; ", "\t", " | ", ". ", "? ", "! "] {
    expect before("passport{joint}fee ") == :named(0)
    expect vocabulary().labels_after(" passport{joint}fee") == [:kind(0)]
  }
}

test "nor does it hide a kind's phrase that runs on past its end" {
  var words = vocabulary()
  _ = words.add("business travel", :harmless)
  expect words.labels_before(each("business, travel document ", "business. Travel document "))
    == [:kind(0)]
  expect words.labels_after(" on business; travel document seen") == [:kind(0)]
  expect words.labels_before("business, travel ") == [:harmless]
}

test "a kind's phrase isn't hidden by a shorter one that begins earlier" {
  var words = vocabulary()
  _ = words.add("order travel", :harmless)
  expect words.labels_before("order travel document ") == [:harmless]

  _ = words.add("travel document no", :kind(0))
  expect words.labels_before("order travel document no ") == [:harmless, :kind(0)]
  expect words.labels_after(" order travel document no") == [:kind(0)]
}

test "nor by a longer harmless one that begins inside it" {
  var words = vocabulary()
  _ = words.add("document handling fee", :harmless)
  expect words.labels_before("travel document handling fee ") == [:kind(0)]
}

test "otherwise, punctuation doesn't break a phrase" {
  for joint in [" ", "-", "_", ".", " -", "- ", " 2027 "] {
    expect before("passport{joint}fee ") == :harmless
    expect vocabulary().labels_after(" passport{joint}fee").is_empty()
  }

  var words = vocabulary()
  for phrase in ["ref no", "passport, postage"] { _ = words.add(phrase, :harmless) }
  expect words.labels_before(each("ref. no. ", "passport, postage ")) == [:harmless]
  expect before("travel, document ") == :named(0)
}

table Mark     | text: Str | splits: Bool | is_dash: Bool {
  space        | " "       | false        | false
  hyphen       | "-"       | false        | true
  en_dash      | "–"       | false        | true
  em_dash      | "—"       | false        | true
  underscore   | "_"       | false        | false
  slash        | "/"       | false        | false
  quote        | "\""      | false        | false
  colon        | ":"       | true         | false
  open_round   | "("       | true         | false
  close_round  | ")"       | true         | false
  open_square  | "["       | true         | false
  close_square | "]"       | true         | false
}

type Marks = List<Mark> where 1 <= it.size <= 4

test "a phrase is split as by a comma, or not at all, and no reach is shortened" (marks: Marks) {
  is_split = marks.any(mark => mark.splits) or any at in 1..marks.size - 1 {
    marks[at].is_dash and marks[at - 1] is :space and marks[at + 1] is :space
  }

  joint = normalize(marks.map(mark => mark.text).join("")).utf8_lossy()
  like = if is_split { "," } else { " " }
  words = vocabulary()
  for (first, second) in [("passport", "fee"), ("travel", "document")] {
    (text, model) = ("{first}{joint}{second} ", "{first}{like}{second} ")
    expect words.labels_before(text) == words.labels_before(model)
    expect words.labels_after(text) == words.labels_after(model)
  }

  expect words.labels_before("passport a b c d e{joint}invoice{joint}no{joint}")
    == [:kind(0), :harmless]
}

test "a kind reaches eight words" {
  expect before("passport a b c d e f g ") == :named(0)
  expect before("passport a b c d e f g h ") == :unclear
}

test "after a number, only a kind counts" {
  expect vocabulary().labels_after(" is her passport") == [:kind(0)]
  expect vocabulary().labels_after(" invoice").is_empty()
}

test "a sentence isn't a harmless heading" {
  expect under("Invoice No") == :harmless
  expect under(each("I have paid the invoice", "ref,name,invoice")) == :unclear
  expect under("Here are the passports that came in today:") == :named(0)
}

test "a phrase needs a word" {
  var empty = Vocabulary.new()
  expect not empty.add("#1", :harmless)
}
