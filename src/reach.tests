// Draws notes, and compares the finder with a plain model of which words reach which number. The
// model sees the pieces that a note was made of, and shares no code with the finder.
import ./finder { Weight, find_numbers }
import ./samples { office_rules, weights_in }

type Kind = passport | national_id

table Number | text: Str     | kind: Kind   | is_valid: Bool | is_in_code: Bool {
  passport   | "P12345671"   | :passport    | true           | false
  mistyped   | "P12345672"   | :passport    | false          | false
  id         | "046454286"   | :national_id | true           | false
  in_code    | "130692544e3" | :national_id | true           | true
}

table Phrase      | text: Str                     | word_count: Int | names: Kind? | is_harmless: Bool {
  passport        | "passport"                    | 1               | :passport    | false
  travel_document | "travel document"             | 2               | :passport    | false
  id              | "ID"                          | 1               | :national_id | false
  invoice         | "invoice"                     | 1               | none         | true
  passport_fee    | "passport fee"                | 2               | none         | true
  comma           | ","                           | 0               | none         | false
  comma_fee       | ", fee"                       | 1               | none         | false
  stop_fee        | ". Fee"                       | 1               | none         | false
  word            | "and"                         | 1               | none         | false
  three_words     | "and so on"                   | 3               | none         | false
  seven_words     | "as we were told to do today" | 7               | none         | false
  long_words      | "подтверждение "              | 6               | none         | false
  ruled_line      | "_"                           | 0               | none         | false
  exclamation     | "!"                           | 0               | none         | false
  question        | "so?"                         | 1               | none         | false
  sentence_end    | "paid."                       | 1               | none         | false
  abbreviation    | "réf."                        | 1               | none         | false
  query           | "?q="                         | 1               | none         | false
  opening_tag     | "<inv>"                       | 1               | none         | true
  closing_tag     | "</inv>"                      | 1               | none         | true
  empty_tag       | "<myInv />"                   | 2               | none         | true
  other_tag       | "</td>"                       | 1               | none         | false
}

// A harmless word doesn't reach past the end of one of these, even if it's inside it.
fn Phrase.is_stop(self) -> Bool {
  self is :exclamation | :question | :sentence_end | :closing_tag | :empty_tag
}

type Phrases = List<Phrase> where it.size <= 5

// A note is one line: numbers, each with the phrases that follow it.
data Entry { number: Number, after: Phrases }
type Entries = List<Entry> where 1 <= it.size <= 4
data Note { opening: Phrases, entries: Entries }

fn Note.text(self) -> Text {
  var text = spelled(@opening)
  for entry in @entries { text.add("{entry.number.text} {spelled(entry.after)}") }
  text
}

fn spelled(phrases: [Phrase]) -> Text {
  phrases.map(phrase => "{phrase.text.repeat(repeats(phrase))} ").join("")
}

table repeats(phrase: Phrase) -> Size {
  :long_words => 6
  :ruled_line => 200
  else        => 1
}

// The rest of a code reads as a word and then a digit, which ends a clause as a comma does.
fn Entry.gap(self) -> List<Phrase> {
  var gap: List<Phrase> = if @number.is_in_code { [:word, :comma] } else { [] }
  gap.extend(@after)
  gap
}

fn word_count(phrases: [Phrase]) -> Int { phrases.sum(phrase => phrase.word_count) }

// The phrases that reach a number from before it, in order. Those of a list's first number carry on
// down the list, if `has_lists`. A ruled line is too long for a harmless word to reach across.
fn Note.leading(self, index: Int, has_lists: Bool) -> List<Phrase> {
  gap: List<Phrase> = if index == 0 { copy @opening } else { @entries[index - 1].gap() }
  if has_lists and index > 0 and word_count(gap) == 0 {
    is_same_shape = @entries[index].number.kind == @entries[index - 1].number.kind
    goes_on = is_same_shape and not gap.any(phrase => phrase.is_stop())
    return @leading(index - 1, has_lists).filter(phrase => goes_on or not phrase.is_harmless)
  }

  var reaching = List<Phrase>()
  for at, phrase in gap {
    between = gap[at + 1..]
    if phrase.names is not none and word_count(between) < 8 { reaching.push(phrase) }
    if phrase.is_harmless
        and word_count(between) < 3
        and not between.any(each => each is :comma | :comma_fee | :ruled_line)
        and not gap[at..].any(each => each.is_stop()) {
      reaching.push(phrase)
    }
  }

  reaching
}

fn Note.is_named_after(self, index: Int) -> Bool {
  kind = @entries[index].number.kind
  gap = @entries[index].gap()
  next_has_shape = @entries.get(index + 1)?.number.kind == kind
  any at in 0..gap.size {
    gap[at].names == kind
      and word_count(gap[..at]) < 8
      and not (next_has_shape and word_count(gap[at + 1..]) < 8)
  }
}

// The table in README.md. A kind's word that comes between a harmless word and its number wins.
fn Note.weight(self, index: Int, has_lists: Bool) -> Weight? {
  number = @entries[index].number
  leading =
    @leading(index, has_lists).filter(phrase => phrase.is_harmless or phrase.names == number.kind)
  is_harmless = leading.last()?.is_harmless == true
  is_named = leading.any(phrase => not phrase.is_harmless) or @is_named_after(index)
  if is_named and not is_harmless {
    return if number.is_valid { :likely } else { :possible }
  }

  if not number.is_valid { return none }
  if not is_named and (is_harmless or number.is_in_code) { :set_aside } else { :possible }
}

fn Note.weights(self, has_lists: Bool) -> List<Weight> {
  var weights = List<Weight>()
  for index in 0..@entries.size {
    if @weight(index, has_lists) is some(weight) { weights.push(weight) }
  }

  weights
}

// Neither the next line nor the next cell says anything about the note's numbers.
fn expect_as_modeled(note: Note) {
  expect weights_in(note.text()) == note.weights(has_lists: true)
  expect weights_in("{note.text()}\npassport ID") == note.weights(has_lists: true)
  expect weights_in("invoice\tnotes\tmore\n1\t{note.text()}\tpassport ID")
    == note.weights(has_lists: false)
}

test "a note is weighed by the words that reach each number" (note: Note) {
  expect_as_modeled(note)
}

// Drawn notes seldom put a word at the very edge of its reach.
test "so is each short note with a word between two numbers" {
  distances: List<List<Phrase>> = [
    [],
    [:seven_words],
    [:seven_words, :word],
    [:long_words, :word],
    [:ruled_line],
  ]
  (opening, first, second) = (each(Phrase.invoice, :word), each(Number.all), each(Number.all))
  for phrase in Phrase.all {
    for before in distances {
      for after in distances {
        expect_as_modeled(Note {
          opening: [opening],
          entries: [
            Entry { number: first, after: before + [phrase] + after },
            Entry { number: second, after: [] },
          ],
        })
      }
    }
  }
}

test "a valid number with its kind's word nearby is counted, under any heading" (note: Note) {
  heading = each("invoice", "ID", "passport", "notes")
  var weights = List<Weight>()
  find_numbers(office_rules(), "inv\t{heading}\n1\t{note.text()}", sighting => {
    if sighting.number != Number.mistyped.text.bytes { weights.push(sighting.reason.weight) }
  })

  var rest = weights[..]
  for index, entry in note.entries {
    if not entry.number.is_valid { continue }
    is_named_before =
      note.leading(index, has_lists: false).any(phrase => phrase.names == entry.number.kind)
    if is_named_before or note.is_named_after(index) { expect rest[0] is :possible | :likely }
    rest = rest[1..]
  }
}

// A harmless word with the text that follows it, and whether that stops it.
table Ending    | text: Str                       | is_stop: Bool {
  nothing       | "invoice"                       | false
  full_stop     | "invoice."                      | true
  next_word     | "invoice paid."                 | true
  other_script  | "invoice счёт."                 | true
  abbreviation  | "invoice no."                   | false
  short_word    | "inv."                          | false
  accented      | "invoice re\u{301}f."           | false
  question      | "inv?"                          | true
  exclamation   | "inv!"                          | true
  dotted_name   | "invoice.total"                 | false
  earlier       | "Paid. Invoice"                 | false
  opening_tag   | "<invoice>"                     | false
  closing_tag   | "</invoice>"                    | true
  prefixed_tag  | "</a:invoiceNo >"               | true
  phrase_tag    | "</passport-fee>"               | true
  empty_tag     | "<invoice/>"                    | true
  attribute     | "<invoice a='b'/>"              | true
  long_tag      | "<inv a='b c 1' of='invoice'/>" | true
  other_closing | "invoice</td>"                  | false
  other_empty   | "<a of='invoice'/>"             | false
  web_address   | "<a://invoice/>"                | false
  reopened      | "</inv><inv>"                   | false
}

test "a stop holds on a number's line, on the line above it, and in a table's row" {
  ending = each(Ending.all)
  (above, joint) = each(("", " "), ("", "\n"), ("", " \n- "), ("ID;a\n1;", " "))

  weight: Weight = if ending.is_stop { :possible } else { :set_aside }
  expect weights_in("{above}{ending.text}{joint}046454286") == [weight]
}

test "a stop ends a harmless list, but a kind's word and a column's heading pass it" {
  expect weights_in(each("invoice 046454286? 130692544", "<inv n='046454286'/>130692544"))
    == [:set_aside, :possible]
  expect weights_in("<inv n='046454286' of='invoice'/>130692544") == [:set_aside, :possible]
  expect weights_in("Invoices:\n1. 046454286.\n2. 130692544.") == [:set_aside, :set_aside]

  ending = each("invoice.", "invoice?", "</invoice>")
  expect weights_in("passport {ending}{each(" ", "\n")}P12345671! P76543219") == [:likely, :likely]
  expect weights_in("name,{ending}\nAnn,046454286") == [:set_aside]
}

test "a sentence only ends where a space or the line's end follows" {
  expect weights_in("invoice{each(".", "?", "!")}046454286") == [:set_aside]
}
