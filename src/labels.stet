// Reads the words around a number, to tell what its writer took it for.
import ./words { words_of }

// What a phrase says a number is: a kind, by its place in the rules, or something harmless such as
// an invoice number.
pub type Label = kind(Size) | other

// What the labels of a number say, taken together.
pub type Context = named(kind: Size) | unclear | other

// A harmless label has to be closer than a kind's, because it takes a number off the list.
const kind_reach_words = 8
const other_reach_words = 3

// Only this much is split into words, so that a very long line costs no more than a short one.
pub const reach_bytes = 128

// A harmless label doesn't reach past a comma, or past a number of its own.
const clause_ends = ascii_set(",;|\t0123456789")

data Phrase { words: List<Text>, label: Label }

// A phrase that was found. `end` is the index after its last word.
data Mention { label: Label, end: Int }

pub type Vocabulary { phrases: List<Phrase> = [] }

pub fn Vocabulary.new() -> Vocabulary { Vocabulary {} }

// Returns false if the phrase has no words.
pub fn Vocabulary.add(edit self, phrase: [u8], label: Label) -> Bool {
  words = words_of(phrase)
  if words.is_empty() { return false }
  @phrases.push(Phrase { words, label })
  true
}

// A plural in -s matches too.
fn Phrase.begins(self, words: [Text]) -> Bool {
  @words.size <= words.size and every index in 0..@words.size {
    words[index] == @words[index] or words[index].strip_suffix("s") == @words[index][..]
  }
}

// The longest phrase wins, so "passport fee" can be harmless although "passport" isn't.
fn Vocabulary.mentions(self, words: [Text]) -> List<Mention> {
  var mentions = List<Mention>(), at = 0
  while at < words.size {
    var longest = 1
    for phrase in @phrases {
      if phrase.words.size > longest and phrase.begins(words[at..]) { longest = phrase.words.size }
    }

    for phrase in @phrases {
      if phrase.words.size == longest and phrase.begins(words[at..]) {
        mentions.push(Mention { label: phrase.label, end: at + longest })
      }
    }

    at += longest
  }

  mentions
}

// Returns the labels in the text that leads up to a number, with the nearest last.
pub fn Vocabulary.labels_before(self, text: [u8]) -> List<Label> {
  near = text.last_items(reach_bytes)
  clause_start = (near.find_last_where(byte => clause_ends.has(byte)) else -1) + 1
  clause = words_of(near[clause_start..])
  other_reach = min(clause.size, other_reach_words)
  words = words_of(near[..clause_start]) + clause
  @mentions(words).filter_map(mention => {
    reach = if mention.label is :other { other_reach } else { kind_reach_words }
    if words.size - mention.end < reach { mention.label } else { none }
  })
}

// Returns the kinds that the text after a number names, as in "123 is her passport".
pub fn Vocabulary.labels_after(self, text: [u8]) -> List<Label> {
  words = words_of(text.first_items(reach_bytes))
  mentions = @mentions(words.first_items(kind_reach_words))
  mentions.reversed().map(mention => mention.label).filter(label => label is not :other)
}

// Returns the labels in a column's or a list's heading. Only a short one with no number of its
// own can be harmless.
pub fn Vocabulary.heading_labels(self, heading: [u8]) -> List<Label> {
  words = words_of(heading.trim().last_items(reach_bytes))
  is_short = words.size <= other_reach_words and heading.trim().find_in(clause_ends) is none
  @mentions(words).map(mention => mention.label).filter(label => is_short or label is not :other)
}

// `kinds` are those whose shape the number has. Labels of other kinds say nothing about it.
pub fn context_of(labels: [Label], kinds: [Size]) -> Context {
  // A number is never taken for harmless while a label calls it one of its kinds.
  claim if result is :other {
    every kind in kinds { not labels.has(:kind(kind)) }
  }

  claim if result is :other { labels.has(:other) }
  claim if result is :named(kind) { kinds.has(kind) and labels.has(:kind(kind)) }

  var context = Context.unclear, is_named = false
  for label in labels {
    match label {
      :kind(kind) => if kinds.has(kind) { (context, is_named) = (:named(kind), true) }
      :other => context = if is_named { :unclear } else { :other }
    }
  }

  context
}
