// Reads the words around a number, to tell what its writer took it for.
import ./words { Word, last_words, split_words }

// What a phrase says a number is: a kind, by its place in the rules, or something harmless such as
// an invoice number.
pub type Label = kind(Size) | other

// What the labels of a number say, taken together. They disagree if it's `disputed`, and say
// nothing if it's `unclear`.
pub type Context = named(kind: Size) | disputed | unclear | other

// A harmless label has to be closer than a kind's, because it takes a number off the list.
const kind_reach_words = 8
const other_reach_words = 3

// A harmless label and a heading are only looked for in this much text. A kind's reach is in words
// alone, since it has to hold however long they are.
pub const reach_bytes = 128

// A harmless label doesn't reach past a comma, or past a number of its own.
const clause_ends = ascii_set(",;|\t0123456789")

data Phrase { words: List<Word>, label: Label }

// A phrase that was found. `start` is the index of its first word, and `end` is after its last.
data Mention { label: Label, start: Int, end: Int }

pub type Vocabulary { phrases: List<Phrase> = [], longest_phrase_words: Size = 0 }

pub fn Vocabulary.new() -> Vocabulary { Vocabulary {} }

// Returns false if the phrase has no words.
pub fn Vocabulary.add(edit self, phrase: [u8], label: Label) -> Bool {
  words = split_words(phrase)
  if words.is_empty() { return false }
  @longest_phrase_words = max(@longest_phrase_words, words.size)
  @phrases.push(Phrase { words, label })
  true
}

// A plural in -s matches too.
fn Phrase.begins(self, words: [Word]) -> Bool {
  @words.size <= words.size and every index in 0..@words.size {
    words[index].text == @words[index].text
      or words[index].text.strip_suffix("s") == @words[index].text[..]
  }
}

// A phrase can't hide a kind's word by running across a pause that it doesn't have itself. So "her
// passport, fee paid" isn't about a passport fee.
fn Vocabulary.stands_at(self, phrase: Phrase, words: [Word]) -> Bool {
  if not phrase.begins(words) { return false }
  size = phrase.words.size
  is_split = any at in 1..size {
    words[at].follows_pause and not phrase.words[at].follows_pause
  }

  not is_split or not @phrases.any(inner => {
    inner.label is :kind(_) and any at in 0..size {
      (at > 0 or inner.words.size < size) and inner.begins(words[at..])
    }
  })
}

// The longest phrase wins, so "passport fee" can be harmless although "passport" isn't. One that
// begins inside another only counts if it's a kind's, and the longer of the two.
fn Vocabulary.mentions(self, words: [Word]) -> List<Mention> {
  var mentions = List<Mention>()
  for at in 0..words.size {
    outer_size = if mentions.last() is some(outer) and outer.end > at {
      outer.end - outer.start
    } else {
      0
    }

    var size = outer_size + 1
    earlier_count = mentions.size
    for phrase in @phrases {
      if phrase.words.size < size or (outer_size > 0 and phrase.label is :other) { continue }
      if not @stands_at(phrase, words[at..]) { continue }
      if phrase.words.size > size { mentions.truncate(earlier_count) }
      size = phrase.words.size
      mentions.push(Mention { label: phrase.label, start: at, end: at + size })
    }
  }

  mentions
}

// Only this many words are split off, so that a very long line costs no more than a short one. It's
// enough for two numbers that a phrase both reaches to see all the same words between them.
fn Vocabulary.words_in_view(self) -> Int { 2 * kind_reach_words + @longest_phrase_words }

// Returns the labels in the text that leads up to a number, with the nearest last.
pub fn Vocabulary.labels_before(self, text: [u8]) -> List<Label> {
  near = text.last_items(reach_bytes)
  clause_start = (near.find_last_where(byte => clause_ends.has(byte)) else -1) + 1
  other_reach = split_words(near[clause_start..], max_count: other_reach_words).size
  words = last_words(text, @words_in_view())
  @mentions(words).filter_map(mention => {
    reach = if mention.label is :other { other_reach } else { kind_reach_words }
    if words.size - mention.end < reach { mention.label } else { none }
  })
}

// Returns the kinds that the text after a number names, as in "123 is her passport", with the
// nearest last. If the text ends at another number, `next_kinds` are those whose shape that one
// has, and their words belong to it alone if they reach it.
pub fn Vocabulary.labels_after(self, text: [u8], next_kinds: [Size] = []) -> List<Label> {
  // Words that are too far to reach back only matter for telling how far the next number is.
  max_count = @words_in_view() - if next_kinds.is_empty() { kind_reach_words } else { 0 }
  words = split_words(text, max_count)
  @mentions(words).reversed().filter_map(mention => {
    :kind(kind) = mention.label else return none
    reaches_next = words.size - mention.end < kind_reach_words
    if reaches_next and next_kinds.has(kind) { return none }
    if mention.start < kind_reach_words { mention.label } else { none }
  })
}

// Returns the labels in a column's or a list's heading. Only a short one with no number of its
// own can be harmless.
pub fn Vocabulary.heading_labels(self, heading: [u8]) -> List<Label> {
  words = split_words(heading.trim().last_items(reach_bytes))
  is_short = words.size <= other_reach_words and heading.trim().find_in(clause_ends) is none
  @mentions(words).map(mention => mention.label).filter(label => is_short or label is not :other)
}

// `kinds` are those whose shape the number has. Labels of other kinds say nothing about it.
pub fn context_of(labels: [Label], kinds: [Size]) -> Context {
  // A label that calls a number one of its kinds is never overruled or overlooked.
  claim if result is :other | :unclear {
    every kind in kinds { not labels.has(:kind(kind)) }
  }

  claim if result is :other { labels.has(:other) }
  claim if result is :unclear { not labels.has(:other) }
  claim if result is :named(_) | :disputed {
    any kind in kinds { labels.has(:kind(kind)) }
  }

  claim if result is :named(kind) { kinds.has(kind) and labels.has(:kind(kind)) }

  // Of the labels that say something about the number, the last has the most say.
  claim every at, label in labels {
    if every kind in kinds { not labels[at + 1..].has(:kind(kind)) } {
      match label {
        :kind(kind) => if kinds.has(kind) and not labels[at + 1..].has(:other) {
          result == :named(kind)
        }
        :other => result is :disputed | :other
      }
    }
  }

  claim if result is :disputed | :other {
    any at in 0..labels.size {
      labels[at] is :other and every kind in kinds { not labels[at..].has(:kind(kind)) }
    }
  }

  var context = Context.unclear, is_named = false
  for label in labels {
    match label {
      :kind(kind) => if kinds.has(kind) { (context, is_named) = (:named(kind), true) }
      :other => context = if is_named { :disputed } else { :other }
    }
  }

  context
}
