// Reads the words around a number, to tell what its writer took it for.
import ./separators { plain_line, trailing_wide }
import ./words { Word, closed_tag_name, ends_sentence, last_words, split_words }

// What a phrase says a number is: a kind, by its place in the rules, or something harmless such as
// an invoice number.
pub type Label = kind(Size) | harmless

// What the labels of a number say, taken together. They disagree if it's `disputed`, and say
// nothing if it's `unclear`.
pub type Context = named(kind: Size) | disputed | unclear | harmless

// A harmless label has to be closer than a kind's, because it takes a number off the list.
const kind_reach_words = 8
const harmless_reach_words = 3

// A harmless label and a heading are only looked for in this much text. A kind's reach is in words
// alone, since it has to hold however long they are.
pub const reach_bytes = 128

// A harmless label doesn't reach past a comma, or past a number of its own.
const clause_ends = ascii_set(",;|\t0123456789")

data Phrase { words: List<Word>, label: Label }

// A phrase that was found. `start` is the index of its first word, and `end` is after its last.
data Mention { label: Label, start: Int, end: Int }

pub type Vocabulary { phrases: List<Phrase> = [], longest_phrase_words: Size = 0 }
  claim every phrase in @phrases { 1 <= phrase.words.size <= @longest_phrase_words }

pub fn Vocabulary.new() -> Vocabulary { Vocabulary {} }

// Returns false if the phrase has no words.
pub fn Vocabulary.add(edit self, phrase: [u8], label: Label) -> Bool {
  words = split_words(phrase)
  if words.is_empty() { return false }
  @longest_phrase_words = max(@longest_phrase_words, words.size)
  @phrases.push(Phrase { words, label })
  true
}

// Whether the words from `at` on are the phrase's, or their plurals in -s.
spec fn Phrase.is_at(self, words: [Word], at: Int) -> Bool {
  0 <= at and at + @words.size <= words.size and every index, word in @words {
    words[at + index].text.bytes == word.text.bytes
      or words[at + index].text.bytes == word.text.bytes + ['s']
  }
}

// The same, with no pause in it that the phrase doesn't have itself.
spec fn Phrase.is_unbroken_at(self, words: [Word], at: Int) -> Bool {
  @is_at(words, at) and every index in 1..@words.size {
    @words[index].follows_pause or not words[at + index].follows_pause
  }
}

// Whether a kind's phrase is at `at` and counts. All that can hide it is an unbroken phrase that
// has its first word, and is longer, or as long and earlier.
spec fn Vocabulary.names_kind_at(self, phrase: Phrase, words: [Word], at: Int) -> Bool {
  phrase.label is :kind(_) and phrase.is_unbroken_at(words, at) and every outer in @phrases {
    every start in 0..=at {
      if outer.is_unbroken_at(words, start) and at < start + outer.words.size {
        outer.words.size < phrase.words.size
          or (outer.words.size == phrase.words.size and start == at)
      }
    }
  }
}

// A plural in -s matches too.
fn Phrase.begins_at(self, words: [Word], at: Size) -> Bool {
  claim result == @is_at(words, at)

  at + @words.size <= words.size and every index in 0..@words.size {
    words[at + index].text == @words[index].text
      or words[at + index].text.strip_suffix("s") == @words[index].text[..]
  }
}

// A phrase can't hide a kind's word by running across a pause that it doesn't have itself. So "her
// passport, fee paid" isn't about a passport fee.
fn Vocabulary.stands_at(self, phrase: Phrase, words: [Word], start: Size) -> Bool {
  claim if result { phrase.is_at(words, start) }
  claim if phrase.is_unbroken_at(words, start) { result }
  claim if result {
    phrase.is_unbroken_at(words, start) or @hides_no_kind(phrase, words, start)
  }

  if not phrase.begins_at(words, start) { return false }
  size = phrase.words.size
  is_split = any at in 1..size {
    words[start + at].follows_pause and not phrase.words[at].follows_pause
  }

  if not is_split { return true }
  for inner in @phrases {
    if inner.label is :harmless { continue }
    for at in start..start + size {
      if (at > start or inner.words.size < size) and inner.begins_at(words, at) { return false }
    }
  }

  true
}

// The longest phrase wins, so "passport fee" can be harmless although "passport" isn't. One that
// begins inside another only counts if it's a kind's, and the longer of the two.
fn Vocabulary.mentions(self, words: [Word]) -> List<Mention> {
  claim every mention in result { @stands_as(mention, words) }
  claim @has_kinds_before(result, words, words.size)

  var mentions = List<Mention>()
  for at in 0..words.size {
    invariant every mention in mentions { mention.start < at and @stands_as(mention, words) }

    outer_size = if mentions.last() is some(outer) and outer.end > at {
      outer.end - outer.start
    } else {
      0
    }

    // A kind's phrase that counts is longer than any mention that it begins inside.
    prove every phrase in @phrases {
      if @names_kind_at(phrase, words, at) { phrase.words.size > outer_size }
    }

    var size = outer_size + 1
    earlier_count = mentions.size
    spec earlier = mentions
    for index, phrase in @phrases {
      invariant earlier.is_prefix_of(mentions)
      invariant every each in @phrases {
        if @names_kind_at(each, words, at) { each.words.size >= size }
      }

      invariant every done in @phrases[..index] {
        if @names_kind_at(done, words, at) {
          done.words.size == size and has_mention(mentions, done, at)
        }
      }

      if phrase.words.size < size or (outer_size > 0 and phrase.label is :harmless) { continue }
      if not @stands_at(phrase, words, at) { continue }
      if phrase.words.size > size { mentions.truncate(earlier_count) }
      size = phrase.words.size
      mentions.push(Mention { label: phrase.label, start: at, end: at + size })
    }
  }

  mentions
}

// No kind's phrase begins inside this one, unless it starts with it and is at least as long.
spec fn Vocabulary.hides_no_kind(self, phrase: Phrase, words: [Word], start: Int) -> Bool {
  every inner in @phrases {
    every at in start..start + phrase.words.size {
      if inner.label is :kind(_) and inner.is_at(words, at) {
        at == start and inner.words.size >= phrase.words.size
      }
    }
  }
}

// The mention is of a phrase that's really there, and that hides no kind's across a pause.
spec fn Vocabulary.stands_as(self, mention: Mention, words: [Word]) -> Bool {
  any phrase in @phrases {
    phrase.label == mention.label
      and mention.end == mention.start + phrase.words.size
      and phrase.is_at(words, mention.start)
      and (phrase.is_unbroken_at(words, mention.start)
        or @hides_no_kind(phrase, words, mention.start))
  }
}

// Each kind's phrase that counts, and begins before `end`, has its mention.
spec fn Vocabulary.has_kinds_before(self, mentions: [Mention], words: [Word], end: Int) -> Bool {
  every phrase in @phrases {
    every at in 0..end {
      if @names_kind_at(phrase, words, at) { has_mention(mentions, phrase, at) }
    }
  }
}

spec fn has_mention(mentions: [Mention], phrase: Phrase, at: Int) -> Bool {
  any mention in mentions {
    mention.label == phrase.label and mention.start == at and mention.end == at + phrase.words.size
  }
}

// Only this many words are split off, so that a very long line costs no more than a short one. It's
// enough for two numbers that a phrase both reaches to see all the same words between them.
fn Vocabulary.words_in_view(self) -> Int { 2 * kind_reach_words + @longest_phrase_words }

spec fn words_past(phrase: Phrase, words: [Word], at: Int) -> Int {
  words.size - (at + phrase.words.size)
}

// A harmless word doesn't reach past the end of a sentence, or of a closing or empty tag whose name
// has a harmless word. Returns where the last of those in `text[start..]` ends. The text has to end
// at a number, and what's before `start` may show where a tag began.
pub fn Vocabulary.last_stop(self, text: [u8], start: Size) -> Size? {
  for at in reverse start..text.size {
    if ends_sentence(text, at) { return at + 1 }
    name = closed_tag_name(text, at) else continue
    words = split_words(name.first_items(reach_bytes))
    if @mentions(words).any(mention => mention.label is :harmless) { return at + 1 }
  }

  none
}

// How many of the words in `text[start..]` a harmless one may be among, counting from the end.
fn Vocabulary.harmless_reach(self, text: [u8], start: Size) -> Size {
  claim result <= harmless_reach_words

  split_words(text[@last_stop(text, start) else start..], max_count: harmless_reach_words).size
}

// Returns the labels in `text[start..]`, which leads up to a number, with the nearest last.
pub fn Vocabulary.labels_before(self, text: [u8], start: Size = 0) -> List<Label> {
  require start <= text.size

  // A kind's phrase reaches eight words.
  claim any last_words(from, count) returned words {
    from == text[start..] and every phrase in @phrases {
      count >= phrase.words.size + 8 and every at in 0..words.size {
        if @names_kind_at(phrase, words, at) and words_past(phrase, words, at) < 8 {
          result.has(phrase.label)
        }
      }
    }
  }

  // No phrase reaches further, and a harmless one only reaches three.
  claim any last_words(from, _) returned words {
    from == text[start..] and every label in result {
      any phrase in @phrases {
        phrase.label == label and any at in 0..words.size {
          phrase.is_at(words, at)
            and words_past(phrase, words, at) < if label is :harmless { 3 } else { 8 }
        }
      }
    }
  }

  clause = last_clause(text[start..].last_items(reach_bytes))
  words = last_words(text[start..], @words_in_view())
  mentions = @mentions(words)
  has_harmless = mentions.any(mention => mention.label is :harmless)
  harmless_reach = if has_harmless { @harmless_reach(text, text.size - clause.size) } else { 0 }
  mentions.filter_map(mention => {
    reach = if mention.label is :harmless { harmless_reach } else { kind_reach_words }
    if words.size - mention.end < reach { mention.label } else { none }
  })
}

fn last_clause(text: [u8]) -> [u8] {
  for at in reverse 0..text.size {
    if clause_ends.has(text[at]) or trailing_wide(text[..=at]) is not none { return text[at + 1..] }
  }

  text
}

// Returns the kinds that the text after a number names, as in "123 is her passport", with the
// nearest last. If the text ends at another number, `next_kinds` are those whose shape that one
// has, and their words belong to it alone if they reach it.
pub fn Vocabulary.labels_after(self, text: [u8], next_kinds: [Size] = []) -> List<Label> {
  // A kind's phrase reaches back eight words, unless it belongs to the next number.
  claim any split_words(from, count) returned words {
    from == text and every phrase in @phrases {
      count >= phrase.words.size + (if next_kinds.is_empty() { 8 } else { 16 })
        and every at in 0..8 {
          if @names_kind_at(phrase, words, at)
              and not belongs_to_next(phrase, words, at, next_kinds) {
            result.has(phrase.label)
          }
        }
    }
  }

  // Nothing else does.
  claim any split_words(from, _) returned words {
    from == text and every label in result {
      label is :kind(_) and any phrase in @phrases {
        phrase.label == label and any at in 0..8 {
          phrase.is_at(words, at) and not belongs_to_next(phrase, words, at, next_kinds)
        }
      }
    }
  }

  // Words that are too far to reach back only matter for telling how far the next number is.
  max_count = @words_in_view() - if next_kinds.is_empty() { kind_reach_words } else { 0 }
  words = split_words(text, max_count)
  @mentions(words).reversed().filter_map(mention => {
    :kind(kind) = mention.label else return none
    reaches_next = words.size - mention.end < kind_reach_words
    if reaches_next and next_kinds.has(kind) { return none }
    if mention.start < kind_reach_words { mention.label } else { none }
  })
}

spec fn belongs_to_next(phrase: Phrase, words: [Word], at: Int, next_kinds: [Size]) -> Bool {
  phrase.label is :kind(kind) and next_kinds.has(kind) and words_past(phrase, words, at) < 8
}

// Returns the labels in a column's or a list's heading. Only a short one with no number of its
// own can be harmless, and only by a phrase that ends in its last `harmless_reach` words.
pub fn Vocabulary.heading_labels(
  self,
  heading: [u8],
  harmless_reach: Size = harmless_reach_words,
) -> List<Label> {
  // A kind's phrase counts anywhere in the words that are read.
  claim any split_words(_, _) returned words {
    every phrase in @phrases {
      every at in 0..words.size {
        if @names_kind_at(phrase, words, at) { result.has(phrase.label) }
      }
    }
  }

  plain = plain_line(heading.trim())
  words = split_words(plain.last_items(reach_bytes))
  is_short = words.size <= harmless_reach_words and plain.find_in(clause_ends) is none
  @mentions(words).filter_map(mention => {
    is_in_reach = is_short and words.size - mention.end < harmless_reach
    if mention.label is not :harmless or is_in_reach { mention.label } else { none }
  })
}

// Returns the labels in the line above a list, which begins at `start`. The text ends at the list's
// first number, and has no words on that line.
pub fn Vocabulary.labels_above(self, text: [u8], start: Size) -> List<Label> {
  heading = text[start..].cut('\n').0
  labels = @heading_labels(heading)
  if labels.has(:harmless) {
    @heading_labels(heading, @harmless_reach(text, start))
  } else {
    labels
  }
}

// `kinds` are those whose shape the number has. Labels of other kinds say nothing about it.
pub fn context_of(labels: [Label], kinds: [Size]) -> Context {
  // A label that calls a number one of its kinds is never overruled or overlooked.
  claim if result is :harmless | :unclear {
    every kind in kinds { not labels.has(:kind(kind)) }
  }

  claim if result is :harmless { labels.has(:harmless) }
  claim if result is :unclear { not labels.has(:harmless) }
  claim if result is :named(_) | :disputed {
    any kind in kinds { labels.has(:kind(kind)) }
  }

  claim if result is :named(kind) { kinds.has(kind) and labels.has(:kind(kind)) }

  // Of the labels that say something about the number, the last has the most say.
  claim every at, label in labels {
    if every kind in kinds { not labels[at + 1..].has(:kind(kind)) } {
      match label {
        :kind(kind) => if kinds.has(kind) and not labels[at + 1..].has(:harmless) {
          result == :named(kind)
        }
        :harmless => result is :disputed | :harmless
      }
    }
  }

  claim if result is :disputed | :harmless {
    any at in 0..labels.size {
      labels[at] is :harmless and every kind in kinds { not labels[at..].has(:kind(kind)) }
    }
  }

  var context = Context.unclear, is_named = false
  for label in labels {
    match label {
      :kind(kind) => if kinds.has(kind) { (context, is_named) = (:named(kind), true) }
      :harmless => context = if is_named { :disputed } else { :harmless }
    }
  }

  context
}
