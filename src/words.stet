// Splits text into words that can be compared whatever their case and accents.
import text_search
import unicode
import ./separators { leading_wide }

// A full stop after a shorter word is taken for an abbreviation's, as in "Invoice no."
const min_letters_before_stop = 4

// `alone` is a letter of a script that's written without spaces, which counts as a word.
type CharClass = lower | upper | alone | not_letter

fn classify(char: Char) -> CharClass {
  if char is 'a'..='z' { return :lower }
  if char is 'A'..='Z' { return :upper }
  if Int(char) < 0x80 { return :not_letter }
  if unicode.script(char) is :han | :hiragana | :katakana | :hangul | :thai { return :alone }
  match unicode.category(char) {
    :uppercase_letter | :titlecase_letter => :upper
    :lowercase_letter | :other_letter | :nonspacing_mark | :spacing_mark => :lower
    else => :not_letter
  }
}

// A word `follows_pause` if a clause or a sentence ends just before it.
pub data Word { text: Text, follows_pause: Bool }

pub fn words_of(bytes: [u8]) -> List<Text> { split_words(bytes).map(word => word.text) }

// Digits and punctuation separate words, and so do the capitals in passportNo and IDNumber.
pub fn split_words(bytes: [u8], max_count: Int = Int.max_value()) -> List<Word> {
  claim if max_count > 0 { result.size <= max_count }

  text = bytes.utf8_lossy()
  var words = List<Word>(), start = 0, at = 0, previous = CharClass.not_letter
  var follows_pause = false
  for char in text.chars {
    class = classify(char)
    next = at + char.utf8_size()
    if not continues_word(previous, class, text[next..]) {
      if previous is not :not_letter {
        words.push(Word { text: folded(text[start..at]), follows_pause })
        if words.size == max_count { return words }
        follows_pause = false
      }

      if begins_with_pause(text[at..]) { follows_pause = true }
      start = at
    }

    (previous, at) = (class, next)
  }

  if previous is not :not_letter {
    words.push(Word { text: folded(text[start..]), follows_pause })
  }

  words
}

// Splits only as much of the text's end as it takes to get `count` words.
pub fn last_words(bytes: [u8], count: Int) -> List<Word> {
  // `class` and `end` are those of the character that follows the one at `at`.
  var class = CharClass.not_letter, end = bytes.size, passed = 0
  for at in reverse 0..bytes.size {
    (char, size) = bytes.decode_char(at) else continue
    previous = classify(char)
    if class is not :not_letter and not continues_word(previous, class, bytes[end..]) {
      passed += 1
      if passed == count { return split_words(bytes[at + size..]) }
    }

    (class, end) = (previous, at + size)
  }

  split_words(bytes)
}

// `rest` is the text after the character of this `class`.
fn continues_word(previous: CharClass, class: CharClass, rest: [u8]) -> Bool {
  match (previous, class) {
    (:lower | :upper, :lower) => true
    (:upper, :upper) => not is_rest_of_word(rest)
    else => false
  }
}

// A dot with no space after it joins words, as in a file's name, and so does a dash without one on
// each side. Decoding has already turned every kind of dash into a hyphen.
fn begins_with_pause(text: [u8]) -> Bool {
  text is [',' | ';' | ':' | '|' | '\t' | '!' | '?' | '(' | ')' | '[' | ']', ..]
    or text is ['.', ' ', ..] | [' ', '-', ' ', ..]
    or leading_wide(text) is not none
}

// Whether the byte at `at` ends a sentence. A space or a line break has to follow it in the text.
pub fn ends_sentence(text: [u8], at: Size) -> Bool {
  match text[at..] {
    ['!' | '?', next, ..] => next.is_space()
    ['.', next, ..] => next.is_space() and ends_with_long_word(text[..at])
    else => false
  }
}

fn ends_with_long_word(bytes: [u8]) -> Bool {
  // `class` and `end` are as in `last_words`.
  var class = CharClass.lower, end = bytes.size, letters = 0
  for at in reverse 0..bytes.size {
    (char, size) = bytes.decode_char(at) else continue
    previous = classify(char)
    if not continues_word(previous, class, bytes[end..]) { return false }
    if unicode.category(char) is not :nonspacing_mark { letters += 1 }
    if letters == min_letters_before_stop { return true }
    (class, end) = (previous, at + size)
  }

  false
}

// If the byte at `at` ends a closing or an empty tag, returns the tag's name.
pub fn closed_tag_name(text: [u8], at: Size) -> [u8]? {
  if text[at] != '>' { return none }
  start = try text[..at].find_last_where(byte => byte is '<' | '>')
  tag = try text[start..at].strip_prefix("<")
  inside = try (tag.strip_prefix("/") else tag.strip_suffix("/"))
  inside[..inside.find_where(byte => byte.is_space() or byte == '/') else inside.size]
}

// Whether the rest of a word follows its capital. One small letter is a plural, as in IDs.
fn is_rest_of_word(after_capital: [u8]) -> Bool { after_capital is ['a'..='z', 'a'..='z', ..] }

fn folded(word: Str) -> Text {
  if word.is_ascii() { word.lower_ascii() } else { text_search.fold(word) }
}
