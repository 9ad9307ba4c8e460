// Splits text into words that can be compared whatever their case and accents.
import text_search
import unicode

// `alone` is a letter of a script that's written without spaces, which counts as a word.
type CharClass = lower | upper | alone | not_letter

fn classify(char: Char) -> CharClass {
  if char is 'a'..='z' { return :lower }
  if char is 'A'..='Z' { return :upper }
  if Int(char) < 0x80 { return :not_letter }
  if unicode.script(char) is :han | :hiragana | :katakana | :hangul | :thai { return :alone }
  match unicode.category(char) {
    :uppercase_letter | :titlecase_letter => :upper
    :lowercase_letter | :other_letter | :nonspacing_mark | :spacing_mark => :lower
    else => :not_letter
  }
}

// A word `follows_pause` if a clause or a sentence ends just before it.
pub data Word { text: Text, follows_pause: Bool }

pub fn words_of(bytes: [u8]) -> List<Text> { split_words(bytes).map(word => word.text) }

// Digits and punctuation separate words, and so do the capitals in passportNo and IDNumber.
pub fn split_words(bytes: [u8]) -> List<Word> {
  text = bytes.utf8_lossy()
  var words = List<Word>(), start = 0, at = 0, previous = CharClass.not_letter
  var follows_pause = false
  for char in text.chars {
    class = classify(char)
    next = at + char.utf8_size()
    continues_word = match (previous, class) {
      (:lower | :upper, :lower) => true
      (:upper, :upper) => not is_rest_of_word(text[next..])
      else => false
    }

    if not continues_word {
      if previous is not :not_letter {
        words.push(Word { text: folded(text[start..at]), follows_pause })
        follows_pause = false
      }

      if begins_with_pause(text[at..]) { follows_pause = true }
      start = at
    }

    (previous, at) = (class, next)
  }

  if previous is not :not_letter {
    words.push(Word { text: folded(text[start..]), follows_pause })
  }

  words
}

// A dot with no space after it joins words, as in a file's name.
fn begins_with_pause(text: [u8]) -> Bool {
  text is [',' | ';' | '|' | '\t' | '!' | '?', ..] | ['.', ' ', ..]
}

// Whether the rest of a word follows its capital. One small letter is a plural, as in IDs.
fn is_rest_of_word(after_capital: [u8]) -> Bool { after_capital is ['a'..='z', 'a'..='z', ..] }

fn folded(word: Str) -> Text {
  if word.is_ascii() { word.lower_ascii() } else { text_search.fold(word) }
}
