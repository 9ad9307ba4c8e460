// Splits text into words that can be compared whatever their case and accents.
import text_search
import unicode

// `alone` is a letter of a script that's written without spaces, which counts as a word.
type CharClass = lower | upper | alone | not_letter

fn classify(char: Char) -> CharClass {
  if char is 'a'..='z' { return :lower }
  if char is 'A'..='Z' { return :upper }
  if Int(char) < 0x80 { return :not_letter }
  if unicode.script(char) is :han | :hiragana | :katakana | :hangul | :thai { return :alone }
  match unicode.category(char) {
    :uppercase_letter | :titlecase_letter => :upper
    :lowercase_letter | :other_letter | :nonspacing_mark | :spacing_mark => :lower
    else => :not_letter
  }
}

// Digits and punctuation separate words, and so do the capitals in passportNo and IDNumber.
pub fn words_of(bytes: [u8]) -> List<Text> {
  text = bytes.utf8_lossy()
  var words = List<Text>(), start = 0, at = 0, previous = CharClass.not_letter
  for char in text.chars {
    class = classify(char)
    next = at + char.utf8_size()
    continues_word = match (previous, class) {
      (:lower | :upper, :lower) => true
      (:upper, :upper) => not is_rest_of_word(text[next..])
      else => false
    }

    if not continues_word {
      if previous is not :not_letter { words.push(folded(text[start..at])) }
      start = at
    }

    (previous, at) = (class, next)
  }

  if previous is not :not_letter { words.push(folded(text[start..])) }
  words
}

// Whether the rest of a word follows its capital. One small letter is a plural, as in IDs.
fn is_rest_of_word(after_capital: [u8]) -> Bool { after_capital is ['a'..='z', 'a'..='z', ..] }

fn folded(word: Str) -> Text {
  if word.is_ascii() { word.lower_ascii() } else { text_search.fold(word) }
}
