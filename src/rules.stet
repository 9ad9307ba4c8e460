// The office's rules: which numbers to look for, and where they may be kept.
import json { Json }
import ./checks { Check }
import ./decoding { normalize }
import ./labels { Label, Vocabulary }
import ./shapes { Shape }

// The rules file, as the office writes it.
pub data RulesFile is Json { kinds: KindEntries, harmless_words: List<Text> = [] }

pub data KindEntry is Json {
  name: Name,
  shapes: Patterns,
  check: Check? = none,
  words: List<Text> = [],
  approved: List<Path> = [],
}

type KindEntries = List<KindEntry> where it.size > 0, "needs at least one kind"
type Patterns = List<Text> where it.size > 0, "needs at least one shape"
type Name = Text where not it.is_blank(), "can't be blank"

pub data Kind { name: Text, shapes: List<Shape>, check: Check?, approved: List<Path> }

// Other modules know a kind by its index in `kinds`. No number is written with more than
// `widest_shape` bytes.
pub data Rules { kinds: List<Kind>, vocabulary: Vocabulary, widest_shape: Size }

// The message says where the mistake is but doesn't quote it, since it may be a real number.
pub data InvalidRules { message: Text }

pub InvalidRules is Shown {
  fn text(self) -> Text { "in the rules, {@message}" }
}

pub fn Rules.from_file(file: RulesFile) -> Rules {
  var kinds = List<Kind>(), vocabulary = Vocabulary.new(), widest_shape: Size = 0
  for index, entry in file.kinds {
    var shapes = List<Shape>()
    for at, pattern in entry.shapes {
      shapes.push(Shape.parse(pattern) catch e {
        fail InvalidRules { message: "kinds[{index}].shapes[{at}] {e.message}" }
      })

      widest_shape = max(widest_shape, pattern.size)
    }

    add_phrases(edit vocabulary, entry.words, :kind(index), "kinds[{index}].words")
    kinds.push(Kind { name: entry.name, shapes, check: entry.check, approved: entry.approved })
  }

  add_phrases(edit vocabulary, file.harmless_words, :harmless, "harmless_words")
  Rules { kinds, vocabulary, widest_shape }
}

fn add_phrases(edit vocabulary: Vocabulary, phrases: [Text], label: Label, field: Str) {
  for at, written in phrases {
    phrase = normalize(written)

    // Words are compared by their letters, so "I-94" would match every "I" and "is".
    if phrase.any(byte => byte.is_digit()) {
      fail InvalidRules { message: "{field}[{at}] can't have a digit" }
    }

    if not vocabulary.add(phrase, label) {
      fail InvalidRules { message: "{field}[{at}] has no letters" }
    }
  }
}
