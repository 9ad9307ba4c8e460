fn covers(list: Str, name: Str) -> Bool {
  (Endings.parse(list) else panic("it's a list of endings")).covers(name)
}

test "a name is covered if it ends with a dot and an ending, in any ASCII case" {
  name = each("a.jpg", "a.JPG", "b.Png", ".jpg", "a..jpg", "é.txt.jpg", "a.1.tar.GZ", "a.7z")
  expect covers("Jpg,.png,tar.gz,7z", name)
}

test "no other name is" {
  name = each("jpg", "notjpg", "a.jpg.txt", "a.jpgx", "a.jpg.", "a.jpg ", "guitar.gz", "tar.gz", "")
  expect not covers("jpg,tar.gz", name)

  // These only look like "a.key". The first has the sign for kelvins, whose lower case is k.
  expect not covers("key", each("a.\u{212a}ey", "a.ｋey", "a.key\u{200b}", "a\u{ff0e}key"))
}

test "a list is refused if any of it isn't an ending" {
  bad = each("", ".", "*.jpg", "..jpg", "jpg.", "tar..gz", " jpg", "a/b", "a-b", "a_b", "é", "١")
  expect Endings.parse(each("{bad}", "png,{bad}", "{bad},png")) is none
}

// This model looks at each character's neighbors, and splits nothing.
fn is_list(text: Str) -> Bool {
  padded = ",{text},"
  every at in 1..padded.size {
    match (padded[at - 1], padded[at]) {
      (',', ',') | ('.', ',') | ('.', '.') => false
      (_, next) => ",.aB7".has(next)
    }
  }
}

test "each short text is refused, or works as it's written" {
  var texts: List<Text> = [""]
  for _ in 0..5 {
    texts = [""] + texts.flat_map(text => ",.aB7*".char_list().map(char => "{text}{char}"))
  }

  for text in texts {
    expect (Endings.parse(text) is not none) == is_list(text)
    if not is_list(text) { continue }
    for name in ["a", ".A", "x.b", "x.a.b", "xa.b", "x.7.a", "x.ab", "x.a."] {
      expect covers(text, name) == text.split(',').any(ending => {
        name.upper_ascii().ends_with(".{ending.trim_prefix(".").upper_ascii()}")
      })
    }
  }
}
