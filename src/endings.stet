// The endings of the files that --skip leaves out.

// Each is in lower case, and has no leading dot.
pub type Endings { all: Set<List<u8>> }

// Reads a list such as "jpg,.PNG,tar.gz". Returns none if any of it isn't an ending.
pub fn Endings.parse(list: Str) -> Endings? {
  var all = Set<List<u8>>()
  for written in list.bytes.split(',') {
    ending = written.strip_prefix(".") else written
    if not is_ending(ending) { return none }
    all.add(ending.lower_ascii())
  }

  Endings { all }
}

fn is_ending(text: [u8]) -> Bool {
  text.split('.').all(part => {
    not part.is_empty() and part.all(byte => byte.is_letter() or byte.is_digit())
  })
}

// Whether the name ends with a dot and one of the endings.
pub fn Endings.covers(self, name: Str) -> Bool {
  lower = name.bytes.lower_ascii()
  any at in 0..lower.size { lower[at] == '.' and @all.has(lower[at + 1..]) }
}
