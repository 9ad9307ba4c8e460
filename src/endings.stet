// The endings of the files that --skip leaves out.

// Each is in lower case, and has no leading dot.
pub type Endings { all: Set<List<u8>> }

// Reads a list such as "jpg,.PNG,tar.gz". Returns none if any of it isn't an ending.
pub fn Endings.parse(list: Str) -> Endings? {
  // The endings are those that were written, and no others.
  claim if result is some(endings) {
    every ending: List<u8> {
      endings.all.has(ending)
        == any written in list.bytes.split(',').list() { stands_for(written, ending) }
    }
  }

  var all = Set<List<u8>>()
  for written in list.bytes.split(',') {
    ending = written.strip_prefix(".") else written
    if not is_ending(ending) { return none }
    all.add(ending.lower_ascii())
  }

  Endings { all }
}

spec fn stands_for(written: [u8], ending: [u8]) -> Bool {
  ending == (if written.first() == '.' { written[1..] } else { written }).lower_ascii()
}

fn is_ending(text: [u8]) -> Bool {
  text.split('.').all(part => {
    not part.is_empty() and part.all(byte => byte.is_letter() or byte.is_digit())
  })
}

// Whether --skip was given, and the name ends with a dot and one of its endings.
pub spec fn has_ending(name: Str, skip: Endings?) -> Bool {
  skip is some(endings) and any ending in endings.all { ends_in(name.bytes.lower_ascii(), ending) }
}

spec fn ends_in(name: [u8], ending: [u8]) -> Bool {
  ending.size < name.size and name[name.size - ending.size - 1] == '.' and name.ends_with(ending)
}

pub fn Endings.covers(self, name: Str) -> Bool {
  claim result == has_ending(name, self)

  lower = name.bytes.lower_ascii()
  any at in 0..lower.size { lower[at] == '.' and @all.has(lower[at + 1..]) }
}
