fn texts(line: Str, cells: [Span]) -> List<Text> { cells.map(cell => cell.of(line).utf8_lossy()) }

// Writes each way to split the line, with slashes between its cells.
fn ways(line: Str) -> List<Text> {
  splits_of(line).map(split => texts(line, split.cells).join("/"))
}

// Splits a line as the last way to split `above` says.
fn below(above: Str, line: Str) -> Text? {
  split = try splits_of(above).last()
  texts(line, try split.format.cells_of(line)).join("/")
}

test "the separator that gives the most cells wins, and then the one that's listed first" {
  expect ways("a,b,c;d") == ["a/b/c;d"]
  expect ways("a,b;c") == ["a,b/c"]
  expect ways("  a b   c  ") == ["a b/c"]
  expect ways(each("a b", "a,\"b", "\"a,b\"")).is_empty()
}

test "padding isn't a separator" {
  expect ways("a  |  b") == ["a  /  b"]
  expect below("a  b", "c  | d") is none
  expect below("a  b", "c,  d") == "c,/d"
}

test "a full-width separator may be text, or may separate" {
  expect ways("a，b,c") == ["a，b/c", "a/b/c"]
  expect ways("a，b") == ["a/b"]
  expect below("a,b", "c，d,e") == "c，d/e"
  expect below("a,b", "c，d") == "c/d"
}
