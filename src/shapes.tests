fn fits(pattern: Str, text: Str) -> Bool { Shape.parse(pattern).end_of_match(text, 0) == text.size }

test "each slot takes its own characters, in either case" {
  expect fits("P@*#7", "PX937") and fits("P@*#7", "pxy37")
  expect not fits("P@*#7", each("QX937", "P1937", "PX-37", "PX9A7", "PX938", "PX93", ""))
}

test "a gap is optional, and allowed only where the shape has one" {
  expect fits("@ ##-##", each("A1234", "A 12 34", "A-12.34", "A12-34"))
  expect not fits("@ ##-##", each("A1 234", "A  1234", "A,1234", "A12\n34", "A12 "))
}

test "a pattern that makes no sense is refused" {
  expect Shape.parse(each("p###", "##?", "#é")) fails ShapeError.bad_character
  expect Shape.parse(each(" ##", "##-", "#  #")) fails ShapeError.misplaced_gap
  expect Shape.parse(each("", "@@**")) fails ShapeError.no_digit
}

expect symbols_of("p 12-34.x/é") == "P1234X".bytes
