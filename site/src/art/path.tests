fn tidied(text: Str) -> Text { write(parse(text)) }

test "relative and repeated commands become absolute ones" {
  expect tidied("m1 2 3 4h2v-1H0V9z") == "M1 2L4 6L6 6L6 5L0 5L0 9Z"
  expect tidied("M1 1h4zl0 3") == "M1 1L5 1ZM1 1L1 4"
}

test "numbers may run together" {
  expect tidied("M1.5.5-2-.25L1e1,+3.") == "M1.5 0.5L-2 -0.25L10 3"
}

test "a smooth curve mirrors only a curve of its own kind" {
  expect tidied("M0 0C0 1 2 3 3 3s2 0 3-3") == "M0 0C0 1 2 3 3 3C4 3 5 3 6 0"
  expect tidied("M0 0Q3 3 6 0t6 0") == "M0 0C2 2 4 2 6 0C8 -2 10 -2 12 0"
  expect tidied("M0 0Q3 3 6 0S7 1 8 0") == "M0 0C2 2 4 2 6 0C6 0 7 1 8 0"
}

test "an arc's flags choose among its four shapes" {
  expect tidied("M10 0A10 10 0 0 1 0 10") == "M10 0C10 5.52 5.52 10 0 10"
  expect tidied("M10 0A10 10 0 0 0 0 10") == "M10 0C4.48 0 0 4.48 0 10"
  expect tidied("M10 0A10 10 0 100 10").contains(" -10 0C")
  expect tidied("M10 0a10 10 0 11-10 10").contains(" 20 10C")
}

test "an arc's radii grow until they reach its end" {
  expect tidied("M0 0A1 1 0 0 1 20 0") == "M0 0C0 -5.52 4.48 -10 10 -10C15.52 -10 20 -5.52 20 0"
}

test "a mistake is explained" {
  expect parse("M1") fails Unreadable { reason: "The shape ends where a number should be." }
  expect parse("M1 1 L oops") fails Unreadable { reason: "Expected a number at “oops”." }
  expect parse("L1 1") fails Unreadable { reason: "A path has to begin with M." }
  expect parse("M0 0z 4") fails Unreadable { reason: "Expected a command such as M at “4”." }
}

test "no command panics, whatever its numbers" (choice: u8, x: F64, y: F64, tilt: F64) {
  command = Char("LHVCSQTAa"[choice % 9])
  _ = tidied("M{y} {x}{command}{x} {y} {tilt} 1 0 {tilt} {x}") catch _ { return }
}
