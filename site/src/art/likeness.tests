import ./svg

fn looks(d: Str, size: PixelSize = 24) -> Looks {
  Looks(svg.drawing_or_blank("<svg><path d='{d}'/></svg>"), size)
}

test "blurring spreads a pixel evenly around itself, and dimming fades it" {
  dot = looks("M5 10h1v1H5z")
  expect dot.blurred.ink[10 * 24 + 3..10 * 24 + 8] == [6, 24, 36, 24, 6]
  expect dot.blurred.ink[11 * 24 + 3..11 * 24 + 8] == [4, 16, 24, 16, 4]
  expect dot.dimmed.ink[10 * 24 + 5] == 89
}

test "two squares that half overlap share a little over half their ink" {
  (left, right) = (looks("M2 2h10v10H2z"), looks("M7 2h10v10H7z"))

  // Of 200 inked pixels, 100 differ: by 255 - 16 out of 255, or by 89 - 16 out of 89 when dimmed.
  expect shared_ink(left.small, right.small) == 53
  expect shared_ink(left.dimmed, right.dimmed) == 58
}

test "a pair is scored by the condition that makes it most alike" {
  (line, beside) = (looks("M10 2h1v20h-1z"), looks("M11 2h1v20h-1z"))
  expect shared_ink(line.small, beside.small) == 6
  expect between(line, beside) == shared_ink(line.blurred, beside.blurred)
  expect between(line, beside) > 75
}

test "a detail counts for less as an icon shrinks" {
  (across, down) = ("M4 11h16v2H4z", "M11 4h2v16h-2z")
  at_12 = between(looks(across, size: 12), looks(down, size: 12))
  expect at_12 > between(looks(across, size: 48), looks(down, size: 48)) + 20
}

test "likeness is the same both ways, and complete for a copy" (x: u8, y: u8, size: PixelSize) {
  (a, b) = (looks("M0 0L{x} 3 4 {y}z", size: size), looks("M9 9L{y} 3 4 {x}z", size: size))
  expect between(a, b) == between(b, a) and between(a, a) == 100
}
