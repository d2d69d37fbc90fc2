import ./fixtures { moved, tag_in }

fn traced(source: Str) -> Text { path.write(outlines_of(tag_in(source))) }

test "each basic shape becomes an outline" {
  expect traced(`<line x1="1" y1="2" x2="3" y2="4px"/>`) == "M1 2L3 4"
  expect traced(`<polyline points="1,2 3,4 5,2"/>`) == "M1 2L3 4L5 2"
  expect traced(`<polygon points="1,2 3,4 5,2"/>`) == "M1 2L3 4L5 2Z"
  expect traced(`<rect x="1" y="2" width="3" height="4"/>`) == "M1 2L4 2L4 6L1 6Z"
  expect traced(`<rect width="8" height="4" rx="3"/>`).starts_with("M3 0L5 0C6.66 0 8 0.9 8 2")
  expect traced(`<circle cx="12" cy="10" r="10"/>`).starts_with("M22 10C22 15.52 17.52 20 12 20")
  expect traced(`<ellipse rx="10" ry="5"/>`).starts_with("M10 0C10 2.76 5.52 5 0 5")
  expect traced(`<circle r="0"/>`) == ""
}

test "a transform's last step applies first" {
  expect moved(parse_transform("translate(1 2), scale(2)")) == "M1 2L9 6"
  expect moved(parse_transform("rotate(90 4 2)")) == "M6 -2L4 2"
  expect parse_transform("wobble(1)") fails Unreadable { .. }
}

test "each kind of transform moves a line as SVG says" {
  expect moved(parse_transform("matrix(1 2 3 4 5 6)")) == "M5 6L15 22"
  expect moved(parse_transform("translate(3)")) == "M3 0L7 2"
  expect moved(parse_transform("scale(2 3)")) == "M0 0L8 6"
  expect moved(parse_transform("rotate(90)")) == "M0 0L-2 4"
  expect moved(parse_transform("skewX(45)")) == "M0 0L6 2"
  expect moved(parse_transform("skewY(45)")) == "M0 0L4 6"
}
