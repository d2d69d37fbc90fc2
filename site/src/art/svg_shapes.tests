import ./raster
import ./svg

fn tag_in(source: Str) -> Tag {
  [:start(tag), ..] = html.tokens(source) else panic("the source doesn't begin with a tag")
  tag
}

fn traced(source: Str) -> Text { path.write(outlines_of(tag_in(source))) }

fn moved(by: Transform) -> Text { path.write([path.parse("M0 0 4 2")[0].transformed(by)]) }

test "each basic shape becomes an outline" {
  expect traced(`<line x1="1" y1="2" x2="3" y2="4px"/>`) == "M1 2L3 4"
  expect traced(`<polyline points="1,2 3,4 5,2"/>`) == "M1 2L3 4L5 2"
  expect traced(`<polygon points="1,2 3,4 5,2"/>`) == "M1 2L3 4L5 2Z"
  expect traced(`<rect x="1" y="2" width="3" height="4"/>`) == "M1 2L4 2L4 6L1 6Z"
  expect traced(`<rect width="8" height="4" rx="3"/>`).starts_with("M3 0L5 0C6.66 0 8 0.9 8 2")
  expect traced(`<circle cx="12" cy="10" r="10"/>`).starts_with("M22 10C22 15.52 17.52 20 12 20")
  expect traced(`<ellipse rx="10" ry="5"/>`).starts_with("M10 0C10 2.76 5.52 5 0 5")
  expect traced(`<circle r="0"/>`) == ""
}

test "a transform's last step applies first" {
  expect moved(parse_transform("translate(1 2), scale(2)")) == "M1 2L9 6"
  expect moved(parse_transform("rotate(90 4 2)")) == "M6 -2L4 2"
  expect parse_transform("wobble(1)") fails Unreadable { .. }
}

test "each kind of transform moves a line as SVG says" {
  expect moved(parse_transform("matrix(1 2 3 4 5 6)")) == "M5 6L15 22"
  expect moved(parse_transform("translate(3)")) == "M3 0L7 2"
  expect moved(parse_transform("scale(2 3)")) == "M0 0L8 6"
  expect moved(parse_transform("rotate(90)")) == "M0 0L-2 4"
  expect moved(parse_transform("skewX(45)")) == "M0 0L6 2"
  expect moved(parse_transform("skewY(45)")) == "M0 0L4 6"
}

test "any viewBox is centered on the grid" {
  expect moved(fit_to_grid(tag_in(`<svg viewBox="0 0 4 2">`))) == "M0 6L24 18"
  expect moved(fit_to_grid(tag_in(`<svg viewBox="0 -48 48 48">`))) == "M0 24L2 25"
  expect moved(fit_to_grid(tag_in(`<svg width="12px" height="12px">`))) == "M0 0L8 4"
  expect fit_to_grid(tag_in(`<svg viewBox="0 0 0 0">`)) fails Unreadable { .. }
}

type Side = Int where 1 <= it <= 6
type Offset = Int where -3 <= it <= 3
type Scaling = meet | slice | stretch

table Align | word: Str | share: F64 {
  start     | "Min"     | 0.0
  middle    | "Mid"     | 0.5
  end       | "Max"     | 1.0
}

// One direction of an <svg> that holds a rectangle, which has the viewBox's middle in it.
data Axis { size: Side, box_start: Offset, box_size: Side, align: Align, before: Side, after: Side }

fn Axis.middle(self) -> F64 { F64(@box_start) + F64(@box_size) / 2.0 }
fn Axis.zoom(self) -> F64 { F64(@size) / F64(@box_size) }

// From where to where the rectangle shows, in a picture that's 48 pixels square.
fn Axis.inked(self, zoom: F64, longest: Side) -> (F64, F64) {
  slack = (F64(@size) - F64(@box_size) * zoom) * @align.share
  ends = [@middle() - F64(@before), @middle() + F64(@after)].map(at => {
    in_viewport = ((at - F64(@box_start)) * zoom + slack).clamp(0.0, F64(@size))
    24.0 + (in_viewport - F64(@size) / 2.0) * 48.0 / F64(longest)
  })

  (ends[0], ends[1])
}

test "an <svg> shows what a browser shows at its width and height" (
  x: Axis,
  y: Axis,
  fit: Scaling,
) {
  ratio = if fit == :stretch { "none" } else { "x{x.align.word}Y{y.align.word} {fit.name}" }
  source = "<svg width='{x.size}' height='{y.size}' preserveAspectRatio='{ratio}'"
    + " viewBox='{x.box_start} {y.box_start} {x.box_size} {y.box_size}'>"
    + "<rect x='{x.middle() - F64(x.before)}' width='{x.before + x.after}'"
    + " y='{y.middle() - F64(y.before)}' height='{y.before + y.after}'/></svg>"
  (across, down) = match fit {
    :meet => (min(x.zoom(), y.zoom()), min(x.zoom(), y.zoom()))
    :slice => (max(x.zoom(), y.zoom()), max(x.zoom(), y.zoom()))
    :stretch => (x.zoom(), y.zoom())
  }

  (left, right) = x.inked(across, max(x.size, y.size))
  (top, bottom) = y.inked(down, max(x.size, y.size))
  if right - left < 0.01 or bottom - top < 0.01 {
    expect svg.problem_with(source) == "Nothing in this can be seen inside its viewBox."
    return
  }

  for at, ink in raster.render(svg.parse(source), 48).ink {
    share = overlap(at % 48, left, right) * overlap(at / 48, top, bottom)
    expect (F64(ink) / 255.0).is_near(share, 0.18)
  }
}

fn overlap(pixel: Int, from: F64, to: F64) -> F64 {
  max(0.0, min(to, F64(pixel + 1)) - max(from, F64(pixel)))
}
