import ./fixtures { moved, tag_in }
import ./raster
import ./svg

test "any viewBox is centered on the grid" {
  expect moved(fit_to_grid(tag_in(`<svg viewBox="0 0 4 2">`))) == "M0 6L24 18"
  expect moved(fit_to_grid(tag_in(`<svg viewBox="0 -48 48 48">`))) == "M0 24L2 25"
  expect moved(fit_to_grid(tag_in(`<svg width="12px" height="12px">`))) == "M0 0L8 4"
  expect fit_to_grid(tag_in(`<svg viewBox="0 0 0 0">`)) fails Unreadable { .. }
}

type Side = Int where 1 <= it <= 6
type Offset = Int where -3 <= it <= 3
type Scaling = meet | slice | stretch

table Align | word: Str | share: F64 {
  start     | "Min"     | 0.0
  middle    | "Mid"     | 0.5
  end       | "Max"     | 1.0
}

// One direction of an <svg> that holds a rectangle, which has the viewBox's middle in it.
data Axis { size: Side, box_start: Offset, box_size: Side, align: Align, before: Side, after: Side }

fn Axis.middle(self) -> F64 { F64(@box_start) + F64(@box_size) / 2.0 }
fn Axis.zoom(self) -> F64 { F64(@size) / F64(@box_size) }

// From where to where the rectangle shows, in a picture that's 48 pixels square.
fn Axis.inked(self, zoom: F64, longest: Side) -> (F64, F64) {
  slack = (F64(@size) - F64(@box_size) * zoom) * @align.share
  ends = [@middle() - F64(@before), @middle() + F64(@after)].map(at => {
    in_viewport = ((at - F64(@box_start)) * zoom + slack).clamp(0.0, F64(@size))
    24.0 + (in_viewport - F64(@size) / 2.0) * 48.0 / F64(longest)
  })

  (ends[0], ends[1])
}

test "an <svg> shows what a browser shows at its width and height" (
  x: Axis,
  y: Axis,
  fit: Scaling,
) {
  ratio = if fit == :stretch { "none" } else { "x{x.align.word}Y{y.align.word} {fit.name}" }
  source = "<svg width='{x.size}' height='{y.size}' preserveAspectRatio='{ratio}'"
    + " viewBox='{x.box_start} {y.box_start} {x.box_size} {y.box_size}'>"
    + "<rect x='{x.middle() - F64(x.before)}' width='{x.before + x.after}'"
    + " y='{y.middle() - F64(y.before)}' height='{y.before + y.after}'/></svg>"
  (across, down) = match fit {
    :meet => (min(x.zoom(), y.zoom()), min(x.zoom(), y.zoom()))
    :slice => (max(x.zoom(), y.zoom()), max(x.zoom(), y.zoom()))
    :stretch => (x.zoom(), y.zoom())
  }

  (left, right) = x.inked(across, max(x.size, y.size))
  (top, bottom) = y.inked(down, max(x.size, y.size))
  if right - left < 0.01 or bottom - top < 0.01 {
    expect svg.problem_with(source) == "Nothing in this can be seen inside its viewBox."
    return
  }

  for at, ink in raster.render(svg.parse(source), 48).ink {
    share = overlap(at % 48, left, right) * overlap(at / 48, top, bottom)
    expect (F64(ink) / 255.0).is_near(share, 0.18)
  }
}

fn overlap(pixel: Int, from: F64, to: F64) -> F64 {
  max(0.0, min(to, F64(pixel + 1)) - max(from, F64(pixel)))
}

fn disc_in(attributes: Str, radius: Int) -> Drawing {
  svg.parse("<svg {attributes}><circle cx='12' cy='12' r='{radius}'/></svg>")
}

test "a narrow icon is cut off at its sides, however its size is given" {
  size = each(
    "",
    "width='50%' height='100%'",
    "height='9'",
    "width='48px' height='1in'",
    "width='.501em' height='1em'",
  )
  narrow = "viewBox='6 0 12 24' {size}"
  expect disc_in(narrow, 9) == disc_in("viewBox='6 0 12 24' width='12' height='24'", 9)
  expect disc_in(narrow, 9) != disc_in("", 9) and disc_in(narrow, 6) == disc_in("", 6)
}

test "a square viewport shows what's beside a narrow viewBox, unless a transform shrinks it" {
  expect disc_in("viewBox='6 0 12 24' width='24' height='24'", 9) == disc_in("", 9)
  expect raster.render(disc_in("transform='scale(.5)'", 40), 24).ink.count(ink => ink > 0) == 144
}

test "a viewport that can't be worked out is refused" {
  attributes = each(
    "viewBox='0 0 48 24' preserveAspectRatio='none'",
    "viewBox='0 0 24 24' width='0' height='24'",
    "viewBox='0 0 24 24' width='calc(1em / 2)' height='1em'",
    "transform='scale(.5)' transform-origin='0 0'",
  )
  expect disc_in(attributes, 9) fails Unreadable { .. }
}

test "no size or viewBox panics" (width: F64, height: F64, box_width: F64, scale: F64) {
  attributes =
    "width='{width}' height='{height}' viewBox='0 0 {box_width} 24' transform='scale({scale})'"
  _ = raster.render(disc_in(attributes, 9), 8) catch _ { return }
}
