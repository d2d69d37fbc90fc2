// Renders a drawing as pixels. The page does this itself, so that the pixels it measures are the
// ones it shows, and are the same in every browser.
import ../rules/pairs { PixelSize }
import ./drawing { Drawing, FillRule, Layer, Part, Region, grid_size }
import ./geometry { Transform, scaling }
import ./stroke { Polygon }

// A pixel's ink is the average of this many samples across, by this many down.
const samples_across = 6

// Most layers are found at the smallest size, which is much quicker. A hairline needs the largest.
const sizes_to_search: List<PixelSize> = [8, 48]

// `ink` goes row by row, from 0 for none to 255 for solid.
pub data Bitmap { size: PixelSize, ink: List<u8> } where ink.size == size * size

// Which samples of a square a layer or a clip path covers.
data Mask { side: Int, is_covered: List<Bool> }

pub fn Bitmap.from_fractions(size: PixelSize, fractions: [F64]) -> Bitmap {
  Bitmap { size, ink: fractions.map(part => u8((part * 255.0).round().to_int_clamped(0, 255))) }
}

// The ink that this has beyond what `other` has.
pub fn Bitmap.without(self, other: Bitmap) -> Bitmap {
  require @size == other.size

  Bitmap {
    size: @size,
    ink: List.filled_by(@ink.size, at => @ink[at] - min(@ink[at], other.ink[at])),
  }
}

pub fn render(drawing: Drawing, size: PixelSize) -> Bitmap {
  claim result.size == size

  var fractions = List.filled(size * size, 0.0)
  paint(edit fractions, drawing.parts, size, none)
  Bitmap.from_fractions(size, fractions)
}

fn grid_to_samples(size: PixelSize) -> Transform {
  zoom = F64(size * samples_across) / grid_size
  scaling(zoom, zoom)
}

// `window` is what the clip paths around these parts leave open, if there are any.
fn paint(edit fractions: List<F64>, parts: [Part], size: PixelSize, window: Mask?) {
  for part in parts {
    match part {
      :layer(layer) => {
        mask = mask_of(layer, size).within(window)
        target = if layer.is_cutout { 0.0 } else { 1.0 }
        for at, edit fraction in fractions {
          fraction += (target - fraction) * layer.opacity * mask.coverage(at % size, at / size)
        }
      }
      :group(group) => {
        under = copy fractions
        paint(edit fractions, group.parts, size, narrowed(window, group.clip, size))
        for at, edit fraction in fractions {
          fraction = fraction * group.opacity + under[at] * (1.0 - group.opacity)
        }
      }
    }
  }
}

// Whether a layer that passes the test can be seen, and isn't wholly clipped away.
pub fn shows_any(drawing: Drawing, passes: fn(Layer) -> Bool) -> Bool {
  drawing.layers().any(passes)
    and sizes_to_search.any(size => shows_through(drawing.parts, 1.0, none, size, passes))
}

fn shows_through(
  parts: [Part],
  opacity: F64,
  window: Mask?,
  size: PixelSize,
  passes: fn(Layer) -> Bool,
) -> Bool {
  parts.any(part => match part {
    :layer(layer) => passes(layer)
      and layer.faded(opacity).is_visible()
      and (window is none or mask_of(layer, size).within(window).is_covered.has(true))
    :group(group) => {
      inside = narrowed(window, group.clip, size)
      shows_through(group.parts, opacity * group.opacity, inside, size, passes)
    }
  })
}

fn narrowed(window: Mask?, clip: List<Region>?, size: PixelSize) -> Mask? {
  regions = clip else return window
  var mask = Mask(size)
  for region in regions {
    outlines = region.transformed(grid_to_samples(size)).outlines
    mask.fill(outlines.map(outline => outline.flattened()), region.rule)
  }

  mask.within(window)
}

fn Mask.new(size: PixelSize) -> Mask {
  side = size * samples_across
  Mask { side, is_covered: List.filled(side * side, false) }
}

fn Mask.within(take self, window: Mask?) -> Mask {
  if window is some(open) {
    for at, edit is_covered in @is_covered { is_covered = is_covered and open.is_covered[at] }
  }

  self
}

fn mask_of(on_grid: Layer, size: PixelSize) -> Mask {
  layer = on_grid.transformed(grid_to_samples(size))
  var mask = Mask(size)
  match layer.brush {
    :fill(rule) => mask.fill(layer.outlines.map(outline => outline.flattened()), rule)
    :stroke(pen) => for outline in layer.outlines {
      for polygon in stroke.polygons(outline, pen) { mask.fill([polygon], :nonzero) }
    }
  }

  mask
}

fn Mask.fill(edit self, polygons: [Polygon], rule: FillRule) {
  heights = polygons.flat_map(polygon => polygon.map(point => @sample_after(point.y)))
  top = heights.min() else return
  bottom = heights.max() else return
  for row in top..bottom {
    var winding = 0, from = 0
    for (to, direction) in @crossings(polygons, F64(row) + 0.5) {
      is_inside = if rule == :nonzero { winding != 0 } else { winding % 2 != 0 }
      if is_inside {
        for column in from..to { @is_covered[row * @side + column] = true }
      }

      winding += direction
      from = to
    }
  }
}

// The columns at which edges cross this height, from left to right, and which way each edge goes.
fn Mask.crossings(self, polygons: [Polygon], y: F64) -> List<(Int, Int)> {
  var found = List<(Int, Int)>()
  for polygon in polygons {
    for at, from in polygon {
      to = polygon[(at + 1) % polygon.size]
      if (from.y <= y) == (to.y <= y) { continue }
      x = from.x + (to.x - from.x) * (y - from.y) / (to.y - from.y)
      found.push((@sample_after(x), if to.y > from.y { 1 } else { -1 }))
    }
  }

  found.sorted()
}

// Samples are at the centers of their cells, so rounding finds the first that's past a position.
fn Mask.sample_after(self, position: F64) -> Int { position.round().to_int_clamped(0, @side) }

fn Mask.coverage(self, pixel_x: Int, pixel_y: Int) -> F64 {
  var covered = 0
  for row in 0..samples_across {
    start = (pixel_y * samples_across + row) * @side + pixel_x * samples_across
    for at in start..start + samples_across {
      if @is_covered[at] { covered += 1 }
    }
  }

  F64(covered) / F64(samples_across * samples_across)
}
