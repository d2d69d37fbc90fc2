// Quick changes to a silhouette, which show a designer what kind of redraw would help.
import ./drawing { Drawing, Layer, grid_center }
import ./geometry { rotation, scaling }
import ./path

const tilt_degrees = -25.0
const badge = "M23.5 4.5a4 4 0 0 1-8 0 4 4 0 0 1 8 0z"
const badge_margin = "M25.5 4.5a6 6 0 0 1-12 0 6 6 0 0 1 12 0z"

pub table Sketch | label: Str {
  solid          | "Solid"
  unframed       | "No frame"
  tilted         | "Tilted"
  badged         | "Badge"
}

// It's none if the drawing has no frame, and the sketch needs one.
pub fn Sketch.apply(self, original: Drawing) -> Drawing? {
  match self {
    :solid => solid(original)
    :unframed => unframed(original)
    :tilted =>
      original.transformed(rotation(tilt_degrees).then(scaling(0.85, 0.85)).about(grid_center))
    :badged => Drawing {
      layers: original.layers + [filled(badge_margin, true), filled(badge, false)],
    }
  }
}

// The frame is the first layer, if that's a stroke which begins with a closed outline.
fn frame_of(original: Drawing) -> Layer? {
  first = try original.layers.first()
  if first.brush is :stroke(_) and first.outlines.first()?.is_closed == true { first } else { none }
}

// Fills the frame, and cuts the other layers out of it.
fn solid(original: Drawing) -> Drawing? {
  frame = try frame_of(original)
  var layers: List<Layer> = [Layer { ..frame, brush: :fill(:nonzero) }, frame]
  for mark in original.layers[1..] { layers.push(Layer { ..mark, is_cutout: true }) }
  Drawing { layers }
}

// Drops the frame, and enlarges what was in it.
fn unframed(original: Drawing) -> Drawing? {
  if frame_of(original) is none or original.layers.size < 2 { return none }
  Drawing { layers: original.layers[1..] }.transformed(scaling(1.6, 1.6).about(grid_center))
}

fn filled(path_data: Str, is_cutout: Bool) -> Layer {
  outlines = path.parse(path_data) catch _ { panic("a sketch's own path can't be read") }
  Layer { outlines, brush: :fill(:nonzero), is_cutout }
}
