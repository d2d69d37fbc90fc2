// Quick changes to a silhouette, which show a designer what kind of redraw would help.
import ./drawing { Drawing, Layer, Part, grid_center }
import ./geometry { rotation, scaling }
import ./path

const tilt_degrees = -25.0
const badge = "M23.5 4.5a4 4 0 0 1-8 0 4 4 0 0 1 8 0z"
const badge_margin = "M25.5 4.5a6 6 0 0 1-12 0 6 6 0 0 1 12 0z"

pub table Sketch | label: Str {
  solid          | "Solid"
  unframed       | "No frame"
  tilted         | "Tilted"
  badged         | "Badge"
}

// It's none if the drawing has no frame, and the sketch needs one.
pub fn Sketch.apply(self, original: Drawing) -> Drawing? {
  match self {
    :solid => solid(original)
    :unframed => unframed(original)
    :tilted =>
      original.transformed(rotation(tilt_degrees).then(scaling(0.85, 0.85)).about(grid_center))
    :badged => Drawing {
      parts: original.parts + [filled(badge_margin, true), filled(badge, false)],
    }
  }
}

// The frame is the first layer, if that's a stroke which begins with a closed outline.
fn has_frame(original: Drawing) -> Bool {
  layers = original.layers()
  first = layers.first() else return false
  first.brush is :stroke(_) and first.outlines.first()?.is_closed == true
}

// Fills the frame, and cuts the other layers out of it.
fn solid(original: Drawing) -> Drawing? {
  if not has_frame(original) { return none }
  original.replacing_layers((at, layer) => {
    if at > 0 { return [Layer { ..layer, is_cutout: true }] }
    [Layer { ..layer, brush: :fill(:nonzero) }, layer]
  })
}

// Drops the frame, and enlarges what was in it.
fn unframed(original: Drawing) -> Drawing? {
  if not has_frame(original) or original.layers().size < 2 { return none }
  marks = original.replacing_layers((at, layer) => if at == 0 { [] } else { [layer] })
  marks.transformed(scaling(1.6, 1.6).about(grid_center))
}

fn filled(path_data: Str, is_cutout: Bool) -> Part {
  outlines = path.parse(path_data) catch _ { panic("a sketch's own path can't be read") }
  :layer(Layer { outlines, brush: :fill(:nonzero), is_cutout })
}
