// The ways in which an icon is drawn. Each is hidden from screen readers, so name it nearby.
import ../art/drawing { Drawing, Group, Layer, Part }
import ../art/path
import ../art/raster { Bitmap }
import ../rules/pairs { IconId }
import ../state/findings

// A bitmap is drawn as one path for each of this many shades, and not one for each pixel.
const shade_count = 51

// Views overflow the stack before they're a hundred deep, so a drawing whose groups are nested
// deeper than this is shown as pixels.
const deepest_vector = 16

pub view Vector(drawing: Drawing) {
  <svg class="vector" viewBox="0 0 24 24" aria-hidden="true">
    if depth_of(drawing.parts) <= deepest_vector {
      <Parts parts={drawing.parts}/>
    } else {
      <g transform="scale(0.5)"><Pixels bitmap={raster.render(drawing, 48)}/></g>
    }
  </svg>
}

fn depth_of(parts: [Part]) -> Int {
  var deepest = 0
  for part in parts {
    if part is :group(group) { deepest = max(deepest, 1 + depth_of(group.parts)) }
  }

  deepest
}

view Parts(parts: [Part]) {
  for at, part in parts key at {
    match part {
      :layer(layer) => <LayerPicture layer={layer}/>
      :group(group) => <GroupPicture group={group}/>
    }
  }
}

view GroupPicture(group: Group) {
  // Ids are shared by the whole page, and url() only takes a number.
  var id = Random.below(1 << 52)

  if group.clip is some(regions) {
    <clipPath id="clip-{@id}">
      for at, region in regions key at {
        <path d={path.write(region.outlines)} clip-rule={region.rule.name}/>
      }
    </clipPath>
  }
  <g opacity={group.opacity} clip-path={if group.clip is not none { "url(#clip-{@id})" }}>
    <Parts parts={group.parts}/>
  </g>
}

view LayerPicture(layer: Layer) {
  d = path.write(layer.outlines)

  <g class.cutout={layer.is_cutout} opacity={layer.opacity}>
    match layer.brush {
      :fill(rule) => <path d={d} fill="currentColor" fill-rule={rule.name}/>
      :stroke(pen) => <path
        d={d}
        fill="none"
        stroke="currentColor"
        stroke-width={pen.width}
        stroke-linecap={pen.cap.name}
        stroke-linejoin={pen.join.name}
        stroke-miterlimit={pen.miter_limit}
      />
    }
  </g>
}

pub view IconPicture(id: IconId) {
  if findings.drawing_of(id) is some(drawn) { <Vector drawing={drawn}/> }
}

// This is at its true size, unless a style sheet enlarges it.
pub view Pixels(bitmap: Bitmap) {
  live shades = paths_by_shade(bitmap)

  <svg
    class="pixels"
    width={bitmap.size}
    height={bitmap.size}
    viewBox="0 0 {bitmap.size} {bitmap.size}"
    aria-hidden="true"
  >
    for shade, d in @shades { <path d={d} opacity={F64(shade) / F64(shade_count)}/> }
  </svg>
}

fn paths_by_shade(bitmap: Bitmap) -> Map<Int, Text> {
  var paths = Map<Int, Text>()
  for at, ink in bitmap.ink {
    shade = (Int(ink) * shade_count + 127) / 255
    if shade > 0 {
      paths.get_or_insert(shade, "").add("M{at % bitmap.size} {at / bitmap.size}h1v1h-1z")
    }
  }

  paths
}

test "each pixel is drawn in its place, with its shade" {
  var ink = List.filled(64, u8(0))
  (ink[1], ink[26], ink[63]) = (255, 100, 255)
  shades = paths_by_shade(Bitmap { size: 8, ink })
  expect shades.into_list() == [(51, "M1 0h1v1h-1zM7 7h1v1h-1z"), (20, "M2 3h1v1h-1z")]
}
