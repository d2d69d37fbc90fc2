// What a flash shows. It's rendered from the very Showing that the verdict is given on, and not
// looked up by icon, so the two can't be of different drawings or sizes.
import ../rules/icon_set { Showing }
import ../rules/pairs { PixelSize }
import ./likeness { Condition, Looks }
import ./raster { Bitmap }
import ./svg

pub data Frame { condition: Condition, first: Bitmap, second: Bitmap }

pub fn frames_of(shown: Showing) -> List<Frame> {
  claim result.map(frame => frame.condition) == [:small, :blurred, :dimmed]
  claim every frame in result {
    frame.first.size == shown.pair.size and frame.second.size == shown.pair.size
  }

  claim every frame in result {
    frame.first == looks_of(shown.first_source, shown.pair.size).when(frame.condition)
      and frame.second == looks_of(shown.second_source, shown.pair.size).when(frame.condition)
  }

  first = looks_of(shown.first_source, shown.pair.size)
  second = looks_of(shown.second_source, shown.pair.size)
  Condition.all.map(condition => Frame {
    condition,
    first: first.when(condition),
    second: second.when(condition),
  })
}

fn looks_of(source: Str, size: PixelSize) -> Looks { Looks(svg.drawing_or_blank(source), size) }
