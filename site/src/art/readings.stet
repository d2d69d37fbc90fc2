// What each of many SVGs draws. Reading one is slow, so what has been read is carried forward.
import ./drawing { Drawing }
import ./svg

type Reading = drawn(Frozen<Drawing>) | refused(reason: Text)

// Its methods may be asked only about the sources that it was made from.
pub type Readings { by_source: Map<Text, Reading> }

pub fn Readings.new() -> Readings { Readings { by_source: Map() } }

// The readings of just these sources. Only those that this lacks are read.
pub fn Readings.of(self, sources: [Text]) -> Readings {
  var by_source = Map<Text, Reading>()
  for source in sources {
    _ = by_source.get_or_insert_by(source, () => @by_source.get(source) else reading_of(source))
  }

  Readings { by_source }
}

fn reading_of(source: Str) -> Reading {
  drawing = svg.parse(source) catch e { return :refused(e.reason) }
  :drawn(Frozen.of(drawing))
}

pub fn Readings.problem_with(self, source: Str) -> Text? {
  if @by_source[source] is :refused(reason) { reason } else { none }
}

pub fn Readings.drawing_of(self, source: Str) -> Frozen<Drawing>? {
  if @by_source[source] is :drawn(drawing) { drawing } else { none }
}

// Every picture is made from a Drawing alone, so equal ones look the same at every size. Nothing
// is rounded first, since any difference at all could move a pixel.
pub fn Readings.is_same(self, first: Str, second: Str) -> Bool {
  drawing = @drawing_of(first) else return false
  first == second or @drawing_of(second) == drawing
}
