import ./icon_set { IconSet, Verdict }
import ./naming { Arrival }
import ./pairs { IconId, Pair, PixelSize, Screen }

pub fn pair(first: IconId, second: IconId, size: PixelSize = 16) -> Pair {
  Pair { first, second, size }
}

// Icons whose ids count up from 0, all on one screen at 16 pixels.
pub fn toolbar_of(count: Size) -> IconSet {
  var set = IconSet()
  icons = List.filled_by(count, id => set.add_icon("icon {id}", "drawing {id}"))
  set.add_screen(Screen { name: "Toolbar", size: 16, icons })
  set
}

pub fn give(edit set: IconSet, judged: Pair, verdict: Verdict) {
  shown = set.showing(judged) else panic("the pair's icons aren't in the set")
  expect set.judge(shown, verdict)
}

// In these tests, drawings that differ only in case stand for SVGs of the same shapes.
pub fn is_same(first: Str, second: Str) -> Bool { first.equals_no_case_ascii(second) }

pub fn named(name: Str, source: Str) -> Arrival { Arrival { name, is_named: true, source } }
