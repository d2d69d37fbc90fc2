import ./helpers { give, pair, toolbar_of }
import ./pairs { Screen }

fn confusing(pairs: [Pair], locked: [IconId] = [], icon_count: Size = 8) -> IconSet {
  var set = toolbar_of(icon_count)
  for confused in pairs { give(edit set, confused, :confusable) }
  for icon in locked { set.set_locked(icon, true) }
  set
}

test "one icon that's in every confusable pair is the whole list" {
  var set = confusing([pair(0, 2), pair(1, 2), pair(2, 3)])
  give(edit set, pair(4, 5), :distinct)
  expect redraw_list(set) == RedrawList { icons: [2], stuck: [] }
}

test "a locked icon's partners are redrawn, and a pair that's all locked is reported" {
  set = confusing([pair(0, 2), pair(1, 2), pair(2, 3)], locked: [2, 3])
  expect redraw_list(set) == RedrawList { icons: [0, 1], stuck: [pair(2, 3)] }
}

test "a pair that no longer shares a screen needs no redraw" {
  var set = confusing([pair(0, 1)])
  set.replace_screen(set.screens.key_at(0), Screen { name: "Toolbar", size: 16, icons: [1, 2] })
  expect redraw_list(set) == RedrawList { icons: [], stuck: [] }
}

test "the busiest icon is left out when the list is shorter without it" {
  spokes = [pair(0, 1), pair(0, 2), pair(0, 3)]
  rim = [pair(1, 4), pair(2, 4), pair(2, 5), pair(3, 5), pair(3, 6), pair(1, 6)]
  expect redraw_list(confusing(spokes.list() + rim.list())).icons.sorted() == [1, 2, 3]
}

fn tangle() -> List<Pair> {
  toolbar_of(70).pairs().keys().filter(it => (it.first * 7 + it.second * it.second) % 11 < 2)
}

test "a tangle that's too large to search in full still gets a list" {
  icons = redraw_list(confusing(tangle(), icon_count: 70)).icons
  expect cover.uncovered(tangle(), icons).is_empty() and icons.size < 70
}

// Other lists would be as good, but these are the ones that people's saved sets have had.
test "a set with nothing spared has the list that it had before sparing" {
  path = [pair(0, 1), pair(1, 2), pair(2, 3)].list()
  expect redraw_list(confusing([pair(0, 1)])).icons == [1]
  expect redraw_list(confusing(path)).icons == [1, 3]
  expect redraw_list(confusing([pair(0, 1), pair(1, 2), pair(0, 2)])).icons == [0, 2]
  expect redraw_list(confusing(path + [pair(3, 4), pair(4, 5), pair(0, 5)])).icons == [0, 2, 4]
  expect redraw_list(confusing(path + [pair(3, 4), pair(0, 4)], locked: [2])).icons == [1, 3, 4]
  expect redraw_list(confusing(tangle(), icon_count: 70)).icons == [
    1, 12, 23, 9, 34, 20, 0, 45, 11, 31, 22, 56, 33, 42, 44, 67, 53, 55, 68, 3, 14, 25, 36, 47, 58,
    63, 69, 4, 15, 26, 37, 48, 62, 52, 41, 30, 6, 17, 28, 39, 50, 19, 8,
  ]
}

type OneOfEight = Int where 0 <= it < 8

test "no list of eight icons is shorter" (ends: List<(OneOfEight, OneOfEight)>, lock: OneOfEight?) {
  pairs = ends.filter(((a, b)) => a != b).map(((a, b)) => pair(min(a, b), max(a, b)))
  var set = confusing(pairs), shortest = 8
  if lock is some(icon) { set.set_locked(icon, true) }
  for bits in 0..256 {
    icons = set.icons.keys().filter(icon => (bits >> icon) & 1 == 1 and lock != icon)
    if pairs.all(it => icons.has(it.first) or icons.has(it.second)) {
      shortest = min(shortest, icons.size)
    }
  }

  expect redraw_list(set).icons.size == shortest
}
