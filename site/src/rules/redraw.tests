import ./helpers { give, pair, toolbar_of }
import ./pairs { Screen }

fn confusing(
  pairs: [Pair],
  locked: [IconId] = [],
  spared: [IconId] = [],
  icon_count: Size = 8,
) -> IconSet {
  var set = toolbar_of(icon_count)
  for confused in pairs { give(edit set, confused, :confusable) }
  for icon in locked { set.set_locked(icon, true) }
  for icon in spared { set.set_spared(icon, true) }
  set
}

test "one icon that's in every confusable pair is the whole list" {
  var set = confusing([pair(0, 2), pair(1, 2), pair(2, 3)])
  give(edit set, pair(4, 5), :distinct)
  expect redraw_list(set) == RedrawList { icons: [2], stuck: [] }
}

test "a locked icon's partners are redrawn, and a pair that's all locked is reported" {
  set = confusing([pair(0, 2), pair(1, 2), pair(2, 3)], locked: [2, 3])
  expect redraw_list(set) == RedrawList { icons: [0, 1], stuck: [pair(2, 3)] }
}

test "a pair that no longer shares a screen needs no redraw" {
  var set = confusing([pair(0, 1)])
  set.replace_screen(set.screens.key_at(0), Screen { name: "Toolbar", size: 16, icons: [1, 2] })
  expect redraw_list(set) == RedrawList { icons: [], stuck: [] }
}

test "the busiest icon is left out when the list is shorter without it" {
  spokes = [pair(0, 1), pair(0, 2), pair(0, 3)]
  rim = [pair(1, 4), pair(2, 4), pair(2, 5), pair(3, 5), pair(3, 6), pair(1, 6)]
  expect redraw_list(confusing(spokes.list() + rim.list())).icons.sorted() == [1, 2, 3]
}

fn tangle() -> List<Pair> {
  toolbar_of(70).pairs().keys().filter(it => (it.first * 7 + it.second * it.second) % 11 < 2)
}

test "a tangle that's too large to search in full still gets a list" {
  icons = redraw_list(confusing(tangle(), icon_count: 70)).icons
  expect cover.uncovered(tangle(), icons).is_empty() and icons.size < 70
}

// Other lists would be as good, but these are the ones that people's saved sets have had.
test "a set with nothing spared has the list that it had before sparing" {
  path = [pair(0, 1), pair(1, 2), pair(2, 3)].list()
  expect redraw_list(confusing([pair(0, 1)])).icons == [1]
  expect redraw_list(confusing(path)).icons == [1, 3]
  expect redraw_list(confusing([pair(0, 1), pair(1, 2), pair(0, 2)])).icons == [0, 2]
  expect redraw_list(confusing(path + [pair(3, 4), pair(4, 5), pair(0, 5)])).icons == [0, 2, 4]
  expect redraw_list(confusing(path + [pair(3, 4), pair(0, 4)], locked: [2])).icons == [1, 3, 4]
  expect redraw_list(confusing(tangle(), icon_count: 70)).icons == [
    1, 12, 23, 9, 34, 20, 0, 45, 11, 31, 22, 56, 33, 42, 44, 67, 53, 55, 68, 3, 14, 25, 36, 47, 58,
    63, 69, 4, 15, 26, 37, 48, 62, 52, 41, 30, 6, 17, 28, 39, 50, 19, 8,
  ]
}

test "a spared icon's partners are redrawn, however many they are" {
  star = [pair(0, 2), pair(1, 2), pair(2, 3)]
  expect redraw_list(confusing(star, spared: [2])) == RedrawList { icons: [0, 1, 3], stuck: [] }
}

test "a spared icon is listed if its partner is locked, and its other partners then aren't" {
  set = confusing([pair(0, 2), pair(1, 2), pair(2, 3)], locked: [3], spared: [2])
  expect redraw_list(set) == RedrawList { icons: [2], stuck: [] }
}

test "an icon that's locked as well as spared is never listed" {
  set = confusing([pair(0, 1), pair(0, 2)], locked: [0, 2], spared: [0, 1])
  expect redraw_list(set) == RedrawList { icons: [1], stuck: [pair(0, 2)] }
}

test "of two spared icons that are confused, the one that makes the shorter list goes on" {
  busier = each(0, 1)
  set = confusing([pair(0, 1), pair(busier, 2)], spared: [0, 1])
  expect redraw_list(set) == RedrawList { icons: [busier], stuck: [] }
}

test "one spared icon is listed in place of two, though the list is longer for it" {
  set = confusing([pair(0, 1), pair(1, 2), pair(0, 3), pair(2, 4)], spared: [0, 1, 2])
  expect redraw_list(set).icons.sorted() == [1, 3, 4]
}

test "sparing is followed in a tangle that's too large to search in full" {
  spared = [1, 12, 20, 23]
  icons = redraw_list(confusing(tangle(), spared: spared, icon_count: 70)).icons
  expect cover.uncovered(tangle(), icons).is_empty()
  among_spared = tangle().filter(it => spared.has(it.first) and spared.has(it.second))
  expect among_spared == [pair(1, 20), pair(12, 20)]
  expect icons.filter(icon => spared.has(icon)) == [20]
}

type OneOfEight = Int where 0 <= it < 8
type Wish = free | spared | locked | both

test "no list of eight icons has fewer spared ones, or as few and is shorter" (
  ends: List<(OneOfEight, OneOfEight)>,
  wishes: List<(OneOfEight, Wish)>,
) {
  pairs = ends.filter(((a, b)) => a != b).map(((a, b)) => pair(min(a, b), max(a, b)))
  wish_for = Map.of_pairs(wishes)
  spared = wish_for.keys().filter(icon => wish_for[icon] is :spared | :both).map(icon => Int(icon))
  locked = wish_for.keys().filter(icon => wish_for[icon] is :locked | :both).map(icon => Int(icon))
  set = confusing(pairs, locked: locked, spared: spared)
  fixable = pairs.filter(it => not locked.has(it.first) or not locked.has(it.second))
  var best = (8, 8)
  for bits in 0..256 {
    icons = set.icons.keys().filter(icon => (bits >> icon) & 1 == 1 and not locked.has(icon))
    if fixable.all(it => icons.has(it.first) or icons.has(it.second)) {
      score = (Int(icons.count(icon => spared.has(icon))), Int(icons.size))
      if score < best { best = score }
    }
  }

  listed = redraw_list(set).icons
  expect listed.count(icon => spared.has(icon)) == best.0 and listed.size == best.1
}
