// Brings generated batches into a set with a history, and holds the result to README.md's rules.
import ./batch { sort_batch }
import ./helpers { give, is_same, named, toolbar_of }
import ./icon_set { Verdict }
import ./queue { count_requeued }

type Pick = Int where 0 <= it <= 5

// The first four are the set's own names, and "a" and "A" draw the same shapes.
data Dropped { name: Pick, drawing: Pick, is_switched: Bool }
const drawings: List<Text> = ["a", "A", "b", "B", "c", "drawing 0"]

// Four icons, each of whose pairs was judged after each of these revisions.
fn with_history(history: [(Pick, Pick)], locked: [Pick]) -> IconSet {
  var set = toolbar_of(4)
  for at, (id, drawing) in history {
    set.revise(id, drawings[drawing])
    for pair in set.pairs() {
      if (at + pair.second) % 3 != 0 { give(edit set, pair, Verdict.all[at % 2]) }
    }
  }

  for id in locked { set.set_locked(id, true) }
  set
}

// What the icon of this name should draw afterward, worked out from the files alone.
fn expected_source(set: IconSet, id: IconId, files: [Dropped]) -> Text {
  icon = set.icons[id]
  [file] = files.filter(it => it.name == id) else return icon.source()
  incoming = drawings[file.drawing]
  if icon.is_locked or is_same(incoming, icon.source()) { return icon.source() }
  for version in reverse icon.versions {
    if is_same(version, incoming) {
      return if file.is_switched { version } else { icon.source() }
    }
  }

  if file.is_switched { icon.source() } else { incoming }
}

// Returns the count of requeued pairs that the preview gave.
fn bring_in(edit set: IconSet, files: [Dropped]) -> Int {
  batch = files.map(file => named("icon {file.name}", drawings[file.drawing]))
  entries = sort_batch(set, batch, is_same)
  var switched = Set<(Text, Fate)>()
  for at, entry in entries {
    if files[at].is_switched { switched.add((entry.name, entry.fate)) }
  }

  revisions = revisions_in(entries, switched)
  judged = set.pairs().keys().filter(pair => set.verdict(pair) is not none)
  count = count_requeued(set, judged, tried => revise_all(edit tried, revisions))
  placement = Placement { screens: set.screens.keys(), makes_screen: true }
  apply_update(edit set, revisions, additions_in(entries), placement)
  count
}

test "an update does what the files ask, and nothing the second time" (
  history: List<(Pick, Pick)>,
  locked: Pick,
  files: List<Dropped>,
) {
  before = with_history(history, [locked])
  var set = copy before
  count = bring_in(edit set, files)
  for id, icon in before.icons {
    expect set.icons[id].source() == expected_source(before, id, files)
    expect set.icons[id].name == icon.name and set.is_locked(id) == icon.is_locked
  }

  for pair in before.pairs() {
    if set.showing(pair) == before.showing(pair) {
      expect set.verdict(pair) == before.verdict(pair)
    }
  }

  expect count
    == before.pairs().count(pair => before.verdict(pair) is not none and set.verdict(pair) is none)
  new = files.filter(file => file.name >= 4 and files.count(it => it.name == file.name) == 1)
  added = set.icons.keys().filter(id => not before.icons.has(id))
  expect added.map(id => (copy set.icons[id].name, Text(set.icons[id].source())))
    == new.map(file => ("icon {file.name}", copy drawings[file.drawing]))
  shown = set.screens.values().map(screen => copy screen.icons)
  expect shown == if new.is_empty() { [[0, 1, 2, 3]] } else { [[0, 1, 2, 3] + added, added] }

  once = copy set
  expect bring_in(edit set, files) == 0 and set == once
}

test "a tick doesn't carry over to another drawing" {
  earlier = Entry { name: "dot", source: "A", fate: :earlier(0, "a") }
  switched = Set.of([(earlier.name, earlier.fate)])
  expect revisions_in([earlier], switched).into_list() == [(0, "a")]
  expect revisions_in([Entry { ..earlier, fate: :earlier(0, "b") }], switched).is_empty()
}
