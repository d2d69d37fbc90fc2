// What applying a sorted batch does to the set.
import ./batch { Entry, Fate }
import ./icon_set { IconSet, ScreenId }
import ./pairs { IconId, Pair, Screen }

// The entries whose tick the designer has switched. One whose fate changes starts afresh.
pub type Switched = Set<(Text, Fate)>

// Where the new icons go.
pub data Placement { screens: List<ScreenId> = [], makes_screen: Bool = false }

// The folder may be stale, so an earlier drawing comes back only if the designer asks for it.
pub fn is_ticked(entry: Entry, switched: Switched) -> Bool {
  is_switched = switched.has((entry.name, entry.fate))
  match entry.fate {
    :revised(_) => not is_switched
    :earlier(_, _) => is_switched
    else => false
  }
}

// The entry is ticked, and gives this icon this drawing.
spec fn asks_for(entry: Entry, switched: Switched, id: IconId, source: Text) -> Bool {
  if switched.has((entry.name, entry.fate)) {
    entry.fate == :earlier(id, source)
  } else {
    entry.fate == :revised(id) and entry.source == source
  }
}

pub fn revisions_in(entries: [Entry], switched: Switched) -> Map<IconId, Text> {
  claim every id, source in result { entries.any(entry => asks_for(entry, switched, id, source)) }
  claim every entry in entries {
    every id: IconId {
      every source: Text {
        if asks_for(entry, switched, id, source) { result.has(id) }
      }
    }
  }

  var revisions = Map<IconId, Text>()
  for entry in entries {
    if not is_ticked(entry, switched) { continue }
    match entry.fate {
      :revised(id) => revisions[id] = entry.source
      :earlier(id, saved) => revisions[id] = saved
      else => {}
    }
  }

  revisions
}

pub fn additions_in(entries: [Entry]) -> List<Entry> { entries.filter(entry => entry.fate == :new) }

// How many of these judged pairs the revisions would leave without a verdict.
pub fn count_requeued(set: IconSet, revisions: Map<IconId, Text>, judged: [Pair]) -> Int {
  var revised = copy set
  revise_all(edit revised, revisions)
  judged.count(pair => revised.verdict(pair) is none)
}

pub fn apply_update(
  edit set: IconSet,
  revisions: Map<IconId, Text>,
  additions: [Entry],
  placement: Placement,
) {
  revise_all(edit set, revisions)
  if additions.is_empty() { return }
  added = additions.map(entry => set.add_icon(entry.name, entry.source))
  for id in placement.screens {
    screen = set.screens.get(id) else continue
    set.replace_screen(id, Screen { ..screen, icons: screen.icons + copy added })
  }

  if placement.makes_screen {
    set.add_screen(Screen { name: "Screen {set.screens.size + 1}", size: 16, icons: added })
  }
}

fn revise_all(edit set: IconSet, revisions: Map<IconId, Text>) {
  for id, source in revisions { set.revise(id, source) }
}
