// What applying a sorted batch does to the set.
import ./batch { Entry, Fate }
import ./icon { Icon }
import ./icon_set { IconSet, ScreenId }
import ./pairs { IconId, Pair, Screen }

// The entries whose tick the designer has switched. One whose fate changes starts afresh.
pub type Switched = Set<(Text, Fate)>

// Where the new icons go.
pub data Placement { screens: List<ScreenId> = [], makes_screen: Bool = false }

// The folder may be stale, so an earlier drawing comes back only if the designer asks for it.
pub fn is_ticked(entry: Entry, switched: Switched) -> Bool {
  is_switched = switched.has((entry.name, entry.fate))
  match entry.fate {
    :revised(_) => not is_switched
    :earlier(_, _) => is_switched
    else => false
  }
}

// The entry is ticked, and gives this icon this drawing.
spec fn asks_for(entry: Entry, switched: Switched, id: IconId, source: Text) -> Bool {
  if switched.has((entry.name, entry.fate)) {
    entry.fate == :earlier(id, source)
  } else {
    entry.fate == :revised(id) and entry.source == source
  }
}

pub fn revisions_in(entries: [Entry], switched: Switched) -> Map<IconId, Text> {
  claim every id, source in result { entries.any(entry => asks_for(entry, switched, id, source)) }
  claim every entry in entries {
    every id: IconId {
      every source: Text {
        if asks_for(entry, switched, id, source) { result.has(id) }
      }
    }
  }

  var revisions = Map<IconId, Text>()
  for entry in entries {
    if not is_ticked(entry, switched) { continue }
    match entry.fate {
      :revised(id) => revisions[id] = entry.source
      :earlier(id, saved) => revisions[id] = saved
      else => {}
    }
  }

  revisions
}

pub fn additions_in(entries: [Entry]) -> List<Entry> {
  claim every entry: Entry {
    result.has(entry) == (entries.has(entry) and entry.fate == :new)
  }

  entries.filter(entry => entry.fate == :new)
}

// Each icon that was there keeps its name, its lock and its sparing. It has its revision's drawing
// unless it's locked, and otherwise is just as it was.
spec fn is_revised(set: IconSet, before: IconSet, revisions: Map<IconId, Text>) -> Bool {
  every id, was in before.icons {
    set.icons.get(id) is some(now)
      and now.name == was.name
      and now.is_locked == was.is_locked
      and now.is_spared == was.is_spared
      and if revisions.has(id) and not was.is_locked {
        now.source() == revisions[id]
      } else {
        now == was
      }
  }
}

pub fn apply_update(
  edit set: IconSet,
  revisions: Map<IconId, Text>,
  additions: [Entry],
  placement: Placement,
) {
  claim is_revised(set, old set, revisions)
  claim every pair: Pair { set.keeps_verdicts_on(pair, old set) }
  claim if additions.is_empty() { identical(set.screens, old set.screens) }

  claim every id, was in old set.screens { placement.screens.has(id) or set.screens.get(id) == was }

  // Just the additions are added.
  claim every entry in additions {
    any id, icon in set.icons { not (old set).icons.has(id) and is_made_from(icon, entry) }
  }

  claim every id, icon in set.icons {
    (old set).icons.has(id) or additions.any(entry => is_made_from(icon, entry))
  }

  // No update touches a locked icon, or a verdict between icons that it doesn't revise.
  claim every id, icon in old set.icons { not icon.is_locked or set.icons.get(id) == icon }
  claim every pair: Pair {
    revisions.has(pair.first)
      or revisions.has(pair.second)
      or set.verdict(pair) == (old set).verdict(pair)
  }

  revise_all(edit set, revisions)
  if additions.is_empty() { return }
  added = add_all(edit set, additions)
  place(edit set, added, placement)
}

spec fn is_made_from(icon: Icon, entry: Entry) -> Bool {
  icon.name == entry.name and icon.source() == entry.source and not icon.is_spared
}

pub fn revise_all(edit set: IconSet, revisions: Map<IconId, Text>) {
  claim is_revised(set, old set, revisions) and identical(set.screens, old set.screens)
  claim every id, _ in set.icons { (old set).icons.has(id) }
  claim every pair: Pair { set.keeps_verdicts_on(pair, old set) }
  claim every pair: Pair {
    revisions.has(pair.first)
      or revisions.has(pair.second)
      or set.verdict(pair) == (old set).verdict(pair)
  }

  for id, source in revisions {
    invariant every other, was in old set.icons {
      if revisions.has(other) and not _rest.has(other) and not was.is_locked {
        set.icons.get(other)?.source() == revisions[other]
      } else {
        set.icons.get(other) == was
      }
    }

    set.revise(id, source)
  }
}

fn add_all(edit set: IconSet, additions: [Entry]) -> List<IconId> {
  claim result.size == additions.size and identical(set.screens, old set.screens)
  claim every at, id in result {
    not (old set).icons.has(id) and set.icons.has(id) and is_made_from(set.icons[id], additions[at])
  }

  claim every id: IconId {
    result.has(id) or set.icons.get(id) == (old set).icons.get(id)
  }

  claim every pair: Pair { set.keeps_verdicts_on(pair, old set) }
  claim every pair: Pair { set.verdict(pair) == (old set).verdict(pair) }

  var added = List<IconId>()
  for entry in additions { added.push(set.add_icon(entry.name, entry.source)) }
  added
}

fn place(edit set: IconSet, added: [IconId], placement: Placement) {
  claim identical(set.icons, old set.icons)
  claim every id, was in old set.screens { placement.screens.has(id) or set.screens.get(id) == was }
  claim every pair: Pair { set.keeps_verdicts_on(pair, old set) }
  claim every pair: Pair { set.verdict(pair) == (old set).verdict(pair) }

  for id in placement.screens {
    screen = set.screens.get(id) else continue
    set.replace_screen(id, Screen { ..screen, icons: screen.icons + added })
  }

  if placement.makes_screen {
    set.add_screen(Screen { name: "Screen {set.screens.size + 1}", size: 16, icons: added })
  }
}
