// What each dialog saves. Another tab may change the set while a dialog is open, so each saves
// only what the designer changed, and leaves the rest as it finds it.
import ./icon { Icon }
import ./icon_set { IconSet, ScreenId }
import ./pairs { IconId, Pair, Screen }

// A designer can unlock an icon, revise it and lock it again, so both flags may be set.
pub data IconEdit {
  name: Text? = none,
  unlocks: Bool = false,
  source: Text? = none,
  locks: Bool = false,
}

// Every set numbers its icons from 0, so an id that a dialog holds may have passed to a stranger.
// An icon keeps its first drawing for good, and is known by that.
pub fn is_same_set(now: IconSet, earlier: IconSet) -> Bool {
  now.icons.all((id, icon) => {
    was = earlier.icons.get(id) else return true
    was.versions[0] == icon.versions[0]
  })
}

// The change has a new drawing for a locked icon, and doesn't unlock it.
pub fn is_blocked_by_lock(icon: Icon, change: IconEdit) -> Bool {
  source = change.source else return false
  icon.is_locked and not change.unlocks and source != icon.source()
}

// Returns false if the icon has gone, or if a lock keeps it from taking the drawing.
pub fn save_icon(edit set: IconSet, id: IconId, change: IconEdit) -> Bool {
  spec was = (old set).icons.get(id)
  claim result
    == (was is some(icon)
      and (change.unlocks
        or not icon.is_locked
        or change.source is none
        or change.source == icon.source()))
  claim if not result { identical(set, old set) }
  claim if result and was is some(icon) {
    set.icons.get(id)?.name == (change.name else icon.name)
      and set.icons.get(id)?.source() == (change.source else icon.source())
      and set.is_locked(id) == (change.locks or (icon.is_locked and not change.unlocks))
  }

  claim set.is_spared(id) == (old set).is_spared(id)
  claim set.keeps_icons_but(id, old set) and identical(set.screens, old set.screens)
  claim every pair: Pair { set.keeps_verdicts_on(pair, old set) }

  // No icon loses its lock or its locked drawing, unless the designer unlocked that very one.
  claim every other, icon in old set.icons {
    if icon.is_locked and not (other == id and change.unlocks) {
      set.is_locked(other) and set.icons.get(other)?.source() == icon.source()
    }
  }

  if not set.icons.has(id) or is_blocked_by_lock(set.icons[id], change) { return false }
  if change.unlocks { set.set_locked(id, false) }
  if change.source is some(source) and source != set.icons[id].source() { set.revise(id, source) }

  if change.name is some(name) { set.rename(id, name) }
  if change.locks { set.set_locked(id, true) }
  true
}

// `opened` is the screen that the draft was made from.
pub fn save_screen(edit set: IconSet, id: ScreenId, opened: Screen, draft: Screen) {
  claim if (old set).screens.get(id) is some(was) {
    set.screens.get(id) is some(now)
      and now.name == (if draft.name == opened.name { was.name } else { draft.name })
      and now.size == (if draft.size == opened.size { was.size } else { draft.size })
      and every icon, _ in set.icons {
        is_untouched = draft.icons.has(icon) == opened.icons.has(icon)
        now.icons.has(icon)
          == if is_untouched { was.icons.has(icon) } else { draft.icons.has(icon) }
      }
  } else {
    identical(set, old set)
  }

  claim set.keeps_screens_but(id, old set) and identical(set.icons, old set.icons)
  claim every pair: Pair { set.keeps_verdicts_on(pair, old set) }

  current = set.screens.get(id) else return
  set.replace_screen(id, with_changes(current, opened, draft))
}

// Makes to `current` the changes that turned `opened` into `draft`.
pub fn with_changes(current: Screen, opened: Screen, draft: Screen) -> Screen {
  var screen = current
  if draft.name != opened.name { screen.name = draft.name }
  if draft.size != opened.size { screen.size = draft.size }
  kept = draft.icons.filter(icon => screen.icons.has(icon) or not opened.icons.has(icon))
  added_elsewhere =
    screen.icons.filter(icon => not opened.icons.has(icon) and not draft.icons.has(icon))
  screen.icons = kept + added_elsewhere
  screen
}
