// The set that's being worked on, which is saved in the browser.
import browser
import json
import router
import storage
import extra/undo
import ../art/generate { generated_set }
import ../rules/icon_set { IconSet }
import ../rules/pairs { IconId, Pair }

const storage_key = "icon-set"
const first_visit_seed = 2
const undo_steps = 100

var history = undo.History<IconSet>.new(undo_steps)

// An Undo after another tab's change would erase that tab's work, so the history ends there.
live saved =
  storage.slot(storage_key, generated_set(first_visit_seed), on.outside_change: @history.clear())

pub live set = @saved.value
pub live can_undo = @history.can_undo()
pub live can_redo = @history.can_redo()

// What was saved, if it couldn't be read. The next change saves over it, so it's held here.
pub var unreadable_text: Text? = none

task hold_unreadable_text {
  run while @saved.is_unreadable

  @unreadable_text = Storage.get(:local, storage_key)
}

// The sets that have been downloaded during this visit. Undo may come back to any of them.
var downloaded: List<IconSet> = []

task ask_before_losing_changes {
  run while @saved.has_failed and not @downloaded.has(@set)

  await router.ask_before_leaving("Your changes couldn’t be saved. Leave without downloading them?")
}

pub fn download() {
  Files.download(File([json.encode(@set)], "icon-set.json"))
  @downloaded.push(@set)
}

// Takes in whatever another tab has saved, which this one may not have heard of yet.
pub fn catch_up() { @saved.read_again() }

pub fn change(make_change: fn(edit IconSet)) {
  catch_up()
  var changed = copy @set
  make_change(edit changed)
  if changed == @set { return }
  @history.record(@set)
  @saved.set(changed)
}

// For a change that has been previewed. It returns false, and changes nothing, if the preview was
// of a set that another tab has since changed.
pub fn change_as_previewed(make_change: fn(edit IconSet)) -> Bool {
  previewed = copy @set
  var is_current = false
  change(set => {
    is_current = set == previewed
    if is_current { make_change(edit set) }
  })

  is_current
}

pub fn step_back() {
  catch_up()
  var restored = copy @set
  if @history.undo(edit restored) { @saved.set(restored) }
}

pub fn step_forward() {
  catch_up()
  var restored = copy @set
  if @history.redo(edit restored) { @saved.set(restored) }
}

pub fn name_of(id: IconId) -> Text { @set.icons.get(id)?.name else "" }

pub fn names_of(pair: Pair) -> Text { "{name_of(pair.first)} and {name_of(pair.second)}" }

pub fn screens_showing(pair: Pair) -> Text {
  @set.screens.values().filter(screen => screen.shows(pair)).map(screen => screen.name).join(", ")
}
