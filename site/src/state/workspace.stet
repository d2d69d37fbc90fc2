// The set that's being worked on, which is saved in the browser.
import browser
import json
import router
import storage
import extra/undo
import ../art/generate { generated_set }
import ../rules/icon_set { IconSet }

const storage_key = "icon-set"
const first_visit_seed = 2
const undo_steps = 100

var history = undo.History<IconSet>.new(undo_steps)

// An Undo after another tab's change would erase that tab's work, so the history ends there.
live saved =
  storage.slot(storage_key, generated_set(first_visit_seed), on.outside_change: @history.clear())

// Once a save has failed, the slot stops following other tabs. If one of them then saves,
// `rival_text` is what it stored, and this tab's changes wait in `held` until the designer chooses.
var followed_text: Text? = none
var rival_text: Text? = none
var held: IconSet? = none
live other_tabs = storage.watch(storage_key, on.outside_change: catch_up())
live is_unsaved = @saved.has_failed or @held is not none
live rival_set = if @rival_text is some(text) { json.try_decode<IconSet>(text) } else { none }

pub live set = @held else @saved.value
pub live has_rival = @rival_text is not none
pub live can_take_rival = @rival_set is not none
pub live can_undo = @history.can_undo()
pub live can_redo = @history.can_redo()

// What was saved, if it couldn't be read. The next change saves over it, so it's held here.
pub var unreadable_text: Text? = none

task hold_unreadable_text {
  run while @saved.is_unreadable

  @unreadable_text = Storage.get(:local, storage_key)
}

// The sets that have been downloaded during this visit. Undo may come back to any of them.
var downloaded: List<IconSet> = []

task ask_before_losing_changes {
  run while @is_unsaved and not @downloaded.has(@set)

  await router.ask_before_leaving("Your changes couldn’t be saved. Leave without downloading them?")
}

pub fn download() {
  Files.download(File([json.encode(@set)], "icon-set.json"))
  @downloaded.push(@set)
}

// Takes in whatever another tab has saved, which this one may not have heard of yet.
pub fn catch_up() {
  @saved.read_again()
  stored = Storage.get(:local, storage_key)
  if not @is_unsaved { @followed_text = stored }
  @rival_text = if stored == @followed_text { none } else { stored }
}

// Call `catch_up` first, with no wait between.
fn save(next: IconSet) {
  if @has_rival { @held = next } else { overwrite(next) }
}

fn overwrite(next: IconSet) {
  @held = none
  @saved.set(next)
}

// If this can't be saved either, the choice stays open.
pub fn keep_own_set() {
  overwrite(copy @set)
  catch_up()
}

pub fn take_rival_set() {
  catch_up()
  rival = copy (@rival_set else return)
  @history.clear()
  @followed_text = @rival_text.take()
  overwrite(rival)
}

pub fn change(make_change: fn(edit IconSet)) {
  catch_up()
  var changed = copy @set
  make_change(edit changed)
  if changed == @set { return }
  @history.record(@set)
  save(changed)
}

// For a change that has been previewed. It returns false, and changes nothing, if the preview was
// of a set that another tab has since changed.
pub fn change_as_previewed(make_change: fn(edit IconSet)) -> Bool {
  previewed = copy @set
  var is_current = false
  change(set => {
    is_current = set == previewed
    if is_current { make_change(edit set) }
  })

  is_current
}

pub fn step_back() {
  catch_up()
  var restored = copy @set
  if @history.undo(edit restored) { save(restored) }
}

pub fn step_forward() {
  catch_up()
  var restored = copy @set
  if @history.redo(edit restored) { save(restored) }
}
