// The set that's being worked on, which is saved in the browser.
import browser
import json
import router
import storage
import extra/undo
import ../art/generate { generated_set }
import ../rules/icon_set { IconSet }

const storage_key = "icon-set"
const first_visit_seed = 2
const undo_steps = 100

var history = undo.History<IconSet>.new(undo_steps)

// An Undo after another tab's change would erase that tab's work, so the history ends there.
live slot =
  storage.slot(storage_key, generated_set(first_visit_seed), on.outside_change: @history.clear())

// Once a save has failed, the slot stops following other tabs, and this tab goes on with its `own`
// set. `base` is what was stored at that time. While anything else is stored, that's a `rival`, and
// nothing is saved until the designer chooses between the two.
type Standing =
  | saved
  | unsaved(own: IconSet, base: Text?)
  | choosing(own: IconSet, base: Text?, rival: Text)

var standing = Standing.saved
live other_tabs = storage.watch(storage_key, on.outside_change: catch_up())
live rival_text: Text? = if @standing is :choosing(_, _, rival) { rival } else { none }
live rival_set = if @rival_text is some(text) { json.try_decode<IconSet>(text) } else { none }

pub live set = match @standing {
  :saved => @slot.value
  :unsaved(own, _) | :choosing(own, _, _) => own
}

pub live has_rival = @standing is :choosing(_, _, _)
pub live can_take_rival = @rival_set is not none
pub live can_undo = @history.can_undo()
pub live can_redo = @history.can_redo()

// What was saved, if it couldn't be read. The next change saves over it, so it's held here.
pub var unreadable_text: Text? = none

task hold_unreadable_text {
  run while @slot.is_unreadable

  @unreadable_text = stored_text()
}

// The sets that have been downloaded during this visit. Undo may come back to any of them.
var downloaded: List<IconSet> = []

task ask_before_losing_changes {
  run while @standing is not :saved and not @downloaded.has(@set)

  await router.ask_before_leaving("Your changes couldn’t be saved. Leave without downloading them?")
}

pub fn download() {
  Files.download(File([json.encode(@set)], "icon-set.json"))
  @downloaded.push(@set)
}

fn stored_text() -> Text? { Storage.get(:local, storage_key) }

// Takes in whatever another tab has saved, which this one may not have heard of yet.
fn catch_up() {
  @slot.read_again()
  if @standing is :unsaved(own, base) | :choosing(own, base, _) {
    @standing = if stored_text() is some(stored) and stored != base {
      :choosing(own, base, stored)
    } else {
      :unsaved(own, base)
    }
  }
}

// Catches up, lets `step` change the set, and saves it if that returns true. This is the only way
// to save, short of the designer's choice, so nothing is saved over what this tab hasn't seen.
fn advance(step: fn(edit IconSet) -> Bool) {
  catch_up()
  base = if @standing is :unsaved(_, text) | :choosing(_, text, _) { text } else { stored_text() }
  var next = copy @set
  if not step(edit next) { return }
  if @rival_text is some(rival) {
    @standing = :choosing(next, base, rival)
  } else {
    overwrite(next, base)
  }
}

fn overwrite(next: IconSet, base: Text?) {
  @slot.set(next)
  @standing = if @slot.has_failed { :unsaved(next, base) } else { :saved }
}

// If this can't be saved either, the choice stays open.
pub fn keep_own_set() {
  :choosing(own, base, _) = copy @standing else return
  overwrite(own, base)
  catch_up()
}

pub fn take_rival_set() {
  catch_up()
  rival = copy (@rival_set else return)
  @history.clear()
  overwrite(rival, copy @rival_text)
}

// Returns false, and changes nothing, if `make_change` does. That's called once this tab has caught
// up, so any live value that it reads is up to date with other tabs.
pub fn try_change(make_change: fn(edit IconSet) -> Bool) -> Bool {
  var is_made = false
  advance(next => {
    is_made = make_change(edit next)
    if not is_made or next == @set { return false }
    @history.record(@set)
    true
  })

  is_made
}

pub fn change(make_change: fn(edit IconSet)) {
  _ = try_change(set => {
    make_change(edit set)
    true
  })
}

// For a change that has been previewed. It returns false, and changes nothing, if the preview was
// of a set that another tab has since changed.
pub fn change_as_previewed(make_change: fn(edit IconSet)) -> Bool {
  previewed = copy @set
  try_change(set => {
    if set != previewed { return false }
    make_change(edit set)
    true
  })
}

pub fn step_back() { advance(next => @history.undo(edit next)) }
pub fn step_forward() { advance(next => @history.redo(edit next)) }
