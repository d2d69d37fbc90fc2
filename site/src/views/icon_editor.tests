import test_tabs { BrowserTab, css, open_tab }
import ../art/fixtures { one_path }
import ../steps {
  block, blocks, drop_svgs, go_to, groups, judge, judge_pair, next_path, open_editor, open_with,
  paste_svgs, pixels_in, player, queued, save_elsewhere, saved_set, to_redraw, unjudged_player,
}

with test_tabs

test "a revision requeues only its own pairs, and going back restores their verdicts" {
  tab = open_with(blocks())
  judge(tab, ["confusable", "distinct"])
  open_editor(tab, "wide")
  tab.type("SVG", "M12 3v18")
  expect tab.is_visible("Saving requeues 1 judged pair. Every other verdict stands.")
  tab.click("Save")
  expect queued(tab) == ["wide and medium"] and tab.is_visible("Requeued")
  expect to_redraw(tab).is_empty()

  open_editor(tab, "wide")
  tab.click("Version 1")
  tab.click("Save")
  expect queued(tab).is_empty() and to_redraw(tab).size == 1
}

test "a draft is scored against its neighbors, and a new lookalike is queued too" {
  tab = open_with(blocks())
  judge(tab, ["confusable", "confusable"])
  go_to(tab, "Redraw")
  tab.click("Revise medium")
  expect tab.texts(css(".neighbors p")) == ["wide 16 px", "narrow 16 px", "sliver 16 px"]
  tab.type("SVG", block(3.0))
  expect tab.texts(css(".neighbors p")) == ["sliver 16 px", "narrow 16 px", "wide 16 px"]
  expect tab.texts(css(".neighbors .verdict"))[0] == "100%"
  expect tab.texts(css(".neighbors del"))[2] == "92%"
  expect tab.texts(css("[aria-label='Version 1'] .verdict")) == ["92%"]
  expect pixels_in(tab, "dialog figure:nth-child(2)") == 2 * 12
  tab.click("Save")
  expect queued(tab) == ["medium and narrow", "wide and medium", "medium and sliver"]
}

test "renaming and locking keep the verdicts" {
  tab = open_with(blocks())
  judge(tab, ["confusable", "confusable"])
  open_editor(tab, "medium")
  expect tab.texts(css(".tile.confusable .name")) == ["medium", "to redraw"]
  tab.type("Name", " middle ")
  tab.click("Locked")
  tab.click("Save")
  expect tab.texts(css(".tile:has([aria-label=locked])")) == ["middle"]
  expect queued(tab).is_empty() and to_redraw(tab) == ["wide", "narrow"]
}

test "a mistake can't be saved" {
  set_time_limit(120s)
  tab = open_with(blocks())
  open_editor(tab, "wide")
  (field, typed, problem) = each(
    ("Name", " ", "The icon needs a name."),
    ("Name", "twin", "Another icon is called twin."),
    ("SVG", "M1", "The shape ends where a number should be."),
    ("SVG", "", "There are no painted shapes in this."),
  )
  tab.type(field, typed)
  expect tab.is_visible(problem) and tab.is_disabled("Save")
}

test "a removed icon takes its pairs with it" {
  tab = open_with(blocks())
  open_editor(tab, "wide")
  tab.click("Remove icon")
  expect tab.is_visible("4 icons") and queued(tab) == ["medium and narrow"]
}

test "a sketch is saved as a new version" {
  tab = open_with(blocks())
  open_editor(tab, "wide")
  tab.click("Tilted")
  tilted = tab.value("SVG")
  tab.click("Save")
  open_editor(tab, "wide")
  expect tilted != block(18.0) and tab.value("SVG") == tilted
  expect tab.attribute("Version 2", "aria-pressed") == "true"
}

fn first_icon(tab: BrowserTab) -> (Text, Text, Bool) {
  set = saved_set(tab)
  (set.icons[0].name, set.icons[0].source(), set.icons[0].is_locked)
}

test "an icon can be unlocked, revised and locked in one visit to the editor" {
  set_time_limit(120s)
  (was_locked, ends_locked) = (each(true, false), each(true, false))
  var set = blocks()
  set.set_locked(0, was_locked)
  tab = open_with(set)
  open_editor(tab, "wide")
  expect (tab.attribute("SVG", "readonly") is not none) == was_locked
  expect tab.is_visible("Tilted") != was_locked
  if was_locked { tab.click("Locked") }
  tab.type("SVG", block(6.0))
  if ends_locked { tab.click("Locked") }
  tab.click("Save")
  expect first_icon(tab) == ("wide", block(6.0), ends_locked)
}

test "two tabs that edit one icon keep each other's changes" {
  set_time_limit(120s)
  (artist, namer) = (open_with(blocks()), open_tab("/"))
  for tab in [artist, namer] { open_editor(tab, "wide") }
  artist.type("SVG", block(6.0))
  artist.click("Locked")
  namer.type("Name", "broad")

  // A switch that's turned on and off again hasn't unlocked anything.
  for _ in 0..2 { namer.click("Locked") }
  for tab in each([artist, namer], [namer, artist]) { tab.click("Save") }
  expect first_icon(artist) == ("broad", block(6.0), true)
}

test "a draft isn't saved over another tab's lock, and isn't thrown away" {
  set_time_limit(120s)
  tab = open_with(blocks())
  open_editor(tab, "wide")
  tab.type("SVG", block(6.0))
  tab.type("Name", "broad")
  var locked = blocks()
  locked.set_locked(0, true)
  is_heard = each(true, false)
  save_elsewhere(tab, locked, is_heard: is_heard)
  if not is_heard { tab.click("Save") }
  expect tab.is_visible("Another tab has locked wide. Unlock it to save this drawing.")
  expect tab.is_disabled("Save") and saved_set(tab) == locked
  tab.click("Locked")
  tab.click("Save")
  expect first_icon(tab) == ("broad", block(6.0), false)
}

test "a draft isn't saved onto the icon that has its number in another tab's new set" {
  (tab, other) = (open_with(blocks()), open_tab("/"))
  open_editor(tab, "wide")
  tab.type("SVG", block(6.0))
  other.click("New set")
  other.click("Generate")
  generated = saved_set(other)
  tab.press_in("Name", "enter")
  expect saved_set(tab) == generated
}

test "the version that's chosen is the one that's locked, after another tab's revision" {
  var set = blocks()
  tab = open_with(set)
  open_editor(tab, "wide")
  set.revise(0, block(6.0))
  save_elsewhere(tab, set)
  tab.click("Version 1")
  tab.click("Locked")
  tab.click("Save")
  expect first_icon(tab) == ("wide", block(18.0), true)
}

test "the icon that's saved is the one in the editor, whatever another tab did meanwhile" {
  set_time_limit(120s)
  var set = blocks()
  tab = open_with(set)
  open_editor(tab, "wide")
  is_typed_first = each(false, true)
  if is_typed_first { retype(tab, "mine", block(9.0)) }
  set.rename(0, "theirs")
  set.revise(0, block(6.0))
  save_elsewhere(tab, set)
  expect tab.value("SVG") == block(if is_typed_first { 9.0 } else { 6.0 })
  if each(false, true) { retype(tab, "wide", block(18.0)) }
  shown = (tab.value("Name"), tab.value("SVG"), false)
  tab.click("Save")
  expect first_icon(tab) == shown
}

fn retype(tab: BrowserTab, name: Str, source: Str) {
  tab.type("Name", name)
  tab.type("SVG", source)
}

test "an icon is shown and measured however deeply its groups are nested" {
  set_time_limit(120s)
  (group, depth) =
    each(("<g opacity=.9>", 16), ("<g opacity=.9>", 1410), ("<g clip-path=url(#c)>", 940))
  clip = "<clipPath id='c'><rect width='21' height='24'/></clipPath>"
  shape = "<rect x='3' y='3' width='18' height='18'/>"
  var set = blocks()
  set.revise(0, "<svg>{clip}{shape}{group.repeat(depth)}{shape}{shape}</svg>")
  tab = open_with(set)
  open_editor(tab, "wide")
  expect pixels_in(tab, "dialog figure:nth-child(2)") == 12 * 12
  if depth > 16 {
    expect pixels_in(tab, "dialog figure:first-child") == 36 * 36
  } else {
    expect tab.count(css("dialog figure:first-child path")) == 3
  }
}

test "the saved drawing is downloaded under the saved name, and is unchanged when it's dropped" {
  tab = open_with(player())
  open_editor(tab, "stop")
  tab.type("Name", "halt")
  tab.click("Tilted")
  tab.click("Download saved SVG")
  [file] = tab.downloads() else panic("there should be one file")
  expect file.name == "stop.svg" and saved_set(tab) == player()
  expect file.text()
    == `<svg xmlns="http://www.w3.org/2000/svg" viewBox="0 0 24 24"><path d="M5 5h14v14H5z"/></svg>`
  tab.click("Cancel")
  drop_svgs(tab, [(file.name[..], file.text())])
  expect groups(tab) == ["1 unchanged"]
}

test "locking an icon keeps its name, even one that was cut off after a space" {
  var set = blocks()
  set.rename(0, "State=Hover ")
  tab = open_with(set)
  open_editor(tab, "State=Hover")
  tab.click("Locked")
  tab.click("Save")
  expect first_icon(tab) == ("State=Hover ", block(18.0), true)
}

test "a downloaded drawing loses a link that would run a script, and is unchanged when it's dropped" {
  set_time_limit(120s)
  shape = `<rect width="24" height="24"/>`
  link = each("href", "xlink:href")
  var set = blocks()
  set.revise(0, "<svg viewBox='0 0 24 24'><a {link}='javascript:alert(1)'>{shape}</a></svg>")
  tab = open_with(set)
  open_editor(tab, "wide")
  tab.click("Download saved SVG")
  file = tab.downloads()[0].text()
  expect file.ends_with(` viewBox="0 0 24 24"><a>` + shape + "</a></svg>")
  tab.click("Cancel")
  drop_svgs(tab, [("wide.svg", file)])
  expect groups(tab) == ["1 unchanged"]
}

test "the editor and a batch's preview count the same pairs, going forward or back" {
  set_time_limit(120s)
  redrawn = one_path("M4 5v14l16-7z")
  tab = open_with(unjudged_player())
  for judged in ["next and back at 24 px", "next and back at 16 px", "back and stop at 24 px"] {
    judge_pair(tab, judged, "Distinct")
  }

  paste_svgs(tab, "next\n{redrawn}")
  expect tab.is_visible("2 judged pairs will go back to the queue.")
  tab.click("Cancel")
  open_editor(tab, "next")
  tab.type("SVG", redrawn)
  expect tab.is_visible("Saving requeues 2 judged pairs. Every other verdict stands.")
  tab.click("Save")
  expect tab.is_visible("2 pairs are back in the queue.")

  judge_pair(tab, "next and stop at 24 px", "Distinct")
  open_editor(tab, "next")
  tab.click("Version 1")
  expect tab.is_visible("Saving requeues 1 judged pair. Every other verdict stands.")
  tab.click("Cancel")
  paste_svgs(tab, "next\n{one_path(next_path)}")
  expect tab.is_visible("0 judged pairs will go back to the queue.")
  tab.click(css(".comparison input"))
  expect tab.is_visible("1 judged pair will go back to the queue.")
}
