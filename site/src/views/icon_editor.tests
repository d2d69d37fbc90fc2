import test_tabs { BrowserTab, css }
import ../steps { block, blocks, go_to, judge, open_with, pixels_in, queued, to_redraw }

with test_tabs

fn open_editor(tab: BrowserTab, name: Str) {
  go_to(tab, "Icons")
  tab.click(css(".tile .name", text: name))
}

test "a revision requeues only its own pairs, and going back restores their verdicts" {
  tab = open_with(blocks())
  judge(tab, ["confusable", "distinct"])
  open_editor(tab, "wide")
  tab.type("SVG", "M12 3v18")
  expect tab.is_visible("Saving requeues 1 judged pair. Every other verdict stands.")
  tab.click("Save")
  expect queued(tab) == ["wide and medium"] and tab.is_visible("Requeued")
  expect to_redraw(tab).is_empty()

  open_editor(tab, "wide")
  tab.click("Version 1")
  tab.click("Save")
  expect queued(tab).is_empty() and to_redraw(tab).size == 1
}

test "a draft is scored against its neighbors, and a new lookalike is queued too" {
  tab = open_with(blocks())
  judge(tab, ["confusable", "confusable"])
  go_to(tab, "Redraw")
  tab.click("Revise medium")
  expect tab.texts(css(".neighbors p")) == ["wide 16 px", "narrow 16 px", "sliver 16 px"]
  tab.type("SVG", block(3.0))
  expect tab.texts(css(".neighbors p")) == ["sliver 16 px", "narrow 16 px", "wide 16 px"]
  expect tab.texts(css(".neighbors .verdict"))[0] == "100%"
  expect tab.texts(css(".neighbors del"))[2] == "92%"
  expect tab.texts(css("[aria-label='Version 1'] .verdict")) == ["92%"]
  expect pixels_in(tab, "dialog figure:nth-child(2)") == 2 * 12
  tab.click("Save")
  expect queued(tab) == ["medium and narrow", "wide and medium", "medium and sliver"]
}

test "renaming and locking keep the verdicts" {
  tab = open_with(blocks())
  judge(tab, ["confusable", "confusable"])
  open_editor(tab, "medium")
  expect tab.texts(css(".tile.confusable .name")) == ["medium", "to redraw"]
  tab.type("Name", " middle ")
  tab.click("Locked")
  tab.click("Save")
  expect tab.texts(css(".tile:has([aria-label=locked])")) == ["middle"]
  expect queued(tab).is_empty() and to_redraw(tab) == ["wide", "narrow"]
}

test "a mistake can't be saved" {
  set_time_limit(120s)
  tab = open_with(blocks())
  open_editor(tab, "wide")
  (field, typed, problem) = each(
    ("Name", " ", "The icon needs a name."),
    ("Name", "twin", "Another icon is called twin."),
    ("SVG", "M1", "The shape ends where a number should be."),
    ("SVG", "", "There are no painted shapes in this."),
  )
  tab.type(field, typed)
  expect tab.is_visible(problem) and tab.is_disabled("Save")
}

test "a removed icon takes its pairs with it" {
  tab = open_with(blocks())
  open_editor(tab, "wide")
  tab.click("Remove icon")
  expect tab.is_visible("4 icons") and queued(tab) == ["medium and narrow"]
}

test "a sketch is saved as a new version" {
  tab = open_with(blocks())
  open_editor(tab, "wide")
  tab.click("Tilted")
  tilted = tab.value("SVG")
  tab.click("Save")
  open_editor(tab, "wide")
  expect tilted != block(18.0) and tab.value("SVG") == tilted
  expect tab.attribute("Version 2", "aria-pressed") == "true"
}
