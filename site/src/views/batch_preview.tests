import test_tabs { BrowserTab, css, open_tab }
import ../art/fixtures { one_path }
import ../rules/helpers { pair }
import ../rules/icon_set { IconSet }
import ../rules/pairs { Screen }
import ../steps {
  back_path, drop_svgs, groups, next_path, open_with, paste_svgs, player, queued, save_elsewhere,
  saved_set, stop_path, to_redraw, unjudged_player,
}

with test_tabs

const new_next = one_path("M4 5v14l16-7z")
const new_back = one_path("M20 5v14L4 12z")

fn going_back(tab: BrowserTab) -> Text { tab.texts(css("dialog .outcome"))[0].cut_text(" will").0 }

test "a folder's next export revises one icon and adds another, in one change" {
  set_time_limit(120s)
  tab = open_with(player())
  files: List<(Str, Text)> = [
    ("next.svg", new_next),
    ("back.svg", one_path(back_path)),
    ("stop.svg", one_path(stop_path)),
    ("dot.svg", one_path("M10 10h4v4h-4z")),
  ]
  drop_svgs(tab, files)
  tab.click("A new screen")
  expect groups(tab) == ["1 revised", "1 new", "2 unchanged"]
  expect tab.is_visible("2 judged pairs will go back to the queue.")
  expect tab.attribute(css(".present path"), "d") == "M4 4L4 20L20 12Z"
  expect tab.attribute(css(".incoming path"), "d") == "M4 5L4 19L20 12Z"
  expect tab.texts(css("[data-group=unchanged] li")).is_empty()
  tab.click(css("summary"))
  expect tab.texts(css("[data-group=unchanged] li")) == ["back", "stop"]
  tab.click("Apply")
  set = saved_set(tab)
  expect set.icons.map((_, icon) => Text(icon.source())) == files.map(file => copy file.1)
  expect set.screens.values()
    == player().screens.values() + [Screen { name: "Screen 2", size: 16, icons: [4] }]
  expect queued(tab).sorted() == ["next and back", "next and stop"] and to_redraw(tab).is_empty()
  expect set.verdict(pair(1, 2, size: 24)) == some(:distinct)

  drop_svgs(tab, files)
  tab.click("A new screen")
  expect groups(tab) == ["4 unchanged"] and tab.is_disabled("Apply")
  tab.click("Cancel")
  tab.click("Undo")
  expect saved_set(tab) == player()
}

test "a comment, a title, an id or a color isn't a revision, but a quarter unit or an opacity is" {
  set_time_limit(120s)
  stop = one_path(stop_path)
  (contents, group) = each(
    (
      stop.replace("<path", `<!-- v2 --><title>Halt</title><path id="a1" fill="#333"`),
      "1 unchanged",
    ),
    (one_path("M5 5h14v14.25H5z"), "1 revised"),
    (stop.replace("<path", `<path opacity=".5"`), "1 revised"),
  )
  tab = open_with(player())
  drop_svgs(tab, [("stop.svg", contents)])
  expect groups(tab) == [group]
}

test "an icon that another tab locks moves to Locked, and keeps its drawing" {
  set_time_limit(120s)
  tab = open_with(player())
  drop_svgs(tab, [("next.svg", new_next), ("back.svg", new_back)])
  expect groups(tab) == ["2 revised"] and going_back(tab) == "3 judged pairs"
  other = open_tab("/")
  other.click(css(".tile .name", text: "back"))
  other.click("Locked")
  other.click("Save")
  expect groups(tab) == ["1 revised", "1 locked"] and going_back(tab) == "2 judged pairs"
  expect tab.attribute(css("[data-group=locked] .present path"), "d") == "M20 4L20 20L4 12Z"
  expect tab.attribute(css("[data-group=locked] .incoming path"), "d") == "M20 5L20 19L4 12Z"
  tab.click("Apply")
  var expected = player()
  expected.set_locked(1, true)
  expected.revise(0, new_next)
  expect saved_set(tab) == expected and expected.verdict(pair(1, 2, size: 24)) == some(:distinct)
}

test "nothing is applied from a preview that another tab has just made stale" {
  tab = open_with(player())
  drop_svgs(tab, [("next.svg", new_next), ("back.svg", new_back)])
  var theirs = player()
  theirs.remove_icon(1)
  save_elsewhere(tab, theirs, is_heard: false)
  tab.click("Apply")
  expect saved_set(tab) == theirs and tab.has_text(css("dialog"), "nothing was applied")
  expect groups(tab) == ["1 revised", "1 new"]
  tab.click("Apply")
  expect saved_set(tab).icons.map((_, icon) => copy icon.name) == ["next", "stop", "back"]
}

test "an earlier drawing comes back, with its text and its verdicts, only if it's ticked" {
  set_time_limit(120s)
  tab = open_with(player())
  tab.click(css(".tile .name", text: "next"))
  tab.type("SVG", new_next)
  tab.click("Save")
  drop_svgs(tab, [("next.svg", one_path(next_path).replace("<path", "<!-- old --><path"))])
  expect groups(tab) == ["1 earlier"] and tab.is_disabled("Apply")
  expect not tab.is_checked(css(".comparison input"))
  expect tab.attribute(css(".incoming path"), "d") == "M4 4L4 20L20 12Z"
  tab.click(css(".comparison input"))
  tab.click("Apply")
  set = saved_set(tab)
  expect set.icons[0].source() == one_path(next_path) and queued(tab).is_empty()
  expect set.verdict(pair(0, 1, size: 24)) == some(:confusable)
}

test "a revision that's unticked stays so as the text changes, and isn't applied" {
  tab = open_with(player())
  drop_svgs(tab, [("next.svg", new_next), ("back.svg", new_back)])
  tab.click(css(".comparison label", text: "next"))
  tab.type("SVG", "back {new_back} next {one_path("M4 6v12l16-6z")}")
  expect going_back(tab) == "2 judged pairs"
  expect tab.texts(css(".comparison label:has(:checked)")) == ["back"]
  tab.click("Apply")
  var expected = player()
  expected.revise(1, new_back)
  expect saved_set(tab) == expected
}

test "only a name that's given once, outside the SVG and exactly, updates an icon" {
  tab = open_with(player())
  tab.click("Add or update icons")
  titled = new_next.replace("<path", "<title>next</title><path")
  tab.type("SVG", "stop\n{new_next}\nstop\n{new_back}\nStop\n{new_back}\n{titled}")
  expect groups(tab) == ["2 refused", "2 new"]
  expect tab.texts(css(".problem"))[1] == "Can’t use “stop”. Another SVG here has the same name."
  expect tab.texts(css(".preview")) == ["Stop", "next-2"]
  tab.click("Apply")
  var expected = player()
  expected.add_icon("Stop", new_back)
  expected.add_icon("next-2", titled)
  expect saved_set(tab) == expected
}

test "a long name finds only the icon that has all of it, and one that was saved cut stays so" {
  set_time_limit(120s)
  (whole, cut) = ("a".repeat(70), "b".repeat(70))
  var set = player()
  set.rename(0, whole)
  set.rename(1, cut[..60])
  tab = open_with(set)
  files: List<(Str, Text)> = [(whole, new_next), (cut, new_back)]
  drop_svgs(tab, files)
  expect groups(tab) == ["1 revised", "1 new"]
  tab.click("Apply")
  drop_svgs(tab, files)
  expect groups(tab) == ["2 unchanged"] and saved_set(tab).icons[4].name == cut
  expect saved_set(tab).icons[1] == set.icons[1]
}

fn paste_over(tab: BrowserTab, text: Str) {
  tab.press_in("SVG", "ctrl+a")
  tab.paste("SVG", text)
}

test "the preview of three hundred icons follows each change to the text" {
  set_time_limit(180s)
  var set = player(), text = ""
  for number in 0..300 {
    set.add_icon("icon {number}", one_path("M1 1h9v{number + 1}z"))
    text += "icon {number}\n{one_path("M1 1h{8 + number % 2}v{number + 1}z")}\n"
  }

  tab = open_with(set)
  tab.click("Add or update icons")
  paste_over(tab, text)
  expect groups(tab) == ["150 revised", "150 unchanged"]
  paste_over(tab, text.replace("h8v1z", "h9v1z").replace("icon 2\n", "icon 300\n"))
  expect groups(tab) == ["148 revised", "1 new", "151 unchanged"]
  paste_over(tab, text.replace("h8v1z", "h8v"))
  expect groups(tab) == ["1 refused", "149 revised", "150 unchanged"]
  tab.click("Apply")
  expect saved_set(tab).icons.count((_, icon) => icon.source().contains("h8")) == 149
}

fn disc(attributes: Str, frame: Str = `viewBox="0 0 24 24"`) -> Text {
  "<svg {frame}><circle cx='12' cy='12' r='9' {attributes}/></svg>"
}

fn bar(attributes: Str) -> Text {
  "<svg viewBox='0 0 48 24' width='24' height='24' {attributes}><rect width='48' height='24'/></svg>"
}

fn ring_dot_and_bar() -> IconSet {
  var set = IconSet()
  set.add_icon("ring", disc("fill='none' stroke='black'"))
  set.add_icon("dot", disc(""))
  set.add_icon("bar", bar(""))
  set
}

test "a paint that falls back on the saved one is unchanged" {
  set_time_limit(120s)
  tab = open_with(ring_dot_and_bar())
  drop_svgs(tab, [
    ("ring.svg", disc("fill='var(--fill, none)' stroke='black'")),
    ("dot.svg", disc("fill='var(--fill, currentColor)'")),
  ])
  expect groups(tab) == ["2 unchanged"]
}

test "an export that crops an icon or stretches it is a revision, and is shown so" {
  set_time_limit(120s)
  tab = open_with(ring_dot_and_bar())
  drop_svgs(tab, [
    ("dot.svg", disc("", frame: `width="12" height="24" viewBox="6 0 12 24"`)),
    ("bar.svg", bar("preserveAspectRatio='none'")),
  ])
  expect groups(tab) == ["2 revised"]
  expect tab.attribute(css(".incoming clipPath path"), "d") == "M6 0L18 0L18 24L6 24Z"
  expect tab.attribute(css("li:last-child .incoming path"), "d") == "M0 0L24 0L24 24L0 24Z"
}

test "a size on the <svg> is a revision only if it changes the box" {
  set_time_limit(120s)
  (size, group) = each(
    (`width="1in" height="72pt"`, "1 unchanged"),
    (`width="24" height="24.2"`, "1 unchanged"),
    (`width="48" height="100%"`, "1 unchanged"),
    (`width="48" height="24"`, "1 revised"),
    (`width="24vw" height="24"`, "1 refused"),
  )
  tab = open_with(unjudged_player())
  paste_svgs(tab, "stop\n{one_path(stop_path).replace("<svg", "<svg {size}")}")
  expect groups(tab) == [group]
  if group == "1 revised" {
    expect tab.attribute(css(".incoming path"), "d") == "M8.5 8.5L15.5 8.5L15.5 15.5L8.5 15.5Z"
  } else if group == "1 refused" {
    expect tab.is_visible("Can’t use “stop”. The <svg>’s size “24vw” can’t be worked out.")
  }
}
