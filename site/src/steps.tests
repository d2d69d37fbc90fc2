// A small set whose figures can be worked out by hand, and the steps that page tests share.
import json
import test_tabs { BrowserTab, css, open_blank_tab, wait }
import ./art/fixtures { one_path }
import ./rules/helpers { give, pair }
import ./rules/icon_set { IconSet }
import ./rules/pairs { PixelSize, Screen }

pub const flash_time = 2400ms

// A solid block, 18 units tall. A narrower one lies inside a wider one.
pub fn block(width: F64) -> Text { "<svg><rect x='3' y='3' width='{width}' height='18'/></svg>" }

// On the toolbar, "medium" is close to both "wide" and "narrow", and no other pair is close.
// "twin" is a copy of "wide", but they never share a screen.
pub fn blocks() -> IconSet {
  var set = IconSet()
  wide = set.add_icon("wide", block(18.0))
  medium = set.add_icon("medium", block(15.0))
  narrow = set.add_icon("narrow", block(12.0))
  sliver = set.add_icon("sliver", block(3.0))
  twin = set.add_icon("twin", block(18.0))
  set.add_screen(Screen { name: "Toolbar", size: 16, icons: [wide, medium, narrow, sliver] })
  set.add_screen(Screen { name: "Dock", size: 32, icons: [twin, sliver] })
  set
}

// At these sizes, the edges of "wide" and "medium" fall between pixels.
pub const even_sizes: List<PixelSize> = [8, 16, 32, 48]

// Just "wide" and "medium", which meet at each of those sizes.
pub fn blocks_at_four_sizes() -> IconSet {
  var set = IconSet()
  icons = [set.add_icon("wide", block(18.0)), set.add_icon("medium", block(15.0))]
  for size in even_sizes { set.add_screen(Screen { name: "Bar {size}", size, icons }) }
  set
}

// How many pixels a block covers at one of those sizes.
pub fn block_area(width: Int, size: PixelSize) -> Int { (width * size / 24) * (18 * size / 24) }

pub const next_path = "M4 4v16l16-8z"
pub const back_path = "M20 4v16L4 12z"
pub const stop_path = "M5 5h14v14H5z"

// "next", "back" and "stop", whose ids are 0, 1 and 2, on no screen.
pub fn player_icons() -> IconSet {
  var set = IconSet()
  set.add_icon("next", one_path(next_path))
  set.add_icon("back", one_path(back_path))
  set.add_icon("stop", one_path(stop_path))
  set
}

// Those three share a screen, and the first two share a smaller one as well. Nothing is judged.
pub fn unjudged_player() -> IconSet {
  var set = player_icons()
  set.add_screen(Screen { name: "Player", size: 24, icons: [0, 1, 2] })
  set.add_screen(Screen { name: "Mini", size: 16, icons: [0, 1] })
  set
}

// Those three share one screen. The first two are confusable, and the rest distinct.
pub fn player() -> IconSet {
  var set = player_icons()
  (next, back, stop) = (0, 1, 2)
  set.add_screen(Screen { name: "Player", size: 24, icons: [next, back, stop] })
  give(edit set, pair(next, back, size: 24), :confusable)
  for other in [next, back] { give(edit set, pair(other, stop, size: 24), :distinct) }
  set
}

// Eight icons share a screen, and every pair is judged. "search" and "key" are each confusable with
// "zoom-in", "zoom-out" and "pin", and "info" is with "alert" and "clock".
pub fn finder() -> IconSet {
  var set = IconSet()
  names = ["search", "key", "zoom-in", "zoom-out", "pin", "info", "alert", "clock"]
  icons = List.filled_by(names.size, at => set.add_icon(names[at], block(F64(at * 2 + 4))))
  set.add_screen(Screen { name: "Finder", size: 16, icons })
  for it in set.pairs().keys() {
    is_confusable = (it.first <= 1 and 2 <= it.second <= 4) or it.first == 5
    give(edit set, it, if is_confusable { :confusable } else { :distinct })
  }

  set
}

// Opens the dialog, and drops files that have these names and contents.
pub fn drop_svgs(tab: BrowserTab, files: [(Str, Text)]) {
  go_to(tab, "Icons")
  tab.click("Add or update icons")
  for (name, contents) in files { tab.add_file(name, "image/svg+xml", contents.bytes) }
  tab.drop_files(css(".drop-zone"), files.map(file => file.0))
  wait(100ms)
}

// Opens that dialog, and pastes this text.
pub fn paste_svgs(tab: BrowserTab, text: Str) {
  go_to(tab, "Icons")
  tab.click("Add or update icons")
  tab.paste("SVG", text)
}

// The heading of each group in that dialog's preview, such as "2 new".
pub fn groups(tab: BrowserTab) -> List<Text> { tab.texts(css("[data-group] .total")) }

// Saves a set as another tab would. If it isn't heard, this tab only finds out when it next looks.
pub fn save_elsewhere(tab: BrowserTab, set: IconSet, is_heard: Bool = true) {
  store_text(tab, json.encode(set), is_heard: is_heard)
}

// The same, for text that this version of the page wouldn't write.
pub fn store_text(tab: BrowserTab, text: Str, is_heard: Bool = true) {
  tab.store(:local, "icon-set", text, is_heard: is_heard)
}

pub fn open_with(set: IconSet) -> BrowserTab {
  tab = open_blank_tab()
  save_elsewhere(tab, set)
  tab.visit("/")
  tab
}

pub fn open_set_file(tab: BrowserTab, contents: [u8]) {
  tab.add_file("team.json", "application/json", contents)
  tab.click("New set")
  tab.type(css("[type=file]"), "team.json")
  wait(100ms)
}

pub fn saved_set(tab: BrowserTab) -> IconSet {
  json.try_decode<IconSet>(tab.stored(:local, "icon-set") else "") else panic("no set is saved")
}

// Reloads, and says whether the browser asked first. A test's tab always agrees to go.
pub fn asks_at_reload(tab: BrowserTab) -> Bool {
  tab.reload()
  tab.browser_messages() == ["Leave site?"]
}

pub fn paste_rows(tab: BrowserTab, rows: Str) {
  go_to(tab, "Screens")
  tab.click("Paste screens")
  tab.paste("Rows", rows)
}

pub fn go_to(tab: BrowserTab, section: Str) { tab.click(css("[role=tab] span", text: section)) }

// Gives these verdicts to the pairs at the front of the queue.
pub fn judge(tab: BrowserTab, verdicts: [Str]) {
  go_to(tab, "Review")
  tab.click("Flash")
  for verdict in verdicts {
    wait(flash_time)
    tab.click(css(".answers .{verdict}"))
  }
}

// Flashes a pair such as "next and back at 24 px" from the Pairs tab, and gives it this verdict.
pub fn judge_pair(tab: BrowserTab, described: Str, verdict: Str) {
  go_to(tab, "Pairs")
  tab.click("Flash {described}")
  wait(flash_time)
  tab.click(verdict)
}

pub fn queued(tab: BrowserTab) -> List<Text> {
  go_to(tab, "Review")
  tab.texts(css(".queue .names"))
}

pub fn to_redraw(tab: BrowserTab) -> List<Text> {
  go_to(tab, "Redraw")
  tab.texts(css(".redraws h3"))
}

pub fn spared(tab: BrowserTab) -> List<Text> {
  go_to(tab, "Redraw")
  tab.texts(css(".spared-icons li p"))
}

pub fn open_editor(tab: BrowserTab, name: Str) {
  go_to(tab, "Icons")
  tab.click(css(".tile .name", text: name))
}

// Counts the pixels of a bitmap that has just one shade.
pub fn pixels_in(tab: BrowserTab, selector: Str) -> Int {
  (tab.attribute(css("{selector} path"), "d") else "").bytes.count(byte => byte == 'M')
}
