import test_tabs { becomes_true, css, wait }
import ../art/fixtures { one_path }
import ../rules/icon_set { IconSet }
import ../rules/pairs { Screen }
import ../steps {
  back_path, block, blocks, drop_svgs, go_to, groups, next_path, open_editor, open_with, paste_svgs,
  queued, saved_set, stop_path, unjudged_player,
}

with test_tabs

test "the first icons that are pasted get a screen, and are compared at once" {
  tab = open_with(IconSet())
  tab.click("Add or update icons")
  expect tab.is_disabled("Apply")
  tab.type("SVG", [18.0, 16.5].map(it => block(it).replace("<svg>", "<svg id='save'>")).join(""))
  tab.click("Apply")
  expect queued(tab) == ["save and save-2"]
}

test "an icon that can't be read is explained, and the rest go on the chosen screen" {
  tab = open_with(blocks())
  tab.click("Add or update icons")
  tab.type("SVG", "letter <svg><text>A</text></svg> copy {block(18.0)}")
  expect tab.texts(css(".problem"))
    == ["Can’t use “letter”. This has <text> in it. Flatten it to plain shapes first."]
  expect tab.attribute(css(".preview path"), "d") == "M3 3L21 3L21 21L3 21Z"
  tab.click("Dock")
  tab.click("Apply")
  expect queued(tab) == ["twin and copy", "wide and medium", "medium and narrow"]
}

test "a pasted icon goes on just the chosen screens, and changes nothing else about them" {
  tab = open_with(blocks())
  tab.click("Add or update icons")
  tab.type("SVG", block(9.0))
  tab.click("Dock")
  tab.click("A new screen")
  tab.click("Apply")
  set = saved_set(tab)
  added = set.icon_named("icon") else panic("it wasn't added")
  expect set.screens.values() == [
    Screen { name: "Toolbar", size: 16, icons: [0, 1, 2, 3] },
    Screen { name: "Dock", size: 32, icons: [4, 3, added] },
    Screen { name: "Screen 3", size: 16, icons: [added] },
  ]
}

test "dropped files are named after themselves, and an icon on no screen says so" {
  tab = open_with(blocks())
  tab.add_file("door.svg", "image/svg+xml", "<?xml version='1.0'?>\n{block(9.0)}".bytes)
  tab.add_file("notes.txt", "text/plain", "hello".bytes)
  tab.click("Add or update icons")
  tab.drop_files(css(".drop-zone"), ["door.svg", "notes.txt"])
  wait(100ms)
  expect tab.texts(css(".problem"))
    == ["Can’t use “notes.txt”. notes.txt isn’t an SVG of 20 KB or less."]
  tab.click("Apply")
  expect tab.texts(css("li:last-child .tile span")) == ["door", "on no screen"]
}

test "each preview is cut by its own clip path, with no warning" {
  tab = open_with(blocks())
  tab.click("Add or update icons")
  disc = "<circle cx='12' cy='12' r='10' clip-path='url(#c)'/>"
  widths = [12, 24]
  icons: List<Text> = widths.map(
    it => "<svg><clipPath id='c'><rect width='{it}' height='24'/></clipPath>{disc}</svg>"
  )
  tab.type("SVG", icons.join(""))
  expect tab.is_visible("2 new") and tab.count(css("dialog :is(.warning, .danger)")) == 0
  for at, width in widths {
    reference = tab.attribute(css(".preview:nth-child({at + 1}) [clip-path]"), "clip-path") else ""
    id = reference.replace("url(", "").replace(")", "")
    expect tab.attribute(css("{id} path"), "d") == "M0 0L{width} 0L{width} 24L0 24Z"
  }
}

test "a preview fades a translucent group as one" {
  tab = open_with(blocks())
  tab.click("Add or update icons")
  tab.type("SVG", "<g opacity='.5'><circle r='9'/><circle r='8'/></g>")
  expect tab.count(css(".preview [opacity='0.5']")) == 1
  expect tab.count(css(".preview [opacity='0.5'] path")) == 2
}

test "a preview has its SVG's miter limit" {
  tab = open_with(blocks())
  tab.click("Add or update icons")
  tab.type("SVG", "<path d='M9 22 12 8l3 14' fill='none' stroke='#000' stroke-miterlimit='10'/>")
  expect tab.attribute(css(".preview path"), "stroke-miterlimit") == "10"
}

test "Escape and then Tab leave the SVG field, and keep what was pasted" {
  tab = open_with(blocks())
  tab.click("Add or update icons")
  tab.type("SVG", block(9.0))
  tab.press("escape")
  expect tab.is_visible("1 new")
  tab.press("tab")
  expect tab.is_focused("Choose SVG files") and tab.value("SVG") == block(9.0)
}

test "a file's name, its preamble or its being cut short doesn't spoil what's dropped" {
  tab = open_with(blocks())
  doctype = "<!DOCTYPE svg PUBLIC 'svg' 'svg.dtd' [\n<!ENTITY flows 'flows'>\n]>\n"
  tab.add_file("door.svg", "image/svg+xml", (doctype + block(9.0)).bytes)
  tab.add_file("short.svg", "image/svg+xml", "<svg><circle r='9'/><path d='M1".bytes)
  for name in ["cut&copy.svg", "a<b.svg"] { tab.add_file(name, "image/svg+xml", block(9.0).bytes) }
  tab.click("Add or update icons")
  tab.drop_files(css(".drop-zone"), ["door.svg", "short.svg", "cut&copy.svg", "a<b.svg"])
  wait(100ms)
  expect tab.texts(css(".preview")) == ["door", "cut&copy", "a<b"]
  expect tab.texts(css(".problem")) == ["Can’t use “short”. short.svg is cut short."]
}

test "a file that can't be read holds its name, until it's removed or dropped again" {
  set_time_limit(120s)
  tab = open_with(blocks())
  drop_svgs(tab, [("wide.svg", block(9.0) + " ".repeat(20_000))])
  expect groups(tab) == ["1 refused"]
  if each(true, false) {
    tab.type("SVG", "wide {block(9.0)}")
    expect groups(tab) == ["2 refused"] and tab.is_disabled("Apply")
    tab.click("Remove 1 unreadable file")
  } else {
    tab.add_file("wide.svg", "image/svg+xml", block(9.0).bytes)
    tab.drop_files(css(".drop-zone"), ["wide.svg"])
    wait(100ms)
  }

  expect groups(tab) == ["1 revised"]
}

test "a folder of six hundred files can be dropped at once" {
  set_time_limit(120s)
  tab = open_with(blocks())
  names: List<Text> = List.filled_by(600, number => "icon {number}.svg")
  drawing = "<svg><path d='M1 1{"c1 .2 .3 1-1-.5".repeat(60)}z'/></svg>"
  for name in names { tab.add_file(name, "image/svg+xml", drawing.bytes) }
  tab.click("Add or update icons")
  tab.drop_files(css(".drop-zone"), names.map(name => name[..]))
  expect becomes_true(60s, () => tab.is_visible("600 new"))
}

test "two files of one name in one drop are both refused, whichever can't be read" {
  set_time_limit(120s)
  tab = open_with(blocks())
  (first, second) = each((block(9.0), Text("<svg>")), (Text("<svg>"), block(9.0)))
  drop_svgs(tab, [("wide", first), ("wide.svg", second)])
  expect groups(tab) == ["2 refused"]
}

const variant = "Size=24, Style=Outlined, Weight=Regular, State=Default, Name="

test "files whose names differ only near the end are different icons, under their whole names" {
  set_time_limit(120s)
  (zoom, trash) = ("{variant}zoom-in", "{variant}trash")
  names: List<Text> = ["{zoom}.svg", "{trash}.svg"]
  files: List<(Str, Text)> = [(names[0], block(9.0)), (names[1], block(12.0))]
  tab = open_with(IconSet())
  drop_svgs(tab, files)
  expect tab.texts(css("[data-group=new] li")) == [zoom, trash]
  tab.click("Apply")
  open_editor(tab, zoom)
  tab.click("Locked")
  tab.click("Save")
  drop_svgs(tab, files)
  expect groups(tab) == ["2 unchanged"]
  tab.click("Cancel")
  go_to(tab, "Screens")
  tab.click("Paste screens")
  tab.paste("Rows", "Menu\t24\t{trash}\t{zoom}")
  tab.click("Apply")
  expect saved_set(tab).screens.values().last() == Screen { name: "Menu", size: 24, icons: [1, 0] }
}

test "a file's ending goes in any letter case" {
  set_time_limit(120s)
  tab = open_with(blocks())
  drop_svgs(tab, [("wide.SVG", block(9.0)), ("twin.Svg", block(9.0)), ("a.svg.sVg", block(9.0))])
  expect tab.texts(css("[data-group=revised] label")) == ["wide", "twin"]
  expect tab.texts(css("[data-group=new] li")) == ["a.svg"]
}

test "a name of 255 bytes is kept, and a longer one is refused" {
  set_time_limit(120s)
  (longest, over) = each(("a".repeat(255), "a".repeat(256)), ("é".repeat(127), "é".repeat(128)))
  tab = open_with(IconSet())
  tab.click("Add or update icons")
  tab.paste("SVG", "{longest}\n{block(9.0)}\n{over}\n{block(9.0)}")
  expect tab.texts(css("[data-group=new] li")) == [longest]
  expect tab.texts(css(".problem"))
    == ["Can’t use “{over}”. Its name is too long. The most is 255 bytes."]
}

test "only a file's name loses its ending, and it names every SVG in the file" {
  set_time_limit(120s)
  tab = open_with(unjudged_player())
  drop_svgs(tab, [("stop.svg", one_path(stop_path))])
  expect groups(tab) == ["1 unchanged"]
  tab.click("Cancel")
  paste_svgs(tab, "stop.svg\n{one_path(stop_path)}")
  expect groups(tab) == ["1 new"] and tab.texts(css("[data-group=new] li")) == ["stop.svg"]
  tab.click("Cancel")
  drop_svgs(tab, [("icons.svg", one_path(next_path) + one_path(back_path))])
  refusal: Text = "Can’t use “icons”. Another SVG here has the same name."
  expect groups(tab) == ["2 refused"] and tab.texts(css(".problem")) == [refusal, refusal]
}
