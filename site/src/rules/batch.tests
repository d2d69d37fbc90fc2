import ./helpers { is_same, named, toolbar_of }

fn fates(set: IconSet, batch: [Arrival]) -> List<Fate> {
  sort_batch(set, batch, is_same).map(entry => entry.fate)
}

test "each SVG goes in the first group that fits" {
  var set = toolbar_of(6)
  for id in 0..6 { set.revise(id, "second") }
  for id in [1, 2] { set.set_locked(id, true) }
  batch = [
    Arrival { ..named("icon 0", "second"), problem: "Bad." },
    named("Icon 1", "second"),
    named("icon 1", "SECOND"),
    named("icon 2", "drawing 2"),
    named("icon 3", "DRAWING 3"),
    named("icon 4", "drawing 5"),
  ]
  expect fates(set, batch)
    == [:refused("Bad."), :new, :unchanged(1), :locked(2), :earlier(3, "drawing 3"), :revised(4)]
  expect fates(set, []).is_empty()
}

test "of several earlier drawings, the one that was added last comes back" {
  var set = toolbar_of(1)
  for source in ["Old", "OLD", "Old", "new"] { set.revise(0, source) }
  expect fates(set, [named("icon 0", "old")]) == [:earlier(0, "OLD")]
}

test "SVGs that are given one name are all refused, even if only one can be read" {
  batch = [
    named("dot", "a"),
    Arrival { ..named("dot", "b"), problem: "Bad." },
    Arrival { name: "dot", is_named: false, source: "c" },
  ]
  expect fates(IconSet(), batch)
    == [:refused("Another SVG here has the same name."), :refused("Bad."), :new]
}

test "an SVG that nothing names is numbered, and never takes a name that's given further down" {
  titled = ["icon 0", "dot", "dot"].map(name => Arrival { name, is_named: false, source: "a" })
  entries = sort_batch(toolbar_of(1), titled + [named("dot", "a"), named("dot-3", "a")], is_same)
  expect entries.map(entry => entry.name) == ["icon 0-2", "dot-2", "dot-4", "dot", "dot-3"]
  expect entries.all(entry => entry.fate == :new)
}
