import ./helpers { give, pair, toolbar_of }

test "a verdict applies to its own size only" {
  var set = toolbar_of(2)
  give(edit set, pair(0, 1), :confusable)
  expect set.verdict(pair(0, 1)) == some(:confusable)
  expect set.verdict(pair(0, 1, size: 24)) is none
}

test "a revision clears its own pairs, and going back restores them" {
  var set = toolbar_of(3)
  give(edit set, pair(0, 1), :confusable)
  give(edit set, pair(1, 2), :distinct)
  set.revise(0, "bolder")
  expect set.verdict(pair(0, 1)) is none and set.verdict(pair(1, 2)) == some(:distinct)
  set.revise(0, "drawing 0")
  expect set.verdict(pair(0, 1)) == some(:confusable)
}

test "a verdict on a new drawing leaves the one on the old drawing" {
  var set = toolbar_of(2)
  give(edit set, pair(0, 1), :confusable)
  set.revise(0, "bolder")
  give(edit set, pair(0, 1), :distinct)
  set.revise(0, "drawing 0")
  expect set.verdict(pair(0, 1)) == some(:confusable)
  set.revise(0, "bolder")
  expect set.verdict(pair(0, 1)) == some(:distinct)
}

test "a verdict is refused if the drawing changed after it was shown" {
  var set = toolbar_of(2)
  shown = set.showing(pair(0, 1)) else panic("both icons exist")
  set.revise(1, "bolder")
  expect not set.judge(shown, :distinct)
  expect not set.was_ever_judged(pair(0, 1))
}

test "a locked icon keeps its drawing until it's unlocked" {
  var set = toolbar_of(1)
  set.set_locked(0, true)
  expect not set.revise(0, "bolder") and set.icons[0].source() == "drawing 0"
  set.set_locked(0, false)
  expect set.revise(0, "bolder") and set.icons[0].source() == "bolder"
}

test "a spared icon can be revised, and stays spared until that's stopped" {
  var set = toolbar_of(2)
  set.set_spared(0, true)
  expect set.revise(0, "bolder")
  set.rename(0, "bold")
  for is_locked in [true, false] { set.set_locked(0, is_locked) }
  expect set.is_spared(0) and not set.is_spared(1)
  set.set_spared(0, false)
  expect not set.is_spared(0)
}

test "a removed icon leaves its screens" {
  var set = toolbar_of(3)
  set.remove_icon(1)
  expect set.pairs().keys() == [pair(0, 2)]
}

test "a saved set reads back, unless it has a verdict on a drawing that it lacks" {
  var set = toolbar_of(2)
  give(edit set, pair(0, 1), :distinct)
  saved = json.encode(set)
  expect json.try_decode<IconSet>(saved) == set
  forged = saved.replace(`{"first":0,"second":0}`, `{"first":0,"second":1}`)
  expect json.try_decode<IconSet>(forged) is none
}

test "a saved set is refused if an icon has the same drawing twice" {
  var set = toolbar_of(2)
  set.revise(0, "bolder")
  saved = json.encode(set)
  expect json.try_decode<IconSet>(saved.replace("bolder", "drawing 1")) is not none
  expect json.try_decode<IconSet>(saved.replace("bolder", "drawing 0")) is none
}

type Few = Int where 0 <= it <= 2
type Step = redraw(Few, Few) | answer(Few, Few, Bool, Verdict)

test "verdicts match a plain record of what was shown" (steps: List<Step>) {
  var set = toolbar_of(3), record = Map<Showing, Verdict>()
  for step in steps {
    match step {
      :redraw(id, drawing) => set.revise(id, "drawing {drawing}")
      :answer(first, second, is_large, verdict) => if first < second {
        judged = pair(first, second, size: if is_large { 24 } else { 16 })
        give(edit set, judged, verdict)
        record[set.showing(judged) else panic("both icons exist")] = verdict
      }
    }

    for shown, _ in record {
      now = set.showing(shown.pair) else panic("both icons exist")
      expect set.verdict(shown.pair) == record.get(now)
    }
  }
}
