import ./helpers { give, pair, toolbar_of }
import ./pairs { Screen }

fn likeness(of: Pair) -> Percent {
  match (of.first, of.second) {
    (0, 1) => 80
    (1, 2) => 95
    (2, 3) => 85
    else => 79
  }
}

test "the closest pairs come first, down to the threshold itself" {
  expect queue_for(toolbar_of(4), 80, likeness) == [pair(1, 2), pair(2, 3), pair(0, 1)]
  expect queue_for(IconSet(), 0, likeness).is_empty()
}

test "identical icons aren't queued until they share a screen" {
  var set = IconSet()
  twins = [set.add_icon("left", "same"), set.add_icon("right", "same")]
  for twin in twins {
    set.add_screen(Screen { name: "Alone", size: 16, icons: [twin] })
  }

  expect queue_for(set, 0, _ => 100).is_empty()
  set.add_screen(Screen { name: "Together", size: 20, icons: twins })
  expect queue_for(set, 0, _ => 100) == [pair(0, 1, size: 20)]
}

test "a revision requeues its own pairs, ahead of the rest and however unlike they are" {
  var set = toolbar_of(4)
  give(edit set, pair(0, 3), :confusable)
  give(edit set, pair(0, 1), :distinct)
  give(edit set, pair(2, 3), :confusable)
  expect queue_for(set, 80, likeness) == [pair(1, 2)]
  set.revise(0, "bolder")
  expect queue_for(set, 80, likeness) == [pair(0, 1), pair(0, 3), pair(1, 2)]
}

test "a confusion at another size ranks with the pairs that came back after a revision" {
  var set = toolbar_of(4)
  give(edit set, pair(0, 1, size: 24), :confusable)
  give(edit set, pair(0, 2), :distinct)
  give(edit set, pair(0, 3, size: 24), :distinct)
  give(edit set, pair(2, 3), :distinct)
  set.revise(2, "bolder")
  expect queue_for(set, 90, likeness) == [pair(2, 3), pair(0, 1), pair(0, 2), pair(1, 2)]
}

test "a confusion is held until the very drawings that had it are judged distinct" {
  var set = toolbar_of(2)
  large = pair(0, 1, size: 24)
  give(edit set, large, :confusable)
  set.revise(0, "bolder")
  give(edit set, large, :distinct)
  expect queue_for(set, 90, likeness) == [pair(0, 1)]
  set.revise(0, "drawing 0")
  give(edit set, large, :distinct)
  expect queue_for(set, 90, likeness).is_empty()
}
