// What pasted rows do to the screens. Each has a screen's name, its size, and its icons' names.
import ./icon_set { IconSet, ScreenId }
import ./pairs { Pair, PixelSize, Screen }
import ./rows { Row }

pub type Problem =
  | bad_quotes
  | no_name
  | repeated_name
  | shared_name
  | bad_size
  | unknown_icon(Text)

pub type Outcome = bad(List<Problem>) | new(Screen) | changed(ScreenId, Screen) | unchanged

fn name_in(row: Row) -> Text { row.cells?.first() else "" }

fn size_in(cells: [Text]) -> PixelSize? { PixelSize.of(try (try cells.get(1)).parse_digits(10)) }

fn icon_names_in(cells: [Text]) -> List<Text> {
  Set.of(cells[min(2, cells.size)..].filter(cell => not cell.is_empty())).keys()
}

spec fn is_bad(set: IconSet, rows: [Row], row: Row) -> Bool {
  cells = row.cells else return true
  name = name_in(row)
  name.is_empty()
    or size_in(cells) is none
    or (any wanted in icon_names_in(cells) {
      every _, icon in set.icons { icon.name != wanted }
    })
    or rows.count(other => name_in(other) == name) > 1
    or set.screens.keys().count(id => set.screens[id].name == name) > 1
}

// The screen has the row's name and size, and just its icons, in its order.
spec fn lists(set: IconSet, row: Row, screen: Screen) -> Bool {
  cells = row.cells else return false
  names = icon_names_in(cells)
  screen.name == name_in(row)
    and size_in(cells) == screen.size
    and screen.icons.size == names.size
    and every at, id in screen.icons { set.icons.get(id)?.name == names[at] }
}

// The row isn't bad, and the screen and the icons that its outcome names are in the set.
spec fn fits(set: IconSet, outcome: Outcome) -> Bool {
  match outcome {
    :bad(_) => false
    :new(screen) => screen.icons.all(icon => set.icons.has(icon))
    :changed(id, screen) => set.screens.has(id) and screen.icons.all(icon => set.icons.has(icon))
    :unchanged => true
  }
}

// `row` is one of `rows`.
pub fn outcome_of(set: IconSet, rows: [Row], row: Row) -> Outcome {
  claim (result is :bad(_)) == is_bad(set, rows, row)
  claim result is :bad(_) or fits(set, result)
  claim match result {
    :bad(problems) => not problems.is_empty()
    :new(screen) => lists(set, row, screen)
      and every _, other in set.screens { other.name != screen.name }
    :changed(id, screen) => lists(set, row, screen)
      and set.screens.get(id)?.name == screen.name
      and set.screens[id] != screen
    :unchanged => any _, screen in set.screens { lists(set, row, screen) }
  }

  cells = row.cells else return :bad([:bad_quotes])
  (name, size, icon_names) = (name_in(row), size_in(cells), icon_names_in(cells))
  namesakes = set.screens.keys().filter(id => set.screens[id].name == name)
  prove namesakes.size == set.screens.keys().count(id => set.screens[id].name == name)
  var problems = List<Problem>()
  if name.is_empty() {
    problems.push(:no_name)
  } else {
    if rows.count(other => name_in(other) == name) > 1 { problems.push(:repeated_name) }
    if namesakes.size > 1 { problems.push(:shared_name) }
  }

  if size is none { problems.push(:bad_size) }
  unknown = icon_names.filter(icon => set.icon_named(icon) is none)
  problems.append(unknown.map(icon => Problem.unknown_icon(icon)))
  if not problems.is_empty() { return :bad(problems) }

  screen = Screen {
    name,
    size: size else panic("a row with no size has a problem"),
    icons: icon_names.filter_map(icon => set.icon_named(icon)),
  }

  id = namesakes.first() else return :new(screen)
  if set.screens[id] == screen { :unchanged } else { :changed(id, screen) }
}

pub fn can_apply(outcomes: [Outcome]) -> Bool {
  not outcomes.any(it => it is :bad(_)) and outcomes.any(it => it is not :unchanged)
}

// Rows have different names, so only one of `among` changes any screen.
spec fn has_taken_effect(
  set: IconSet,
  before: IconSet,
  outcome: Outcome,
  among: [Outcome],
) -> Bool {
  match outcome {
    :new(screen) => any id, _ in set.screens {
      not before.screens.has(id) and set.screens.get(id) == screen
    }
    :changed(id, _) => among.any(
      it => it is :changed(other, screen) and other == id and set.screens.get(id) == screen
    )
    else => true
  }
}

pub fn apply_rows(edit set: IconSet, outcomes: [Outcome]) {
  claim if outcomes.any(it => it is :bad(_)) { identical(set, old set) }
  claim identical(set.icons, old set.icons)
  claim every pair: Pair { set.keeps_verdicts_on(pair, old set) }

  // If no row is bad, each takes effect.
  spec is_sound = outcomes.all(outcome => fits(old set, outcome))
  claim if is_sound {
    outcomes.all(outcome => has_taken_effect(set, old set, outcome, outcomes))
  }

  // A screen that no row changes is left alone.
  claim every id, was in old set.screens {
    set.screens.get(id) == was or outcomes.any(it => it is :changed(other, _) and other == id)
  }

  if not can_apply(outcomes) { return }
  for at, outcome in outcomes {
    invariant identical(set.icons, old set.icons)
    invariant every id, _ in old set.screens { set.screens.has(id) }
    invariant if is_sound {
      every done in 0..at { has_taken_effect(set, old set, outcomes[done], outcomes) }
    }

    match outcome {
      :new(screen) => set.add_screen(screen)
      :changed(id, screen) => set.replace_screen(id, screen)
      else => {}
    }

    prove if is_sound { has_taken_effect(set, old set, outcome, outcomes) }
  }
}
