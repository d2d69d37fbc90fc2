// What pasted rows do to the screens. Each has a screen's name, its size, and its icons' names.
import ./icon_set { IconSet, ScreenId }
import ./pairs { PixelSize, Screen }
import ./rows { Row }

pub type Problem =
  | bad_quotes
  | no_name
  | repeated_name
  | shared_name
  | bad_size
  | unknown_icon(Text)

pub type Outcome = bad(List<Problem>) | new(Screen) | changed(ScreenId, Screen) | unchanged

fn name_in(row: Row) -> Text { row.cells?.first() else "" }

fn size_in(cells: [Text]) -> PixelSize? { PixelSize.of(try (try cells.get(1)).parse_digits(10)) }

fn icon_names_in(cells: [Text]) -> List<Text> {
  Set.of(cells[min(2, cells.size)..].filter(cell => not cell.is_empty())).keys()
}

// `row` is one of `rows`.
pub fn outcome_of(set: IconSet, rows: [Row], row: Row) -> Outcome {
  cells = row.cells else return :bad([:bad_quotes])
  (name, size, icon_names) = (name_in(row), size_in(cells), icon_names_in(cells))
  namesakes = set.screens.keys().filter(id => set.screens[id].name == name)
  var problems = List<Problem>()
  if name.is_empty() {
    problems.push(:no_name)
  } else {
    if rows.count(other => name_in(other) == name) > 1 { problems.push(:repeated_name) }
    if namesakes.size > 1 { problems.push(:shared_name) }
  }

  if size is none { problems.push(:bad_size) }
  unknown = icon_names.filter(icon => set.icon_named(icon) is none)
  problems.append(unknown.map(icon => Problem.unknown_icon(icon)))
  if not problems.is_empty() { return :bad(problems) }

  screen = Screen {
    name,
    size: size else panic("a row with no size has a problem"),
    icons: icon_names.filter_map(icon => set.icon_named(icon)),
  }

  id = namesakes.first() else return :new(screen)
  if set.screens[id] == screen { :unchanged } else { :changed(id, screen) }
}

pub fn can_apply(outcomes: [Outcome]) -> Bool {
  not outcomes.any(it => it is :bad(_)) and outcomes.any(it => it is not :unchanged)
}

pub fn apply_rows(edit set: IconSet, outcomes: [Outcome]) {
  if not can_apply(outcomes) { return }
  for outcome in outcomes {
    match outcome {
      :new(screen) => set.add_screen(screen)
      :changed(id, screen) => set.replace_screen(id, screen)
      else => {}
    }
  }
}
