// How icons and pairs are named on the page.
import ../rules/pairs { IconId, Pair }
import ../state/workspace

pub fn name_of(id: IconId) -> Text { workspace.set.icons.get(id)?.name else "" }

pub fn names_of(pair: Pair) -> Text { "{name_of(pair.first)} and {name_of(pair.second)}" }

pub fn screens_showing(pair: Pair) -> Text {
  workspace.set.screens.values()
    .filter(screen => screen.shows(pair))
    .map(screen => screen.name)
    .join(", ")
}
