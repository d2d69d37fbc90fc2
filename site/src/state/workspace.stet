// The set that's being worked on, which is saved in the browser.
import storage
import ../art/generate { generated_set }
import ../rules/icon_set { IconSet }
import ../rules/pairs { IconId, Pair }

const first_visit_seed = 2

live saved = storage.slot("icon-set", generated_set(first_visit_seed))

pub live set = @saved.value

pub fn change(make_change: fn(edit IconSet)) {
  @saved.read_again()
  var changed = copy @set
  make_change(edit changed)
  if changed == @set { return }
  @saved.set(changed)
}

pub fn name_of(id: IconId) -> Text { @set.icons.get(id)?.name else "" }

pub fn names_of(pair: Pair) -> Text { "{name_of(pair.first)} and {name_of(pair.second)}" }

pub fn screens_showing(pair: Pair) -> Text {
  @set.screens.values().filter(screen => screen.shows(pair)).map(screen => screen.name).join(", ")
}
