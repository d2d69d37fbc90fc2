// Sorts a batch of SVGs by what each would do to the set.
import ./icon_set { IconSet }
import ./pairs { IconId }

const max_name_bytes = 255

// `is_named` is true if the name came from a file or the line above, and not from inside the SVG.
pub data Arrival { name: Text, is_named: Bool, source: Text, problem: Text? = none }

// An earlier drawing comes back by its saved text, which is what its verdicts are tied to.
pub type Fate =
  | refused(reason: Text)
  | new
  | unchanged(IconId)
  | locked(IconId)
  | earlier(IconId, saved: Text)
  | revised(IconId)

// A new icon's entry has the name that it will be added under.
pub data Entry { name: Text, source: Text, fate: Fate }

// `is_same` says whether two SVGs draw the same shapes.
pub fn sort_batch(
  set: IconSet,
  batch: [Arrival],
  is_same: pure fn(Str, Str) -> Bool,
) -> List<Entry> {
  claim result.size == batch.size
  claim every at, arrival in batch {
    result[at].source == arrival.source
      and result[at].fate == fate_of(set, batch, arrival, is_same)
      and (result[at].name == arrival.name or not arrival.is_named)
  }

  // An SVG never changes an icon that has another name.
  claim every at, arrival in batch {
    if result[at].fate is :earlier(id, _) | :revised(id) { set.icons.get(id)?.name == arrival.name }
  }

  var entries = batch.map(arrival => Entry {
    name: arrival.name,
    source: arrival.source,
    fate: fate_of(set, batch, arrival, is_same),
  })

  // A given name is never numbered, or the same file wouldn't find its icon next time.
  var taken = Set.of(set.icons.map((_, icon) => icon.name))
  for at, arrival in batch {
    if arrival.is_named and entries[at].fate == :new { taken.add(arrival.name) }
  }

  for at, arrival in batch {
    if not arrival.is_named and entries[at].fate == :new {
      entries[at].name = unused_name(taken, arrival.name)
      taken.add(entries[at].name)
    }
  }

  entries
}

fn fate_of(
  set: IconSet,
  batch: [Arrival],
  arrival: Arrival,
  is_same: pure fn(Str, Str) -> Bool,
) -> Fate {
  spec is_refused = arrival.problem is not none
    or (arrival.is_named and arrival.name.size > 255)
    or (arrival.is_named and batch.count(it => it.is_named and it.name == arrival.name) > 1)
  spec is_known = arrival.is_named and any _, icon in set.icons { icon.name == arrival.name }
  claim (result is :refused(_)) == is_refused
  claim (result is :new) == (not is_refused and not is_known)
  claim if result is :unchanged(id) | :locked(id) | :earlier(id, _) | :revised(id) {
    set.icons.get(id) is some(icon)
      and icon.name == arrival.name
      and (result is :unchanged(_)) == is_same(icon.source(), arrival.source)
      and (result is :unchanged(_) or (result is :locked(_)) == icon.is_locked)
  }

  claim if result is :earlier(id, saved) {
    set.icons[id].versions.last_where(version => is_same(version, arrival.source)) == saved
  }

  claim if result is :revised(id) {
    every version in set.icons[id].versions { not is_same(version, arrival.source) }
  }

  if arrival.problem is some(reason) { return :refused(reason) }
  if not arrival.is_named { return :new }
  if arrival.name.size > max_name_bytes {
    return :refused("Its name is too long. The most is {max_name_bytes} bytes.")
  }

  if batch.count(other => other.is_named and other.name == arrival.name) > 1 {
    return :refused("Another SVG here has the same name.")
  }

  id = set.icon_named(arrival.name) else return :new
  icon = set.icons[id]
  if is_same(icon.source(), arrival.source) { return :unchanged(id) }
  if icon.is_locked { return :locked(id) }
  saved = icon.versions.last_where(version => is_same(version, arrival.source))
  if saved is some(source) { :earlier(id, source) } else { :revised(id) }
}

// Adds a number to the name if it's taken.
fn unused_name(taken: Set<Text>, wanted: Str) -> Text {
  var name = Text(wanted), number = 1
  while taken.has(name) {
    number += 1
    name = "{wanted}-{number}"
  }

  name
}
