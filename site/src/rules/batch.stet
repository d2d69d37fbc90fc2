// Sorts a batch of SVGs by what each would do to the set.
import ./icon_set { IconSet }
import ./naming { Arrival, final_names, problem_with_given_name }
import ./pairs { IconId }

// An earlier drawing comes back by its saved text, which is what its verdicts are tied to.
pub type Fate =
  | refused(reason: Text)
  | new
  | unchanged(IconId)
  | locked(IconId)
  | earlier(IconId, saved: Text)
  | revised(IconId)

// A new icon's entry has the name that it will be added under.
pub data Entry { name: Text, source: Text, fate: Fate }

// `is_same` says whether two SVGs draw the same shapes.
pub fn sort_batch(
  set: IconSet,
  batch: [Arrival],
  is_same: pure fn(Str, Str) -> Bool,
) -> List<Entry> {
  claim result.size == batch.size
  claim every at, arrival in batch {
    result[at].source == arrival.source
      and result[at].fate == fate_of(set, batch, arrival, is_same)
      and (result[at].name == arrival.name or not arrival.is_named)
  }

  // An SVG never changes an icon that has another name.
  claim every at, arrival in batch {
    if result[at].fate is :earlier(id, _) | :revised(id) { set.icons.get(id)?.name == arrival.name }
  }

  fates = batch.map(arrival => fate_of(set, batch, arrival, is_same))
  names = final_names(set, batch, fates.map(fate => fate == :new))
  List.filled_by(batch.size, at => Entry {
    name: names[at],
    source: batch[at].source,
    fate: fates[at],
  })
}

fn fate_of(
  set: IconSet,
  batch: [Arrival],
  arrival: Arrival,
  is_same: pure fn(Str, Str) -> Bool,
) -> Fate {
  spec is_refused = arrival.problem is not none
    or (arrival.is_named and arrival.name.size > 255)
    or (arrival.is_named and batch.count(it => it.is_named and it.name == arrival.name) > 1)
  spec is_known = arrival.is_named and any _, icon in set.icons { icon.name == arrival.name }
  claim (result is :refused(_)) == is_refused
  claim (result is :new) == (not is_refused and not is_known)
  claim if result is :unchanged(id) | :locked(id) | :earlier(id, _) | :revised(id) {
    set.icons.get(id) is some(icon)
      and icon.name == arrival.name
      and (result is :unchanged(_)) == is_same(icon.source(), arrival.source)
      and (result is :unchanged(_) or (result is :locked(_)) == icon.is_locked)
  }

  claim if result is :earlier(id, saved) {
    set.icons[id].versions.last_where(version => is_same(version, arrival.source)) == saved
  }

  claim if result is :revised(id) {
    every version in set.icons[id].versions { not is_same(version, arrival.source) }
  }

  if arrival.problem is some(reason) { return :refused(reason) }
  if not arrival.is_named { return :new }
  if problem_with_given_name(arrival.name, batch) is some(reason) { return :refused(reason) }
  id = set.icon_named(arrival.name) else return :new
  icon = set.icons[id]
  if is_same(icon.source(), arrival.source) { return :unchanged(id) }
  if icon.is_locked { return :locked(id) }
  saved = icon.versions.last_where(version => is_same(version, arrival.source))
  if saved is some(source) { :earlier(id, source) } else { :revised(id) }
}
