// Searches for the fewest icons that touch every pair, which is a minimum vertex cover. It only
// proposes: redraw.stet keeps the rules whatever the answer is.
import ./pairs { IconId, Pair }

// The problem is NP-hard, so after looking at this many pairs the search stops trying alternatives.
const search_budget = 100_000

// A cover with fewer spared icons is better, however much longer it is.
pub fn smallest_cover(pairs: [Pair], spared: Set<IconId>) -> List<IconId> {
  var budget = search_budget
  search(pairs, spared, edit budget)
}

pub fn uncovered(pairs: [Pair], chosen: [IconId]) -> List<Pair> {
  pairs.filter(pair => not chosen.has(pair.first) and not chosen.has(pair.second))
}

fn search(pairs: [Pair], spared: Set<IconId>, edit budget: Int) -> List<IconId> {
  budget -= pairs.size
  partners = partners_in(pairs)

  // Spared icons are settled first, since they count for more than any number of others.
  busiest = partners.keys().max_by(icon => {
    (if spared.has(icon) { count_in(spared, partners[icon]) } else { 0 }, partners[icon].size)
  }) else return []

  // Some icons are never a better choice than their partners: a spared one if none of them is, and
  // one with a single partner, unless only that partner is spared.
  for icon, others in partners {
    gives_way = if spared.has(icon) {
      others.size == 1 or count_in(spared, others) == 0
    } else {
      others.size == 1 and count_in(spared, others) == 0
    }

    if gives_way {
      return search_after(others.keys(), pairs, spared, edit budget)
    }
  }

  // Either the busiest icon is chosen, or all of its partners have to be.
  with_busiest = search_after([busiest], pairs, spared, edit budget)
  to_beat = cost(with_busiest, spared)
  if budget <= 0 or cost(partners[busiest].keys(), spared) >= to_beat { return with_busiest }
  without_busiest = search_after(partners[busiest].keys(), pairs, spared, edit budget)
  if cost(without_busiest, spared) < to_beat { without_busiest } else { with_busiest }
}

fn search_after(
  chosen: List<IconId>,
  pairs: [Pair],
  spared: Set<IconId>,
  edit budget: Int,
) -> List<IconId> {
  chosen + search(uncovered(pairs, chosen), spared, edit budget)
}

fn cost(chosen: [IconId], spared: Set<IconId>) -> (Int, Int) {
  (chosen.count(icon => spared.has(icon)), chosen.size)
}

fn count_in(spared: Set<IconId>, icons: Set<IconId>) -> Int {
  icons.count(icon => spared.has(icon))
}

fn partners_in(pairs: [Pair]) -> Map<IconId, Set<IconId>> {
  var partners = Map<IconId, Set<IconId>>()
  for pair in pairs {
    partners.get_or_insert(pair.first, Set()).add(pair.second)
    partners.get_or_insert(pair.second, Set()).add(pair.first)
  }

  partners
}
