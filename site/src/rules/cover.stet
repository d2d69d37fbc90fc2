// Searches for the fewest icons that touch every pair, which is a minimum vertex cover. It only
// proposes: redraw.stet keeps the rules whatever the answer is.
import ./pairs { IconId, Pair }

// The problem is NP-hard, so after looking at this many pairs the search stops trying alternatives.
const search_budget = 100_000

pub fn smallest_cover(pairs: [Pair]) -> List<IconId> {
  var budget = search_budget
  search(pairs, edit budget)
}

pub fn uncovered(pairs: [Pair], chosen: [IconId]) -> List<Pair> {
  pairs.filter(pair => not chosen.has(pair.first) and not chosen.has(pair.second))
}

fn search(pairs: [Pair], edit budget: Int) -> List<IconId> {
  budget -= pairs.size
  partners = partners_in(pairs)
  busiest = partners.keys().max_by(icon => partners[icon].size) else return []

  // An icon with a single partner is never a better choice than that partner.
  for _, others in partners {
    if others.size == 1 { return search_after(others.keys(), pairs, edit budget) }
  }

  // Either the busiest icon is chosen, or all of its partners have to be.
  with_busiest = search_after([busiest], pairs, edit budget)
  if budget <= 0 or partners[busiest].size >= with_busiest.size { return with_busiest }
  without_busiest = search_after(partners[busiest].keys(), pairs, edit budget)
  if without_busiest.size < with_busiest.size { without_busiest } else { with_busiest }
}

fn search_after(chosen: List<IconId>, pairs: [Pair], edit budget: Int) -> List<IconId> {
  chosen + search(uncovered(pairs, chosen), edit budget)
}

fn partners_in(pairs: [Pair]) -> Map<IconId, Set<IconId>> {
  var partners = Map<IconId, Set<IconId>>()
  for pair in pairs {
    partners.get_or_insert(pair.first, Set()).add(pair.second)
    partners.get_or_insert(pair.second, Set()).add(pair.first)
  }

  partners
}
