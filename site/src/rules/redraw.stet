// The list of icons to redraw.
import ./cover
import ./icon_set { IconSet }
import ./pairs { IconId, Pair }

// `stuck` has the confusable pairs that no redraw can help, because both icons are locked.
pub data RedrawList { icons: List<IconId>, stuck: List<Pair> }

// The pairs that share a screen, and were judged confusable as they're drawn now.
pub fn confusable_pairs(set: IconSet) -> List<Pair> {
  claim every pair: Pair {
    result.has(pair) == (set.pairs().has(pair) and set.verdict(pair) == some(:confusable))
  }

  claim result.all_distinct(pair => pair)

  set.pairs().keys().filter(pair => set.verdict(pair) == some(:confusable))
}

pub fn spared_icons(set: IconSet) -> List<IconId> {
  claim every icon: IconId { result.has(icon) == set.is_spared(icon) }

  set.icons.keys().filter(icon => set.is_spared(icon))
}

// The list is made in four stages. Only the first looks for a short list, and the rest keep the
// rules whatever it proposes.
// 1. `propose` searches for the best list.
// 2. `spared_to_list` settles the clashes, and so fixes which spared icons have to go on.
// 3. `cover_around` covers the other pairs too, with icons that aren't spared.
// 4. `without_needless` takes off any icon that the list can now do without.
//
// So a list is completed and pruned twice: first for the clashes alone, and then for every pair.
// With one pass, a spared icon could stay on just to cover a pair whose other icon is free to go
// on.
pub fn redraw_list(set: IconSet) -> RedrawList {
  spec confusable = confusable_pairs(set)
  claim every pair in confusable {
    result.icons.has(pair.first)
      or result.icons.has(pair.second)
      or (set.is_locked(pair.first) and set.is_locked(pair.second))
  }

  claim result.stuck
    == confusable.filter(pair => set.is_locked(pair.first) and set.is_locked(pair.second))

  // Nobody is told to redraw a locked icon, or one that the list could do without.
  claim every icon in result.icons { not set.is_locked(icon) }
  claim every icon in result.icons {
    any pair in confusable {
      pair.has(icon) and not result.icons.has(pair.partner_of(icon))
    }
  }

  // A spared icon is listed only in place of one that's locked, or is spared too.
  claim every icon in result.icons {
    not set.is_spared(icon) or any pair in confusable {
      partner = pair.partner_of(icon)
      pair.has(icon)
        and not result.icons.has(partner)
        and (set.is_locked(partner) or set.is_spared(partner))
    }
  }

  // The page counts both lists.
  claim result.icons.all_distinct(icon => icon) and result.stuck.all_distinct(pair => pair)

  pairs = confusable_pairs(set)
  proposal = propose(set, pairs)
  listed = spared_to_list(proposal, set, pairs)
  chosen = without_needless(cover_around(listed, proposal, set, pairs), pairs)
  prove every icon in chosen {
    not set.is_spared(icon) or settles_a_clash(icon, chosen, set, pairs)
  }

  icons = busiest_first(chosen, pairs)
  prove every icon in icons {
    not set.is_spared(icon) or settles_a_clash(icon, chosen, set, pairs)
  }

  prove every pair in pairs {
    every icon: IconId {
      if is_clash(set, pair) and pair.has(icon) {
        set.is_locked(pair.partner_of(icon)) or set.is_spared(pair.partner_of(icon))
      }
    }
  }

  RedrawList { icons, stuck: pairs.filter(pair => is_stuck(set, pair)) }
}

fn is_stuck(set: IconSet, pair: Pair) -> Bool {
  set.is_locked(pair.first) and set.is_locked(pair.second)
}

fn is_kept(set: IconSet, icon: IconId) -> Bool { set.is_locked(icon) or set.is_spared(icon) }

// In a clash, the designer wants to keep both icons. Only two locks excuse a pair from the list.
fn is_clash(set: IconSet, pair: Pair) -> Bool {
  is_kept(set, pair.first) and is_kept(set, pair.second)
}

fn covers(chosen: Set<IconId>, pair: Pair) -> Bool {
  chosen.has(pair.first) or chosen.has(pair.second)
}

fn is_needed(icon: IconId, chosen: Set<IconId>, pairs: [Pair]) -> Bool {
  pairs.any(pair => pair.has(icon) and not chosen.has(pair.partner_of(icon)))
}

// A locked icon's partners have to be redrawn, so the search is only for the pairs that they leave.
fn propose(set: IconSet, pairs: [Pair]) -> List<IconId> {
  fixable = pairs.filter(pair => not is_stuck(set, pair))
  var forced = List<IconId>()
  for pair in fixable {
    if set.is_locked(pair.first) { forced.push(pair.second) }
    if set.is_locked(pair.second) { forced.push(pair.first) }
  }

  forced + cover.smallest_cover(cover.uncovered(fixable, forced), Set.of(spared_icons(set)))
}

// The icon is all that covers some clash.
spec fn settles_a_clash(icon: IconId, chosen: Set<IconId>, set: IconSet, pairs: [Pair]) -> Bool {
  any pair in pairs {
    is_clash(set, pair) and pair.has(icon) and not chosen.has(pair.partner_of(icon))
  }
}

// The spared icons that are listed all the same, to settle the clashes.
fn spared_to_list(proposal: [IconId], set: IconSet, pairs: [Pair]) -> Set<IconId> {
  claim every pair in pairs {
    if is_clash(set, pair) { covers(result, pair) or is_stuck(set, pair) }
  }

  claim every icon in result {
    not set.is_locked(icon) and settles_a_clash(icon, result, set, pairs)
  }

  clashes = pairs.filter(pair => is_clash(set, pair))
  without_needless(completed(proposal.filter(icon => set.is_spared(icon)), set, clashes), clashes)
}

// Adds to the spared icons that are `listed` until every pair is covered, beginning with the
// proposal's other icons. The clashes are already settled, so no more spared icons go on.
fn cover_around(
  listed: Set<IconId>,
  proposal: [IconId],
  set: IconSet,
  pairs: [Pair],
) -> Set<IconId> {
  proved require every pair in pairs {
    if is_clash(set, pair) { covers(listed, pair) or is_stuck(set, pair) }
  }

  proved require every icon in listed {
    not set.is_locked(icon) and settles_a_clash(icon, listed, set, pairs)
  }

  claim every pair in pairs { covers(result, pair) or is_stuck(set, pair) }
  claim every icon in result { not set.is_locked(icon) }
  claim every icon in result {
    not set.is_spared(icon) or settles_a_clash(icon, result, set, pairs)
  }

  start = listed.keys() + proposal.filter(icon => not set.is_spared(icon))
  chosen = completed(start, set, pairs)
  prove every icon in listed { start.has(icon) }
  prove every icon in chosen { listed.has(icon) or not is_kept(set, icon) }
  chosen
}

// Drops the locked icons, and adds an icon for each of these pairs that lacks one and isn't stuck.
// It picks a spared one only for a clash.
fn completed(proposal: [IconId], set: IconSet, pairs: [Pair]) -> Set<IconId> {
  claim every pair in pairs { covers(result, pair) or is_stuck(set, pair) }
  claim every icon in result { not set.is_locked(icon) }
  claim every icon in proposal { result.has(icon) or set.is_locked(icon) }
  claim every icon in result {
    proposal.has(icon) or not set.is_spared(icon) or any pair in pairs {
      is_clash(set, pair)
        and not is_stuck(set, pair)
        and every end in [pair.first, pair.second] { set.is_locked(end) or not proposal.has(end) }
    }
  }

  var chosen = Set.of(proposal.filter(icon => not set.is_locked(icon)))
  for pair in pairs {
    if covers(chosen, pair) or is_stuck(set, pair) { continue }
    keeps_first = is_kept(set, pair.first) and not set.is_locked(pair.second)
    chosen.add(if keeps_first { pair.second } else { pair.first })
  }

  chosen
}

fn without_needless(chosen: Set<IconId>, pairs: [Pair]) -> Set<IconId> {
  claim every pair in pairs { covers(result, pair) == covers(chosen, pair) }
  claim every icon in result { chosen.has(icon) and is_needed(icon, result, pairs) }

  candidates = chosen.keys()
  var kept = chosen
  for at, icon in candidates {
    invariant every done in candidates[..at] {
      if kept.has(done) { is_needed(done, kept, pairs) }
    }

    if not is_needed(icon, kept, pairs) { kept.swap_remove(icon) }
  }

  kept
}

fn busiest_first(chosen: Set<IconId>, pairs: [Pair]) -> List<IconId> {
  claim every icon: IconId { result.has(icon) == chosen.has(icon) }
  claim result.all_distinct(icon => icon)

  chosen.keys().sorted_by(icon => -pairs.count(pair => pair.has(icon)))
}
