// The list of icons to redraw.
import ./cover
import ./icon_set { IconSet }
import ./pairs { IconId, Pair }

// `stuck` has the confusable pairs that no redraw can help, because both icons are locked.
pub data RedrawList { icons: List<IconId>, stuck: List<Pair> }

// The pairs that share a screen, and were judged confusable as they're drawn now.
pub fn confusable_pairs(set: IconSet) -> List<Pair> {
  claim every pair: Pair {
    result.has(pair) == (set.pairs().has(pair) and set.verdict(pair) == some(:confusable))
  }

  claim result.all_distinct(pair => pair)

  set.pairs().keys().filter(pair => set.verdict(pair) == some(:confusable))
}

pub fn spared_icons(set: IconSet) -> List<IconId> {
  claim every icon: IconId { result.has(icon) == set.is_spared(icon) }

  set.icons.keys().filter(icon => set.is_spared(icon))
}

pub fn redraw_list(set: IconSet) -> RedrawList {
  spec confusable = confusable_pairs(set)
  claim every pair in confusable {
    result.icons.has(pair.first)
      or result.icons.has(pair.second)
      or (set.is_locked(pair.first) and set.is_locked(pair.second))
  }

  claim result.stuck
    == confusable.filter(pair => set.is_locked(pair.first) and set.is_locked(pair.second))

  // Nobody is told to redraw a locked icon, or one that the list could do without.
  claim every icon in result.icons { not set.is_locked(icon) }
  claim every icon in result.icons {
    any pair in confusable {
      pair.has(icon) and not result.icons.has(pair.partner_of(icon))
    }
  }

  // A spared icon is listed only in place of one that's locked, or is spared too.
  claim every icon in result.icons {
    not set.is_spared(icon) or any pair in confusable {
      partner = pair.partner_of(icon)
      pair.has(icon)
        and not result.icons.has(partner)
        and (set.is_locked(partner) or set.is_spared(partner))
    }
  }

  // The page counts both lists.
  claim result.icons.all_distinct(icon => icon) and result.stuck.all_distinct(pair => pair)

  pairs = confusable_pairs(set)
  chosen = without_needless(cover_from(propose(set, pairs), set, pairs), pairs)
  prove every icon in chosen {
    not set.is_spared(icon) or settles_a_clash(icon, chosen, set, pairs)
  }

  icons = busiest_first(chosen, pairs)
  prove every icon in icons {
    not set.is_spared(icon) or settles_a_clash(icon, chosen, set, pairs)
  }

  prove every pair in pairs {
    every icon: IconId {
      if is_clash(set, pair) and pair.has(icon) {
        set.is_locked(pair.partner_of(icon)) or set.is_spared(pair.partner_of(icon))
      }
    }
  }

  RedrawList { icons, stuck: pairs.filter(pair => is_stuck(set, pair)) }
}

fn is_stuck(set: IconSet, pair: Pair) -> Bool {
  set.is_locked(pair.first) and set.is_locked(pair.second)
}

fn is_kept(set: IconSet, icon: IconId) -> Bool { set.is_locked(icon) or set.is_spared(icon) }

// The designer wants to keep both icons, but only two locks excuse a pair from the list.
fn is_clash(set: IconSet, pair: Pair) -> Bool {
  is_kept(set, pair.first) and is_kept(set, pair.second)
}

fn covers(chosen: Set<IconId>, pair: Pair) -> Bool {
  chosen.has(pair.first) or chosen.has(pair.second)
}

fn is_needed(icon: IconId, chosen: Set<IconId>, pairs: [Pair]) -> Bool {
  pairs.any(pair => pair.has(icon) and not chosen.has(pair.partner_of(icon)))
}

// A locked icon's partners have to be redrawn, so the search is only for the pairs that they leave.
fn propose(set: IconSet, pairs: [Pair]) -> List<IconId> {
  fixable = pairs.filter(pair => not is_stuck(set, pair))
  var forced = List<IconId>()
  for pair in fixable {
    if set.is_locked(pair.first) { forced.push(pair.second) }
    if set.is_locked(pair.second) { forced.push(pair.first) }
  }

  forced + cover.smallest_cover(cover.uncovered(fixable, forced), Set.of(spared_icons(set)))
}

// Turns any proposal into a cover that has no locked icon, and no spared one that could give way.
fn cover_from(proposal: [IconId], set: IconSet, pairs: [Pair]) -> Set<IconId> {
  claim every pair in pairs { covers(result, pair) or is_stuck(set, pair) }
  claim every icon in result { not set.is_locked(icon) }
  claim every icon in result {
    not set.is_spared(icon) or settles_a_clash(icon, result, set, pairs)
  }

  listed = given_up(proposal, set, pairs)
  start = listed.keys() + proposal.filter(icon => not set.is_spared(icon))
  chosen = completed(start, set, pairs)
  prove every icon in listed { start.has(icon) }
  prove every icon in chosen { listed.has(icon) or not is_kept(set, icon) }
  chosen
}

spec fn settles_a_clash(icon: IconId, chosen: Set<IconId>, set: IconSet, pairs: [Pair]) -> Bool {
  any pair in pairs {
    is_clash(set, pair) and pair.has(icon) and not chosen.has(pair.partner_of(icon))
  }
}

// The spared icons that are listed all the same, to settle the clashes.
fn given_up(proposal: [IconId], set: IconSet, pairs: [Pair]) -> Set<IconId> {
  claim every pair in pairs {
    if is_clash(set, pair) { covers(result, pair) or is_stuck(set, pair) }
  }

  claim every icon in result {
    not set.is_locked(icon) and settles_a_clash(icon, result, set, pairs)
  }

  clashes = pairs.filter(pair => is_clash(set, pair))
  without_needless(completed(proposal.filter(icon => set.is_spared(icon)), set, clashes), clashes)
}

// Turns any proposal into a cover that has no locked icon. It adds a spared one only if it must.
fn completed(proposal: [IconId], set: IconSet, pairs: [Pair]) -> Set<IconId> {
  claim every pair in pairs { covers(result, pair) or is_stuck(set, pair) }
  claim every icon in result { not set.is_locked(icon) }
  claim every icon in proposal { result.has(icon) or set.is_locked(icon) }
  claim every icon in result {
    proposal.has(icon) or not set.is_spared(icon) or any pair in pairs {
      is_clash(set, pair)
        and not is_stuck(set, pair)
        and every end in [pair.first, pair.second] { set.is_locked(end) or not proposal.has(end) }
    }
  }

  var chosen = Set.of(proposal.filter(icon => not set.is_locked(icon)))
  for pair in pairs {
    if covers(chosen, pair) or is_stuck(set, pair) { continue }
    keeps_first = is_kept(set, pair.first) and not set.is_locked(pair.second)
    chosen.add(if keeps_first { pair.second } else { pair.first })
  }

  chosen
}

fn without_needless(chosen: Set<IconId>, pairs: [Pair]) -> Set<IconId> {
  claim every pair in pairs { covers(result, pair) == covers(chosen, pair) }
  claim every icon in result { chosen.has(icon) and is_needed(icon, result, pairs) }

  candidates = chosen.keys()
  var kept = chosen
  for at, icon in candidates {
    invariant every done in candidates[..at] {
      if kept.has(done) { is_needed(done, kept, pairs) }
    }

    if not is_needed(icon, kept, pairs) { kept.swap_remove(icon) }
  }

  kept
}

fn busiest_first(chosen: Set<IconId>, pairs: [Pair]) -> List<IconId> {
  claim every icon: IconId { result.has(icon) == chosen.has(icon) }
  claim result.all_distinct(icon => icon)

  chosen.keys().sorted_by(icon => -pairs.count(pair => pair.has(icon)))
}
