// Which pairs a designer is asked about, and in what order.
import ./icon_set { IconSet, Showing }
import ./pairs { Pair }

pub type Percent = Int where 0 <= it <= 100

// A pair whose verdict was lost to a revision comes back however unlike it now measures, since only
// a person can say that the revision worked.
fn needs_verdict(set: IconSet, pair: Pair, likeness: Percent, threshold: Percent) -> Bool {
  claim if set.verdict(pair) is not none { not result }
  claim if set.verdict(pair) is none {
    result == (likeness >= threshold or set.was_ever_judged(pair))
  }

  if set.was_ever_judged(pair) { set.verdict(pair) is none } else { likeness >= threshold }
}

// The pairs that came back after a revision go first. Otherwise the closest do.
pub fn queue_for(
  set: IconSet,
  threshold: Percent,
  likeness_of: pure fn(Pair) -> Percent,
) -> List<Pair> {
  claim every pair: Pair {
    result.has(pair)
      == (set.pairs().has(pair) and needs_verdict(set, pair, likeness_of(pair), threshold))
  }

  // Icons that were found confusable, on any drawings and at any size, are never passed over.
  claim every shown: Showing {
    if set.records(shown, :confusable) {
      every pair in set.pairs() {
        if pair.first == shown.pair.first and pair.second == shown.pair.second {
          result.has(pair) or set.verdict(pair) is not none
        }
      }
    }
  }

  // Nobody is asked about icons that are never seen together, or asked the same thing twice.
  claim every pair in result {
    set.screens.values()
      .any(screen => screen.icons.has(pair.first) and screen.icons.has(pair.second))
  }

  claim every pair in result { set.verdict(pair) is none }
  claim result.all_distinct(pair => pair)

  claim every at in 1..result.size {
    (earlier, later) = (result[at - 1], result[at])
    if set.was_ever_judged(earlier) == set.was_ever_judged(later) {
      likeness_of(earlier) >= likeness_of(later)
    } else {
      set.was_ever_judged(earlier)
    }
  }

  var queue =
    set.pairs().keys().filter(pair => needs_verdict(set, pair, likeness_of(pair), threshold))
  queue.sort_by(pair => (not set.was_ever_judged(pair), -likeness_of(pair)))
  queue
}
