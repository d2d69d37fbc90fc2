// Which pairs a designer is asked about, and in what order.
import ./icon_set { IconSet, Showing }
import ./pairs { IconId, Pair }

pub type Percent = Int where 0 <= it <= 100

// The pair's icons hold a confusable verdict, at any size.
spec fn is_confused(set: IconSet, pair: Pair) -> Bool {
  set.confusions().any(other => other.first == pair.first and other.second == pair.second)
}

// This is worked out once, since a set may have thousands of pairs to look up.
pub fn confused_icons(set: IconSet) -> Set<(IconId, IconId)> {
  claim every pair: Pair { result.has(pair.icons()) == is_confused(set, pair) }

  Set.of(set.confusions().map(pair => pair.icons()))
}

// Only a person can say that a revision worked, or that a confusion doesn't happen at another size.
// So such a pair comes back however unlike it measures.
spec fn comes_back(set: IconSet, pair: Pair) -> Bool {
  set.was_ever_judged(pair) or is_confused(set, pair)
}

// The pairs that come back go first. Otherwise the closest do.
pub fn queue_for(
  set: IconSet,
  threshold: Percent,
  likeness_of: pure fn(Pair) -> Percent,
) -> List<Pair> {
  claim every pair: Pair {
    result.has(pair)
      == (set.pairs().has(pair)
        and set.verdict(pair) is none
        and (likeness_of(pair) >= threshold or comes_back(set, pair)))
  }

  // Icons that were found confusable, on any drawings and at any size, are never passed over.
  claim every shown: Showing {
    if set.records(shown, :confusable) {
      every pair in set.pairs() {
        if pair.first == shown.pair.first and pair.second == shown.pair.second {
          result.has(pair) or set.verdict(pair) is not none
        }
      }
    }
  }

  // Nobody is asked about icons that are never seen together, or asked the same thing twice.
  claim every pair in result {
    set.screens.values()
      .any(screen => screen.icons.has(pair.first) and screen.icons.has(pair.second))
  }

  claim result.all_distinct(pair => pair)

  claim every at in 1..result.size {
    (earlier, later) = (result[at - 1], result[at])
    if comes_back(set, earlier) == comes_back(set, later) {
      likeness_of(earlier) >= likeness_of(later)
    } else {
      comes_back(set, earlier)
    }
  }

  confused = confused_icons(set)
  prove every pair: Pair { is_back(set, confused, pair) == comes_back(set, pair) }
  var queue = set.pairs().keys().filter(pair => {
    set.verdict(pair) is none and (likeness_of(pair) >= threshold or is_back(set, confused, pair))
  })

  queue.sort_by(pair => (not is_back(set, confused, pair), -likeness_of(pair)))
  queue
}

fn is_back(set: IconSet, confused: Set<(IconId, IconId)>, pair: Pair) -> Bool {
  set.was_ever_judged(pair) or confused.has(pair.icons())
}

// How many of these judged pairs a change would leave without a verdict. It's tried on a copy.
pub fn count_requeued(set: IconSet, judged: [Pair], make_change: fn(edit IconSet)) -> Int {
  var changed = copy set
  make_change(edit changed)
  judged.count(pair => changed.verdict(pair) is none)
}

// Sparing an icon, or stopping, leaves the same pairs in the queue. model.tests checks their order.
pub proof fn sparing_keeps_the_queue(
  before: IconSet,
  id: IconId,
  is_spared: Bool,
  threshold: Percent,
  likeness_of: pure fn(Pair) -> Percent,
) {
  spec was = queue_for(before, threshold, likeness_of)
  spec now = queue_for(with_sparing(before, id, is_spared), threshold, likeness_of)
  claim every pair: Pair { now.has(pair) == was.has(pair) }

  after = with_sparing(before, id, is_spared)
  prove every pair: Pair { comes_back(after, pair) == comes_back(before, pair) }
}

spec fn with_sparing(before: IconSet, id: IconId, is_spared: Bool) -> IconSet {
  var set = before
  set.set_spared(id, is_spared)
  set
}
