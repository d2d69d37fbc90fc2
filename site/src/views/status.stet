// Where a pair stands. A status's name is also the class that gives it its color.
import ../rules/pairs { Pair }
import ../state/findings
import ../state/workspace
import ./pictures { IconPicture }

pub table Status | label: Str {
  waiting        | "To review"
  requeued       | "Requeued"
  recheck        | "To recheck"
  confusable     | "Confusable"
  distinct       | "Distinct"
  unasked        | "Not close"
}

pub fn status_of(pair: Pair) -> Status {
  match workspace.set.verdict(pair) {
    some(:confusable) => :confusable
    some(:distinct) => :distinct
    none if workspace.set.was_ever_judged(pair) => :requeued
    none if findings.is_confused_at_any_size(pair) => :recheck
    none => if findings.is_queued(pair) { :waiting } else { :unasked }
  }
}

// The other sizes at which a pair's icons were found confusable, as in "16 and 24 px". It's none if
// there aren't any, or if the pair has a verdict of its own.
pub fn confused_at(pair: Pair) -> Text? {
  if workspace.set.verdict(pair) is not none { return none }
  others = workspace.set.confusions().filter(it => it.icons() == pair.icons() and it != pair)
  sizes: List<Text> = others.map(it => it.size).sorted().map(size => "{size}")
  if sizes.is_empty() { none } else { "{sizes.join(" and ")} px" }
}

pub view StatusBadge(pair: Pair) {
  status = status_of(pair)

  <span class="verdict {status.name}">{status.label}</span>
}

pub view PairPicture(pair: Pair) {
  <span class="pair-picture"><IconPicture id={pair.first}/><IconPicture id={pair.second}/></span>
}
