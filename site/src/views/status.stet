// Where a pair stands. A status's name is also the class that gives it its color.
import ../rules/pairs { Pair }
import ../state/findings
import ../state/workspace
import ./pictures { IconPicture }

pub table Status | label: Str {
  waiting        | "To review"
  requeued       | "Requeued"
  recheck        | "To recheck"
  confusable     | "Confusable"
  distinct       | "Distinct"
  unasked        | "Not close"
}

pub fn status_of(pair: Pair) -> Status {
  match workspace.set.verdict(pair) {
    some(:confusable) => :confusable
    some(:distinct) => :distinct
    none if workspace.set.was_ever_judged(pair) => :requeued
    none if findings.is_confused_at_any_size(pair) => :recheck
    none => if findings.is_queued(pair) { :waiting } else { :unasked }
  }
}

pub view StatusBadge(pair: Pair) {
  status = status_of(pair)

  <span class="verdict {status.name}">{status.label}</span>
}

pub view PairPicture(pair: Pair) {
  <span class="pair-picture"><IconPicture id={pair.first}/><IconPicture id={pair.second}/></span>
}
