// The banner that shows a close pair melting into one shape.
import ../art/likeness { Condition }
import ../rules/pairs { IconId, Pair }
import ../state/findings
import ../state/navigation
import ./names { name_of }
import ./pictures { IconPicture, Pixels }

pub view Spotlight(pair: Pair) {
  <section class="spotlight dark">
    <div class="pitch">
      <h2>"Distinct on the canvas. " <em>"Twins in the toolbar."</em></h2>
      <p>
        <b>{name_of(pair.first)}</b> " and " <b>{name_of(pair.second)}</b>
        " share a screen at " <b>"{pair.size} px"</b>
        ", where they’re {findings.likeness_of(pair)}% alike."
      </p>
      if not findings.queue.is_empty() {
        <button class="primary" on.click={navigation.start_review(none)}>
          "Review {findings.queue.size.with_noun("close pair", "close pairs")}"
        </button>
      }
    </div>
    <div class="melt">
      <Melting id={pair.first} pair={pair}/>
      <Melting id={pair.second} pair={pair}/>
      <small>"As drawn"</small>
      for condition in Condition.all { <small>{condition.label}</small> }
    </div>
  </section>
}

view Melting(id: IconId, pair: Pair) {
  looks = findings.looks_of(id, pair.size) else return

  <div class={if id == pair.first { "first-ink" } else { "second-ink" }}>
    <IconPicture id={id}/>
    for condition in Condition.all { <Pixels bitmap={looks.when(condition)}/> }
  </div>
}
