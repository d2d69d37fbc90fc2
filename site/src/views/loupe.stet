// A pair's pixels, enlarged. It starts out closed, since a long look would spoil the glance.
import ../art/likeness { Condition }
import ../art/raster { Bitmap }
import ../rules/pairs { Pair }
import ../state/findings
import ../state/review
import ./names { name_of }
import ./pictures { Pixels }

pub view Loupe(pair: Pair) {
  first = findings.looks_of(pair.first, pair.size) else return
  second = findings.looks_of(pair.second, pair.size) else return

  <details class="block">
    <summary>"Look closer"</summary>
    <div class="comparisons" class.flashing={review.is_flashing}>
      for condition in Condition.all {
        <Comparison
          label={condition.label}
          first={first.when(condition)}
          second={second.when(condition)}
        />
      }
    </div>
    <p class="muted">
      "Gray is ink that they share. The rest belongs only to "
      <b class="first-ink">{name_of(pair.first)}</b> " or only to "
      <b class="second-ink">{name_of(pair.second)}</b> "."
    </p>
  </details>
}

view Comparison(label: Str, first: Bitmap, second: Bitmap) {
  <figure>
    <figcaption><b>{label}</b> " {likeness.shared_ink(first, second)}% alike"</figcaption>
    <Pixels bitmap={first}/>
    <Pixels bitmap={second}/>
    <div class="overlay">
      <span class="shared"><Pixels bitmap={first.without(first.without(second))}/></span>
      <span class="first-ink"><Pixels bitmap={first.without(second)}/></span>
      <span class="second-ink"><Pixels bitmap={second.without(first)}/></span>
    </div>
  </figure>
}
