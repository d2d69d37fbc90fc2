// Where a pair is flashed at its true size, and judged.
import icons { Icon }
import widgets/shortcuts { KeyCaps }
import ../art/likeness { Condition }
import ../art/raster { Bitmap }
import ../rules/icon_set { Verdict }
import ../rules/pairs { Pair, PixelSize }
import ../state/review
import ../state/workspace
import ./names { names_of, screens_showing }
import ./pictures { Pixels }
import ./status { StatusBadge }

pub view Stage(pair: Pair) {
  <section id="stage" class="block stage" aria-label="Flash test">
    <header class="heading">
      <hgroup>
        <h2>{names_of(pair)}</h2>
        <p>"Together at {pair.size} px on {screens_showing(pair)}"</p>
        if confused_at(pair) is some(sizes) {
          <p>"Asked because you’ve found these icons confusable at {sizes}."</p>
        }
      </hgroup>
      <StatusBadge pair={pair}/>
    </header>
    <div class="viewport">
      <ol class="conditions">
        for condition in Condition.all {
          <li aria-current={if review.lit?.condition == condition { "step" }}>
            {condition.label}
          </li>
        }
      </ol>
      <div id="flash-bar" class="toolbar" style.gap="{pair.size}px">
        <Slot bitmap={review.lit?.first} size={pair.size}/>
        <Slot bitmap={review.lit?.second} size={pair.size}/>
      </div>
      <button
        class={if review.is_running { "ghost" } else { "primary" }}
        id="flash"
        aria-label="Flash"
        on.click={review.flash_again()}
      >
        <Icon name={icons.zap}/>
        if review.is_running { "Flash again" } else { "Flash this pair" }
        <KeyCaps keys="f"/>
      </button>
    </div>
    <p class="prompt" role="status">{prompt()}</p>
    <div class="answers">
      <Answer verdict={:distinct} label="Distinct" keys="d"/>
      <Answer verdict={:confusable} label="Confusable" keys="c"/>
    </div>
  </section>
}

// The other sizes at which a pair's icons were found confusable, as in "16 and 24 px". It's none if
// there aren't any, or if the pair has a verdict of its own.
fn confused_at(pair: Pair) -> Text? {
  if workspace.set.verdict(pair) is not none { return none }
  others = workspace.set.confusions().filter(it => it.icons() == pair.icons() and it != pair)
  sizes: List<Text> = others.map(it => it.size).sorted().map(size => "{size}")
  if sizes.is_empty() { none } else { "{sizes.join(" and ")} px" }
}

fn prompt() -> Text {
  if review.can_answer { return "Could you tell them apart every time?" }
  if review.is_running { return "Watch the bar…" }
  if review.has_left_window {
    return "The pair left the window, so that flash didn’t count."
  }

  "The pair will flash three times in the bar, at its true size."
}

view Slot(bitmap: Bitmap?, size: PixelSize) {
  <span class="slot" style.width="{size}px" style.height="{size}px">
    if bitmap is some(lit) { <Pixels bitmap={lit}/> }
  </span>
}

// A button that's really disabled would lose the focus at each flash. While Enter is held, the
// browser would click it over and over.
view Answer(verdict: Verdict, label: Str, keys: shortcuts.Keys) {
  <button
    class={verdict.name}
    aria-label={label}
    aria-disabled={not review.can_answer}
    on.click={review.answer(verdict)}
    on.keydown={if event.repeat and event.key == "Enter" { event.prevent_default() }}
  >
    {label}
    <KeyCaps keys={keys}/>
  </button>
}
