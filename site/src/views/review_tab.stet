// The Review tab: the stage, and the queue beside it.
import icons { Icon }
import ../rules/pairs { Pair }
import ../state/findings
import ../state/navigation
import ../state/review
import ./loupe { Loupe }
import ./names { names_of }
import ./stage { Stage }
import ./status { PairPicture, status_of }

pub view ReviewTab() {
  <div class="review">
    <div class="stack">
      if review.pair is some(pair) {
        <Stage pair={pair}/>
        <Loupe pair={pair}/>
      } else {
        <EmptyQueue/>
      }
    </div>
    <Queue/>
  </div>
}

view EmptyQueue() {
  <section class="block all-done">
    <Icon name={icons.list_checks}/>
    if findings.closest_first.is_empty() {
      <h2>"No two icons share a screen"</h2>
      <p>"Only icons that people see together are compared."</p>
      <button class="primary" on.click={navigation.go_to(:screens)}>"Set up screens"</button>
    } else if findings.judged_count == 0 {
      <h2>"No pair is {findings.threshold}% alike"</h2>
      <p>"Lower the threshold to be asked about more distant pairs."</p>
    } else {
      judged = findings.judged_count.with_noun("pair", "pairs")
      <h2>"The queue is clear"</h2>
      <p>"You judged {judged}, and found {findings.confusable.size} confusable."</p>
      if not findings.confusable.is_empty() {
        <button class="primary" on.click={navigation.go_to(:redraw)}>"See the redraw list"</button>
      }
    }
  </section>
}

view Queue() {
  live total = findings.queue.size + findings.judged_count

  <aside class="block" aria-label="Queue">
    <div class="tally">
      <h3>"Queue"</h3>
      <span class="muted">"{findings.judged_count} of {@total} judged"</span>
      <progress aria-label="Progress" value={findings.judged_count} max={max(1, @total)}></progress>
    </div>
    <label>
      "Ask about pairs at least {findings.threshold}% alike"
      <input
        type="range"
        min="50"
        max="100"
        value={findings.threshold}
        on.input={findings.set_threshold(value)}
      />
    </label>
    <ol class="queue" class.flashing={review.is_flashing}>
      for pair in findings.queue key pair row_height 56 { <li><QueuedPair pair={pair}/></li> }
    </ol>
  </aside>
}

view QueuedPair(pair: Pair) {
  fn pick() {
    review.start(pair)
    Window.scroll_into_view("stage")
  }

  <button class="plain" aria-current={if review.pair == pair { "true" }} on.click={pick()}>
    <PairPicture pair={pair}/>
    <span class="about">
      <span class="names">{names_of(pair)}</span>
      <small>
        "{findings.likeness_of(pair)}% alike at {pair.size} px"
        status = status_of(pair)
        if status is :requeued | :recheck {
          <b class={status.name}>" · {status.label.lower_ascii()}"</b>
        }
      </small>
    </span>
  </button>
}
