// The pair that's under review, and its flash.
import tab
import ../art/frames { Frame, frames_of }
import ../rules/icon_set { Showing, Verdict }
import ../rules/pairs { Pair }
import ./findings
import ./workspace

// Each condition shows for about as long as a glance, after a blank that clears the eye.
const blank_time = 250ms
const glance_time = 500ms

// A pair that the designer chose, in place of the first in the queue.
var picked: Pair? = none
var starts = 0

// What was last flashed from start to finish. A verdict is given on this, and on nothing else.
var seen: Showing? = none

pub var is_running = false
pub var lit: Frame? = none

pub live pair: Pair? = if @picked is some(it) and findings.is_paired(it) {
  it
} else {
  findings.queue.first()
}

live showing = if @pair is some(it) { workspace.set.showing(it) } else { none }
pub live can_answer = @is_running and @seen is not none and @seen == @showing
pub live is_flashing = @is_running and @showing is not none and not @can_answer

task flash {
  run while @is_running
  restart on @showing, @starts

  (@seen, @lit) = (none, none)
  shown = copy (@showing else return)
  for frame in frames_of(shown) {
    await sleep(blank_time)
    @lit = frame

    // A hidden tab gets no frames, so a flash can't finish where nobody sees it.
    _ = await Window.next_frame()
    await sleep(glance_time)
    @lit = none
  }

  @seen = shown
}

// Hiding the tab cuts a glance short, so a flash that hadn't ended starts over.
task restart_unseen_flash {
  restart on tab.visible

  if not @can_answer { @starts += 1 }
}

pub fn start(chosen: Pair?) {
  @picked = chosen
  flash_again()
}

pub fn flash_again() {
  @is_running = true
  @starts += 1
}

pub fn stop() {
  @is_running = false
  (@picked, @seen, @lit) = (none, none, none)
}

pub fn answer(verdict: Verdict) {
  if not @can_answer { return }
  shown = @seen.take() else return
  workspace.change(set => _ = set.judge(shown, verdict))
  start(none)
}
