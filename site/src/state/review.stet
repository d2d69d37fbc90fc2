// The pair that's under review, and its flash.
import browser
import page
import tab
import ../art/frames { Frame, frames_of }
import ../rules/icon_set { Showing, Verdict }
import ../rules/pairs { Pair }
import ./findings
import ./workspace

// Each condition shows for about as long as a glance, after a blank that clears the eye.
const blank_time = 250ms
const glance_time = 500ms

// A pair that the designer chose, in place of the first in the queue.
var picked: Pair? = none

type Flash =
  | idle
  // No frame is lit during a blank, or while there's no pair to show.
  | playing(lit: Frame?)
  // It has played from start to finish. A verdict is given on this, and on nothing else.
  | seen(Showing)
  // Its pictures left the window before it ended.
  | cut_off

var flash = Flash.idle

// Flashing the same pair again changes nothing else that the tasks watch, so they restart on this.
var starts = 0

pub live pair: Pair? = if @picked is some(it) and findings.is_paired(it) {
  it
} else {
  findings.queue.first()
}

live showing = if @pair is some(it) { workspace.set.showing(it) } else { none }
pub live is_running = @flash is :playing(_) | :seen(_)
pub live lit: Frame? = if @flash is :playing(frame) { frame } else { none }
pub live has_left_window = @flash is :cut_off
pub live can_answer = @flash is :seen(shown) and @showing == shown
pub live is_flashing = @is_running and @showing is not none and not @can_answer

// While the review is running, each new pair or drawing is flashed as it comes up.
// allow(stops-itself): It only moves from one running state to another.
task play {
  run while @is_running
  restart on @showing, @starts

  move_on(:playing(none))
  shown = copy (@showing else return)
  for frame in frames_of(shown) {
    await sleep(blank_time)
    move_on(:playing(frame))

    // A hidden tab gets no frames, so a flash can't finish where nobody sees it.
    _ = await Window.next_frame()
    await sleep(glance_time)
    move_on(:playing(none))
  }

  move_on(:seen(shown))
}

// A wait may end in the very event that cuts the flash off, before `play` has been stopped.
fn move_on(next: Flash) {
  if @is_running { @flash = next }
}

// A flash brings its pictures into the window, and ends without counting if they leave it.
task keep_flash_in_window {
  run while @is_flashing
  restart on @showing, @starts

  await next_draw()
  if not are_pictures_in_window() {
    // The whole stage may not fit, and then the bar comes first.
    for id in ["stage", "flash-bar"] { Window.scroll_into_view(id) }
    await next_draw()
  }

  loop {
    _ = await Window.next_frame()
    if not are_pictures_in_window() { break }
  }

  @flash = :cut_off
}

// This leaves out what's under a scroll bar, or beyond the edge after a pinch.
fn are_pictures_in_window() -> Bool {
  shown = window.visual_viewport else return false
  ["#flash-bar > :first-child", "#flash-bar > :last-child"].all(selector => {
    box = page.rect(selector) else return false
    0.0 <= box.x - shown.offset_left <= shown.width - box.width
      and 0.0 <= box.y - shown.offset_top <= shown.height - box.height
  })
}

// Hiding the tab cuts a glance short, so a flash that hadn't ended starts over.
task restart_unseen_flash {
  restart on tab.visible

  if not @can_answer { @starts += 1 }
}

pub fn start(chosen: Pair?) {
  @picked = chosen
  flash_again()
}

pub fn flash_again() {
  @flash = :playing(none)
  @starts += 1
}

pub fn stop() {
  @picked = none
  @flash = :idle
}

pub fn answer(verdict: Verdict) {
  if not @can_answer { return }
  :seen(shown) = copy @flash else return
  workspace.change(set => _ = set.judge(shown, verdict))
  start(none)
}
