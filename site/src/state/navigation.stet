// Which tab is open, and which icon is being edited.
import ../rules/pairs { IconId, Pair }
import ./review

pub table Section | label: Str {
  icons           | "Icons"
  screens         | "Screens"
  review          | "Review"
  redraw          | "Redraw"
  pairs           | "Pairs"
}

pub var section = Section.icons
pub var edited_icon: IconId? = none

pub fn open_editor(id: IconId) { @edited_icon = id }
pub fn close_editor() { @edited_icon = none }

pub fn go_to(next: Section) {
  review.stop()
  @section = next
  Window.scroll_into_view("sections")
}

// Flashes this pair at once, or else the first in the queue.
pub fn start_review(pair: Pair?) {
  go_to(:review)
  review.start(pair)
  Window.focus("flash")
}
