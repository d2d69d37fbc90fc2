// The keyboard shortcuts.
import widgets/shortcuts
import ./rules/icon_set { Verdict }
import ./state/navigation
import ./state/review
import ./state/workspace

type Action = answer(Verdict) | flash | undo | redo
type Shortcut = shortcuts.Command<Action>

const everywhere: List<Shortcut> = [
  Shortcut { id: :undo, label: "Undo", keys: "mod+z" },
  Shortcut { id: :redo, label: "Redo", keys: "mod+shift+z" },
]

const in_review: List<Shortcut> = [
  Shortcut { id: :answer(:distinct), label: "Distinct", keys: "d" },
  Shortcut { id: :answer(:confusable), label: "Confusable", keys: "c" },
  Shortcut { id: :flash, label: "Flash", keys: "f" },
]

var listener = shortcuts.Listener()
live available = if navigation.section == :review { in_review + everywhere } else { everywhere }

pub fn press(key: KeyEvent) {
  chosen = @listener.press(key, @available) else return
  match chosen {
    :answer(verdict) => if not key.repeat { review.answer(verdict) }
    :flash => review.flash_again()
    :undo => workspace.step_back()
    :redo => workspace.step_forward()
  }
}
