// The keyboard shortcuts.
import widgets/shortcuts
import ./rules/icon_set { Verdict }
import ./state/navigation
import ./state/review

type Action = answer(Verdict) | flash
type Shortcut = shortcuts.Command<Action>

const in_review: List<Shortcut> = [
  Shortcut { id: :answer(:distinct), label: "Distinct", keys: "d" },
  Shortcut { id: :answer(:confusable), label: "Confusable", keys: "c" },
  Shortcut { id: :flash, label: "Flash", keys: "f" },
]

var listener = shortcuts.Listener()

pub fn press(key: KeyEvent) {
  if navigation.section != :review { return }
  chosen = @listener.press(key, in_review) else return
  match chosen {
    :answer(verdict) => review.answer(verdict)
    :flash => review.flash_again()
  }
}
