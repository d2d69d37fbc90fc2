// What the icon's and the screen's editors share. Another tab may remove what one is editing, or
// replace the whole set, and then it mustn't change anything.
import ../rules/edits { is_same_set }
import ../rules/icon_set { IconSet, ScreenId }
import ../rules/pairs { IconId }
import ./workspace

pub type Subject = icon(IconId) | screen(ScreenId) | new_screen

pub helper editing(subject: Subject) {
  var opened_set = workspace.set
  pub live is_gone = is_removed(subject) or not is_same_set(workspace.set, @opened_set)

  // This is `workspace.try_change`, but it also refuses if the subject turns out to have gone.
  pub fn try_change(make_change: fn(edit IconSet) -> Bool) -> Bool {
    workspace.try_change(set => not @is_gone and make_change(edit set))
  }

  // Returns false if the subject had already gone.
  pub fn remove() -> Bool {
    try_change(set => {
      match subject {
        :icon(id) => set.remove_icon(id)
        :screen(id) => set.remove_screen(id)
        :new_screen => {}
      }

      true
    })
  }
}

fn is_removed(subject: Subject) -> Bool {
  match subject {
    :icon(id) => not workspace.set.icons.has(id)
    :screen(id) => not workspace.set.screens.has(id)
    :new_screen => false
  }
}
