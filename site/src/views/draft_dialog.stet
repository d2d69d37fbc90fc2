// A dialog that holds a draft. Its own buttons close it at once, and anything else asks first if
// the draft has changes.
import router
import widgets/dialog

const question = "Discard your changes?"

pub view DraftDialog(has_changes: Bool, on.close, children: view(), ...dialog) {
  task ask_before_leaving {
    run while has_changes

    await router.ask_before_leaving(question)
  }

  action dismiss() {
    skip if running

    if not has_changes or await confirm_discard() {
      await on.close()
    } else {
      // Chromium may send one Escape to both dialogs, which mustn't ask the question again.
      await sleep(0ms)
    }
  }

  <dialog.AlertDialog on.close={dismiss()} ...>children()</dialog.AlertDialog>
}

// For a dialog whose change was refused by `workspace.change_as_previewed`.
pub view StaleNotice() {
  <p class="warning" role="alert">
    "Another tab had just changed the set, so nothing was applied. Check the preview again."
  </p>
}

fn confirm_discard() -> Bool {
  await dialog.confirm(question, accept: "Discard", decline: "Keep editing", is_destructive: true)
}
