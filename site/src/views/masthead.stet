// The bar across the top.
import browser
import icons { Icon }
import ../state/review
import ../state/workspace
import ./set_dialog { SetDialog }

pub view Masthead() {
  var is_replacing = false

  // The dialog covers the stage, so a flash mustn't go on behind it.
  fn open_dialog() {
    review.stop()
    @is_replacing = true
  }

  <header class="masthead">
    <h1><Logo/>"Icons Too Much Alike"</h1>
    <button
      class="ghost icon"
      aria-label="Undo"
      data-tip="Undo"
      disabled={not workspace.can_undo}
      on.click={workspace.step_back()}
    >
      <Icon name={icons.undo_2}/>
    </button>
    <button
      class="ghost icon"
      aria-label="Redo"
      data-tip="Redo"
      disabled={not workspace.can_redo}
      on.click={workspace.step_forward()}
    >
      <Icon name={icons.redo_2}/>
    </button>
    <button
      class="ghost icon wide-only"
      aria-label="Download this set"
      data-tip="Download this set"
      on.click={workspace.download()}
    >
      <Icon name={icons.download}/>
    </button>
    <button on.click={open_dialog()}>"New set"</button>
  </header>
  if workspace.unreadable_text is some(text) { <UnreadableSet text={text}/> }
  if @is_replacing { <SetDialog on.close={@is_replacing = false}/> }
}

view UnreadableSet(text: Str) {
  <div class="alert warning row" role="alert">
    <p>
      <b>"The set that was saved in this browser can’t be read."</b>
      " A sample has taken its place. Keep a copy before you leave."
    </p>
    <button class="small end" on.click={Files.download(File([text], "unreadable-icon-set.json"))}>
      "Download its text"
    </button>
  </div>
}

view Logo() {
  <svg class="logo" viewBox="0 0 32 24" fill="none" stroke-width="3" aria-hidden="true">
    <circle class="first-ink" cx="12" cy="12" r="9.5" stroke="currentColor"/>
    <rect class="second-ink" x="11" y="3" width="18" height="18" rx="6" stroke="currentColor"/>
  </svg>
}
