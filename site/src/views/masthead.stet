// The bar across the top.
import browser
import icons { Icon }
import ../state/review
import ../state/workspace
import ./set_dialog { SetDialog }

pub view Masthead() {
  var is_replacing = false

  // The dialog covers the stage, so a flash mustn't go on behind it.
  fn open_dialog() {
    review.stop()
    @is_replacing = true
  }

  <header class="masthead">
    <h1><Logo/>"Icons Too Much Alike"</h1>
    <button
      class="ghost icon"
      aria-label="Undo"
      data-tip="Undo"
      disabled={not workspace.can_undo}
      on.click={workspace.step_back()}
    >
      <Icon name={icons.undo_2}/>
    </button>
    <button
      class="ghost icon"
      aria-label="Redo"
      data-tip="Redo"
      disabled={not workspace.can_redo}
      on.click={workspace.step_forward()}
    >
      <Icon name={icons.redo_2}/>
    </button>
    <button
      class="ghost icon wide-only"
      aria-label="Download this set"
      data-tip="Download this set"
      on.click={workspace.download()}
    >
      <Icon name={icons.download}/>
    </button>
    <button on.click={open_dialog()}>"New set"</button>
  </header>
  if workspace.unreadable_text is some(text) { <UnreadableSet text={text}/> }
  if workspace.has_rival { <RivalSet/> }
  if @is_replacing { <SetDialog on.close={@is_replacing = false}/> }
}

view UnreadableSet(text: Str) {
  <div class="alert warning row" role="alert">
    <p>
      <b>"The set that was saved in this browser can’t be read."</b>
      " A sample has taken its place. Keep a copy before you leave."
    </p>
    <button class="small end" on.click={Files.download(File([text], "unreadable-icon-set.json"))}>
      "Download its text"
    </button>
  </div>
}

view RivalSet() {
  task come_into_view { Window.scroll_into_view("rival") }

  <div id="rival" class="alert warning stack" role="alert">
    <p>
      <b>"Another tab has saved changes, and this tab has some that couldn’t be saved."</b>
      " Which set do you want to keep? The other one’s changes are lost, and nothing here is saved until you choose."
    </p>
    <div class="row">
      <button
        class="small"
        disabled={not workspace.can_take_rival}
        on.click={workspace.take_rival_set()}
      >
        "Keep the other tab’s"
      </button>
      <button class="small" on.click={workspace.keep_own_set()}>"Keep this tab’s"</button>
      <button class="small ghost" on.click={workspace.download()}>
        "Download this tab’s first"
      </button>
    </div>
  </div>
}

view Logo() {
  <svg class="logo" viewBox="0 0 32 24" fill="none" stroke-width="3" aria-hidden="true">
    <circle class="first-ink" cx="12" cy="12" r="9.5" stroke="currentColor"/>
    <rect class="second-ink" x="11" y="3" width="18" height="18" rx="6" stroke="currentColor"/>
  </svg>
}
