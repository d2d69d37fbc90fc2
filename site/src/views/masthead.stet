// The bar across the top.
import icons { Icon }
import ../state/workspace

pub view Masthead() {
  <header class="masthead">
    <h1><Logo/>"Icons Too Much Alike"</h1>
    <button class="ghost icon" aria-label="Undo" data-tip="Undo" disabled={not workspace.can_undo} on.click={workspace.step_back()}>
      <Icon name={icons.undo_2}/>
    </button>
    <button class="ghost icon" aria-label="Redo" data-tip="Redo" disabled={not workspace.can_redo} on.click={workspace.step_forward()}>
      <Icon name={icons.redo_2}/>
    </button>
  </header>
}

view Logo() {
  <svg class="logo" viewBox="0 0 32 24" fill="none" stroke-width="3" aria-hidden="true">
    <circle class="first-ink" cx="12" cy="12" r="9.5" stroke="currentColor"/>
    <rect class="second-ink" x="11" y="3" width="18" height="18" rx="6" stroke="currentColor"/>
  </svg>
}
