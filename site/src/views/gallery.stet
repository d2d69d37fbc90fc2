// The Icons tab.
import icons { Icon }
import ../rules/pairs { IconId, Pair }
import ../state/findings
import ../state/navigation
import ../state/workspace
import ./names { name_of }
import ./paste_dialog { PasteDialog }
import ./pictures { IconPicture }
import ./spotlight { Spotlight }

pub view Gallery() {
  var is_pasting = false

  if findings.closest_first.first_where(is_unsettled) is some(pair) { <Spotlight pair={pair}/> }
  <header class="heading">
    <hgroup>
      <h2>{workspace.set.icons.size.with_noun("icon", "icons")}</h2>
      if not workspace.set.icons.is_empty() {
        <p>"Open one to revise it, or to lock it against redrawing."</p>
      }
    </hgroup>
    <button on.click={@is_pasting = true}><Icon name={icons.plus}/>"Add or update icons"</button>
  </header>
  if workspace.set.icons.is_empty() {
    <p class="empty">
      "Choose “Add or update icons” to paste your own, or “New set” to generate some."
    </p>
  }
  if @is_pasting { <PasteDialog on.close={@is_pasting = false}/> }
  <ul class="tiles">
    for id, _ in workspace.set.icons { <li><Tile id={id}/></li> }
  </ul>
}

fn is_unsettled(pair: Pair) -> Bool {
  findings.is_queued(pair) or workspace.set.verdict(pair) == some(:confusable)
}

view Tile(id: IconId) {
  live needs_redraw = findings.to_redraw.icons.has(id)

  <button class="plain tile" class.confusable={@needs_redraw} on.click={navigation.open_editor(id)}>
    if workspace.set.is_locked(id) {
      <i class="lock" role="img" aria-label="locked"><Icon name={icons.lock}/></i>
    }
    <IconPicture id={id}/>
    <span class="name">{name_of(id)}</span>
    if not workspace.set.screens.any((_, screen) => screen.icons.has(id)) {
      <span class="name warning">"on no screen"</span>
    }
    if findings.drawing_of(id)?.parts.is_empty() == true {
      <span class="name danger">"can’t be drawn"</span>
    }
    if workspace.set.is_spared(id) { <span class="name spared">"spared"</span> }
    if @needs_redraw { <span class="name danger">"to redraw"</span> }
  </button>
}
