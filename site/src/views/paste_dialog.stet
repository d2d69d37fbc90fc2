// The dialog that adds icons or updates them, from pasted text or from files.
import uploads
import widgets/toasts
import ../rules/icon_set { ScreenId }
import ../rules/queue { count_requeued }
import ../rules/update { Placement, Switched, additions_in, apply_update, revise_all, revisions_in }
import ../state/findings
import ../state/intake { intake }
import ../state/workspace
import ./batch_preview { BatchPreview }
import ./code_fields { SvgField }
import ./draft_dialog { DraftDialog, StaleNotice }

const example =
  "save\n<svg viewBox=\"0 0 24 24\">…</svg>\n\nopen\n<svg viewBox=\"0 0 24 24\">…</svg>"

pub view PasteDialog(on.close) {
  var text = ""
  live incoming = intake(@text, on.read: @text += value)
  var chosen_screens = Set<ScreenId>()
  var had_no_screens = workspace.set.screens.is_empty()
  var makes_screen = @had_no_screens
  var switched: Switched = Set()
  var was_stale = false
  live additions = additions_in(@incoming.entries)
  live revisions = revisions_in(@incoming.entries, @switched)
  live requeued =
    count_requeued(workspace.set, findings.judged, set => revise_all(edit set, @revisions))
  live can_apply = not @incoming.is_reading and @additions.size + @revisions.size > 0
  live has_changes = not @text.is_blank()
    or @incoming.is_reading
    or not @chosen_screens.is_empty()
    or @makes_screen != @had_no_screens

  fn apply() {
    if not @can_apply { return }
    notice = "{@additions.size.with_noun("icon", "icons")} added, and {@revisions.size} updated."
    placement = Placement { screens: @chosen_screens.keys(), makes_screen: @makes_screen }
    @was_stale = not workspace.change_as_previewed(set => {
      apply_update(edit set, @revisions, @additions, placement)
    })

    if @was_stale { return }
    toasts.show(notice, kind: :success)
    on.close()
  }

  <DraftDialog
    class="roomy"
    aria-label="Add or update icons"
    has_changes={@has_changes}
    on.close={on.close()}
  >
    <form on.submit={apply()}>
      <hgroup>
        <h2>"Add or update icons"</h2>
        <p>
          "Paste as many SVGs as you like, each under its name. Bare shapes or path data work too."
        </p>
      </hgroup>
      <uploads.DropZone class="stack" on.files={@incoming.read_files(value)}>
        <SvgField text={edit @text} placeholder={example} autofocus/>
        <div class="row">
          <uploads.FileButton class="small" accept=".svg" on.files={@incoming.read_files(value)}>
            "Choose SVG files"
          </uploads.FileButton>
          <small class="muted">"or drop them here"</small>
          if not @incoming.refused_files.is_empty() {
            <button type="button" class="link end" on.click={@incoming.forget_refused_files()}>
              "Remove {@incoming.refused_files.size.with_noun("unreadable file", "unreadable files")}"
            </button>
          }
        </div>
      </uploads.DropZone>
      <BatchPreview
        entries={@incoming.entries}
        readings={@incoming.readings}
        switched={edit @switched}
      />
      <ScreenChoices chosen={edit @chosen_screens} makes_screen={edit @makes_screen}/>
      <p class="outcome" role="status">
        if not @incoming.entries.is_empty() {
          "{@requeued.with_noun("judged pair", "judged pairs")} will go back to the queue."
        }
      </p>
      if @was_stale { <StaleNotice/> }
      <footer>
        <button type="button" on.click={on.close()}>"Cancel"</button>
        <button class="primary" disabled={not @can_apply}>"Apply"</button>
      </footer>
    </form>
  </DraftDialog>
}

view ScreenChoices(edit chosen: Set<ScreenId>, edit makes_screen: Bool) {
  <fieldset class="choices">
    <legend>"Put them on " <small class="muted">"(new icons only)"</small></legend>
    for id, screen in workspace.set.screens {
      <label>
        <input
          type="checkbox"
          checked={@chosen.has(id)}
          on.change={if checked { @chosen.add(id) } else { @chosen.swap_remove(id) }}
        />
        {screen.name}
      </label>
    }
    <label><input type="checkbox" checked={edit @makes_screen}/>"A new screen"</label>
  </fieldset>
}
