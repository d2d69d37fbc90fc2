// The dialog in which an icon is revised, renamed, locked, downloaded or removed.
import browser
import widgets/toasts
import ../art/pasted
import ../art/svg
import ../art/svg_file
import ../rules/edits { IconEdit, is_blocked_by_lock, save_icon }
import ../rules/pairs { IconId }
import ../rules/queue { count_requeued }
import ../state/editing { editing }
import ../state/findings
import ../state/workspace
import ./code_fields { SvgField }
import ./draft_dialog { DraftDialog }
import ./revision { Neighbors, Preview, StartingPoints }

pub view IconEditor(id: IconId, on.close) {
  live subject = editing(:icon(id))
  var opened = workspace.set.icons[id]
  var name = @opened.name
  var text = Text(@opened.source())
  var unlocks = false
  var locks = false
  live icon = if @subject.is_gone { @opened } else { workspace.set.icons[id] }
  live is_locked = @locks or (@icon.is_locked and not @unlocks)
  live source = if @icon.versions.has(@text) { @text } else { pasted.as_svg(@text) }
  live drawing = svg.drawing_or_blank(@source)
  live change = IconEdit {
    name: if @name == @opened.name { none } else { if_changed(@opened.name, @name.trim()) },
    unlocks: @unlocks,
    source: if_changed(@opened.source(), @source),
    locks: @locks,
  }

  live has_changes = @name.trim() != @opened.name.trim()
    or @change.source is not none
    or @is_locked != @icon.is_locked
  live judged = findings.pairs_with(id).filter(pair => workspace.set.verdict(pair) is not none)
  live requeued =
    count_requeued(workspace.set, @judged, set => _ = save_icon(edit set, id, @change))
  live problem: Text? = if @subject.is_gone {
    "Another tab has removed this icon, or replaced the set. Copy your drawing to keep it."
  } else if svg.problem_with(@source) is some(found) {
    found
  } else if is_blocked_by_lock(@icon, @change) {
    "Another tab has locked {@icon.name}. Unlock it to save this drawing."
  } else {
    problem_with_name(id, @change.name else @icon.name)
  }

  // A field that hasn't been changed follows another tab's changes, so Save gives what's shown.
  task follow_other_tabs {
    restart on @icon

    if @change.name is none { @name = @icon.name }
    if @change.source is none { @text = @icon.source() }
    @opened = @icon
  }

  fn switch_lock(is_on: Bool) {
    @locks = is_on
    if @icon.is_locked and not is_on { @unlocks = true }
  }

  fn save() {
    var count = 0
    is_saved = @subject.try_change(set => {
      if @problem is not none { return false }
      count = @requeued
      save_icon(edit set, id, @change)
    })

    if not is_saved { return }
    if count > 0 {
      toasts.show("{count.with_noun("pair is", "pairs are")} back in the queue.")
    }

    on.close()
  }

  fn download() {
    contents = svg_file.as_file(@icon.source())
    Files.download(File([contents], "{@icon.name}.svg", type: "image/svg+xml"))
  }

  <DraftDialog
    class="roomy editor"
    aria-label="Edit {@icon.name}"
    has_changes={@has_changes}
    on.close={on.close()}
  >
    <form on.submit={save()}>
      <h2>"Edit {@icon.name}"</h2>
      <div class="halves">
        <div class="stack">
          <div class="identity">
            <input aria-label="Name" value={edit @name}/>
            <label>
              <input
                type="checkbox"
                role="switch"
                checked={@is_locked}
                on.change={switch_lock(checked)}
              />
              "Locked"
            </label>
          </div>
          <SvgField text={edit @text} readonly={@is_locked}/>
          if @is_locked {
            <p class="muted">"A locked icon keeps its drawing, and is never on the redraw list."</p>
          } else {
            <StartingPoints id={id} icon={@icon} text={edit @text}/>
          }
        </div>
        <div class="stack">
          <Preview id={id} drawing={@drawing}/>
          if not @subject.is_gone and not @drawing.parts.is_empty() {
            <Neighbors id={id} drawing={@drawing} is_revised={@source != @icon.source()}/>
          }
        </div>
      </div>
      <p class="outcome" class.danger={@problem is not none} role="status">
        if @problem is some(problem) {
          {problem}
        } else if @requeued > 0 {
          "Saving requeues {@requeued.with_noun("judged pair", "judged pairs")}. Every other verdict stands."
        }
      </p>
      <footer>
        <button
          type="button"
          class="ghost danger apart"
          disabled={@subject.is_gone}
          on.click={if @subject.remove() { on.close() }}
        >
          "Remove icon"
        </button>
        <button type="button" class="ghost" on.click={download()}>"Download saved SVG"</button>
        <button type="button" on.click={on.close()}>"Cancel"</button>
        <button class="primary" disabled={@problem is not none}>"Save"</button>
      </footer>
    </form>
  </DraftDialog>
}

fn problem_with_name(id: IconId, name: Str) -> Text? {
  if name.is_empty() { return "The icon needs a name." }
  owner = try workspace.set.icon_named(name)
  if owner == id { none } else { "Another icon is called {name}." }
}

fn if_changed(before: Str, now: Str) -> Text? {
  if now == before { none } else { now }
}
