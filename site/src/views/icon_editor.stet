// The dialog in which an icon is revised, renamed, locked or removed.
import extra/code_view { CodeField }
import widgets/dialog
import widgets/toasts
import ../art/pasted
import ../art/svg
import ../rules/icon { Icon }
import ../rules/pairs { IconId }
import ../state/findings
import ../state/workspace
import ./paste_dialog { ClipNote }
import ./revision { Neighbors, Preview, StartingPoints }

pub view IconEditor(id: IconId, icon: Icon, on.close) {
  var name = icon.name
  var text = Text(icon.source())
  var is_locked = icon.is_locked
  live source = if icon.versions.has(@text) { @text } else { pasted.as_svg(@text) }
  live drawing = svg.drawing_or_blank(@source)
  live problem: Text? = if svg.problem_with(@source) is some(found) {
    found
  } else {
    problem_with_name(id, @name.trim())
  }

  live requeued = count_requeued(id, @source)

  fn save() {
    if @problem is not none { return }
    if @requeued > 0 {
      toasts.show("{@requeued.with_noun("pair is", "pairs are")} back in the queue.")
    }

    workspace.change(set => {
      set.rename(id, @name.trim())
      set.revise(id, @source)
      set.set_locked(id, @is_locked)
    })

    on.close()
  }

  fn remove() {
    on.close()
    workspace.change(set => set.remove_icon(id))
  }

  <dialog.AlertDialog class="roomy editor" aria-label="Edit {icon.name}" on.close={on.close()}>
    <form on.submit={save()}>
      <h2>"Edit {icon.name}"</h2>
      <div class="halves">
        <div class="stack">
          <div class="identity">
            <input aria-label="Name" value={edit @name}/>
            <label><input type="checkbox" role="switch" checked={edit @is_locked}/>"Locked"</label>
          </div>
          <CodeField
            aria-label="SVG"
            language="html"
            line_numbers={false}
            readonly={@is_locked}
            value={edit @text}
          />
          if svg.is_clipped(@source) { <ClipNote/> }
          if @is_locked {
            <p class="muted">"A locked icon keeps its drawing, and is never on the redraw list."</p>
          } else {
            <StartingPoints id={id} icon={icon} text={edit @text}/>
          }
        </div>
        <div class="stack">
          <Preview id={id} drawing={@drawing}/>
          if not @drawing.layers.is_empty() {
            <Neighbors id={id} drawing={@drawing} is_revised={@source != icon.source()}/>
          }
        </div>
      </div>
      <p class="outcome" class.danger={@problem is not none} role="status">
        if @problem is some(problem) {
          {problem}
        } else if @requeued > 0 {
          "Saving requeues {@requeued.with_noun("judged pair", "judged pairs")}. Every other verdict stands."
        }
      </p>
      <footer>
        <button type="button" class="ghost danger apart" on.click={remove()}>"Remove icon"</button>
        <button type="button" on.click={on.close()}>"Cancel"</button>
        <button class="primary" disabled={@problem is not none}>"Save"</button>
      </footer>
    </form>
  </dialog.AlertDialog>
}

fn problem_with_name(id: IconId, name: Str) -> Text? {
  if name.is_empty() { return "The icon needs a name." }
  owner = try workspace.set.icon_named(name)
  if owner == id { none } else { "Another icon is called {name}." }
}

// Tries the revision on a copy of the set, and counts the pairs that lose their verdict.
fn count_requeued(id: IconId, source: Str) -> Int {
  var revised = copy workspace.set
  revised.revise(id, source)
  judged = findings.pairs_with(id).filter(pair => workspace.set.verdict(pair) is not none)
  judged.count(pair => revised.verdict(pair) is none)
}
