// The dialog that adds icons, from pasted text or from files.
import html
import uploads
import widgets/toasts
import ../art/pasted { Pasted }
import ../art/svg
import ../rules/icon_set { IconSet, ScreenId }
import ../rules/pairs { Screen }
import ../state/workspace
import ./draft_dialog { DraftDialog }
import ./pictures { Vector }
import ./svg_field { SvgField }

const example =
  "save\n<svg viewBox=\"0 0 24 24\">…</svg>\n\nopen\n<svg viewBox=\"0 0 24 24\">…</svg>"

pub view PasteDialog(on.close) {
  var text = ""
  var chosen_screens = Set<ScreenId>()
  var had_no_screens = workspace.set.screens.is_empty()
  var makes_screen = @had_no_screens
  live found = pasted.icons_in(@text)
  live readable = @found.filter(icon => svg.problem_with(icon.source) is none)
  live has_changes = not @text.is_blank()
    or read_files.running
    or not @chosen_screens.is_empty()
    or @makes_screen != @had_no_screens

  // Each change to the text has all of it read again, so the files are added in one go.
  action read_files(files: List<File>) {
    queue if running

    var contents = ""
    for file in files { contents += await labeled_contents(file) }
    @text += contents
  }

  fn add() {
    if @readable.is_empty() { return }
    workspace.change(set => add_icons(edit set, @readable, @chosen_screens.keys(), @makes_screen))
    toasts.show("Added {@readable.size.with_noun("icon", "icons")}.", kind: :success)
    on.close()
  }

  <DraftDialog
    class="roomy"
    aria-label="Add icons"
    has_changes={@has_changes}
    on.close={on.close()}
  >
    <form on.submit={add()}>
      <hgroup>
        <h2>"Add icons"</h2>
        <p>
          "Paste as many SVGs as you like, each under its name. Bare shapes or path data work too."
        </p>
      </hgroup>
      <uploads.DropZone class="stack" on.files={read_files(value)}>
        <SvgField text={edit @text} placeholder={example} autofocus/>
        <div class="row">
          <uploads.FileButton class="small" accept=".svg" on.files={read_files(value)}>
            "Choose SVG files"
          </uploads.FileButton>
          <small class="muted">"or drop them here"</small>
        </div>
      </uploads.DropZone>
      if not @found.is_empty() { <Previews found={@found}/> }
      <ScreenChoices chosen={edit @chosen_screens} makes_screen={edit @makes_screen}/>
      <footer>
        <button type="button" on.click={on.close()}>"Cancel"</button>
        <button class="primary" disabled={@readable.is_empty()}>
          "Add {@readable.size.with_noun("icon", "icons")}"
        </button>
      </footer>
    </form>
  </DraftDialog>
}

view Previews(found: [Pasted]) {
  <ul class="previews">
    for at, icon in found key at {
      if svg.problem_with(icon.source) is some(problem) {
        <li class="problem danger">"Can’t add “{icon.name}”. {problem}"</li>
      } else {
        <li class="preview"><Vector drawing={svg.drawing_or_blank(icon.source)}/>{icon.name}</li>
      }
    }
  </ul>
}

view ScreenChoices(edit chosen: Set<ScreenId>, edit makes_screen: Bool) {
  <fieldset class="choices">
    <legend>"Put them on"</legend>
    for id, screen in workspace.set.screens {
      <label>
        <input
          type="checkbox"
          checked={@chosen.has(id)}
          on.change={if checked { @chosen.add(id) } else { @chosen.swap_remove(id) }}
        />
        {screen.name}
      </label>
    }
    <label><input type="checkbox" checked={edit @makes_screen}/>"A new screen"</label>
  </fieldset>
}

// It's empty if the file won't do. One that's cut short would swallow the files after it.
fn labeled_contents(file: File) -> Text {
  name = Files.name(file)
  if Files.size(file) <= svg.max_source_bytes and await Files.read_text(file) is some(text) {
    if svg.is_cut_short(html.tokens(text)) {
      toasts.show("{name} is cut short.", kind: :error)
      return ""
    }

    labeled = pasted.labeled(name.strip_suffix(".svg") else name, text)
    if not labeled.is_empty() { return labeled }
  }

  toasts.show("{name} isn’t an SVG of {svg.max_source_bytes / 1000} KB or less.", kind: :error)
  ""
}

fn add_icons(edit set: IconSet, icons: [Pasted], screens: [ScreenId], makes_screen: Bool) {
  added = icons.map(icon => set.add_icon(set.unused_name(icon.name), icon.source))
  for id in screens {
    screen = set.screens.get(id) else continue
    set.replace_screen(id, Screen { ..screen, icons: screen.icons + copy added })
  }

  if makes_screen {
    set.add_screen(Screen { name: "Screen {set.screens.size + 1}", size: 16, icons: added })
  }
}
