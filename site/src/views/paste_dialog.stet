// The dialog that adds icons or updates them, from pasted text or from files.
import html
import uploads
import widgets/toasts
import ../art/pasted
import ../art/readings { Readings }
import ../art/svg_refusals { is_cut_short, max_source_bytes }
import ../art/unreadable { Unreadable }
import ../rules/batch { Entry, sort_batch }
import ../rules/icon_set { IconSet, ScreenId }
import ../rules/naming { Arrival, name_from_file }
import ../rules/queue { count_requeued }
import ../rules/update { Placement, Switched, additions_in, apply_update, revise_all, revisions_in }
import ../state/findings
import ../state/workspace
import ./batch_preview { BatchPreview }
import ./code_fields { SvgField }
import ./draft_dialog { DraftDialog, StaleNotice }

const example =
  "save\n<svg viewBox=\"0 0 24 24\">…</svg>\n\nopen\n<svg viewBox=\"0 0 24 24\">…</svg>"

pub view PasteDialog(on.close) {
  var text = ""

  // Why each file that couldn't go into the text was refused, by the name that it gives its icon.
  var refused_files = Map<Text, Text>()
  var chosen_screens = Set<ScreenId>()
  var had_no_screens = workspace.set.screens.is_empty()
  var makes_screen = @had_no_screens
  var switched: Switched = Set()
  var was_stale = false
  var known = Readings()
  live found = pasted.icons_in(@text)
  live sources = sources_to_read(workspace.set, @found)
  live readings = @known.of(@sources)
  live entries = sorted(workspace.set, @found, @refused_files, @readings)
  live additions = additions_in(@entries)
  live revisions = revisions_in(@entries, @switched)
  live requeued =
    count_requeued(workspace.set, findings.judged, set => revise_all(edit set, @revisions))
  live can_apply = not read_files.running and @additions.size + @revisions.size > 0
  live has_changes = not @text.is_blank()
    or read_files.running
    or not @chosen_screens.is_empty()
    or @makes_screen != @had_no_screens

  // With this, a keystroke reads only the SVG that it changes.
  task keep_readings {
    restart on @sources

    @known = @readings
  }

  // Each change to the text has all of it searched again, so the files are added in one go.
  action read_files(files: List<File>) {
    queue if running

    for file in files {
      _ = @refused_files.swap_remove(name_from_file(Files.name(file)))
    }

    var contents = ""
    for file in files {
      contents += await labeled_contents(file) catch e {
        @refused_files[name_from_file(Files.name(file))] = e.reason
        continue
      }
    }

    @text += contents
  }

  fn apply() {
    if not @can_apply { return }
    notice = "{@additions.size.with_noun("icon", "icons")} added, and {@revisions.size} updated."
    placement = Placement { screens: @chosen_screens.keys(), makes_screen: @makes_screen }
    @was_stale = not workspace.change_as_previewed(set => {
      apply_update(edit set, @revisions, @additions, placement)
    })

    if @was_stale { return }
    toasts.show(notice, kind: :success)
    on.close()
  }

  <DraftDialog
    class="roomy"
    aria-label="Add or update icons"
    has_changes={@has_changes}
    on.close={on.close()}
  >
    <form on.submit={apply()}>
      <hgroup>
        <h2>"Add or update icons"</h2>
        <p>
          "Paste as many SVGs as you like, each under its name. Bare shapes or path data work too."
        </p>
      </hgroup>
      <uploads.DropZone class="stack" on.files={read_files(value)}>
        <SvgField text={edit @text} placeholder={example} autofocus/>
        <div class="row">
          <uploads.FileButton class="small" accept=".svg" on.files={read_files(value)}>
            "Choose SVG files"
          </uploads.FileButton>
          <small class="muted">"or drop them here"</small>
          if not @refused_files.is_empty() {
            <button type="button" class="link end" on.click={@refused_files.clear()}>
              "Remove {@refused_files.size.with_noun("unreadable file", "unreadable files")}"
            </button>
          }
        </div>
      </uploads.DropZone>
      <BatchPreview entries={@entries} readings={@readings} switched={edit @switched}/>
      <ScreenChoices chosen={edit @chosen_screens} makes_screen={edit @makes_screen}/>
      <p class="outcome" role="status">
        if not @entries.is_empty() {
          "{@requeued.with_noun("judged pair", "judged pairs")} will go back to the queue."
        }
      </p>
      if @was_stale { <StaleNotice/> }
      <footer>
        <button type="button" on.click={on.close()}>"Cancel"</button>
        <button class="primary" disabled={not @can_apply}>"Apply"</button>
      </footer>
    </form>
  </DraftDialog>
}

view ScreenChoices(edit chosen: Set<ScreenId>, edit makes_screen: Bool) {
  <fieldset class="choices">
    <legend>"Put them on " <small class="muted">"(new icons only)"</small></legend>
    for id, screen in workspace.set.screens {
      <label>
        <input
          type="checkbox"
          checked={@chosen.has(id)}
          on.change={if checked { @chosen.add(id) } else { @chosen.swap_remove(id) }}
        />
        {screen.name}
      </label>
    }
    <label><input type="checkbox" checked={edit @makes_screen}/>"A new screen"</label>
  </fieldset>
}

// It fails if the file can't go into the text. One that's cut short would swallow those after it.
fn labeled_contents(file: File) -> Text {
  name = Files.name(file)
  if Files.size(file) <= max_source_bytes and await Files.read_text(file) is some(text) {
    if is_cut_short(html.tokens(text)) { fail Unreadable { reason: "{name} is cut short." } }
    labeled = pasted.labeled(name_from_file(name), text)
    if not labeled.is_empty() { return labeled }
  }

  fail Unreadable { reason: "{name} isn’t an SVG of {max_source_bytes / 1000} KB or less." }
}

// What was pasted, and every drawing that it may be compared with.
fn sources_to_read(set: IconSet, found: [Arrival]) -> List<Text> {
  names = Set.of(found.map(icon => copy icon.name))
  var sources = found.map(icon => copy icon.source)
  for _, icon in set.icons {
    if names.has(icon.name) { sources.extend(icon.versions) }
  }

  sources
}

fn sorted(
  set: IconSet,
  found: [Arrival],
  refused_files: Map<Text, Text>,
  readings: Readings,
) -> List<Entry> {
  unread =
    refused_files.map((name, problem) => Arrival { name, is_named: true, source: "", problem })
  read_in = found.map(it => Arrival { ..it, problem: readings.problem_with(it.source) })
  sort_batch(set, unread + read_in, (saved, incoming) => readings.is_same(saved, incoming))
}
