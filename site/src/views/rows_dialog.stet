// The dialog that adds screens or updates them, from a spreadsheet's rows.
import widgets/toasts
import ../rules/pairs { IconId, Screen }
import ../rules/rows { rows_in }
import ../rules/screen_rows { Outcome, Problem, apply_rows, can_apply, outcome_of }
import ../state/workspace
import ./code_fields { RowsField }
import ./draft_dialog { DraftDialog, StaleNotice }
import ./names { name_of }

const example = "Toolbar, 16, save, open, print\nTab bar, 24, home, search"

pub view RowsDialog(on.close) {
  var text = ""
  var was_stale = false
  live rows = rows_in(@text)
  live outcomes = @rows.map(row => outcome_of(workspace.set, @rows, row))
  live bad_count = @outcomes.count(outcome => outcome is :bad(_))
  live new_count = @outcomes.count(outcome => outcome is :new(_))
  live changed_count = @outcomes.count(outcome => outcome is :changed(_, _))

  fn apply() {
    if not can_apply(@outcomes) { return }
    notice = "{@new_count.with_noun("screen", "screens")} added, and {@changed_count} updated."
    @was_stale = not workspace.change_as_previewed(set => apply_rows(edit set, @outcomes))
    if @was_stale { return }
    toasts.show(notice, kind: :success)
    on.close()
  }

  <DraftDialog
    class="roomy"
    aria-label="Paste screens"
    has_changes={not @text.is_blank()}
    on.close={on.close()}
  >
    <form on.submit={apply()}>
      <hgroup>
        <h2>"Paste screens"</h2>
        <p>
          "Each row has a screen’s name, its size and its icons’ names, with tabs or commas between them."
        </p>
      </hgroup>
      <RowsField text={edit @text} placeholder={example} autofocus/>
      if @bad_count > 0 {
        <ul class="bad-rows danger">
          for at, outcome in @outcomes key at {
            if outcome is :bad(problems) {
              <li>"Row {@rows[at].number}: {problems.map(describe).join(" ")}"</li>
            }
          }
        </ul>
      }
      if @new_count + @changed_count > 0 {
        <ul class="list changes">
          for at, outcome in @outcomes key at { <Change outcome={outcome}/> }
        </ul>
      }
      <p class="outcome" role="status">
        if @bad_count > 0 {
          "Mend {@bad_count.with_noun("row", "rows")} first. Nothing can be applied until then."
        } else if not @rows.is_empty() {
          "{@new_count} new, {@changed_count} changed and {@rows.size - @new_count - @changed_count} unchanged."
        }
      </p>
      if @was_stale { <StaleNotice/> }
      <footer>
        <button type="button" on.click={on.close()}>"Cancel"</button>
        <button class="primary" disabled={not can_apply(@outcomes)}>"Apply"</button>
      </footer>
    </form>
  </DraftDialog>
}

fn describe(problem: Problem) -> Text {
  match problem {
    :bad_quotes => "Its quotes can’t be read."
    :no_name => "It has no name."
    :repeated_name => "Its name is on another row too."
    :shared_name => "Several screens have its name."
    :bad_size => "Its size isn’t a whole number from 8 to 48."
    :unknown_icon(name) => "No icon is called “{name}”."
  }
}

view Change(outcome: Outcome) {
  match outcome {
    :new(screen) => <li>
      <b>{screen.name}</b>
      <span>"New at {screen.size} px, with {screen.icons.size.with_noun("icon", "icons")}."</span>
      <IconNames label="Gains" icons={screen.icons}/>
    </li>
    :changed(id, screen) => if workspace.set.screens.get(id) is some(was) {
      <li><b>{screen.name}</b><Differences was={was} now={screen}/></li>
    }
    else => {}
  }
}

view Differences(was: Screen, now: Screen) {
  if was.size != now.size { <span>"Goes from {was.size} to {now.size} px."</span> }
  <IconNames label="Gains" icons={now.icons.filter(id => not was.icons.has(id))}/>
  <IconNames label="Loses" icons={was.icons.filter(id => not now.icons.has(id))}/>
  if now.icons.filter(id => was.icons.has(id)) != was.icons.filter(id => now.icons.has(id)) {
    <IconNames label="Has a new order:" icons={now.icons}/>
  }
}

view IconNames(label: Str, icons: [IconId]) {
  if not icons.is_empty() {
    <span>"{label} {icons.map(id => name_of(id)).join(", ")}."</span>
  }
}
