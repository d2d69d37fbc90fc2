// The dialog that adds a screen, or changes one.
import text_search
import widgets/combobox { MultiSelect, Option }
import ../rules/edits { save_screen, with_changes }
import ../rules/icon_set { ScreenId }
import ../rules/pairs { IconId, PixelSize, Screen }
import ../state/editing { editing }
import ../state/workspace
import ./draft_dialog { DraftDialog }
import ./names { name_of }
import ./pictures { IconPicture }

// `id` is none for a screen that's being added.
pub view ScreenEditor(id: ScreenId?, on.close) {
  live subject = editing(if id is some(existing) { :screen(existing) } else { :new_screen })
  var opened = saved_screen(id) else Screen { name: "", size: 16 }
  var draft = @opened
  live has_changes = @draft != @opened
  live can_save = not @subject.is_gone and not @draft.name.is_blank()

  // What hasn't been changed follows another tab's changes, so Save gives what's shown.
  task follow_other_tabs {
    run while not @subject.is_gone
    restart on saved_screen(id)

    current = saved_screen(id) else return
    @draft = if @has_changes { with_changes(current, @opened, @draft) } else { current }
    @opened = current
  }

  fn save() {
    saved = Screen { ..@draft, name: @draft.name.trim() }
    is_saved = @subject.try_change(set => {
      if not @can_save { return false }
      if id is some(existing) {
        save_screen(edit set, existing, @opened, saved)
      } else {
        set.add_screen(saved)
      }

      true
    })

    if is_saved { on.close() }
  }

  <DraftDialog class="roomy" aria-label="Screen" has_changes={@has_changes} on.close={on.close()}>
    <form on.submit={save()}>
      <h2>
        if id is none { "Add a screen" } else { "Edit {@opened.name}" }
      </h2>
      <div class="columns">
        <label>"Name" <input value={edit @draft.name} placeholder="Toolbar" autofocus/></label>
        <label>
          "Icons are {@draft.size} px"
          <input type="range" min="8" max="48" value={edit @draft.size}/>
        </label>
      </div>
      <IconPicker chosen={edit @draft.icons}/>
      if @subject.is_gone {
        <p class="danger" role="alert">
          "Another tab has removed this screen, or replaced the set."
        </p>
      }
      <footer>
        if id is not none {
          <button
            type="button"
            class="ghost danger apart"
            disabled={@subject.is_gone}
            on.click={if @subject.remove() { on.close() }}
          >
            "Remove screen"
          </button>
        }
        <button type="button" on.click={on.close()}>"Cancel"</button>
        <button class="primary" disabled={not @can_save}>"Save"</button>
      </footer>
    </form>
  </DraftDialog>
}

fn saved_screen(id: ScreenId?) -> Screen? { workspace.set.screens.get(try id) }

view IconPicker(edit chosen: List<IconId>) {
  var search = ""
  live matching =
    workspace.set.icons.keys().filter(id => text_search.contains(name_of(id), @search))
  live unchosen = workspace.set.icons.keys().filter(id => not @chosen.has(id))

  <div class="stack" style.gap="0.4rem">
    <div class="row">
      <label for="screen-icons">"Icons on it"</label>
      <button
        type="button"
        class="link end"
        disabled={@unchosen.is_empty()}
        on.click={@chosen += @unchosen}
      >
        "Add every icon"
      </button>
    </div>
    <MultiSelect
      id="screen-icons"
      placeholder="Type a name"
      no_options="No other icon has that name."
      chosen={@chosen.map(option_for)}
      options={@matching.map(option_for)}
      on.search={@search = value}
      on.change={@chosen = value.filter_map(option => option.value.to_int())}
    >
      view row(option) { <NamedIcon option={option}/> }
      view chip(option) { <NamedIcon option={option}/> }
    </MultiSelect>
  </div>
}

fn option_for(id: IconId) -> Option { Option { value: "{id}", label: name_of(id) } }

view NamedIcon(option: Option) {
  id = option.value.to_int() else return

  <span class="named-icon"><IconPicture id={id}/>{option.label}</span>
}
