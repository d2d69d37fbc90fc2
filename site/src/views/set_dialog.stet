// The dialog that replaces the whole set, and the file that a set is shared in.
import browser
import icons { Icon }
import json
import uploads
import widgets/dialog
import ../art/generate { generated_set }
import ../rules/icon_set { IconSet }
import ../state/navigation
import ../state/workspace

const seed_count = 1_000_000_000

pub view SetDialog(on.close) {
  var problem = ""

  action open_file(file: File) {
    restart if running

    opened = parse_set(await Files.read_text(file) else "") else {
      @problem = "{Files.name(file)} isn’t a set that was downloaded from this page."
      return
    }

    switch_to(opened)
    await on.close()
  }

  fn choose(set: IconSet) {
    switch_to(set)
    on.close()
  }

  <dialog.Dialog aria-label="New set" on.close={on.close()}>
    <div class="stack">
      <hgroup>
        <h2>"New set"</h2>
        <p>
          "This replaces your icons, screens and verdicts. Undo can bring them back for now, but only a download keeps them for good."
        </p>
      </hgroup>
      <div class="ways">
        <button on.click={choose(IconSet())}>
          <Icon name={icons.square_dashed}/>"Start empty"
        </button>
        <button on.click={choose(generated_set(Random.below(seed_count)))}>
          <Icon name={icons.dices}/>"Generate"
        </button>
        <uploads.FileButton
          accept=".json"
          multiple={false}
          on.files={for file in value { open_file(file) }}
        >
          <Icon name={icons.folder_open}/>"Open a file"
        </uploads.FileButton>
      </div>
      if not @problem.is_empty() { <p class="danger" role="alert">{@problem}</p> }
      <footer class="row">
        <button class="ghost apart" on.click={workspace.download()}>
          <Icon name={icons.download}/>"Download this one first"
        </button>
        <button autofocus on.click={on.close()}>"Cancel"</button>
      </footer>
    </div>
  </dialog.Dialog>
}

// Drawings aren't checked, or one that's no longer accepted would keep a whole backup from opening.
fn parse_set(text: Str) -> IconSet? { json.try_decode<IconSet>(text) }

fn switch_to(next: IconSet) {
  workspace.change(set => set = next)
  navigation.go_to(:icons)
}

test "any set that's downloaded opens again, whatever its drawings" (drawings: List<Text>) {
  var set = generated_set(0)
  for at, source in drawings { set.revise(at % 3, source) }
  expect parse_set(json.encode(set)) == set
}
