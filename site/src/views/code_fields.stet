// The fields in which SVG or rows are pasted and edited.
import extra/code_view { CodeField }

pub view SvgField(edit text: Text, ...textarea) {
  <Escapable>
    <CodeField aria-label="SVG" language="html" line_numbers={false} value={edit @text} .../>
  </Escapable>
}

// Its line numbers are the ones that a bad row is reported by.
pub view RowsField(edit text: Text, ...textarea) {
  <Escapable><CodeField aria-label="Rows" indent={"\t"} value={edit @text} .../></Escapable>
}

// Tab indents until Escape is pressed, so here Escape mustn't close the dialog as well.
view Escapable(children: view()) {
  <div
    class="stack"
    style.gap="0.25rem"
    on.keydown={if event.key == "Escape" { event.prevent_default() }}
  >
    children()
    <small class="muted wide-only">"To leave this field, press Esc and then Tab."</small>
  </div>
}
