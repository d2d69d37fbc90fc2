// The field in which SVG is pasted or edited.
import extra/code_view { CodeField }

// Tab indents until Escape is pressed, so here Escape mustn't close the dialog as well.
pub view SvgField(edit text: Text, ...textarea) {
  <div
    class="stack"
    style.gap="0.25rem"
    on.keydown={if event.key == "Escape" { event.prevent_default() }}
  >
    <CodeField aria-label="SVG" language="html" line_numbers={false} value={edit @text} .../>
    <small class="muted wide-only">"To leave this field, press Esc and then Tab."</small>
  </div>
}
