// A batch of SVGs, in groups by what applying it would do with each.
import ../art/readings { Readings }
import ../rules/batch { Entry, Fate }
import ../rules/pairs { IconId }
import ../rules/update { Switched, is_ticked }
import ./pictures { IconPicture, Vector }

// These are in the order that they're shown, with those that need a look first.
table Group | note: Str {
  refused   | "These are left out."
  revised   | "Each that’s ticked becomes its icon’s drawing."
  earlier   | "Tick one to go back to that drawing and its verdicts."
  locked    | "These differ, but a locked icon keeps its drawing."
  new       | "These are added."
  unchanged | "These draw the same shapes as now."
}

table group_of(fate: Fate) -> Group {
  :refused(_)    => :refused
  :new           => :new
  :unchanged(_)  => :unchanged
  :locked(_)     => :locked
  :earlier(_, _) => :earlier
  :revised(_)    => :revised
}

pub view BatchPreview(entries: [Entry], readings: Readings, edit switched: Switched) {
  for group in Group.all {
    members = entries.filter(entry => group_of(entry.fate) == group)
    if members.is_empty() { continue }
    if group == :unchanged {
      <details data-group={group.name}>
        <summary><Heading group={group} count={members.size}/></summary>
        <Members entries={members} readings={readings} switched={edit @switched}/>
      </details>
    } else {
      <div data-group={group.name}>
        <h3><Heading group={group} count={members.size}/></h3>
        <Members entries={members} readings={readings} switched={edit @switched}/>
      </div>
    }
  }
}

view Heading(group: Group, count: Int) {
  <span>
    <span class="total">"{count} {group.name}"</span>" "<small class="muted">{group.note}</small>
  </span>
}

view Members(entries: [Entry], readings: Readings, edit switched: Switched) {
  <ul class="previews">
    // By name, a row isn't drawn again when one above it leaves. Only refused ones share a name.
    for at, entry in entries key (entry.name, if entry.fate is :refused(_) { at } else { 0 }) {
      match entry.fate {
        :refused(reason) => <li class="problem danger">"Can’t use “{entry.name}”. {reason}"</li>
        :new => <li class="preview"><Incoming entry={entry} readings={readings}/>{entry.name}</li>
        :unchanged(id) => <li class="preview"><IconPicture id={id}/>{entry.name}</li>
        :locked(id) => <li class="comparison">
          <Sides id={id} entry={entry} readings={readings}/>{entry.name}
        </li>
        :earlier(id, _) | :revised(id) => <li class="comparison">
          <Sides id={id} entry={entry} readings={readings}/>
          <Tick entry={entry} switched={edit @switched}/>
        </li>
      }
    }
  </ul>
}

view Sides(id: IconId, entry: Entry, readings: Readings) {
  <div class="sides">
    <figure class="present"><IconPicture id={id}/><figcaption>"Present"</figcaption></figure>
    <figure class="incoming">
      <Incoming entry={entry} readings={readings}/><figcaption>"Incoming"</figcaption>
    </figure>
  </div>
}

view Incoming(entry: Entry, readings: Readings) {
  if readings.drawing_of(entry.source) is some(drawn) { <Vector drawing={drawn.value}/> }
}

view Tick(entry: Entry, edit switched: Switched) {
  fn switch() {
    choice = (entry.name, entry.fate)
    if @switched.has(choice) { @switched.swap_remove(choice) } else { @switched.add(choice) }
  }

  <label>
    <input type="checkbox" checked={is_ticked(entry, @switched)} on.change={switch()}/>
    {entry.name}
  </label>
}
