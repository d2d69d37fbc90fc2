// The Icons tab.
import ../rules/icon { Icon }
import ../rules/pairs { IconId }
import ../state/findings
import ../state/workspace
import ./pictures { IconPicture }
import ./spotlight { Spotlight }

pub view Gallery() {
  if findings.closest_first.first() is some(pair) { <Spotlight pair={pair}/> }
  <header class="heading">
    <hgroup>
      <h2>{workspace.set.icons.size.with_noun("icon", "icons")}</h2>
    </hgroup>
  </header>
  <ul class="tiles">
    for id, icon in workspace.set.icons { <li><Tile id={id} icon={icon}/></li> }
  </ul>
}

view Tile(id: IconId, icon: Icon) {
  <div class="tile">
    <IconPicture id={id}/>
    <span class="name">{icon.name}</span>
  </div>
}
