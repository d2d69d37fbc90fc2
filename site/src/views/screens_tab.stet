// The Screens tab: each screen's icons, with arcs between the ones that look alike.
import icons { Icon }
import ../rules/icon_set { ScreenId }
import ../rules/pairs { Pair, Screen, pairs_on }
import ../state/findings
import ../state/workspace
import ./names { name_of, names_of }
import ./pictures { IconPicture, Pixels }
import ./rows_dialog { RowsDialog }
import ./screen_editor { ScreenEditor }
import ./status { Status, status_of }

pub view ScreensTab() {
  var is_adding = false
  var is_pasting = false
  var edited: ScreenId? = none

  <header class="heading">
    <hgroup>
      <h2>{workspace.set.screens.size.with_noun("screen", "screens")}</h2>
      <p>"Icons are compared only if they share a screen, and at that screen’s size."</p>
    </hgroup>
    <button on.click={@is_pasting = true}>
      <Icon name={icons.clipboard_paste}/>"Paste screens"
    </button>
    <button class="primary" on.click={@is_adding = true}>
      <Icon name={icons.plus}/>"Add a screen"
    </button>
  </header>
  if workspace.set.screens.is_empty() {
    <p class="empty">"Add a toolbar, a menu or any other place where icons are seen together."</p>
  }
  <div class="screens" tabindex="-1">
    for id, screen in workspace.set.screens { <ScreenCard screen={screen} on.open={@edited = id}/> }
  </div>
  if @is_pasting { <RowsDialog on.close={@is_pasting = false}/> }
  if @is_adding {
    <ScreenEditor id={none} on.close={@is_adding = false}/>
  }
  if @edited is some(id) {
    <ScreenEditor key={id} id={id} on.close={@edited = none}/>
  }
}

view ScreenCard(screen: Screen, on.open) {
  live linked = pairs_on([screen]).keys().filter(pair => status_of(pair) != :unasked)

  <section class="block">
    <header class="row">
      <h3>"{screen.name} " <small class="muted">"{screen.size} px"</small></h3>
      <button class="small end" aria-label="Edit {screen.name}" on.click={on.open()}>"Edit"</button>
    </header>
    if screen.icons.is_empty() {
      <p class="muted">"There are no icons on this screen yet."</p>
    } else {
      <TrueSize screen={screen}/>
      <Diagram screen={screen} linked={@linked}/>
      <Tally linked={@linked}/>
    }
  </section>
}

view TrueSize(screen: Screen) {
  <div class="true-size" style.gap="{screen.size}px">
    for at, id in screen.icons key at {
      if findings.looks_of(id, screen.size) is some(looks) { <Pixels bitmap={looks.small}/> }
    }
  </div>
}

view Diagram(screen: Screen, linked: [Pair]) {
  <div class="diagram">
    <div style.min-width="{screen.icons.size * 40}px">
      <svg
        class="arcs"
        viewBox="-0.5 0 {screen.icons.size} 1"
        preserveAspectRatio="none"
        aria-hidden="true"
      >
        for pair in linked key pair {
          <path class={status_of(pair).name} d={arc_between(pair, screen)}>
            <title>"{names_of(pair)}: {findings.likeness_of(pair)}% alike"</title>
          </path>
        }
      </svg>
      <ul>
        for at, id in screen.icons key at { <li><IconPicture id={id}/>{name_of(id)}</li> }
      </ul>
    </div>
  </div>
}

// Each icon is one unit across. A longer arc rises higher, but always less than one unit.
fn arc_between(pair: Pair, screen: Screen) -> Text? {
  (first, second) = (try screen.icons.find(pair.first), try screen.icons.find(pair.second))
  span = F64((first - second).abs())
  height = span / (span + 1.5)
  "M{min(first, second)} 1A{span / 2.0} {height.to_fixed(2)} 0 0 1 {max(first, second)} 1"
}

view Tally(linked: [Pair]) {
  <footer class="row">
    if linked.is_empty() { <span class="verdict unasked">"No close pairs"</span> }
    for status in Status.all {
      count = linked.count(pair => status_of(pair) == status)
      if count > 0 {
        <span class="verdict {status.name}">"{count} {status.label.lower_ascii()}"</span>
      }
    }
  </footer>
}
