// The Redraw tab: the icons to redraw, the pairs that locks leave stuck, and the spared icons.
import icons { Icon }
import widgets/toasts
import ../rules/pairs { IconId, Pair }
import ../state/findings
import ../state/navigation
import ../state/workspace
import ./names { name_of, names_of, screens_showing }
import ./pictures { IconPicture }
import ./status { PairPicture }

pub view RedrawTab() {
  <Redraws/>
  if not findings.spared.is_empty() { <SparedIcons/> }
}

view Redraws() {
  if findings.confusable.is_empty() {
    <section class="block all-done">
      <Icon name={icons.pen_tool}/>
      <h2>
        if findings.queue.is_empty() { "Nothing to redraw" } else { "Nothing to redraw yet" }
      </h2>
      <p>"No pair has been judged confusable as it’s drawn now."</p>
      <ReviewTheRest/>
    </section>
    return
  }

  <header class="heading">
    <hgroup>
      <h2>{headline()}</h2>
      <p>
        "Spare an icon that you’d rather keep, or lock one that mustn’t change, and the list works around it."
      </p>
    </hgroup>
    <button on.click={copy_list()}><Icon name={icons.clipboard}/>"Copy the list"</button>
    <ReviewTheRest/>
  </header>
  if not findings.to_redraw.stuck.is_empty() { <StuckPairs/> }
  <ol class="redraws" tabindex="-1">
    for id in findings.to_redraw.icons { <Redraw id={id}/> }
  </ol>
}

view ReviewTheRest() {
  if not findings.queue.is_empty() {
    <button class="primary" on.click={navigation.start_review(none)}>
      "Review {findings.queue.size.with_noun("waiting pair", "waiting pairs")}"
    </button>
  }
}

view StuckPairs() {
  <section class="block stuck confusable">
    <h3>"Confusable, but both icons are locked"</h3>
    for pair in findings.to_redraw.stuck key pair {
      <div class="row">
        <PairPicture pair={pair}/>
        <p>"{names_of(pair)} {place_of(pair)}"</p>
        for id in [pair.first, pair.second] {
          <button class="small" on.click={set_locked(id, false)}>"Unlock {name_of(id)}"</button>
        }
      </div>
    }
  </section>
}

view SparedIcons() {
  <section class="block spared-icons" aria-labelledby="spared-heading">
    <hgroup>
      <h3 id="spared-heading">"Spared"</h3>
      <p>"These stay off the list wherever another icon can be redrawn instead."</p>
    </hgroup>
    <ul tabindex="-1">
      for id in findings.spared {
        <li>
          <IconPicture id={id}/>
          <p>{name_of(id)}</p>
          <button
            class="small end"
            aria-label="Stop sparing {name_of(id)}"
            on.click={set_spared(id, false)}
          >
            "Stop sparing"
          </button>
        </li>
      }
    </ul>
  </section>
}

view Redraw(id: IconId) {
  <li class="block">
    <header>
      <span class="first-ink"><IconPicture id={id}/></span>
      <hgroup>
        <h3>{name_of(id)}</h3>
        <p>"In {confusable_with(id).size.with_noun("confusable pair", "confusable pairs")}"</p>
        if workspace.set.is_spared(id) { <p class="warning">{why_listed(id)}</p> }
      </hgroup>
    </header>
    <ul class="partners">
      for pair in confusable_with(id) key pair { <Partner id={pair.partner_of(id)} pair={pair}/> }
    </ul>
    <footer class="row">
      <button aria-label="Revise {name_of(id)}" on.click={navigation.open_editor(id)}>
        <Icon name={icons.pen_tool}/>"Revise"
      </button>
      <button class="ghost" aria-label="Lock {name_of(id)}" on.click={set_locked(id, true)}>
        <Icon name={icons.lock}/>"Lock"
      </button>
      // This comes last, so that no other button slides under the pointer when it goes.
      if not workspace.set.is_spared(id) {
        <button class="ghost" aria-label="Spare {name_of(id)}" on.click={set_spared(id, true)}>
          <Icon name={icons.heart}/>"Spare"
        </button>
      }
    </footer>
  </li>
}

view Partner(id: IconId, pair: Pair) {
  <li>
    <span class="second-ink"><IconPicture id={id}/></span>
    <p>"{name_of(id)} " <small>{place_of(pair)}</small></p>
    if workspace.set.is_locked(id) {
      <button
        class="small ghost end"
        aria-label="Unlock {name_of(id)}"
        on.click={set_locked(id, false)}
      >
        <Icon name={icons.lock}/>"Unlock"
      </button>
    }
  </li>
}

fn set_locked(id: IconId, is_locked: Bool) {
  workspace.change(set => set.set_locked(id, is_locked))
}

fn set_spared(id: IconId, is_spared: Bool) {
  workspace.change(set => set.set_spared(id, is_spared))
}

fn why_listed(spared: IconId) -> Text {
  var reasons = Set<Text>()
  for partner in confusable_with(spared).map(pair => pair.partner_of(spared)) {
    if workspace.set.is_locked(partner) {
      reasons.add("{name_of(partner)} is locked")
    } else if workspace.set.is_spared(partner) and not findings.to_redraw.icons.has(partner) {
      reasons.add("{name_of(partner)} is spared too")
    }
  }

  "Spared, but listed because {reasons.keys().join(" and ")}."
}

fn confusable_with(id: IconId) -> List<Pair> { findings.confusable.filter(pair => pair.has(id)) }

fn place_of(pair: Pair) -> Text { "at {pair.size} px on {screens_showing(pair)}" }

fn headline() -> Text {
  list = findings.to_redraw
  if list.icons.is_empty() { return "Locks leave nothing to redraw" }
  redraw = "Redraw {list.icons.size.with_noun("icon", "icons")} to cover"
  all = findings.confusable.size.with_noun("confusable pair", "confusable pairs")
  covered = findings.confusable.size - list.stuck.size
  if list.stuck.is_empty() { "{redraw} {all}" } else { "{redraw} {covered} of {all}" }
}

fn list_as_text() -> Text {
  var lines: List<Text> = [headline()]
  for id in findings.to_redraw.icons {
    partners = confusable_with(id).map(pair => "{name_of(pair.partner_of(id))} {place_of(pair)}")
    lines.push("- {name_of(id)}: looks like {partners.join("; ")}")
  }

  for pair in findings.to_redraw.stuck {
    lines.push("Confusable, but both locked: {names_of(pair)} {place_of(pair)}")
  }

  if not findings.queue.is_empty() {
    lines.push("Still to review: {findings.queue.size.with_noun("pair", "pairs")}")
  }

  lines.join("\n")
}

action copy_list() {
  skip if running

  if await Clipboard.write(list_as_text()) {
    toasts.show("The list is copied.", kind: :success)
  } else {
    toasts.show("This browser wouldn’t copy the list.", kind: :error)
  }
}
