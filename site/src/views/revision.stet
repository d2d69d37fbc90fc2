// The parts of the icon editor that show how a drawing would fare before it's saved.
import ../art/drawing { Drawing }
import ../art/likeness { Looks }
import ../art/sketches { Sketch }
import ../art/svg
import ../rules/icon { Icon }
import ../rules/pairs { IconId, PixelSize }
import ../state/findings
import ./names { name_of }
import ./pictures { IconPicture, Pixels, Vector }

const neighbors_shown = 4
const size_off_screen: PixelSize = 16

// The drawing beside its pixels, at the smallest size that it's compared at.
pub view Preview(id: IconId, drawing: Drawing) {
  live size = findings.pairs_with(id).min_by(pair => pair.size)?.size else size_off_screen
  live looks = Looks(drawing, @size)

  <div class="preview first-ink">
    <figure><Vector drawing={drawing}/><figcaption>"As drawn"</figcaption></figure>
    <figure><Pixels bitmap={@looks.small}/><figcaption>"At {@size} px"</figcaption></figure>
    <figure><Pixels bitmap={@looks.blurred}/><figcaption>"Blurred"</figcaption></figure>
  </div>
}

pub view Neighbors(id: IconId, drawing: Drawing, is_revised: Bool) {
  live closest = findings.try_drawing(id, drawing)

  <h3>"Closest on its screens"</h3>
  if @closest.is_empty() {
    <p class="muted">"It doesn’t share a screen with any other icon."</p>
  }
  <ul class="neighbors">
    for (pair, score) in @closest[..min(neighbors_shown, @closest.size)] key pair {
      <li>
        <IconPicture id={pair.partner_of(id)}/>
        <p>"{name_of(pair.partner_of(id))} " <small>"{pair.size} px"</small></p>
        if is_revised { <del>"{findings.likeness_of(pair)}%"</del> }
        <Score percent={score}/>
      </li>
    }
  </ul>
}

view Score(percent: Int) {
  <span class="verdict {if percent >= findings.threshold { "waiting" } else { "unasked" }}">
    "{percent}%"
  </span>
}

pub view StartingPoints(id: IconId, icon: Icon, edit text: Text) {
  live saved = svg.drawing_or_blank(icon.source())

  <h3>"Start from " <small>"with its likeness to its closest neighbor"</small></h3>
  <div class="starting-points">
    for at, source in icon.versions key at {
      <StartingPoint id={id} label="Version {at + 1}" source={source} text={edit @text}/>
    }
    for sketch in Sketch.all {
      sketched = sketch.apply(@saved) else continue
      <StartingPoint id={id} label={sketch.label} source={sketched.to_svg()} text={edit @text}/>
    }
  </div>
}

view StartingPoint(id: IconId, label: Str, source: Str, edit text: Text) {
  live drawn = svg.drawing_or_blank(source)
  live closest = findings.try_drawing(id, @drawn)

  <button
    type="button"
    class="plain"
    aria-label={label}
    aria-pressed={@text == source}
    on.click={@text = source}
  >
    <Vector drawing={@drawn}/>
    {label}
    if @closest.first() is some((_, score)) { <Score percent={score}/> }
  </button>
}
