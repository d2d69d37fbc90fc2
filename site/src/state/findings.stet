// All that's worked out from the set. Rendering depends only on the drawings and the screens, so a
// verdict doesn't repeat it.
import storage
import ../art/drawing { Drawing }
import ../art/likeness { Looks }
import ../art/svg
import ../rules/pairs { IconId, Pair, PixelSize, Screen, pairs_on }
import ../rules/queue { Percent, confused_icons, queue_for }
import ../rules/redraw { confusable_pairs, redraw_list, spared_icons }
import ./workspace

const usual_threshold: Percent = 90

live saved_threshold = storage.slot<Percent>("threshold", usual_threshold)
pub live threshold = @saved_threshold.value

live sources = Map.of_pairs(workspace.set.icons.map((id, icon) => (id, Text(icon.source()))))
live screens = workspace.set.screens.values()

live drawings = Map.of_pairs(@sources.map((id, source) => (id, svg.drawing_or_blank(source))))
live looks = render_screens(@screens, @drawings)
live scores = Map.of_pairs(pairs_on(@screens).map(pair => (pair, measure(pair, @looks))))

pub live closest_first = @scores.keys().sorted_by(pair => -@scores[pair])
pub live queue = queue_by(@scores)
pub live confusable = confusable_pairs(workspace.set)
pub live to_redraw = redraw_list(workspace.set)
pub live spared = spared_icons(workspace.set)
pub live judged = @scores.keys().filter(pair => workspace.set.verdict(pair) is not none)
pub live judged_count = @judged.size
live queued = Set.of(@queue)
live confused = confused_icons(workspace.set)

pub fn set_threshold(percent: Percent) { @saved_threshold.set(percent) }

pub fn is_paired(pair: Pair) -> Bool { @scores.has(pair) }
pub fn is_queued(pair: Pair) -> Bool { @queued.has(pair) }
pub fn is_confused_at_any_size(pair: Pair) -> Bool { @confused.has(pair.icons()) }
pub fn drawing_of(id: IconId) -> Drawing? { @drawings.get(id) }
pub fn looks_of(id: IconId, size: PixelSize) -> Looks? { @looks.get((id, size)) }
pub fn likeness_of(pair: Pair) -> Percent { @scores.get(pair) else 0 }

pub fn pairs_with(id: IconId) -> List<Pair> { @closest_first.filter(pair => pair.has(id)) }

// How alike each of an icon's pairs would be if it had this drawing, closest first.
pub fn try_drawing(id: IconId, draft: Drawing) -> List<(Pair, Percent)> {
  var by_size = Map<PixelSize, Looks>(), tried = List<(Pair, Percent)>()
  for pair in pairs_with(id) {
    rendered = by_size.get_or_insert_by(pair.size, () => Looks(draft, pair.size))
    tried.push((pair, likeness.between(rendered, @looks[(pair.partner_of(id), pair.size)])))
  }

  tried.sorted_by(((_, score)) => -score)
}

fn queue_by(measured: Map<Pair, Percent>) -> List<Pair> {
  queue_for(workspace.set, @threshold, pair => measured[pair])
}

fn render_screens(all: [Screen], drawn: Map<IconId, Drawing>) -> Map<(IconId, PixelSize), Looks> {
  places = Set.of(all.flat_map(screen => screen.icons.map(id => (id, screen.size))))
  Map.of_pairs(places.map(((id, size)) => ((id, size), Looks(drawn[id], size))))
}

fn measure(pair: Pair, rendered: Map<(IconId, PixelSize), Looks>) -> Percent {
  likeness.between(rendered[(pair.first, pair.size)], rendered[(pair.second, pair.size)])
}
