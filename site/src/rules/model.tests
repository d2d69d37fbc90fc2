// Runs every kind of change on a set and on a plain model of README.md's rules, and compares them.
// The claims cover one change at a time, and this covers how they add up, with saving in between.
import json
import ./edits { is_same_set }
import ./helpers { give, pair }
import ./icon_set { IconSet, ScreenId, Verdict }
import ./pairs { IconId, Pair, PixelSize, Screen }
import ./queue { Percent, queue_for }
import ./redraw { redraw_list }

// With so few choices, steps often meet the same icon, drawing or size.
type Pick = Int where 0 <= it <= 3
type Shape = dot | ring

table Scale | pixels: PixelSize {
  small     | 16
  large     | 24
}

type Step =
  | add_icon(Shape)
  | revise(Pick, Shape)
  | rename(Pick, Shape)
  | set_locked(Pick, Bool)
  | set_spared(Pick, Bool)
  | remove_icon(Pick)
  | add_screen(Scale, List<Pick>)
  | replace_screen(Pick, Scale, List<Pick>)
  | remove_screen(Pick)
  | judge(Pick, Verdict)
  | reload

data PlainIcon { name: Text, source: Text, is_locked: Bool = false, is_spared: Bool = false }
data Answer { pair: Pair, sources: (Text, Text), verdict: Verdict }

// It has no versions. Each answer is written down with the drawings themselves.
data Model {
  icons: Map<IconId, PlainIcon> = Map(),
  screens: Map<ScreenId, Screen> = Map(),
  answers: List<Answer> = [],
}

fn Model.sources(self, of: Pair) -> (Text, Text) {
  (@icons[of.first].source, @icons[of.second].source)
}

fn Model.verdict(self, on: Pair) -> Verdict? {
  @answers.last_where(answer => answer.pair == on and answer.sources == @sources(on))?.verdict
}

// Whether a confusable answer on these icons still stands, for any of their drawings and sizes.
fn Model.holds_confusion(self, of: Pair) -> Bool {
  latest = Map.of(@answers, answer => ((answer.pair, answer.sources), answer.verdict))
  latest.any(((on, _), verdict) => {
    on.first == of.first and on.second == of.second and verdict == :confusable
  })
}

fn Model.pairs(self) -> List<Pair> {
  var found = Set<Pair>()
  for _, screen in @screens {
    shown = @icons.keys().filter(id => screen.icons.has(id))
    for first in shown {
      for second in shown {
        if first < second { found.add(pair(first, second, size: screen.size)) }
      }
    }
  }

  found.keys()
}

fn Model.screen_of(self, scale: Scale, picks: [Pick]) -> Screen {
  Screen {
    name: "Menu",
    size: scale.pixels,
    icons: picks.filter_map(pick => one_of(@icons.keys(), pick)),
  }
}

fn one_of<T: Copy + Owned>(choices: [T], pick: Pick) -> T? {
  if choices.is_empty() { none } else { choices[pick % choices.size] }
}

fn take_step(edit set: IconSet, edit model: Model, step: Step) {
  match step {
    :add_icon(shape) => {
      id = set.add_icon("new", shape.name)
      expect not model.icons.has(id)
      model.icons[id] = PlainIcon { name: "new", source: shape.name }
    }
    :revise(pick, shape) => if one_of(model.icons.keys(), pick) is some(id) {
      set.revise(id, shape.name)
      if not model.icons[id].is_locked { model.icons[id].source = shape.name }
    }
    :rename(pick, shape) => if one_of(model.icons.keys(), pick) is some(id) {
      set.rename(id, shape.name)
      model.icons[id].name = shape.name
    }
    :set_locked(pick, is_locked) => if one_of(model.icons.keys(), pick) is some(id) {
      set.set_locked(id, is_locked)
      model.icons[id].is_locked = is_locked
    }
    :set_spared(pick, is_spared) => if one_of(model.icons.keys(), pick) is some(id) {
      queue = queue_for(set, 90, likeness)
      set.set_spared(id, is_spared)
      expect queue_for(set, 90, likeness) == queue
      model.icons[id].is_spared = is_spared
    }
    :remove_icon(pick) => if one_of(model.icons.keys(), pick) is some(id) {
      set.remove_icon(id)
      _ = model.icons.swap_remove(id)
    }
    :add_screen(scale, picks) => {
      screen = model.screen_of(scale, picks)
      id = set.add_screen(screen)
      expect not model.screens.has(id)
      model.screens[id] = screen
    }
    :replace_screen(pick, scale, picks) => if one_of(model.screens.keys(), pick) is some(id) {
      screen = model.screen_of(scale, picks)
      set.replace_screen(id, screen)
      model.screens[id] = screen
    }
    :remove_screen(pick) => if one_of(model.screens.keys(), pick) is some(id) {
      set.remove_screen(id)
      _ = model.screens.swap_remove(id)
    }
    :judge(pick, verdict) => if one_of(model.pairs(), pick) is some(judged) {
      give(edit set, judged, verdict)
      sources = model.sources(judged)
      model.answers.push(Answer { pair: judged, sources, verdict })
    }
    :reload => set = json.decode<IconSet>(json.encode(set))
  }
}

// Only the small pairs are close.
fn likeness(of: Pair) -> Percent {
  if of.size == 16 { 90 } else { 89 }
}

fn expect_agreement(set: IconSet, model: Model) {
  expect set.icons.size == model.icons.size and set.pairs() == Set.of(model.pairs())
  for id, icon in set.icons {
    expect model.icons[id] == PlainIcon {
      name: icon.name,
      source: icon.source(),
      is_locked: icon.is_locked,
      is_spared: icon.is_spared,
    }
  }

  (queue, list) = (queue_for(set, 90, likeness), redraw_list(set))
  for it in model.pairs() {
    verdict = model.verdict(it)
    was_asked = model.answers.any(answer => answer.pair == it)
    free = [it.first, it.second].filter(id => not model.icons[id].is_locked)
    is_confusable = verdict == some(:confusable)
    expect set.verdict(it) == verdict
    expect queue.has(it)
      == (verdict is none and (it.size == 16 or was_asked or model.holds_confusion(it)))
    expect list.stuck.has(it) == (is_confusable and free.is_empty())
    expect not is_confusable or free.is_empty() or free.any(id => list.icons.has(id))
  }

  // A spared icon is listed only if one that it's confused with is locked, or spared too.
  confusable = model.pairs().filter(it => model.verdict(it) == some(:confusable))
  for id in list.icons.filter(listed => model.icons[listed].is_spared) {
    partners = confusable.filter(it => it.has(id)).map(it => model.icons[it.partner_of(id)])
    expect partners.any(partner => partner.is_locked or partner.is_spared)
  }
}

// Three icons on a screen, with verdicts, a lock and a spared icon for the steps to disturb.
const opening: List<Step> = [
  :add_icon(:dot), :add_icon(:dot), :add_icon(:ring), :add_screen(:small, [0, 1, 2]),
  :judge(0, :confusable), :judge(1, :distinct), :judge(2, :confusable), :set_locked(2, true),
  :set_spared(0, true),
]

test "any run of changes agrees with a plain model" (steps: List<Step>) {
  var set = IconSet(), model = Model {}
  for step in opening + steps {
    before = copy set
    take_step(edit set, edit model, step)
    expect is_same_set(set, before)
    expect_agreement(set, model)
  }
}
