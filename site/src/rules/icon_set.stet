// A designer's icons, the screens that they share, and the verdicts on them. Other files can change
// a set only through the functions here.
import json { Json }
import ./icon { Icon }
import ./pairs { IconId, Pair, Screen, pairs_on }

pub type ScreenId = Int
pub type Verdict = distinct | confusable
pub Verdict is Json

// Exactly what a designer was shown: two drawings, at the pair's size.
pub data Showing { pair: Pair, first_source: Text, second_source: Text }

// Which versions of a pair's icons a verdict was given on.
data Versions { first: Size, second: Size }
Versions is Json

// The fields have no defaults, or any JSON object at all would read as an empty set.
pub type IconSet {
  pub readonly icons: Map<IconId, Icon>,
  pub readonly screens: Map<ScreenId, Screen>,
  verdicts: Map<Pair, Map<Versions, Verdict>>,
  next_id: Int,
}
  claim every id, _ in @icons { id < @next_id }
  claim every id, _ in @screens { id < @next_id }
  claim every _, screen in @screens { screen.icons.all(id => @icons.has(id)) }
  // A drawing is only one of its icon's versions, or its verdicts could be split between two.
  claim every _, icon in @icons { has_no_repeats(icon.versions) }
  // No verdict waits for a drawing that doesn't exist yet, so a new drawing can't inherit one.
  // allow(slow-guard): The two loops together visit each verdict once.
  claim every pair, given in @verdicts { are_on_real_drawings(@icons, pair, given) }

pub IconSet is Json

fn has_no_repeats(versions: [Text]) -> Bool {
  claim result == versions.all_distinct(source => source)

  for at, source in versions {
    if versions[..at].has(source) { return false }
  }

  true
}

fn are_on_real_drawings(
  icons: Map<IconId, Icon>,
  pair: Pair,
  given: Map<Versions, Verdict>,
) -> Bool {
  first = icons.get(pair.first) else return false
  second = icons.get(pair.second) else return false
  given.all((on, _) => on.first < first.versions.size and on.second < second.versions.size)
}

pub fn IconSet.new() -> IconSet {
  claim result.icons.is_empty() and result.screens.is_empty()
  claim every pair: Pair { not result.was_ever_judged(pair) }

  IconSet { icons: Map(), screens: Map(), verdicts: Map(), next_id: 0 }
}

pub fn IconSet.pairs(self) -> Set<Pair> {
  claim every pair: Pair {
    result.has(pair) == any _, screen in @screens {
      screen.size == pair.size and screen.icons.has(pair.first) and screen.icons.has(pair.second)
    }
  }

  pairs_on(@screens.values())
}

// Verdicts

// What a designer would be shown of this pair now. It's none if either icon has gone.
pub fn IconSet.showing(self, pair: Pair) -> Showing? {
  claim (result is not none) == (@icons.has(pair.first) and @icons.has(pair.second))
  claim if result is some(shown) {
    shown.pair == pair
      and shown.first_source == @icons[pair.first].source()
      and shown.second_source == @icons[pair.second].source()
  }

  first = try @icons.get(pair.first)
  second = try @icons.get(pair.second)
  Showing { pair, first_source: first.source(), second_source: second.source() }
}

fn IconSet.versions_of(self, pair: Pair) -> Versions? {
  first = try @icons.get(pair.first)
  second = try @icons.get(pair.second)
  Versions { first: first.current, second: second.current }
}

// Whether the set holds this verdict for these very drawings, at this size.
pub spec fn IconSet.records(self, shown: Showing, verdict: Verdict) -> Bool {
  given = @verdicts.get(shown.pair) else return false
  first = @icons.get(shown.pair.first) else return false
  second = @icons.get(shown.pair.second) else return false
  any on, recorded in given {
    recorded == verdict
      and first.versions.get(on.first) == shown.first_source
      and second.versions.get(on.second) == shown.second_source
  }
}

// The pair has neither gained nor lost a verdict, on the drawings in use or on any others. Every
// change to the icons claims this, so a verdict can't move, and is there when its drawings return.
// The pair also stays one that was judged, which is how the queue brings it back after a revision.
pub spec fn IconSet.keeps_verdicts_on(self, pair: Pair, before: IconSet) -> Bool {
  @was_ever_judged(pair) == before.was_ever_judged(pair) and every shown: Showing {
    every verdict: Verdict {
      if shown.pair == pair { @records(shown, verdict) == before.records(shown, verdict) }
    }
  }
}

// The verdict on the pair as it's drawn now.
pub fn IconSet.verdict(self, pair: Pair) -> Verdict? {
  claim if result is some(found) { @showing(pair) is some(shown) and @records(shown, found) }

  // Whatever is recorded on these drawings is found, however they came to be in use.
  claim if @showing(pair) is some(shown) {
    every given: Verdict { @records(shown, given) == (result == given) }
  }

  given = try @verdicts.get(pair)
  given.get(try @versions_of(pair))
}

// Whether the pair has had a verdict, on these drawings or on others.
pub fn IconSet.was_ever_judged(self, pair: Pair) -> Bool {
  claim every shown: Showing {
    every given: Verdict {
      if shown.pair == pair and @records(shown, given) { result }
    }
  }

  @verdicts.has(pair)
}

// The pairs that hold a confusable verdict, on these drawings or on others. They needn't share a
// screen any more.
pub fn IconSet.confusions(self) -> List<Pair> {
  claim every pair: Pair {
    result.has(pair) == any shown: Showing { shown.pair == pair and @records(shown, :confusable) }
  }

  prove every pair, given in @verdicts {
    every on, verdict in given {
      first_source = @icons[pair.first].versions[on.first]
      second_source = @icons[pair.second].versions[on.second]
      @records(Showing { pair, first_source, second_source }, verdict)
    }
  }

  @verdicts.keys().filter(pair => @verdicts[pair].any((_, verdict) => verdict == :confusable))
}

// Returns false if a drawing has changed since it was shown.
pub fn IconSet.judge(edit self, shown: Showing, verdict: Verdict) -> Bool {
  claim result == (old @showing(shown.pair) == shown)
  claim if result { @verdict(shown.pair) == verdict } else { identical(self, old self) }
  claim identical(@icons, old @icons) and identical(@screens, old @screens)
  claim every pair: Pair {
    @was_ever_judged(pair) == ((old self).was_ever_judged(pair) or (result and pair == shown.pair))
  }

  // The verdict reaches no other icons, and no other size.
  claim every other: Pair {
    other == shown.pair or @verdict(other) == (old self).verdict(other)
  }

  // It replaces the one on these drawings, and those on the pair's other drawings all stay.
  claim every other: Showing {
    every given: Verdict {
      @records(other, given)
        == if result and other == shown {
          given == verdict
        } else {
          (old self).records(other, given)
        }
    }
  }

  if @showing(shown.pair) != shown { return false }
  versions = @versions_of(shown.pair) else return false
  @verdicts.get_or_insert(shown.pair, Map()).put(versions, verdict)
  true
}

// Icons

// Every other icon is still there, just as it was, and none is added.
pub spec fn IconSet.keeps_icons_but(self, id: IconId, before: IconSet) -> Bool {
  every other: IconId { other == id or @icons.get(other) == before.icons.get(other) }
}

pub fn IconSet.icon_named(self, name: Str) -> IconId? {
  claim if result is some(id) {
    @icons.get(id)?.name == name
  } else {
    every _, icon in @icons { icon.name != name }
  }

  @icons.keys().first_where(id => @icons[id].name == name)
}

pub fn IconSet.add_icon(edit self, name: Str, source: Str) -> ignorable IconId {
  claim every pair: Pair { @keeps_verdicts_on(pair, old self) }
  claim not (old @icons).has(result) and @icons.get(result)?.source() == source
  claim @icons.get(result)?.name == name and not @is_locked(result) and not @is_spared(result)
  claim @keeps_icons_but(result, old self) and identical(@screens, old @screens)
  claim every pair: Pair { @verdict(pair) == (old self).verdict(pair) }

  @icons[@next_id] = Icon { name, versions: [source] }
  @next_id += 1
  @next_id - 1
}

// Returns false if the icon is locked, or has gone.
pub fn IconSet.revise(edit self, id: IconId, source: Str) -> ignorable Bool {
  claim result == old (@icons.has(id) and not @is_locked(id))
  claim every pair: Pair { @keeps_verdicts_on(pair, old self) }
  claim if result { @icons.get(id)?.source() == source } else { identical(self, old self) }
  claim identical(@screens, old @screens) and identical(@verdicts, old @verdicts)
  claim @keeps_icons_but(id, old self) and @is_locked(id) == old @is_locked(id)
  claim @icons.get(id)?.name == (old @icons).get(id)?.name and @is_spared(id) == old @is_spared(id)

  // Only the pairs that the icon is in are touched.
  claim every pair: Pair { pair.has(id) or @verdict(pair) == (old self).verdict(pair) }
  claim every pair: Pair { pair.has(id) or @showing(pair) == (old self).showing(pair) }

  // A drawing that nobody has seen has no verdicts.
  claim if result and (old @icons).get(id)?.versions.has(source) == false {
    every pair: Pair {
      if pair.has(id) { @verdict(pair) is none }
    }
  }

  if not @icons.has(id) or @is_locked(id) { return false }
  @icons[id].revise(source)
  true
}

pub fn IconSet.rename(edit self, id: IconId, name: Str) {
  claim @icons.get(id) == (old @icons).get(id).map(icon => Icon { ..icon, name })
  claim @keeps_icons_but(id, old self) and identical(@screens, old @screens)
  claim every pair: Pair { @keeps_verdicts_on(pair, old self) }
  claim every pair: Pair { @verdict(pair) == (old self).verdict(pair) }

  if edit @icons.get(id) is some(renamed) { renamed.name = name }
}

pub fn IconSet.set_locked(edit self, id: IconId, is_locked: Bool) {
  claim if @icons.has(id) { @is_locked(id) == is_locked }
  claim @icons.get(id) == (old @icons).get(id).map(icon => Icon { ..icon, is_locked })
  claim @keeps_icons_but(id, old self) and identical(@screens, old @screens)
  claim every pair: Pair { @keeps_verdicts_on(pair, old self) }
  claim every pair: Pair { @verdict(pair) == (old self).verdict(pair) }

  if edit @icons.get(id) is some(changed) { changed.is_locked = is_locked }
}

pub fn IconSet.is_locked(self, id: IconId) -> Bool {
  claim result == (@icons.has(id) and @icons[id].is_locked)

  @icons.get(id)?.is_locked == true
}

// Sparing only steers the redraw list, so unlike a lock it refuses nothing.
pub fn IconSet.set_spared(edit self, id: IconId, is_spared: Bool) {
  claim if @icons.has(id) { @is_spared(id) == is_spared }
  claim @icons.get(id) == (old @icons).get(id).map(icon => Icon { ..icon, is_spared })
  claim @keeps_icons_but(id, old self) and identical(@screens, old @screens)
  claim every pair: Pair { @keeps_verdicts_on(pair, old self) }
  claim every pair: Pair { @verdict(pair) == (old self).verdict(pair) }
  claim identical(@verdicts, old @verdicts)

  if edit @icons.get(id) is some(changed) { changed.is_spared = is_spared }
}

pub fn IconSet.is_spared(self, id: IconId) -> Bool {
  claim result == (@icons.has(id) and @icons[id].is_spared)

  @icons.get(id)?.is_spared == true
}

pub fn IconSet.remove_icon(edit self, id: IconId) {
  claim every pair: Pair {
    if pair.has(id) { not @was_ever_judged(pair) } else { @keeps_verdicts_on(pair, old self) }
  }

  claim not @icons.has(id) and @keeps_icons_but(id, old self)
  claim every pair: Pair { pair.has(id) or @verdict(pair) == (old self).verdict(pair) }

  // Each screen loses this icon, and nothing else.
  claim every at, screen in old @screens { @holds_screen(at, screen) }
  claim every at, _ in @screens { (old @screens).has(at) }

  @verdicts.retain((pair, _) => not pair.has(id))
  @icons.retain((other, _) => other != id)
  prove every other: IconId { other == id or @icons.get(other) == (old @icons).get(other) }
  prove every pair, given in @verdicts { are_on_real_drawings(@icons, pair, given) }
  take_off_screens(edit @screens, id)
}

fn take_off_screens(edit screens: Map<ScreenId, Screen>, id: IconId) {
  claim every at: ScreenId { screens.has(at) == (old screens).has(at) }
  claim every at, was in old screens {
    screens[at].name == was.name
      and screens[at].size == was.size
      and screens[at].icons == was.icons.filter(other => other != id)
  }

  for _, edit screen in screens { screen.icons.retain(other => other != id) }
}

// Screens

// The set has this screen under this id, less any of its icons that aren't in the set.
pub spec fn IconSet.holds_screen(self, id: ScreenId, screen: Screen) -> Bool {
  held = @screens.get(id) else return false
  held.name == screen.name and held.size == screen.size and every icon: IconId {
    held.icons.has(icon) == (screen.icons.has(icon) and @icons.has(icon))
  }
}

pub spec fn IconSet.keeps_screens_but(self, id: ScreenId, before: IconSet) -> Bool {
  every other: ScreenId {
    other == id or @screens.get(other) == before.screens.get(other)
  }
}

pub fn IconSet.add_screen(edit self, screen: Screen) -> ignorable ScreenId {
  claim not (old @screens).has(result) and @holds_screen(result, screen)
  claim if screen.icons.all(id => @icons.has(id)) { @screens.get(result) == screen }
  claim @keeps_screens_but(result, old self)
  claim identical(@icons, old @icons) and identical(@verdicts, old @verdicts)

  @screens[@next_id] = @without_missing_icons(screen)
  @next_id += 1
  @next_id - 1
}

pub fn IconSet.replace_screen(edit self, id: ScreenId, screen: Screen) {
  claim if (old @screens).has(id) { @holds_screen(id, screen) } else { identical(self, old self) }
  claim if @screens.has(id) and screen.icons.all(icon => @icons.has(icon)) {
    @screens[id] == screen
  }

  claim @keeps_screens_but(id, old self)
  claim identical(@icons, old @icons) and identical(@verdicts, old @verdicts)

  if @screens.has(id) { @screens[id] = @without_missing_icons(screen) }
}

pub fn IconSet.remove_screen(edit self, id: ScreenId) {
  claim not @screens.has(id) and @keeps_screens_but(id, old self)
  claim identical(@icons, old @icons) and identical(@verdicts, old @verdicts)

  @screens.retain((other, _) => other != id)
}

fn IconSet.without_missing_icons(self, screen: Screen) -> Screen {
  Screen { ..screen, icons: screen.icons.filter(id => @icons.has(id)) }
}
