// One icon, with every drawing that it has had.
import json { Json }

// A drawing is its SVG source. `versions` only ever grows, so a position in it names one drawing
// for good, and `current` is the position of the one in use.
pub data Icon {
  name: Text,
  versions: List<Text>,
  current: Size = 0,
  is_locked: Bool = false,
  is_spared: Bool = false,
} where current < versions.size

pub Icon is Json

pub fn Icon.source(self) -> Str { @versions[@current] }

// Going back to an earlier drawing reuses its version, so the verdicts on it apply again.
pub fn Icon.revise(edit self, source: Str) {
  claim @source() == source and @name == old @name and @is_locked == old @is_locked
  claim @is_spared == old @is_spared
  claim if source == old @source() { identical(self, old self) }
  claim if (old @versions).has(source) {
    @versions == old @versions
  } else {
    @versions == old @versions + [source] and @current == old @versions.size
  }

  if source == @source() { return }
  if @versions.find(source) is some(version) {
    @current = version
  } else {
    @versions.push(source)
    @current = @versions.size - 1
  }
}
