// Screens, and the pairs of icons that people see together on them.
import json { Json }

pub type IconId = Int
pub type PixelSize = Int where 8 <= it <= 48, "must be 8 to 48 pixels"

// A place in a product, such as a toolbar, that shows some icons together at one size.
pub data Screen { name: Text, size: PixelSize, icons: List<IconId> = [] }
pub Screen is Json

// Two icons at one size. The lower id comes first, so that a pair has only one spelling.
pub data Pair { first: IconId, second: IconId, size: PixelSize } where first < second
pub Pair is Json

fn Pair.between(first: IconId, second: IconId, size: PixelSize) -> Pair? {
  if first < second { Pair { first, second, size } } else { none }
}

pub fn Pair.has(self, icon: IconId) -> Bool {
  claim result == [@first, @second].has(icon)

  @first == icon or @second == icon
}

// The two icons, whatever their size.
pub fn Pair.icons(self) -> (IconId, IconId) { (@first, @second) }

pub fn Pair.partner_of(self, icon: IconId) -> IconId {
  claim if @has(icon) { @has(result) and result != icon }

  if @first == icon { @second } else { @first }
}

pub fn Screen.shows(self, pair: Pair) -> Bool {
  @size == pair.size and @icons.has(pair.first) and @icons.has(pair.second)
}

// Two icons that meet on several screens make one pair for each size that they meet at.
pub fn pairs_on(screens: [Screen]) -> Set<Pair> {
  claim every pair: Pair {
    result.has(pair) == screens.any(screen => screen.shows(pair))
  }

  // Icons that never share a screen are never paired. The claim above implies this only as long as
  // `shows` is right, so this gives the brief's rule without it.
  claim every pair in result {
    any screen in screens {
      screen.icons.has(pair.first) and screen.icons.has(pair.second)
    }
  }

  Set.of(screens.flat_map(screen => screen.pairs()))
}

fn Screen.pairs(self) -> List<Pair> {
  claim every pair: Pair { result.has(pair) == @shows(pair) }

  @icons.flat_map(first => @icons.filter_map(second => Pair.between(first, second, @size)))
}
