// A tree, kept flat so that nothing has to recurse, however deep it is.
import bitset { BitSet }
import ./division { Division, Variety }

// A clade, as the positions of the tips below it, from `start` up to but not including `end`.
pub data Span { start: Size, end: Size } where start <= end

pub fn Span.size(self) -> Size { @end - @start }

// The tips are in the order that they're drawn, so each clade's are next to each other. Once it's
// trimmed, they hold each variety from 0 to `tips.size - 1` once.
pub data Tree { tips: List<Variety>, clades: List<Span> }
  where every clade in clades { clade.end <= tips.size }

// Returns the divisions that the tree's branches make. Two branches can make the same one, as those
// on either side of the root do.
pub fn Tree.divisions(self) -> Set<Division> {
  // Item i holds the first i tips, so a clade's varieties are the difference of two items.
  var prefixes: List<BitSet> = [BitSet.new()], seen = BitSet.new()
  for variety in @tips {
    seen.add(variety)
    prefixes.push(seen)
  }

  var divisions = Set<Division>()
  for clade in @clades {
    var group = copy prefixes[clade.end]
    group.remove_all(prefixes[clade.start])
    if Division.of(group, @tips.size) is some(division) { divisions.add(division) }
  }

  divisions
}
