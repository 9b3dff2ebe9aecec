// A tree, kept flat so that nothing has to recurse, however deep it is.
import ./division { Division }
import ./group { Group, Variety }

// A clade, as the positions of the tips below it, from `start` up to but not including `end`.
pub data Span { start: Size, end: Size } where start <= end

pub fn Span.size(self) -> Size { @end - @start }

pub spec fn Span.has(self, position: Int) -> Bool { @start <= position < @end }

// The tips are in the order that they're drawn, so each clade's are next to each other.
pub type Tree { pub readonly tips: List<Variety>, pub readonly clades: List<Span> }
  where every clade in clades { clade.end <= tips.size }
  claim has_each_once(@tips, @tips.size)

pub spec fn has_each_once(tips: [Variety], variety_count: Int) -> Bool {
  tips.size == variety_count
    and tips.all_distinct(tip => tip)
    and (every tip in tips { tip < variety_count })
    and every variety in 0..variety_count {
      any tip in tips { tip == variety }
    }
}

pub fn Tree.new(take tips: List<Variety>, take clades: List<Span>) -> Tree {
  proved require has_each_once(tips, tips.size)

  Tree { tips, clades }
}

// Some branch has the division's two groups on its two sides.
pub spec fn Tree.contains(self, division: Division) -> Bool {
  division.group.variety_count == @tips.size
    and any clade in @clades { makes(@tips, clade, division) }
}

pub spec fn makes(tips: [Variety], clade: Span, division: Division) -> Bool {
  (every at, tip in tips { division.group.has(tip) == clade.has(at) })
    or every at, tip in tips { division.group.has(tip) != clade.has(at) }
}

// Returns the divisions that the tree's branches make. Two branches can make the same one, as those
// on either side of the root do.
pub fn Tree.divisions(self) -> Set<Division> {
  claim every division: Division { result.has(division) == @contains(division) }

  prefixes = @prefixes()
  var divisions = Set<Division>()
  for done, clade in @clades {
    invariant every division: Division {
      divisions.has(division)
        == (division.group.variety_count == @tips.size
          and any earlier in @clades[..done] { makes(@tips, earlier, division) })
    }

    group = prefixes[clade.end].without(prefixes[clade.start])
    prove every at, tip in @tips { group.has(tip) == clade.has(at) }
    prove every division: Division {
      division.cuts_off(group)
        == (division.group.variety_count == @tips.size and makes(@tips, clade, division))
    }

    if Division.of(group) is some(division) { divisions.put(division) }
  }

  divisions
}

// Item i holds the first i tips, so a clade's varieties are the difference of two items.
fn Tree.prefixes(self) -> List<Group> {
  claim result.size == @tips.size + 1
  claim every end, prefix in result { holds_first(prefix, @tips, end) }

  var seen = Group.empty(@tips.size)
  var prefixes: List<Group> = [seen]
  for done, variety in @tips {
    invariant prefixes.size == done + 1 and holds_first(seen, @tips, done)

    seen.toggle(variety)
    prefixes.push(seen)
  }

  prefixes
}

spec fn holds_first(group: Group, tips: [Variety], end: Int) -> Bool {
  group.variety_count == tips.size and every at, tip in tips { group.has(tip) == (at < end) }
}
