// Trims the trees to the varieties that they all share, less any that are set aside.
import ./census {
  Census, Sighting, has_variety, is_shared, key_of, lists_set_aside, lists_remaining, variety_of,
}
import ./division { Division, has_another_on_each_side }
import ./group { Group, Variety, group_exists, has_two }
import ./names { Synonyms }
import ./phyloxml { Phylogeny }
import ./renumbering { Renumbering }
import ./tree { Span, Tree, has_each_once, makes }

part proofs/narrowing, proofs/trimming

// The lists of varieties are in alphabetical order, and a Variety is a position in `remaining`.
pub data Trimmed {
  remaining: List<Sighting>,
  set_aside: List<Sighting>,  // Every tree has these too, but they aren't in `remaining`.
  left_out: List<Sighting>,
  merged: List<Variety>,  // These were at several tips of some tree, side by side.
  unnamed_tips: Int,
  trees: List<Tree>,
}

// `tree` is a position in the list of phylogenies.
pub type Problem = nothing_shared | too_few_remain | repeated(tree: Size, name: Text)

// `aside` has the keys of the varieties to set aside.
pub fn trim(phylogenies: [Phylogeny], synonyms: Synonyms, aside: [Text] = []) -> Trimmed {
  claim if succeeds {
    is_trimming(result, phylogenies, synonyms, aside)
  } else {
    is_unusable(phylogenies, synonyms, aside)
  }

  census = Census.of(phylogenies, synonyms, aside)
  spec remaining = census.remaining
  if census.remaining.size < 2 and not census.set_aside.is_empty() { fail Problem.too_few_remain }
  if census.remaining.is_empty() { fail Problem.nothing_shared }

  var trees = List<Tree>(), merged = Set<Variety>()
  for number, phylogeny in phylogenies {
    invariant trees.size == number

    tips = phylogeny.tips.map(tip => census.variety_at(tip))
    prove tips == varieties_in(phylogeny, remaining, synonyms)
    repeated = repeated_varieties(tips)
    if find_split(tips, phylogeny.clades, repeated) is some(variety) {
      fail Problem.repeated(number, census.remaining[variety].name)
    }

    prove every variety in 0..remaining.size {
      any tip in tips { tip == variety }
    } by {
      prove has_variety(phylogeny, remaining[variety].key, synonyms)
    }

    merged.extend(repeated)
    trees.push(keep_first_tips(tips, phylogeny.clades, census.remaining.size))
  }

  unnamed_tips = phylogenies.sum(phylogeny => phylogeny.tips.count(name => name is none))
  Trimmed {
    remaining: census.remaining,
    set_aside: census.set_aside,
    left_out: census.left_out,
    merged: merged.keys().sorted(),
    unnamed_tips,
    trees,
  }
}

// Sets more varieties aside. That's quicker than trimming the files' trees again, since no name has
// to be looked up.
pub fn Trimmed.narrowed(self, renumbering: Renumbering) -> Trimmed {
  proved require renumbering.numbers.size == @remaining.size
  proved require every tree in @trees { tree.tips.size == @remaining.size }
  claim is_narrowing(result, self, renumbering)

  set_aside = (copy @set_aside) + renumbering.removed.map(variety => @remaining[variety])
  Trimmed {
    remaining: renumbering.kept.map(variety => @remaining[variety]),
    set_aside: set_aside.sorted_by(sighting => sighting.key[..]),
    left_out: copy @left_out,
    merged: @merged.filter_map(variety => renumbering.numbers[variety]),
    unnamed_tips: @unnamed_tips,
    trees: @trees.map(tree => narrow_tree(tree, renumbering)),
  }
}

fn narrow_tree(tree: Tree, renumbering: Renumbering) -> Tree {
  proved require renumbering.numbers.size == tree.tips.size
  claim renumbering.narrows(tree, result)

  tips = tree.tips.map(tip => renumbering.numbers[tip])
  spec own = tree.tips.map(tip => some(Int(tip)))
  proof is_own_trimming(tree, own)
  proof narrowing_keeps_tips(tips, own, tree.clades, tree, renumbering)
  keep_first_tips(tips, tree.clades, renumbering.kept.size)
}

// No tree is lost. Each has every remaining variety once and no other, and contains just the
// divisions that its input makes of them.
pub spec fn is_trimming(
  trimmed: Trimmed,
  phylogenies: [Phylogeny],
  synonyms: Synonyms,
  aside: [Text],
) -> Bool {
  lists_remaining(trimmed.remaining, phylogenies, synonyms, aside)
    and lists_set_aside(trimmed.set_aside, phylogenies, synonyms, aside)
    and not must_refuse(phylogenies, trimmed.remaining, synonyms)
    and not leaves_too_few(trimmed.remaining, phylogenies, synonyms, aside)
    and trimmed.trees.size == phylogenies.size
    and every number, tree in trimmed.trees {
      has_each_once(tree.tips, trimmed.remaining.size)
        and is_trimmed_from(
          tree,
          varieties_in(phylogenies[number], trimmed.remaining, synonyms),
          phylogenies[number].clades,
        )
    }
}

pub spec fn is_unusable(phylogenies: [Phylogeny], synonyms: Synonyms, aside: [Text]) -> Bool {
  any remaining: List<Sighting> {
    lists_remaining(remaining, phylogenies, synonyms, aside)
      and (must_refuse(phylogenies, remaining, synonyms)
        or leaves_too_few(remaining, phylogenies, synonyms, aside))
  }
}

// Some variety was set aside, and fewer than two remain.
pub spec fn leaves_too_few(
  remaining: [Sighting],
  phylogenies: [Phylogeny],
  synonyms: Synonyms,
  aside: [Text],
) -> Bool {
  opaque
  remaining.size < 2 and any key in aside { is_shared(key, phylogenies, synonyms) }
}

// No variety remains, or one of the trees has a remaining variety in two places.
pub spec fn must_refuse(
  phylogenies: [Phylogeny],
  remaining: [Sighting],
  synonyms: Synonyms,
) -> Bool {
  opaque
  remaining.is_empty() or any phylogeny in phylogenies {
    is_ambiguous(varieties_in(phylogeny, remaining, synonyms), phylogeny.clades)
  }
}

pub spec fn varieties_in(
  phylogeny: Phylogeny,
  remaining: [Sighting],
  synonyms: Synonyms,
) -> [Int?] {
  phylogeny.tips.map(tip => variety_of(tip, remaining, synonyms))
}

pub spec fn is_trimmed_from(tree: Tree, tips: [Int?], clades: [Span]) -> Bool {
  every division: Division {
    tree.contains(division)
      == (division.group.variety_count == tree.tips.size and divides(tips, clades, division))
  }
}

// Some branch has all the tips of the division's group on one side, and all those of the other
// remaining varieties on the other.
pub spec fn divides(tips: [Int?], clades: [Span], division: Division) -> Bool {
  any clade in clades {
    side_is(tips, clade, true, division.group) or side_is(tips, clade, false, division.group)
  }
}

pub spec fn side_is(tips: [Int?], clade: Span, inside: Bool, group: Group) -> Bool {
  every at, tip in tips {
    if tip is some(variety) { group.holds(variety) == (clade.has(at) == inside) }
  }
}

// The variety is at some tip inside the clade, or if `inside` is false, at one outside it.
pub spec fn side_has(tips: [Int?], clade: Span, inside: Bool, variety: Int) -> Bool {
  any at, tip in tips { clade.has(at) == inside and tip == variety }
}

pub spec fn side_has_another(tips: [Int?], clade: Span, inside: Bool, variety: Int) -> Bool {
  any at, tip in tips {
    clade.has(at) == inside and tip is some(other) and other != variety
  }
}

// The branch has both this variety and another on each of its sides.
pub spec fn splits(tips: [Int?], clade: Span, variety: Int) -> Bool {
  side_has(tips, clade, true, variety)
    and side_has_another(tips, clade, true, variety)
    and side_has(tips, clade, false, variety)
    and side_has_another(tips, clade, false, variety)
}

// The tree's divisions would depend on which of some variety's tips was kept.
pub spec fn is_ambiguous(tips: [Int?], clades: [Span]) -> Bool {
  any tip in tips {
    tip is some(variety) and any clade in clades { splits(tips, clade, variety) }
  }
}

fn repeated_varieties(tips: [Variety?]) -> List<Variety> {
  claim every variety in result { tips.has(variety) }
  claim every j in 0..tips.size {
    every i in 0..j {
      if tips[j] is some(variety) and tips[i] == variety { result.has(variety) }
    }
  }

  var seen = Set<Variety>(), repeated = Set<Variety>()
  for at, tip in tips {
    invariant every earlier in tips[..at] {
      if earlier is some(variety) { seen.has(variety) }
    }

    invariant every variety in repeated { tips.has(variety) }
    invariant every j in 0..at {
      every i in 0..j {
        if tips[j] is some(variety) and tips[i] == variety { repeated.has(variety) }
      }
    }

    if tip is some(variety) and not seen.add(variety) { repeated.add(variety) }
  }

  repeated.keys().sorted()
}

// Returns the first of these varieties that some branch splits.
fn find_split(tips: [Variety?], clades: [Span], varieties: [Variety]) -> Variety? {
  proved require every clade in clades { clade.end <= tips.size }
  claim if result is some(variety) {
    varieties.has(variety) and any clade in clades { splits(tips, clade, variety) }
  }

  claim if result is none {
    every variety in varieties {
      every clade in clades { not splits(tips, clade, variety) }
    }
  }

  all = running_count(tips, tip => tip is not none)
  for at, variety in varieties {
    invariant every earlier in varieties[..at] {
      every clade in clades { not splits(tips, clade, earlier) }
    }

    copies = running_count(tips, tip => tip == variety)
    prove every clade in clades {
      is_split(all, copies, clade) == splits(tips, clade, variety)
    } by {
      counts_show_split(tips, clade, variety, all, copies)
    }

    if clades.any(clade => is_split(all, copies, clade)) { return variety }
  }

  none
}

// Item i of the result is the number of the first i tips that pass the test.
fn running_count(tips: [Variety?], test: fn(Variety?) -> Bool) -> List<Size> {
  var counts = List.filled(tips.size + 1, Size(0)), count = 0
  for at, tip in tips {
    invariant counts.size == tips.size + 1 and count == tips[..at].count(test)

    count += Int(test(tip))
    counts[at + 1] = count
  }

  counts
}

fn is_split(all: [Size], copies: [Size], clade: Span) -> Bool {
  inside = copies[clade.end] - copies[clade.start]
  outside = copies[copies.size - 1] - inside
  all_inside = all[clade.end] - all[clade.start]
  0 < inside < all_inside and 0 < outside < all[all.size - 1] - all_inside
}

// Keeps the first tip of each variety. A clade may be left empty or the same as another, and then
// makes no division of its own.
fn keep_first_tips(tips: [Variety?], clades: [Span], variety_count: Size) -> Tree {
  proved require every tip in tips {
    if tip is some(variety) { variety < variety_count }
  }

  proved require every variety in 0..variety_count {
    any tip in tips { tip == variety }
  }

  proved require every clade in clades { clade.end <= tips.size }
  proved require not is_ambiguous(tips, clades)
  claim result.tips.size == variety_count and is_trimmed_from(result, tips, clades)

  var kept = List<Variety>(), kept_before: List<Size> = [0]
  var is_kept = List.filled(variety_count, false)
  spec var sources: [Int] = []
  for at, tip in tips {
    invariant kept_before.size == at + 1
      and kept_before[at] == kept.size
      and sources.size == kept.size
    invariant every count in kept_before { count <= kept.size }
    invariant every place, source in sources { 0 <= source < at and tips[source] == kept[place] }
    invariant every place, source in sources {
      every end, count in kept_before { (place < count) == (source < end) }
    }

    invariant every variety in 0..variety_count {
      if is_kept[variety] { kept.has(variety) }
    }

    invariant every earlier in tips[..at] {
      if earlier is some(variety) { is_kept[variety] }
    }

    if tip is some(variety) and not is_kept[variety] {
      is_kept[variety] = true
      kept.push(variety)
      spec sources = sources + [at]
    }

    kept_before.push(kept.size)
  }

  proof pigeonhole_in_range(kept, variety => variety, 0, variety_count)
  proof pigeonhole(
    range_list(0, variety_count),
    variety => variety,
    kept.map(variety => Int(variety)),
  )
  tree = Tree.new(kept, clades.map(clade => Span {
    start: kept_before[clade.start],
    end: kept_before[clade.end],
  }))

  // Each variety ends up on a side of each branch where one of its tips was.
  prove every number, clade in clades {
    every place, variety in tree.tips {
      side_has(tips, clade, tree.clades[number].has(place), variety)
    }
  }

  proof any_tip_will_do(tips, clades, tree)
  tree
}
