// Trims the trees to the varieties that they all share.
import ./census { Census, Sighting }
import ./division { Variety }
import ./names { Synonyms }
import ./phyloxml { Phylogeny }
import ./tree { Span, Tree }

// The lists of varieties are in alphabetical order, and a Variety is a position in `shared`.
pub data Trimmed {
  shared: List<Sighting>,
  left_out: List<Sighting>,
  merged: List<Variety>,  // These were at several tips of some tree, side by side.
  unnamed_tips: Int,
  trees: List<Tree>,
}

// `tree` is a position in the list of phylogenies.
pub type Problem = nothing_shared | repeated(tree: Size, name: Text)

pub fn trim(phylogenies: [Phylogeny], synonyms: Synonyms) -> Trimmed {
  census = Census.of(phylogenies, synonyms)
  if census.shared.is_empty() { fail Problem.nothing_shared }

  var trees = List<Tree>(), merged = Set<Variety>()
  for number, phylogeny in phylogenies {
    tree = keep_tips(phylogeny.clades, phylogeny.tips.map(tip => census.variety_at(tip)))
    for variety in repeated_varieties(tree) {
      if not is_in_one_place(tree, variety) {
        fail Problem.repeated(number, census.shared[variety].name)
      }

      merged.add(variety)
    }

    trees.push(drop_repeats(tree))
  }

  unnamed_tips = phylogenies.sum(phylogeny => phylogeny.tips.count(name => name is none))
  Trimmed {
    shared: census.shared,
    left_out: census.left_out,
    merged: merged.keys().sorted(),
    unnamed_tips,
    trees,
  }
}

fn repeated_varieties(tree: Tree) -> List<Variety> {
  var seen = Set<Variety>(), repeated = Set<Variety>()
  for variety in tree.tips {
    if not seen.add(variety) { repeated.add(variety) }
  }

  repeated.keys().sorted()
}

// Returns true unless some branch has both this variety and another on each of its sides. Then it
// makes no difference which of the variety's tips is kept.
fn is_in_one_place(tree: Tree, variety: Variety) -> Bool {
  var copies_before: List<Size> = [0], copies = 0
  for tip in tree.tips {
    if tip == variety { copies += 1 }
    copies_before.push(copies)
  }

  not tree.clades.any(clade => {
    inside = copies_before[clade.end] - copies_before[clade.start]
    0 < inside < clade.size() and 0 < copies - inside < tree.tips.size - clade.size()
  })
}

fn drop_repeats(tree: Tree) -> Tree {
  var seen = Set<Variety>()
  keep_tips(tree.clades, tree.tips.map(tip => if seen.add(tip) { some(tip) } else { none }))
}

// Drops the tips that are none. A clade may be left empty or the same as another, and then makes no
// division of its own.
fn keep_tips(clades: [Span], tips: [Variety?]) -> Tree {
  var kept = List<Variety>(), kept_before: List<Size> = [0]
  for tip in tips {
    if tip is some(variety) { kept.push(variety) }
    kept_before.push(kept.size)
  }

  Tree {
    tips: kept,
    clades: clades.map(clade => Span {
      start: kept_before[clade.start],
      end: kept_before[clade.end],
    }),
  }
}
