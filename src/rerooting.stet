// Proves that neither an input tree's root nor the order of its branches changes a count. The
// command runs none of this.
import ./analysis { Analysis }
import ./census { Sighting, has_variety, is_shared, lists_remaining, variety_of }
import ./consensus { Row, is_grouping }
import ./division { Division, has_another_on_each_side }
import ./names { Synonyms }
import ./phyloxml { Phylogeny }
import ./tree { Span, Tree }
import ./trimming {
  Trimmed, divides, is_ambiguous, is_trimming, is_unusable, leaves_too_few, must_refuse, side_has,
  side_has_another, side_is, splits, varieties_in,
}

part proofs/rerooting

// Moving the root or reordering branches leaves each branch with the same names on its two sides.
// It changes only the order of the tips and clades, which side of a branch is its clade, and
// whether a branch to a single tip or to a nameless stem is written at all.
pub spec fn is_same_tree(first: Phylogeny, second: Phylogeny) -> Bool {
  opaque
  keeps_branches(first, second) and keeps_branches(second, first)
}

pub spec fn are_same_trees(first: [Phylogeny], second: [Phylogeny]) -> Bool {
  first.size == second.size
    and every number in 0..first.size { is_same_tree(first[number], second[number]) }
}

spec fn keeps_branches(from: Phylogeny, to: Phylogeny) -> Bool {
  (every tip in from.tips { tip is none or to.tips.has(tip) }) and every clade in from.clades {
    if has_two_names(from, clade, true) and has_two_names(from, clade, false) {
      any other in to.clades {
        is_same_branch(from, clade, to, other, false)
          or is_same_branch(from, clade, to, other, true)
      }
    }
  }
}

spec fn is_same_branch(
  from: Phylogeny,
  clade: Span,
  to: Phylogeny,
  other: Span,
  is_flipped: Bool,
) -> Bool {
  (every at, tip in from.tips {
    tip is none or has_name(to, other, clade.has(at) != is_flipped, tip)
  })
    and every at, tip in to.tips {
      tip is none or has_name(from, clade, other.has(at) != is_flipped, tip)
    }
}

// The name is inside the clade, or if `inside` is false, outside it.
spec fn has_name(phylogeny: Phylogeny, clade: Span, inside: Bool, name: Text?) -> Bool {
  any at, tip in phylogeny.tips { clade.has(at) == inside and tip == name }
}

spec fn has_two_names(phylogeny: Phylogeny, clade: Span, inside: Bool) -> Bool {
  any i, first in phylogeny.tips {
    any j, second in phylogeny.tips {
      clade.has(i) == inside
        and clade.has(j) == inside
        and first is not none
        and second is not none
        and first != second
    }
  }
}

pub proof fn counts_are_unchanged(
  first: [Phylogeny],
  second: [Phylogeny],
  synonyms: Synonyms,
  asked: [Text],
) {
  require are_same_trees(first, second)

  // If one is accepted, the other isn't refused.
  claim not (Analysis.of(first, synonyms, asked, false) succeeds
    and Analysis.of(second, synonyms, asked, false) fails _)

  // They have the same varieties, every division has the same count, and the consensus has the
  // same groupings.
  claim if Analysis.of(first, synonyms, asked, false) returns one
      and Analysis.of(second, synonyms, asked, false) returns two {
    have_same_keys(one.trimmed.remaining, two.trimmed.remaining)
      and have_same_counts(one.trimmed.trees, two.trimmed.trees)
      and have_same_groupings(one.consensus.rows, two.consensus.rows)
  }

  if Analysis.of(first, synonyms, asked, false) returns one {
    stays_usable(first, second, one.trimmed.remaining, synonyms, asked)
    if Analysis.of(second, synonyms, asked, false) returns two {
      same_counts(first, second, one.trimmed, two.trimmed, synonyms, asked)
    }
  }
}

pub spec fn have_same_keys(first: [Sighting], second: [Sighting]) -> Bool {
  first.size == second.size and every at in 0..first.size { first[at].key == second[at].key }
}

pub spec fn have_same_counts(first: [Tree], second: [Tree]) -> Bool {
  every division: Division {
    first.count(tree => tree.contains(division)) == second.count(tree => tree.contains(division))
  }
}

pub spec fn have_same_groupings(first: [Row], second: [Row]) -> Bool {
  every division: Division {
    first.count(row => is_grouping(row.node, division))
      == second.count(row => is_grouping(row.node, division))
  }
}
