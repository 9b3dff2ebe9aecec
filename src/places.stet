// Finds where the set-aside varieties stand. A variety's place in a tree is the smallest nonempty
// group of remaining varieties that cutting one branch leaves on the same side as a tip of it.
import ./census { Sighting }
import ./group { Variety }
import ./phyloxml { Phylogeny }
import ./tree { Span }
import ./trimming { Trimmed }

// `varieties` is sorted, and `trees` is the number of trees that have just this place.
pub data Place { varieties: List<Variety>, trees: Size }

// Returns the places of each of `trimmed.set_aside`, with the commonest first.
pub fn find_places(phylogenies: [Phylogeny], trimmed: Trimmed) -> List<List<Place>> {
  if trimmed.set_aside.is_empty() { return [] }

  remaining = by_spelling(trimmed.remaining)
  aside = by_spelling(trimmed.set_aside)
  var counts = List.filled(trimmed.set_aside.size, Map<List<Variety>, Size>())
  for phylogeny in phylogenies {
    layout = Layout.of(phylogeny, remaining, trimmed.remaining.size)
    var sides = Map<Size, List<List<Variety>>>()
    for at, tip in phylogeny.tips {
      if tip is some(name) and aside.get(name) is some(number) {
        sides.get_or_insert(number, []).append(layout.least_sides(at))
      }
    }

    for number, found in sides {
      place = found.min_by(side => (side.size, side[..])) else panic("two varieties remain")
      counts[number].get_or_insert(place, 0) += 1
    }
  }

  counts.map(places => {
    places
      .map((varieties, trees) => Place { varieties, trees })
      .sorted_by(place => (-place.trees, place.varieties.size, place.varieties[..]))
  })
}

fn by_spelling(sightings: [Sighting]) -> Map<Text, Size> {
  var numbers = Map<Text, Size>()
  for number, sighting in sightings {
    for spelling in sighting.spellings { numbers[spelling] = number }
  }

  numbers
}

// A tree with all of its tips. A trimmed one won't do, since it keeps one tip of each variety, and
// a set-aside variety may be beside another of them.
type Layout {
  tips: List<Variety?>,
  branches: List<Span>,  // Those with a remaining variety on each side, outermost first.
  extents: List<Span>,   // For each remaining variety, from its first tip to its last.
}

fn Layout.of(phylogeny: Phylogeny, remaining: Map<Text, Variety>, variety_count: Size) -> Layout {
  tips: List<Variety?> = phylogeny.tips.map(tip => remaining.get(try tip))
  var branches = copy phylogeny.clades, kept_before: List<Size> = [0]
  var extents = List.filled(variety_count, Span { start: tips.size, end: tips.size })
  for at, tip in tips {
    kept_before.push(kept_before[at] + Int(tip is not none))
    variety = tip else continue
    branches.push(Span { start: at, end: at + 1 })
    extents[variety] = Span { start: min(extents[variety].start, at), end: at + 1 }
  }

  branches.retain(
    branch => 0 < kept_before[branch.end] - kept_before[branch.start] < kept_before[tips.size]
  )
  branches.sort_by(branch => (branch.start, -branch.end))
  Layout { tips, branches, extents }
}

// Returns the best side that's below a branch, and the best that's above one, of those that have
// the tip at `at`.
fn Layout.least_sides(self, at: Size) -> List<List<Variety>> {
  [@least_side_below(at), @least_side_above(at)].filter_map(side => side)
}

fn Layout.least_side_below(self, at: Size) -> List<Variety>? {
  innermost = try @branches.last_where(branch => branch.start <= at < branch.end)
  var side = @tips[innermost.start..innermost.end].filter_map(tip => tip).sorted()
  side.dedup()
  side
}

// The side is least if the branch cuts off the most, so those below another needn't be tried. Those
// that are tried cut off different varieties. In a tie, the side that's first alphabetically is
// thus the one whose first loss comes last.
fn Layout.least_side_above(self, at: Size) -> List<Variety>? {
  var best: Span? = none, best_loss = (0, 0), tried_to = 0
  for branch in @branches {
    if branch.start < tried_to or branch.start <= at < branch.end { continue }
    tried_to = branch.end
    loss = @loss(branch)
    if loss > best_loss {
      best = branch
      best_loss = loss
    }
  }

  cut = try best
  List
    .filled_by(@extents.size, variety => Variety(variety))
    .filter(variety => not @is_only_below(cut, variety))
}

// Returns how many varieties the branch cuts off, and the first of them.
fn Layout.loss(self, branch: Span) -> (Int, Int) {
  var count = 0, first = Int(@extents.size)
  for at in branch.start..branch.end {
    variety = @tips[at] else continue
    if @extents[variety].start == at and @is_only_below(branch, variety) {
      count += 1
      first = min(first, variety)
    }
  }

  (count, first)
}

fn Layout.is_only_below(self, branch: Span, variety: Variety) -> Bool {
  branch.start <= @extents[variety].start and @extents[variety].end <= branch.end
}
