// Arranges the divisions that most trees contain into one tree.
import ./division { Division }
import ./group { Variety }
import ./tally { Tally }
import ./tree { Span, Tree, has_each_once }

// The root is at the tree's center, so that each clade is the smaller group of its division. The
// clades are in the order that they're drawn, and `supports` has the count for each.
pub type Consensus { pub readonly tree: Tree, pub readonly supports: List<Size> }

pub fn Consensus.of(tally: Tally) -> Consensus {
  // Each variety appears once.
  claim is_permutation(result.tree.tips, range_list(0, tally.variety_count))

  // Outer groups come first. Groups of one size never overlap, so the order is fixed.
  majority =
    tally.majority().sorted_by(division => (-division.group.size, division.group.members()[0]))

  tips = order_tips(majority, tally.variety_count)
  var positions = List.filled(tally.variety_count, Size(0))
  for position, variety in tips { positions[variety] = position }

  var groupings = majority.map(division => (span_of(division, positions), division))
  groupings.sort_by(((span, _)) => (span.start, -span.end))
  tree = Tree.new(tips, groupings.map(((span, _)) => span))

  divisions = groupings.map(((_, division)) => division)
  if tree.divisions().keys() != divisions { panic("a majority's divisions always fit one tree") }
  Consensus { tree, supports: divisions.map(division => tally.support(division)) }
}

// Sorts the varieties by the groups that they're in, outermost first, which keeps each group
// together.
fn order_tips(divisions: [Division], variety_count: Size) -> List<Variety> {
  claim is_permutation(result, range_list(0, variety_count))
  claim has_each_once(result, variety_count)

  var paths = List.filled(variety_count, List<Size>())
  for number, division in divisions {
    for variety in division.group.members() { paths[variety].push(number) }
  }

  var tips = List<Variety>()
  for variety in 0..variety_count { tips.push(variety) }
  tips.sort_by(variety => paths[variety][..])
  tips
}

fn span_of(division: Division, positions: [Size]) -> Span {
  members = division.group.members()
  start = members.map(variety => positions[variety]).min() else panic("a group is never empty")
  Span { start, end: start + members.size }
}

pub type Node = tip(Variety) | grouping(support: Size)

// One node below the root, whose children have depth 0. `is_last` is true for a clade's last child.
pub data Row { node: Node, depth: Size, is_last: Bool }

// Lists the nodes from top to bottom, with each grouping just before what it holds.
pub fn Consensus.rows(self) -> List<Row> {
  var rows = List<Row>(), open_ends = List<Size>(), next = 0
  for position, variety in @tree.tips {
    while open_ends.last() == position { _ = open_ends.pop() }
    while @tree.clades.get(next) is some(clade) and clade.start == position {
      is_last = clade.end == (open_ends.last() else @tree.tips.size)
      rows.push(Row { node: :grouping(@supports[next]), depth: open_ends.size, is_last })
      open_ends.push(clade.end)
      next += 1
    }

    is_last = position + 1 == (open_ends.last() else @tree.tips.size)
    rows.push(Row { node: :tip(variety), depth: open_ends.size, is_last })
  }

  rows
}
