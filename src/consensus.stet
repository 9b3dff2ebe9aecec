// Arranges the divisions that most trees contain into one tree.
import ./division { Division }
import ./group { Group, Variety }
import ./tally { Tally }
import ./tree { Span, Tree, has_each_once }

part proofs/consensus

pub type Node = tip(Variety) | grouping(division: Division, support: Size)

// One node below the root, whose children have depth 0. `is_last` is true for a clade's last child.
pub data Row { node: Node, depth: Size, is_last: Bool }

// Lists the nodes from top to bottom, with each grouping just before what it holds. The root is at
// the tree's center, so that each grouping is the smaller group of its division.
pub type Consensus { pub readonly rows: List<Row> }

pub fn Consensus.of(tally: Tally) -> Consensus {
  claim is_outline(result.rows)
  claim shows_each_once(result.rows, tally.variety_count)
  claim shows_majority(result.rows, tally.trees)

  // Outer groups come first. Groups of one size never overlap, so the order is fixed.
  majority =
    tally.majority().sorted_by(division => (-division.group.size, division.group.members()[0]))

  tips = order_tips(majority, tally.variety_count)
  nodes = place_nodes(tally, majority, tips)
  rows = indent(nodes, tips.size)
  proof rows_show_nodes(rows, nodes, tips, tally.trees)
  prove every division: Division {
    majority.count(other => other == division) == Int(majority.has(division))
  } by {
    counted_once(majority, division)
  }

  Consensus { rows }
}

// Only a grouping has rows below it, and they start one level further in.
pub spec fn is_outline(rows: [Row]) -> Bool {
  every at, row in rows {
    row.depth
      <= if at == 0 {
        0
      } else {
        rows[at - 1].depth + Int(rows[at - 1].node is :grouping(_, _))
      }
  }
}

// Each variety appears once, and there are no other tips.
pub spec fn shows_each_once(rows: [Row], variety_count: Int) -> Bool {
  (every variety in 0..variety_count { rows.count(row => is_tip(row.node, variety)) == 1 })
    and every row in rows {
      if row.node is :tip(variety) { variety < variety_count }
    }
}

// A grouping appears once if more than half of the trees contain it, and otherwise not at all. It
// has the number of those trees beside it, and just its own varieties below it.
pub spec fn shows_majority(rows: [Row], trees: [Tree]) -> Bool {
  (every division: Division {
    rows.count(row => is_grouping(row.node, division))
      == Int(2 * trees.count(tree => tree.contains(division)) > trees.size)
  })
    and every at, row in rows {
      if row.node is :grouping(division, support) {
        support == trees.count(tree => tree.contains(division))
          and holds_just(rows, at, division.group)
      }
    }
}

pub spec fn is_tip(node: Node, variety: Int) -> Bool { node is :tip(shown) and shown == variety }

pub spec fn is_grouping(node: Node, division: Division) -> Bool {
  node is :grouping(shown, _) and shown == division
}

pub spec fn holds_just(rows: [Row], top: Int, group: Group) -> Bool {
  every at, row in rows {
    if row.node is :tip(variety) { is_below(rows, top, at) == group.has(variety) }
  }
}

// The row at `at` is in the indented block that follows the one at `top`.
pub spec fn is_below(rows: [Row], top: Int, at: Int) -> Bool {
  0 <= top < at < rows.size
    and every between in top + 1..=at { rows[between].depth > rows[top].depth }
}

// Sorts the varieties by the groups that they're in, outermost first, which keeps each group
// together.
fn order_tips(divisions: [Division], variety_count: Size) -> List<Variety> {
  claim is_permutation(result, range_list(0, variety_count))
  claim has_each_once(result, variety_count)

  var paths = List.filled(variety_count, List<Size>())
  for number, division in divisions {
    for variety in division.group.members() { paths[variety].push(number) }
  }

  var tips = List<Variety>()
  for variety in 0..variety_count { tips.push(variety) }
  tips.sort_by(variety => paths[variety][..])
  tips
}

fn positions_of(tips: [Variety]) -> List<Size> {
  proved require has_each_once(tips, tips.size)
  claim result.size == tips.size and every at, tip in tips { result[tip] == at }

  var positions = List.filled(tips.size, Size(0))
  for position, variety in tips {
    invariant positions.size == tips.size and every at in 0..position { positions[tips[at]] == at }

    positions[variety] = position
  }

  positions
}

// Panics unless the group's tips are next to each other.
fn span_of(group: Group, tips: [Variety], positions: [Size]) -> Span {
  proved require every at, tip in tips { positions.get(tip) == at }
  claim result.size() == group.size and result.end <= tips.size
  claim every at, tip in tips { result.has(at) == group.has(tip) }

  members = group.members()
  start = members.map(variety => positions[variety]).min() else panic("a group is never empty")
  end = start + members.size
  is_together =
    members.all(variety => positions[variety] < end) and tips[start..end].all(tip => group.has(tip))
  if not is_together { panic("a majority's divisions always fit one tree") }
  Span { start, end }
}

// A node, and the positions of the tips that it covers.
data Placed { node: Node, span: Span }

// Lists the groupings and the tips in the order that they're drawn.
fn place_nodes(tally: Tally, majority: [Division], tips: [Variety]) -> List<Placed> {
  proved require has_each_once(tips, tips.size)
  claim is_in_order(result) and every placed in result { is_placed(placed, tips, tally.trees) }
  claim every variety in 0..tips.size { result.count(placed => is_tip(placed.node, variety)) == 1 }
  claim every division: Division {
    result.count(placed => is_grouping(placed.node, division))
      == majority.count(other => other == division)
  }

  positions = positions_of(tips)
  prove every at, tip in tips { positions.get(tip) == at }
  leaves = List.filled_by(tips.size, at => Placed {
    node: :tip(tips[at]),
    span: Span { start: at, end: at + 1 },
  })

  groupings = majority.map(division => Placed {
    node: :grouping(division, tally.support(division)),
    span: span_of(division.group, tips, positions),
  })

  prove every variety in 0..tips.size {
    leaves.count(placed => is_tip(placed.node, variety)) == 1
      and groupings.count(placed => is_tip(placed.node, variety)) == 0
  } by {
    prove leaves.count(placed => is_tip(placed.node, variety)) == tips.count(tip => tip == variety)
  }

  prove every division: Division {
    leaves.count(placed => is_grouping(placed.node, division)) == 0
      and groupings.count(placed => is_grouping(placed.node, division))
        == majority.count(other => other == division)
  }

  prove every placed in groupings + leaves { is_placed(placed, tips, tally.trees) }
  (groupings + leaves).sorted_by(placed => (placed.span.start, -placed.span.end))
}

// Panics if two groupings overlap, and neither holds the other.
fn indent(nodes: [Placed], tip_count: Size) -> List<Row> {
  proved require is_in_order(nodes)
  claim is_indented(result, nodes) and is_outline(result)

  var rows = List<Row>(), open_ends = List<Size>()
  for done, placed in nodes {
    invariant rows.size == done and every at, row in rows { row.node == nodes[at].node }
    invariant open_ends.size
      <= if done == 0 {
        0
      } else {
        rows[done - 1].depth + Int(rows[done - 1].node is :grouping(_, _))
      }

    invariant every j in 0..open_ends.size {
      every i in 0..j { open_ends[i] >= open_ends[j] }
    }

    invariant every top in 0..done {
      if nodes[top].node is :grouping(_, _) { is_tracked(nodes, rows, open_ends, top) }
    }

    spec before = open_ends
    while open_ends.last() is some(end) and end <= placed.span.start {
      invariant open_ends.is_prefix_of(before)
      invariant every level in open_ends.size..before.size { before[level] <= placed.span.start }

      _ = open_ends.pop()
    }

    outer_end = open_ends.last() else tip_count
    if placed.span.end > outer_end { panic("a majority's divisions always fit one tree") }
    rows.push(Row {
      node: placed.node,
      depth: open_ends.size,
      is_last: placed.span.end == outer_end,
    })

    if placed.node is :grouping(_, _) { open_ends.push(placed.span.end) }
  }

  rows
}
