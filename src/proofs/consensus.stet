// Why nodes that are sorted by their spans, and then indented, show each grouping.
part of consensus

spec fn is_placed(placed: Placed, tips: [Variety], trees: [Tree]) -> Bool {
  match placed.node {
    :tip(variety) =>
      placed.span.end == placed.span.start + 1 and tips.get(placed.span.start) == variety
    :grouping(division, support) => {
      support == trees.count(tree => tree.contains(division))
        and placed.span.end >= placed.span.start + 2
        and every at, tip in tips { placed.span.has(at) == division.group.has(tip) }
    }
  }
}

spec fn is_in_order(nodes: [Placed]) -> Bool {
  every j in 0..nodes.size {
    every i in 0..j {
      nodes[i].span.start < nodes[j].span.start
        or (nodes[i].span.start == nodes[j].span.start and nodes[i].span.end >= nodes[j].span.end)
    }
  }
}

// Each grouping's block has the later nodes that start before it ends.
spec fn is_indented(rows: [Row], nodes: [Placed]) -> Bool {
  rows.size == nodes.size
    and (every at, row in rows { row.node == nodes[at].node })
    and every top, outer in nodes {
      every at in top + 1..nodes.size {
        if outer.node is :grouping(_, _) {
          is_below(rows, top, at) == (nodes[at].span.start < outer.span.end)
        }
      }
    }
}

proof fn rows_show_nodes(rows: [Row], nodes: [Placed], tips: [Variety], trees: [Tree]) {
  require is_indented(rows, nodes),
    is_in_order(nodes),
    every placed in nodes { is_placed(placed, tips, trees) }
  claim every variety in 0..tips.size {
    rows.count(row => is_tip(row.node, variety))
      == nodes.count(placed => is_tip(placed.node, variety))
  }

  claim every division: Division {
    rows.count(row => is_grouping(row.node, division))
      == nodes.count(placed => is_grouping(placed.node, division))
  }

  claim every at, row in rows {
    if row.node is :grouping(division, _) { holds_just(rows, at, division.group) }
  }
}

// A grouping stays on the stack until a node starts at or after its end.
spec fn is_tracked(nodes: [Placed], rows: [Row], open_ends: [Size], top: Int) -> Bool {
  require 0 <= top < rows.size <= nodes.size

  open_ends.get(rows[top].depth) == nodes[top].span.end
    or (top < rows.size - 1 and nodes[rows.size - 1].span.start >= nodes[top].span.end)
}

proof fn counted_once(divisions: [Division], division: Division) {
  require divisions.all_distinct(other => other)
  claim divisions.count(other => other == division) == Int(divisions.has(division))

  if divisions.size > 0 { counted_once(divisions[..divisions.size - 1], division) }
}
