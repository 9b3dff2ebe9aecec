import ./model
import ./samples { Study, letters, tally_of }

fn consensus_of(trees: [Text]) -> Consensus { Consensus.of(tally_of(trees)) }

// Writes the rows as in "(e2(ab)3(cd))", with each support before its group.
fn Consensus.text(self) -> Text {
  var text = "(", depth = 0
  for row in @rows {
    text.add(")".repeat(depth - row.depth))
    depth = row.depth + Int(row.node is :grouping(_, _))
    text.add(match row.node {
      :tip(variety) => letters([variety])
      :grouping(_, support) => "{support}("
    })
  }

  text + ")".repeat(depth + 1)
}

expect consensus_of(["(a)"]).text() == "(a)"
expect consensus_of(["((ab)cd)", "((ac)bd)"]).text() == "(abcd)"
expect consensus_of(["((ab)c(de))", "((ab)d(ce))", "((ab)c(de))"]).text() == "(c3(ab)2(de))"
expect consensus_of(["(a(b(c(d(e(fg))))))"]).text() == "(d1(c1(ab))1(e1(fg)))"

test "the last child of each clade is marked" {
  expect consensus_of(["((ab)c(de))"]).rows.map(row => row.is_last)
    == [false, false, false, true, true, false, true]
}

test "the consensus has each variety once, and the model's groupings" (study: Study) {
  trees = study.texts()
  consensus = consensus_of(trees)
  expect model.varieties(consensus.text()) == model.varieties(trees[0])

  majority = model.majority(trees)
  expect model.divisions(consensus.text()).sorted() == majority.keys().sorted()
  expect consensus.rows.count(row => row.node is :grouping(_, _)) == majority.size
  for at, row in consensus.rows {
    :grouping(_, support) = row.node else continue
    after = consensus.rows[at + 1..]
    block = after[..after.find_where(other => other.depth <= row.depth) else after.size]
    tips = block.filter_map(other => if other.node is :tip(variety) { some(variety) } else { none })
    expect majority.any((division, count) => {
      division.split('|').has(letters(tips.sorted())) and count == support
    })
  }
}

test "roots, branch order and tree order don't change the consensus" (study: Study, layout: Int) {
  expect consensus_of(study.texts()).text() == consensus_of(study.texts(layout).reversed()).text()
}
