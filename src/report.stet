// The report that people read.
import printf
import unicode
import ./aside { SetAside }
import ./consensus { Consensus }
import ./ranking { Ranking }
import ./trimming { Trimmed }

const places_shown = 3
const names_shown = 4

// `earlier` names the inputs that are each an earlier consensus.
pub fn summary(trimmed: Trimmed, earlier: [Text]) -> Text {
  trees = trimmed.trees.size.with_noun("tree", "trees")

  // Those that are set aside aren't counted, since the report reads as if they had been deleted.
  var text = "{trees}, {trimmed.remaining.size.with_noun("shared variety", "shared varieties")}\n"
  if trimmed.trees.size > 1 {
    for file in earlier { text.add(line("Earlier consensus, with one vote: {file}")) }
  }

  for variety in trimmed.remaining {
    others = variety.spellings.filter(spelling => spelling != variety.name)
    if not others.is_empty() {
      text.add(line("Read as {variety.name}: {others.join(", ")}"))
    }
  }

  for variety in trimmed.merged {
    text.add(
      line("Counted once: {trimmed.remaining[variety].name} (at neighboring tips of one tree)")
    )
  }

  for variety in trimmed.left_out {
    text.add(line("Left out: {variety.name} (in {variety.trees} of {trees})"))
  }

  if trimmed.unnamed_tips > 0 {
    text.add("Left out: {trimmed.unnamed_tips.with_noun("tip", "tips")} with no name\n")
  }

  text
}

pub fn places(set_aside: [SetAside], trimmed: Trimmed) -> Text {
  var text = "Set aside, with the varieties that each stands beside\n"
  for entry in set_aside {
    reason: Text = match entry.reason {
      :asked => "as asked"
      :pruned(round, gain) => "round {round}, gain {gain}"
    }

    text.add(line("{entry.variety.name} ({reason})"))
    for place in entry.places.first_items(places_shown) {
      names =
        place.varieties.first_items(names_shown).map(variety => trimmed.remaining[variety].name)
      others = place.varieties.size - names.size
      more: Text = if others > 0 { " and {others} more" } else { "" }
      text.add(line("  {place.trees}/{trimmed.trees.size} {names.join(", ")}{more}"))
    }
  }

  text
}

pub fn drawing(consensus: Consensus, trimmed: Trimmed) -> Text {
  var text = "Consensus, with the number of trees that support each grouping\n"
  var margins = List<Text>()
  for row in consensus.rows {
    margins.truncate(row.depth)
    label = match row.node {
      :tip(variety) => printf.replace_control_chars(trimmed.remaining[variety].name)
      :grouping(_, support) => "{support}/{trimmed.trees.size}"
    }

    text.add("{margins.join("")}{if row.is_last { "└─" } else { "├─" }} {label}\n")
    margins.push(if row.is_last { "   " } else { "│  " })
  }

  text
}

pub fn agreement(ranking: Ranking, trimmed: Trimmed) -> Text {
  claim before unicode.format_table(rows, _) { rows == ranking_table(ranking, trimmed) }

  wanderers = ranking.wanderers().map(variety => trimmed.remaining[variety].name)
  "Disputed divisions: {ranking.disputes} of the trees' {ranking.divisions}\n"
    + line("Changing places: {if wanderers.is_empty() { "(none)" } else { wanderers.join(", ") }}")
    + "\nVarieties, by how much removing each one improves agreement\n"
    + unicode.format_table(ranking_table(ranking, trimmed), [:right, :left, :right, :right])
}

// Returns the heading, and then a row for each variety. It's both printed and saved.
pub fn ranking_table(ranking: Ranking, trimmed: Trimmed) -> List<List<Text>> {
  claim result.size == ranking.scores.size + 1
  claim every at, score in ranking.scores {
    result[at + 1] is [_, name, settled, left]
      and name == trimmed.remaining[score.variety].name
      and settled == "{score.settled}"
      and left == "{ranking.disputes - score.settled}"
  }

  var rows: List<List<Text>> = [["Rank", "Variety", "Disputes settled", "Disputes left"]]
  var rank = 1
  for at, score in ranking.scores {
    if at > 0 and score.settled < ranking.scores[at - 1].settled { rank = at + 1 }
    name = trimmed.remaining[score.variety].name
    rows.push(["{rank}", name, "{score.settled}", "{ranking.disputes - score.settled}"])
  }

  rows
}

// Names come from other people's files, so they mustn't be able to control a terminal.
fn line(text: Str) -> Text { printf.replace_control_chars(text) + "\n" }
