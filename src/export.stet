// Writes the consensus as phyloXML. ElementTree's writer recurses, so it can't write a deep tree.
import codec
import ./aside { SetAside }
import ./consensus { Consensus }
import ./phyloxml { Phylogeny }
import ./trimming { Trimmed }

const markup = ascii_set("&<>")

// Files that were saved earlier are known by this, so it mustn't change.
const title_start = "Majority-rule consensus of"

// Returns true if a file with these trees is a consensus, as `document` writes it.
pub fn is_consensus(trees: [Phylogeny]) -> Bool {
  trees is [tree] and tree.title is some(title) and title.starts_with(title_start)
}

pub fn document(consensus: Consensus, trimmed: Trimmed, set_aside: [SetAside]) -> Text {
  var text = """
    <?xml version="1.0" encoding="UTF-8"?>
    <phyloxml xmlns="http://www.phyloxml.org">
      <phylogeny rooted="false">
        <name>{title_start} {trimmed.trees.size.with_noun("tree", "trees")}</name>

    """
  if not set_aside.is_empty() {
    names = codec.escape_markup(set_aside.map(entry => entry.variety.name).join(", "), markup)
    text.add("    <description>Set aside: {names}</description>\n")
  }

  text.add("    <clade>\n")
  var open_clades = 0
  for row in consensus.rows {
    close_clades(edit text, open_clades, row.depth)
    open_clades = row.depth
    match row.node {
      :tip(variety) => {
        name = codec.escape_markup(trimmed.remaining[variety].name, markup)
        add_line(edit text, row.depth, "<clade><name>{name}</name></clade>")
      }
      :grouping(_, support) => {
        add_line(edit text, row.depth, "<clade>")
        add_line(edit text, row.depth + 1, "<confidence type=\"count\">{support}</confidence>")
        open_clades += 1
      }
    }
  }

  close_clades(edit text, open_clades, 0)
  text + "    </clade>\n  </phylogeny>\n</phyloxml>\n"
}

fn close_clades(edit text: Text, open: Size, keep_open: Size) {
  for depth in reverse keep_open..open { add_line(edit text, depth, "</clade>") }
}

// Depth 0 is inside <phyloxml>, <phylogeny> and the root clade.
fn add_line(edit text: Text, depth: Size, line: Str) {
  text.add("{"  ".repeat(depth + 3)}{line}\n")
}
