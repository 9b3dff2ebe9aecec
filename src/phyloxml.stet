// Reads phyloXML with Python's xml.etree.ElementTree. phyloxml.py answers the port.
import ./tree { Span }

// A tree as its file has it. The tips' names are in the file's order, and a tip may have none.
// `title` is the name of the tree itself. It has a `root_name` if its root is one of the tips.
pub data Phylogeny {
  tips: List<Text?>,
  clades: List<Span>,
  title: Text? = none,
  root_name: Text? = none,
} where every clade in clades { clade.end <= tips.size }

// What the name on a root with one branch is. A tree that's rooted at one of its tips is written
// just like one whose stem has a label.
pub type NamedRoot = label | variety

pub data InvalidDocument { reason: Text }

pub port PhyloXml {
  // Returns every tree in the document, of which there's at least one.
  read(document: [u8], named_root: NamedRoot) readonly -> List<Phylogeny> fails InvalidDocument
}
