// Reads phyloXML with Python's xml.etree.ElementTree. phyloxml.py answers the port.
import ./tree { Span }

// A tip's common name, or else its code. It's `unclear` if a tip couldn't be named by it.
pub type Cultivar = missing | named(name: Text) | unclear(reason: Text)

// A tip that's named by its species. It has the first of the scientific names that it gives.
pub data SpeciesTip { species: Text, other_species: List<Text>, cultivar: Cultivar }

// A tree as its file has it. The tips' names are in the file's order, and a tip may have none.
// `title` is the name of the tree itself. It has a `root_name` if its root is one of the tips.
pub data Phylogeny {
  tips: List<Text?>,
  clades: List<Span>,
  title: Text? = none,
  root_name: Text? = none,
  species_tips: List<SpeciesTip> = [],
} where every clade in clades { clade.end <= tips.size }

// What the name on a root with one branch is. A tree that's rooted at one of its tips is written
// just like one whose stem has a label.
pub type NamedRoot = label | variety

pub data InvalidDocument { reason: Text }

pub port PhyloXml {
  // Returns every tree in the document, of which there's at least one. Names are compared
  // in Stet alone, so the trees still have to pass species.stet's check.
  read(document: [u8], named_root: NamedRoot) readonly -> List<Phylogeny> fails InvalidDocument
}
