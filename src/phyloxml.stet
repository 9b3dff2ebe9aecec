// Reads phyloXML with Python's xml.etree.ElementTree. phyloxml.py answers the port.
import ./tree { Span }

// A tree as its file has it. The tips' names are in the file's order, and a tip may have none.
// `title` is the name of the tree itself.
pub data Phylogeny { tips: List<Text?>, clades: List<Span>, title: Text? = none }
  where every clade in clades { clade.end <= tips.size }

pub data InvalidDocument { reason: Text }

pub port PhyloXml {
  // Returns every tree in the document, of which there's at least one.
  read(document: [u8]) readonly -> List<Phylogeny> fails InvalidDocument
}
