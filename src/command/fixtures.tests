// What the tests of several subjects share.

pub table Invisible | text: Str {
  soft_hyphen       | "\u{ad}"
  zero_width        | "\u{200b}"
  left_to_right     | "\u{200e}"
  right_to_left     | "\u{200f}"
  word_joiner       | "\u{2060}"
  byte_order        | "\u{feff}"
}

// Ways that a tree may begin. Only the first is how a consensus is saved.
pub table Heading | text: Str {
  consensus       | "<name>Majority-rule consensus of 2 trees</name><clade>"
  missing         | "<clade>"
  other           | "<name>AFLP</name><clade>"
  cut_short       | "<name>Majority-rule consensus</name><clade>"
  lower_case      | "<name>majority-rule consensus of 2 trees</name><clade>"
  mentioned       | "<name>My Majority-rule consensus of 2 trees</name><clade>"
  two_names       | "<name>Majority-rule consensus of 2 trees</name><name>AFLP</name><clade>"
  in_comment      | "<!--<name>Majority-rule consensus of 2 trees</name>--><clade>"
  on_root         | "<clade><name>Majority-rule consensus of 2 trees</name>"
}

// Writes a file with a tree for each heading. Each tree has two tips, with no names.
pub fn document_with(headings: [Heading]) -> Text {
  trees = headings.map(heading => "<phylogeny>{heading.text}<clade/><clade/></clade></phylogeny>")
  "<phyloxml>{trees.join("")}</phyloxml>"
}
