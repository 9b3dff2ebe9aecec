// What the tests of several subjects share.
import server/scenarios { CommandResult }
import ../main { Outcome }
import ../model
import ../samples { Study, chosen }

pub table Invisible | text: Str {
  soft_hyphen       | "\u{ad}"
  zero_width        | "\u{200b}"
  left_to_right     | "\u{200e}"
  right_to_left     | "\u{200f}"
  word_joiner       | "\u{2060}"
  byte_order        | "\u{feff}"
}

// Ways that a tree may begin. Only the first is how a consensus is saved.
pub table Heading | text: Str {
  consensus       | "<name>Majority-rule consensus of 2 trees</name><clade>"
  missing         | "<clade>"
  other           | "<name>AFLP</name><clade>"
  cut_short       | "<name>Majority-rule consensus</name><clade>"
  lower_case      | "<name>majority-rule consensus of 2 trees</name><clade>"
  mentioned       | "<name>My Majority-rule consensus of 2 trees</name><clade>"
  two_names       | "<name>Majority-rule consensus of 2 trees</name><name>AFLP</name><clade>"
  in_comment      | "<!--<name>Majority-rule consensus of 2 trees</name>--><clade>"
  on_root         | "<clade><name>Majority-rule consensus of 2 trees</name>"
}

// Writes a file with a tree for each heading. Each tree has two tips, with no names.
pub fn document_with(headings: [Heading]) -> Text {
  trees = headings.map(heading => "<phylogeny>{heading.text}<clade/><clade/></clade></phylogeny>")
  "<phyloxml>{trees.join("")}</phyloxml>"
}

// A study, and a mask of the varieties to ask for. With `has_copy`, b is a second tip of a in the
// first tree, so that b isn't shared.
pub data Request { study: Study, mask: u16, has_copy: Bool }

pub fn Request.trees(self, layout: Int = 0) -> List<Text> {
  var trees = @study.texts(layout).map(tree => model.deleting(tree, ""))
  if @has_copy { trees[0] = trees[0].replace("b", "a") }
  trees
}

pub fn Request.asked(self) -> Text { chosen(model.varieties(@trees()[0]), @mask) }

pub fn Request.options(self) -> Text {
  @asked().char_list().map(name => " --without {name}").join("")
}

// Removes the first stretch from `start` through `end`, if there's one.
fn without_stretch(text: Str, start: Str, end: Str) -> Text {
  (before, some(rest)) = text.cut_text(start) else return text
  before + (rest.cut_text(end).1 else panic("it has an end"))
}

// Removes the section and the description on what was set aside.
pub fn without_additions(outcome: Outcome) -> Outcome {
  stdout = without_stretch(outcome.result.stdout, "Set aside, with", "\n\n")
  tree = without_stretch(outcome.tree, "    <description>", "\n")
  Outcome { ..outcome, result: CommandResult { ..outcome.result, stdout }, tree }
}
