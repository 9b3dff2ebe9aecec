// The command line. The comments on `Options` and its fields are the text of --help.
import cli
import ./phyloxml { NamedRoot }

type Files = List<cli.File> where it.size > 0

type CsvFile = cli.File
  where it.text().lower_ascii().ends_with(".csv"), "the name has to end in .csv"

// Combines phyloXML trees of plant varieties into the groupings that most of them support.
pub data Options {
  files: Files,            // phyloXML files, each with one tree or more
  synonyms: cli.File?,     // CSV rows of a preferred name and then its synonyms
  out: cli.File?,          // also save the consensus tree here, as phyloXML
  ranking: CsvFile?,       // also save the ranking here, as CSV
  named_root: NamedRoot?,  // what the name on a root with one branch is
  without: List<Text>,     // set this variety aside
  prune: Bool,             // then set more aside, while that raises the total support
}

Options is cli.Cli {
  files as "FILE",
  synonyms as "-s --synonyms FILE",
  out as "-o --out FILE",
  ranking as "--ranking FILE",
  named_root as "--named-root",
  without as "--without NAME"
}

// Returns every file that the run reads its data from.
pub fn Options.inputs(self) -> List<cli.File> {
  var inputs: List<cli.File> = copy @files
  if @synonyms is some(file) { inputs.push(file) }
  inputs
}
