// An earlier consensus as an input.
import server/scenarios { CommandResult, run_command, write_file }
import ../main { Outcome, run_on_files, with_tool }
import ../samples { clades_of, document_of_newick }
import ./fixtures { Heading, document_with }

// Ways to name the file whose number is #.
table Spelling | given: Str       | shown: Str {
  plain        | "#.xml"          | "#.xml"
  roundabout   | "./#.xml"        | "./#.xml"
  spaced       | "my  #_É.xml"    | "my  #_É.xml"
  controlling  | "\u{1b}c\n#.xml" | "\u{fffd}c\u{fffd}#.xml"
}

// A file that's named once or twice. Its first tree is a consensus unless it has another heading.
data Argument { heading: Heading?, second: Heading?, spelling: Spelling, is_repeated: Bool }
type Arguments = List<Argument> where 1 <= it.size <= 3

fn Argument.headings(self) -> List<Heading> {
  [some(@heading else Heading.consensus), @second].filter_map(heading => heading)
}

fn Argument.times(self) -> Size { 1 + Int(@is_repeated) }

// Returns the arguments' files, with `title` in place of "Majority-rule".
fn files_with_title(arguments: [Argument], title: Str) -> List<(Text, Text)> {
  var files = List<(Text, Text)>()
  for at, argument in arguments {
    name = argument.spelling.given.replace("#", "{at}")
    trees = document_with(argument.headings()).replace("<clade/><clade/>", clades_of("(ab)(cd)"))
    files.grow_by(argument.times(), (name, trees.replace("Majority-rule", title)))
  }

  files
}

test "an earlier consensus still votes, and the report says so" with scenarios {
  with_tool(() => {
    title = "<phylogeny><name>Majority-rule consensus of 1 tree</name>"
    earlier = document_of_newick(["((Gamay,Merlot),Pinot Noir,Syrah)"])
    write_file("old.xml", earlier.replace("<phylogeny>", title))
    write_file("trees.xml", document_of_newick([
      "((Gamay,Pinot Noir),(Merlot,Syrah))",
      "((Gamay,Pinot Noir),(Merlot,Syrah))",
      "((Gamay,Merlot),(Pinot Noir,Shiraz))",
    ]))
    write_file("synonyms.csv", "Syrah,Shiraz\n")
    expect run_command("old.xml trees.xml --synonyms synonyms.csv") == CommandResult {
      stdout: """
        4 trees, 4 shared varieties
        Earlier consensus, with one vote: old.xml
        Read as Syrah: Shiraz

        Consensus, with the number of trees that support each grouping
        ├─ Gamay
        ├─ Merlot
        ├─ Pinot Noir
        └─ Syrah

        Disputed divisions: 4 of the trees' 4
        Changing places: Gamay, Merlot, Pinot Noir, Syrah

        Varieties, by how much removing each one improves agreement
        Rank  Variety     Disputes settled  Disputes left
           1  Gamay                      4              0
           1  Merlot                     4              0
           1  Pinot Noir                 4              0
           1  Syrah                      4              0

        """,
    }
  })
}

test "each consensus that votes beside another tree is named, and nothing else changes" (
  arguments: Arguments,
) with scenarios {
  with_tool(() => {
    tree_count = arguments.sum(argument => argument.times() * argument.headings().size)
    var lines = ""
    for at, argument in arguments {
      if tree_count > 1 and argument.headings() is [:consensus] {
        shown = argument.spelling.shown.replace("#", "{at}")
        lines.add("Earlier consensus, with one vote: {shown}\n".repeat(argument.times()))
      }
    }

    other = run_on_files(files_with_title(arguments, "Strict"), "--ranking saved.csv")
    expect other.result.exit_code == 0
    stdout = other.result.stdout.replace(" shared varieties\n", " shared varieties\n{lines}")
    expect run_on_files(files_with_title(arguments, "Majority-rule"), "--ranking saved.csv")
      == Outcome { ..other, result: CommandResult { stdout } }
  })
}
