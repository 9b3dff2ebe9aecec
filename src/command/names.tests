// Which names match, and --synonyms.
import server/scenarios { run_command, write_file }
import ../main { refusal, run_on_files, with_tool }
import ../samples { document_of, document_of_newick }
import ./fixtures { Invisible }

// These meet the rules on blanks, spaces, case and accents.
table Word | text: Str {
  empty    | ""
  blank    | "_ "
  spaced   | " e\u{301}  b "
  newick   | "É_B"
  other    | "xy"
}

data Name { word: Word, mark: Invisible?, position: u8 }

fn Name.marked(self) -> Text {
  var letters = @word.text.char_list().map(letter => "{letter}")
  if @mark is some(mark) {
    letters.insert(Int(@position) % (letters.size + 1), mark.text)
  }

  letters.join("")
}

// Returns trees and synonyms with a name in each place that one can be, which is marked by its
// number.
fn files_with_names(names: [Text]) -> (Text, Text) {
  var synonyms = "y,z\n#0,\"#1\"\n"
  var trees = """
    <phyloxml><phylogeny><clade><name>#2</name><clade>
      <clade><name>#3</name><taxonomy><scientific_name>#4</scientific_name>
        <common_name>#5</common_name><code>#6</code></taxonomy></clade>
      <clade><taxonomy><scientific_name>xy</scientific_name><code>xy</code></taxonomy></clade>
    </clade></clade></phylogeny>
    <phylogeny><clade><name>é b</name><clade><name>xy</name><name>#7</name></clade></clade>
    </phylogeny></phyloxml>
    """
  for at, name in names {
    synonyms = synonyms.replace("#{at}", name)
    trees = trees.replace("#{at}", name)
  }

  (trees, synonyms)
}

test "a name of only underscores is blank" with scenarios {
  with_tool(() => {
    write_file("blank.xml", document_of(["((a_)bc)"]))
    write_file("names.csv", "a,x,_\nb,y,_\n")
    expect run_command(each("blank.xml", "blank.xml -s names.csv")).stdout
      .starts_with("1 tree, 3 shared varieties\nLeft out: 1 tip with no name\n")
  })
}

test "names that look the same match" with scenarios {
  with_tool(() => {
    first = document_of(["((GP)(MS))"]).replace("G", "Gamay\u{200b}").replace("M", "Mer\u{ad}lot")
    second = document_of(["((GP)(MS))"]).replace("G", "Gamay").replace("M", "Merlot")
    write_file("first.xml", first.replace("P", "Pinot Noir").replace("S", "Syrah"))
    write_file("second.xml", second.replace("P", "Pinot Nero").replace("S", "Shiraz"))
    write_file("names.csv", "\u{feff}Syrah,Shiraz\n\u{feff}Pinot Noir,Pinot Nero\n")
    expect run_command("first.xml second.xml -s names.csv").stdout.starts_with("""
      2 trees, 4 shared varieties
      Read as Pinot Noir: Pinot Nero
      Read as Syrah: Shiraz

      Consensus, with the number of trees that support each grouping
      ├─ Gamay
      ├─ Pinot Noir
      └─ 2/2
         ├─ Merlot
         └─ Syrah

      """)
  })
}

test "an invisible character in a name never changes the result" (names: [Name; 8]) with scenarios {
  with_tool(() => {
    (marked_trees, marked_synonyms) = files_with_names(names.map(name => name.marked()))
    (trees, synonyms) = files_with_names(names.map(name => "{name.word.text}"))
    expect run_on_files([("trees.xml", marked_trees)], "", marked_synonyms)
      == run_on_files([("trees.xml", trees)], "", synonyms)
  })
}

test "trees and synonyms both lose each of the six, and keep the joiners" with scenarios {
  with_tool(() => {
    mark = each(Invisible.all).text
    write_file("names.csv", "{mark}p\u{200c}q{mark}{mark},r\u{200d}s\n")
    write_file("marked.xml", document_of(["(R{mark})"]).replace("R", "{mark}r\u{200d}{mark}s"))
    expect run_command("marked.xml -s names.csv").stdout.starts_with(
      "1 tree, 1 shared variety\nRead as p\u{200c}q: r\u{200d}s\nLeft out: 1 tip with no name\n\n"
    )
  })
}

test "--synonyms joins names, and its file is an input like any other" with scenarios {
  with_tool(() => {
    write_file("names.csv", "Alpha,a\nZed,z,y\n")
    write_file("three.xml", document_of(["(aby)"]))
    expect run_command("one.xml three.xml --synonyms names.csv").stdout
      .starts_with("2 trees, 3 shared varieties\nRead as Alpha: a\nRead as Zed: y, z\n")
    expect run_command("one.xml -s names.csv -o names.csv")
      == refusal(2, "--out would overwrite names.csv")

    write_file("names.csv", "a,x\nb,x\n")
    expect run_command("one.xml -s names.csv")
      == refusal(1, "names.csv: line 2: x is listed under both a and b")
  })
}

test "a synonym of two varieties is refused, though no tree has it" with scenarios {
  with_tool(() => {
    write_file("trees.xml", document_of_newick(["((Gamay,Pinot Noir),(Merlot,Syrah))"]))
    write_file("synonyms.csv", "Syrah,Hermitage\nCinsaut,Hermitage\n")
    expect run_command("trees.xml --synonyms synonyms.csv")
      == refusal(1, "synonyms.csv: line 2: Hermitage is listed under both Syrah and Cinsaut")
  })
}

test "a synonyms file whose names have run together is refused" with scenarios {
  with_tool(() => {
    write_file("semicolons.csv", "Syrah;Shiraz\nPinot Noir;Pinot Nero;Burgunder, Blauer\n")
    expect run_command("one.xml -s semicolons.csv")
      == refusal(1, "semicolons.csv: line 1: a name has a semicolon in it")

    write_file("quotes.csv", "Syrah,\"Shiraz\nPinot Noir,Pinot Nero\"\n")
    expect run_command("one.xml -s quotes.csv")
      == refusal(1, "quotes.csv: line 1: a name has a line break in it")
  })
}

test "a synonyms file whose end has turned to zero bytes is refused" with scenarios {
  with_tool(() => {
    write_file("synonyms.csv", "Pinot Noir,Pinot Nero\nSyrah,Shi\u{0}\u{0}\u{0}\u{0}")
    expect run_command("one.xml --synonyms synonyms.csv")
      == refusal(1, "synonyms.csv: line 2: a synonym has a character that XML can't hold")
  })
}

test "a name in a tree may have a semicolon, a tab or a line break" with scenarios {
  with_tool(() => {
    write_file("odd.xml", document_of(["(X)"]).replace("X", "a;b\tc\nd"))
    expect run_command("odd.xml").stdout.contains("└─ a;b c d\n")
  })
}
