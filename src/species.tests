// Tips that are named by their species, in the check alone and in the whole command.
import server/scenarios { CommandResult, run_command, write_file }
import ./main { refusal, with_tool }
import ./phyloxml { PhyloXml, tips_of, wrap }
import ./samples { clades_of, document_of, document_of_newick, taxonomy }

// The reader has to accept the document, so that any refusal is this module's.
fn species_refusal(document: [u8]) -> Text {
  phylogenies = PhyloXml.read(document, :variety)
  check_species(phylogenies, Synonyms.new()) catch e { return e.reason }
  "accepted"
}

// With so few names, tips often share one. Two of these are spellings of the same name.
table Label | text: Str | meaning: Str {
  blank     | ""        | ""
  plain     | "a b"     | "a b"
  newick    | "A_b"     | "a b"
  other     | "c"       | "c"
}

data Taxonomy { species: Label, common: Label, code: Label }

fn Taxonomy.tip(self) -> Text {
  "<clade><taxonomy><code>{@code.text}</code><scientific_name>{@species.text}</scientific_name>"
    + "<common_name>{@common.text}</common_name></taxonomy></clade>"
}

fn Taxonomy.cultivar(self) -> Str {
  if @common is :blank { @code.meaning } else { @common.meaning }
}

// Runs on a tree with two more varieties, in which tips with these fields are neighbors.
fn run_with_neighbors(tips: [Text]) -> CommandResult {
  neighbors = tips.map(fields => "<clade>{fields}</clade>").join("")
  write_file("trees.xml", document_of(["((N)(CD))"]).replace(clades_of("N"), neighbors))
  run_command("trees.xml --synonyms synonyms.csv")
}

// `meaning` is the plain spelling of a name, given the synonyms below.
table Species | text: Str    | meaning: Str {
  plain       | "ë x"        | "ë x"
  newick      | "Ë__X"       | "ë x"
  combining   | "e\u{308} x" | "ë x"
  synonym     | "old"        | "ë x"
  other       | "e x"        | "e x"
}

// `meaning` is "?" if the cultivar would have to be guessed.
table CommonName | text: Str                       | meaning: Str {
  blank          | ""                              | ""
  plain          | "ü"                             | "ü"
  combining      | "U\u{308}"                      | "ü"
  synonym        | "ue"                            | "ü"
  other          | "u"                             | "u"
  markup         | "F<sub>1</sub>"                 | "?"
  two_names      | "ü</common_name><common_name>u" | "?"
}

// `again` is the species in a second <taxonomy>.
data Specimen { species: Species, again: Species?, cultivar: CommonName }
type Specimens = List<Specimen> where 1 <= it.size <= 3

fn exit_code_for(tips: [Specimen], spell: fn(Species) -> Text) -> Int {
  write_file("synonyms.csv", "ë x,old\nü,ue\n")
  run_with_neighbors(tips.map(tip => {
    second = tip.again.map(species => taxonomy(spell(species), ""))
    taxonomy(spell(tip.species), tip.cultivar.text) + (second else "")
  })).exit_code
}

fn Specimen.clashes_with(self, other: Specimen) -> Bool {
  (mine, theirs) = (@cultivar.meaning, other.cultivar.meaning)
  @species.meaning == other.species.meaning
    and (mine == "?" or (mine != "" and theirs != "" and mine != theirs))
}

test "a species' name doesn't make one variety of two" {
  species = "<scientific_name>Vitis vinifera</scientific_name>"
  merlot = "<clade><taxonomy>{species}<common_name>Merlot</common_name></taxonomy></clade>"
  syrah = merlot.replace("Merlot", "Syrah")
  expect species_refusal(wrap("<clade>{merlot}{syrah}</clade>"))
    == "tree 1 would read both Merlot and Syrah as Vitis vinifera, so each needs a <name>"
  expect tips_of("<clade>{merlot}{merlot}</clade>") == ["Vitis vinifera", "Vitis vinifera"]
}

test "tips are refused exactly when one species stands for two varieties" (tips: [Taxonomy; 3]) {
  known = tips.filter(tip => tip.species is not :blank and tip.cultivar() != "")
  is_ambiguous = known.any(first => known.any(second => {
    first.species.meaning == second.species.meaning and first.cultivar() != second.cultivar()
  }))

  answer = species_refusal(wrap("<clade>{tips.map(tip => tip.tip()).join("")}</clade>"))
  expect if is_ambiguous { answer.contains("would read both") } else { answer == "accepted" }
}

test "a root's label isn't compared with the tips' species" {
  merlot = "<taxonomy><scientific_name>Vitis</scientific_name><code>Merlot</code></taxonomy>"
  document = wrap("<clade>{merlot.replace("Merlot", "VITVI")}<clade>{merlot}</clade></clade>")
  expect PhyloXml.read(document, :label)[0].tips == ["Vitis"]
  expect species_refusal(document).contains("would read both VITVI and Merlot")
}

test "two cultivars are refused, though their species is spelled in two ways" with scenarios {
  with_tool(() => {
    write_file("synonyms.csv", "Solanum lycopersicum,Lycopersicon esculentum\n")
    (first, second) =
      each(("Solanum lycopersicum", "Lycopersicon esculentum"), ("Isoëtes", "Isoe\u{308}tes"))
    expect run_with_neighbors([taxonomy(first, "Moneymaker"), taxonomy(second, "Heinz 1706")])
      == refusal(
        1,
        "trees.xml: tree 1 would read both Moneymaker and Heinz 1706 as {first},"
          + " so each needs a <name>",
      )
  })
}

test "one cultivar counts once, though its species is spelled in two ways" with scenarios {
  with_tool(() => {
    write_file("synonyms.csv", "Solanum lycopersicum,Lycopersicon esculentum\n")
    tips = ["Solanum lycopersicum", "Lycopersicon esculentum"]
    expect run_with_neighbors(tips.map(species => taxonomy(species, "Moneymaker")))
      == CommandResult {
        stdout: """
          1 tree, 3 shared varieties
          Read as Solanum lycopersicum: Lycopersicon esculentum
          Counted once: Solanum lycopersicum (at neighboring tips of one tree)

          Consensus, with the number of trees that support each grouping
          ├─ C
          ├─ D
          └─ Solanum lycopersicum

          Disputed divisions: 0 of the trees' 0
          Changing places: (none)

          Varieties, by how much removing each one improves agreement
          Rank  Variety               Disputes settled  Disputes left
             1  C                                    0              0
             1  D                                    0              0
             1  Solanum lycopersicum                 0              0

          """,
      }
  })
}

test "two cultivars count once if a row of synonyms joins them" with scenarios {
  with_tool(() => {
    write_file("synonyms.csv", "Syrah,Shiraz\n")
    trees = document_of_newick(["((Syrah,Shiraz),(Regent,Concord))"])
      .replace("<name>Syrah</name>", taxonomy("Vitis vinifera", "Syrah"))
      .replace("<name>Shiraz</name>", taxonomy("Vitis vinifera", "Shiraz"))
    write_file("trees.xml", trees)
    expect run_command("trees.xml --synonyms synonyms.csv") == CommandResult {
      stdout: """
        1 tree, 3 shared varieties
        Counted once: Vitis vinifera (at neighboring tips of one tree)

        Consensus, with the number of trees that support each grouping
        ├─ Concord
        ├─ Regent
        └─ Vitis vinifera

        Disputed divisions: 0 of the trees' 0
        Changing places: (none)

        Varieties, by how much removing each one improves agreement
        Rank  Variety         Disputes settled  Disputes left
           1  Concord                        0              0
           1  Regent                         0              0
           1  Vitis vinifera                 0              0

        """,
    }
  })
}

test "however a species is spelled, just the doubtful tips are refused" (tips: Specimens)
    with scenarios {
  with_tool(() => {
    var is_doubtful = false
    for at, tip in tips {
      if tip.again is some(again) and again.meaning != tip.species.meaning { is_doubtful = true }
      if (tips[..at] + tips[at + 1..]).any(other => tip.clashes_with(other)) { is_doubtful = true }
    }

    expect exit_code_for(tips, species => species.text)
      == exit_code_for(tips, species => species.meaning)
    expect exit_code_for(tips, species => species.text) == Int(is_doubtful)
  })
}
