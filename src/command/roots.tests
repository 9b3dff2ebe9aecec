// Where the trees are rooted, and --named-root.
import server/scenarios { CommandResult, run_command, write_file }
import ../main { refusal, run_on_files, with_tool }
import ../samples { Study, TipCount, clades_of, document_of }

// Puts each tree under a new root, which begins with these fields.
fn with_roots(trees: [(Text, Text)]) -> Text {
  phylogenies = trees.map(((fields, tree)) => {
    "<phylogeny><clade>{fields}{clades_of(tree)}</clade></phylogeny>"
  })

  "<phyloxml>{phylogenies.join("")}</phyloxml>"
}

fn doubtful_root(name: Str) -> CommandResult {
  refusal(
    1,
    "every tree has a root named {name} with one branch, so say which that is, with"
      + " --named-root label or --named-root variety",
  )
}

// `meaning` is the name of a root with one branch, after synonyms. It's "?" if a tip couldn't have
// it.
table Root  | fields: Str                       | meaning: Str {
  plain     | "<name>root</name>"               | "root"
  respelt   | "<name>ROOT_</name>"              | "root"
  synonym   | "<name>stem</name>"               | "root"
  species   | "<taxonomy><scientific_name>root</scientific_name></taxonomy>" | "root"
  with_code | "<name>root</name><taxonomy><code>x</code></taxonomy>" | "root"
  other     | "<name>x</name>"                  | "x"
  also_tip  | "<name>a</name>"                  | "a"
  markup    | "<name>F<sub>1</sub></name>"      | "?"
  two_names | "<name>root</name><name>x</name>" | "?"
  unnamed   | ""                                | ""
  blank     | "<name>_</name>"                  | ""
  forked    | "<name>root</name><clade><name>root</name></clade>" | ""
}

type Roots = List<Root> where 1 <= it.size <= 3
data Rooted { roots: Roots, tips: TipCount, seed: Int }

// Gives each tree a file of its own. `rewrite` changes the fields of each named root with one
// branch.
fn Rooted.files(self, rewrite: fn(Str) -> Text) -> List<(Text, Text)> {
  trees = Study { tips: @tips, trees: @roots.size, seed: @seed }.texts()
  List.filled_by(@roots.size, at => {
    root = @roots[at]
    fields: Text = if root.meaning == "" { root.fields } else { rewrite(root.fields) }
    ("{at}.xml", with_roots([(fields, trees[at])]))
  })
}

const root_synonyms = "root,stem\n"

test "roots and branch order don't change the results" (study: Study, layout: Int) with scenarios {
  with_tool(() => {
    results = [study.texts(), study.texts(layout)].map(trees => {
      // The first tree lacks c, so that the others are trimmed.
      first = document_of([trees[0].replace("c", "x")])
      outcome = run_on_files([("first.xml", first), ("all.xml", document_of(trees))])
      expect outcome.result.exit_code == 0

      // A stem is the root in one layout and a nameless tip in another, which the report has to
      // mention.
      nameless = trees[0].count("()") + trees.sum(tree => tree.count("()"))
      mention = "Left out: {nameless.with_noun("tip", "tips")} with no name\n"
      expect outcome.result.stdout.contains(mention) == (nameless > 0)
      (outcome.result.stdout.replace(mention, ""), outcome.tree)
    })

    expect results[0] == results[1]
  })
}

test "a tree that's rooted at a tip gives the same report" with scenarios {
  with_tool(() => {
    write_file("fork.xml", document_of(["(ab(c(de)))"]))
    write_file(
      "tip.xml",
      document_of(["(a(b(c(de))))"]).replace("<clade><name>a</name></clade>", "<name>a</name>"),
    )
    expect run_command("tip.xml two.xml") == run_command("fork.xml two.xml")
  })
}

test "a name on every root is a label or a variety, as I say" with scenarios {
  with_tool(() => {
    write_file("roots.xml", with_roots([
      ("<name>root</name>", "((gp)(ms))"),
      ("<name>Root</name>", "(g(p(ms)))"),
      ("<name>root</name>", "(s(m(gp)))"),
    ]))

    expect run_command("roots.xml") == doubtful_root("root")

    as_label = run_command("roots.xml --named-root label").stdout
    expect as_label.starts_with("3 trees, 4 shared varieties\n\n")
    expect as_label.contains("Disputed divisions: 0 of the trees' 3\nChanging places: (none)\n")

    as_variety = run_command("roots.xml --named-root variety").stdout
    expect as_variety.starts_with("3 trees, 5 shared varieties\n")
    expect as_variety.contains("Disputed divisions: 2 of the trees' 6\nChanging places: Root\n")
  })
}

test "--named-root label is the same as deleting those names" (study: Rooted) with scenarios {
  with_tool(() => {
    expect run_on_files(study.files(fields => fields), "--named-root label", root_synonyms)
      == run_on_files(study.files(_ => ""), "", root_synonyms)
  })
}

test "--named-root variety is the same as writing them as tips" (study: Rooted) with scenarios {
  with_tool(() => {
    expect run_on_files(study.files(fields => fields), "--named-root variety", root_synonyms)
      == run_on_files(study.files(fields => "<clade>{fields}</clade>"), "", root_synonyms)
  })
}

test "--named-root is asked for exactly when the roots all match" (study: Rooted) with scenarios {
  with_tool(() => {
    files = study.files(fields => fields)
    outcome = run_on_files(files, "", root_synonyms)
    first = study.roots[0].meaning
    if first is not "" | "?" and study.roots.all(root => root.meaning == first) {
      expect outcome.result.exit_code == 1 and outcome.result.stdout == "" and outcome.tree == ""
      expect outcome.result.stderr.contains("--named-root")
    } else {
      expect outcome == run_on_files(files, "--named-root variety", root_synonyms)
    }
  })
}

test "--named-root takes one of its two values, once" with scenarios {
  with_tool(() => {
    rest = each("", "tip", "Label", "lab", "label --named-root label", "label --named-root variety")
    result = run_command("one.xml --named-root {rest}")
    expect result.exit_code == 2 and result.stdout == "" and result.stderr.contains("--named-root")
  })
}

test "--without doesn't stand in for --named-root" with scenarios {
  with_tool(() => {
    write_file("roots.xml", with_roots([("<name>root</name>", "((ab)(cd))")]))
    expect run_command("roots.xml --without root") == doubtful_root("root")
    expect run_command("roots.xml --without root --named-root label")
      == refusal(2, "--without: no tree has \"root\"")
    expect run_command("roots.xml --without root --named-root variety").stdout
      .starts_with("1 tree, 4 shared varieties\n")
  })
}

test "a root's label stays one when its other branch is set aside" with scenarios {
  with_tool(() => {
    write_file("roots.xml", with_roots([("<name>root</name>", "x((ab)(cd))")]))
    expect run_command("roots.xml --without x").stdout.starts_with("1 tree, 4 shared varieties\n\n")
  })
}
