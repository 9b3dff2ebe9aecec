// These tests run the real main, and the real Python, on a simulated machine.
import file_details
import server/scenarios { CommandResult, check_all_or_nothing, run_command, write_file }
import ./model
import ./samples { Study, document_of, document_of_newick }
import ./command/fixtures { Request, document_with, without_additions }

pub fn with_tool(scene: fn()) {
  scenarios.run(main, autostart: false, () => {
    write_file("one.xml", document_of(["(((ab)x)(c(de))z)"]))
    write_file("two.xml", document_of(["((Ab)c((de)x))", "((ab)(d(e(cx))))"]))
    scene()
  })
}

pub fn refusal(exit_code: u8, message: Str) -> CommandResult {
  CommandResult { exit_code, stderr: "consensus: {message}\n" }
}

// What a run printed, and what it left in saved.xml and saved.csv, which both start empty.
pub data Outcome { result: CommandResult, tree: Text = "", ranking: Text = "" }

pub fn refused(exit_code: u8, message: Str) -> Outcome {
  Outcome { result: refusal(exit_code, message) }
}

// Writes the files, each a name and its contents, and runs on them in order with --out saved.xml.
// To see the ranking too, pass --ranking saved.csv.
pub fn run_on_files(files: [(Text, Text)], options: Str = "", synonyms: Str? = none) -> Outcome {
  var command = "--out saved.xml"
  for (name, contents) in files {
    write_file(name, contents)
    command.add(" '{name}'")
  }

  if synonyms is some(rows) {
    write_file("names.csv", rows)
    command.add(" -s names.csv")
  }

  write_file("saved.xml", "")
  write_file("saved.csv", "")
  Outcome {
    result: run_command("{command} {options}"),
    tree: scenarios.read_file("saved.xml") else panic("nothing removes it"),
    ranking: scenarios.read_file("saved.csv") else panic("nothing removes it"),
  }
}

// Runs on trees such as "((ab)cd)", which are all in trees.xml.
pub fn run_on(trees: [Text], options: Str = "") -> Outcome {
  run_on_files([("trees.xml", document_of(trees))], options)
}

test "--prune sets sisters aside together, whatever the roots and the order" with scenarios {
  with_tool(() => {
    write_file("trees.xml", document_of_newick([
      "(((((A,(S1,S2)),B),C),(D,E)),((F,G),(H,(I,(J,(K,X))))))",
      "(((((A,X),B),C),(D,E)),((F,G),(H,(I,((J,(S1,S2)),K)))))",
      "(((((A,B),C),(D,E)),X),((F,(G,(S2,S1))),(H,(I,(J,K)))))",
      "((((A,B),C),((D,(S1,S2)),E)),((F,G),(H,(I,(J,(K,X))))))",
    ]))
    expect run_command("trees.xml --prune --out steady.xml") == CommandResult {
      stdout: """
        4 trees, 11 shared varieties

        Set aside, with the varieties that each stands beside
        X (round 1, gain 15)
          2/4 K
          1/4 A
          1/4 A, B, C, D and 1 more
        S1 (round 2, gain 7)
          1/4 A
          1/4 D
          1/4 G
        S2 (round 2, gain 7)
          1/4 A
          1/4 D
          1/4 G

        Consensus, with the number of trees that support each grouping
        ├─ 4/4
        │  ├─ 4/4
        │  │  ├─ C
        │  │  └─ 4/4
        │  │     ├─ A
        │  │     └─ B
        │  └─ 4/4
        │     ├─ D
        │     └─ E
        ├─ 4/4
        │  ├─ H
        │  └─ 4/4
        │     ├─ I
        │     └─ 4/4
        │        ├─ J
        │        └─ K
        └─ 4/4
           ├─ F
           └─ G

        Disputed divisions: 0 of the trees' 32
        Changing places: (none)

        Varieties, by how much removing each one improves agreement
        Rank  Variety  Disputes settled  Disputes left
           1  A                       0              0
           1  B                       0              0
           1  C                       0              0
           1  D                       0              0
           1  E                       0              0
           1  F                       0              0
           1  G                       0              0
           1  H                       0              0
           1  I                       0              0
           1  J                       0              0
           1  K                       0              0

        """,
    }

    saved = scenarios.read_file("steady.xml")
    expect saved?.contains("<description>Set aside: X, S1, S2</description>") == true

    write_file("moved.xml", document_of_newick([
      "((C,(((D,(S2,S1)),E),((((I,(J,(X,K))),H),(G,F))))),A,B)",
      "((B,A),C,((D,E),(X,(((((S1,S2),G),F),((I,(K,J)),H))))))",
      "((F,G),((((B,(A,X)),C),(D,E))),(((K,(J,(S2,S1))),I),H))",
      "(((F,G),(((E,D),((B,(A,(S2,S1))),C)))),H,((J,(K,X)),I))",
    ]))
    expect run_command("moved.xml --prune --out steady.xml") == run_command("trees.xml --prune")
    expect scenarios.read_file("steady.xml") == saved
  })
}

test "--prune breaks a tie alphabetically" with scenarios {
  with_tool(() => {
    write_file("trees.xml", document_of_newick([
      "((((A,Y),B),(C,D)),(((E,x),F),(G,H)))",
      "(((A,B),((C,Y),D)),((E,F),((G,x),H)))",
    ]))
    expect run_command("trees.xml --prune") == CommandResult {
      stdout: """
        2 trees, 8 shared varieties

        Set aside, with the varieties that each stands beside
        x (round 1, gain 4)
          1/2 E
          1/2 G
        Y (round 2, gain 4)
          1/2 A
          1/2 C

        Consensus, with the number of trees that support each grouping
        ├─ 2/2
        │  ├─ 2/2
        │  │  ├─ E
        │  │  └─ F
        │  └─ 2/2
        │     ├─ G
        │     └─ H
        ├─ 2/2
        │  ├─ A
        │  └─ B
        └─ 2/2
           ├─ C
           └─ D

        Disputed divisions: 0 of the trees' 10
        Changing places: (none)

        Varieties, by how much removing each one improves agreement
        Rank  Variety  Disputes settled  Disputes left
           1  A                       0              0
           1  B                       0              0
           1  C                       0              0
           1  D                       0              0
           1  E                       0              0
           1  F                       0              0
           1  G                       0              0
           1  H                       0              0

        """,
    }
  })
}

test "--prune changes nothing if no gain is above 0" with scenarios {
  with_tool(() => {
    write_file("trees.xml", document_of_newick([
      "((A,B),C,(D,E))",
      "((A,B),C,(D,E))",
      "((A,C),B,(D,E))",
    ]))
    expect run_command("trees.xml --prune") == CommandResult {
      stdout: """
        3 trees, 5 shared varieties

        Consensus, with the number of trees that support each grouping
        ├─ C
        ├─ 2/3
        │  ├─ A
        │  └─ B
        └─ 3/3
           ├─ D
           └─ E

        Disputed divisions: 1 of the trees' 6
        Changing places: (none)

        Varieties, by how much removing each one improves agreement
        Rank  Variety  Disputes settled  Disputes left
           1  A                       1              0
           1  B                       1              0
           1  C                       1              0
           4  D                       0              1
           4  E                       0              1

        """,
    }

    trees: List<Text> = ["((ab)c(de))", "((ab)c(de))", "((ac)b(de))"]
    expect run_on(trees, "--prune") == run_on(trees)
    expect run_on(["(a)"], "--prune") == run_on(["(a)"])
  })
}

test "--prune follows --without" with scenarios {
  with_tool(() => {
    write_file("trees.xml", document_of_newick([
      "(((A,Check),(B,X)),(C,D),(E,(F,Check)))",
      "(((A,Check),B),((C,X),D),(E,F))",
      "(((A,B),Check),(C,D),((E,X),F))",
    ]))
    expect run_command("trees.xml --without check --prune") == CommandResult {
      stdout: """
        3 trees, 6 shared varieties

        Set aside, with the varieties that each stands beside
        Check (as asked)
          2/3 A
          1/3 A, B
        X (round 1, gain 3)
          1/3 B
          1/3 C
          1/3 E

        Consensus, with the number of trees that support each grouping
        ├─ 3/3
        │  ├─ A
        │  └─ B
        ├─ 3/3
        │  ├─ C
        │  └─ D
        └─ 3/3
           ├─ E
           └─ F

        Disputed divisions: 0 of the trees' 9
        Changing places: (none)

        Varieties, by how much removing each one improves agreement
        Rank  Variety  Disputes settled  Disputes left
           1  A                       0              0
           1  B                       0              0
           1  C                       0              0
           1  D                       0              0
           1  E                       0              0
           1  F                       0              0

        """,
    }
  })
}

test "--prune doesn't excuse a variety in two places" with scenarios {
  with_tool(() => {
    expect run_on(["((ax)b(cx))"], "--prune")
      == refused(1, "trees.xml: tree 1 has x in more than one place")
  })
}

// The model is given other roots, and another order of branches and trees.
test "--prune sets aside what the model does, and is the same as deleting those" (
  study: Study,
  layout: Int,
  mask: u16,
) with scenarios {
  with_tool(() => {
    trees = study.texts_with_wanderers().map(tree => model.deleting(tree, ""))
    moved = study.texts_with_wanderers(layout).reversed().map(tree => model.deleting(tree, ""))

    // About a quarter are asked for, which leaves enough to prune.
    request = Request { study, mask: mask & (mask >> 1), has_copy: false }
    (entries, aside) = model.pruning(trees, request.asked())

    found = run_on(moved, "--prune {request.options()}")
    expect without_additions(found) == run_on(trees.map(tree => model.deleting(tree, aside)))
    if aside == "" {
      expect found == without_additions(found)
    } else {
      names = aside.char_list().map(name => "{name}").join(", ")
      expect found.result.stdout.contains("each stands beside\n{entries}\nConsensus")
      expect found.tree.contains("<description>Set aside: {names}</description>")
    }
  })
}

const ranking_heading = "\u{feff}Rank,Variety,Disputes settled,Disputes left\n"

fn write_grapes() {
  write_file("trees.xml", document_of_newick([
    "(((Merlot,Regent),Malbec),(Syrah,Durif),Gamay)",
    "((Merlot,Malbec),((Shiraz,Regent),Durif),Gamay)",
    "((Merlot,Malbec),(Syrah,Durif),(Gamay,Regent))",
  ]))
  write_file("synonyms.csv", "Syrah,Shiraz\n")
}

test "--ranking saves the report's table" with scenarios {
  with_tool(() => {
    write_grapes()
    expect run_command("trees.xml --synonyms synonyms.csv --ranking ranking.csv") == CommandResult {
      stdout: """
        3 trees, 6 shared varieties
        Read as Syrah: Shiraz

        Consensus, with the number of trees that support each grouping
        ├─ Gamay
        ├─ Regent
        ├─ 2/3
        │  ├─ Durif
        │  └─ Syrah
        └─ 2/3
           ├─ Malbec
           └─ Merlot

        Disputed divisions: 5 of the trees' 9
        Changing places: Regent, Gamay

        Varieties, by how much removing each one improves agreement
        Rank  Variety  Disputes settled  Disputes left
           1  Regent                  5              0
           2  Gamay                   3              2
           3  Durif                   1              4
           3  Malbec                  1              4
           3  Merlot                  1              4
           3  Syrah                   1              4

        """,
    }

    expect scenarios.read_file("ranking.csv") == ranking_heading + """
      1,Regent,5,0
      2,Gamay,3,2
      3,Durif,1,4
      3,Malbec,1,4
      3,Merlot,1,4
      3,Syrah,1,4

      """
  })
}

test "--ranking leaves out what's pruned, and the tree beside it can be read" with scenarios {
  with_tool(() => {
    write_grapes()
    rows = "1,Durif,0,0\n1,Gamay,0,0\n1,Malbec,0,0\n1,Merlot,0,0\n1,Syrah,0,0\n"
    pruned = run_command("trees.xml -s synonyms.csv --prune --out tree.xml --ranking ranking.csv")
    expect pruned.exit_code == 0 and pruned == run_command("trees.xml -s synonyms.csv --prune")
    expect pruned.stdout.contains("\nRegent (round 1, gain 2)\n")
    expect scenarios.read_file("ranking.csv") == ranking_heading + rows

    again = run_command("tree.xml --ranking again.csv")
    expect again.exit_code == 0 and again == run_command("tree.xml")
    expect scenarios.read_file("again.csv") == ranking_heading + rows
  })
}

test "--ranking replaces what's there, with names that a spreadsheet can read" with scenarios {
  with_tool(() => {
    trees = document_of(["((LP)(RS))", "((LP)(RS))", "((LR)(PS))"])
      .replace(">L<", ">+Laburnocytisus<")
      .replace(">P<", ">Pinot, clone 777<")
      .replace(">R<", `>Rosa "Peace"<`)
      .replace(">S<", ">Spätburgunder<")
    write_file("trees.xml", trees)
    write_file("Ranks.CSV", each("{ranking_heading}1,Merlot,0,0\n", "my notes".repeat(99), ""))
    result = run_command("trees.xml --ranking Ranks.CSV")
    expect result.exit_code == 0 and result == run_command("trees.xml")
    expect scenarios.read_file("Ranks.CSV")
      == ranking_heading
        + "1,'+Laburnocytisus,1,0\n"
        + "1,\"Pinot, clone 777\",1,0\n"
        + "1,\"Rosa \"\"Peace\"\"\",1,0\n"
        + "1,Spätburgunder,1,0\n"
  })
}

test "--ranking spells a name as the saved tree does" with scenarios {
  with_tool(() => {
    outcome = run_on(["(\u{9b})"], "--ranking saved.csv")
    expect outcome.tree.contains("<name>\u{9b}</name>")
    expect outcome.ranking == "{ranking_heading}1,\u{9b},0,0\n"
  })
}

test "the saved ranking is the report's, and nothing else changes" (
  request: Request,
  should_prune: Bool,
) with scenarios {
  with_tool(() => {
    options = request.options() + if should_prune { " --prune" } else { "" }
    write_file("ranking.csv", "earlier")
    outcome = run_on(request.trees(), "{options} --ranking ranking.csv")
    expect outcome == run_on(request.trees(), options)

    saved = scenarios.read_file("ranking.csv")
    if outcome.result.stdout.cut_text("Disputes left\n").1 is some(printed) {
      rows = printed.lines().map(row => row.words().list().join(",") + "\n")
      expect saved == ranking_heading + rows.join("")
    } else {
      expect outcome.result.exit_code == 1 and saved == "earlier"
    }
  })
}

test "--ranking takes one name, which ends in .csv" with scenarios {
  with_tool(() => {
    name = each("ranking.txt", "csv", "rankingcsv", "a.csv.bak", "a.csv/")
    expect run_on(["(ab)"], "--ranking {name}")
      == refused(2, "--ranking: the name has to end in .csv (see --help)")
    expect run_on(["(ab)"], "--ranking a.csv --ranking b.csv")
      == refused(2, "--ranking was given twice (see --help)")
    expect [name, "a.csv", "b.csv"].all(file => scenarios.read_file("{file}") is none)
  })
}

test "a refused run saves no ranking" with scenarios {
  with_tool(() => {
    write_file("apart.xml", document_of(["(AB)", "(CD)"]))
    (arguments, exit_code) = each(
      ("apart.xml", 1),
      ("absent.xml", 2),
      ("one.xml --without q", 2),
      ("one.xml --out two.xml", 2),
    )
    result = run_command("{arguments} --ranking ranking.csv")
    expect result.exit_code == exit_code and result == run_command(arguments)
    expect scenarios.read_file("ranking.csv") is none
  })
}

fn make_link(target: Path, at: Path) {
  scenarios.main_host().edit_disk(disk => {
    with Fs, Disk, FileInfo, FileControl = edit disk { file_details.make_symlink(target, at) }
  })
}

test "--ranking never replaces an input" with scenarios {
  with_tool(() => {
    write_file("names.csv", "Alpha,a\n")
    write_file("trees.csv", document_of(["(ab)"]))
    make_link("one.xml", "link.csv")
    (destination, input) = each(
      ("names.csv", "names.csv"),
      ("./names.csv", "names.csv"),
      ("trees.csv", "trees.csv"),
      ("link.csv", "one.xml"),
    )
    before = scenarios.read_file("{input}")
    expect run_on(["(ab)"], "one.xml trees.csv -s names.csv --ranking {destination}")
      == refused(2, "--ranking would overwrite {input}")
    expect scenarios.read_file("{input}") == before
  })
}

test "--ranking and --out can't be one file, whether or not it's there yet" with scenarios {
  with_tool(() => {
    earlier: Text? = each(none, "", document_with([:consensus]))
    if earlier is some(contents) { write_file("both.csv", contents) }
    write_file("folder/notes", "")
    make_link(".", "here")
    destination = each("both.csv", "./both.csv", "folder/../both.csv", "here/both.csv")
    expect run_command("one.xml --out both.csv --ranking {destination}")
      == refusal(2, "--ranking would overwrite the tree in both.csv")
    expect scenarios.read_file("both.csv") == earlier
  })
}

test "--ranking leaves a tree that turns out to be the same file" with scenarios {
  with_tool(() => {
    scenarios.main_host().edit_disk(disk => { disk.ignores_case = true })
    make_link("tree.csv", "link.csv")
    (out, destination) =
      each(("tree.csv", "TREE.CSV"), ("tree.csv", "link.csv"), ("link.csv", "tree.csv"))
    command = "one.xml --out {out} --ranking {destination}"
    expect run_command(command)
      == refusal(3, "the ranking wasn't saved: it would overwrite the tree in {out}")
    expect run_command(command) == refusal(2, "--ranking would overwrite the tree in {out}")
    expect run_command("one.xml --out free.xml").exit_code == 0
    expect scenarios.read_file("tree.csv") == scenarios.read_file("free.xml")
  })
}

test "a ranking that can't be saved is reported, and the tree stays" with scenarios {
  with_tool(() => {
    write_file("folder.csv/notes", "")
    make_link("loop.csv", "loop.csv")
    (destination, reason) = each(
      ("missing/ranking.csv", "no such file or folder"),
      ("one.xml/ranking.csv", "it isn't a folder"),
      ("folder.csv", "it's a folder"),
      ("loop.csv", "the path or the operation is invalid"),
    )
    expect run_on(["(ab)"], "--ranking {destination}") == Outcome {
      result: refusal(3, "the ranking wasn't saved: {destination}: {reason}"),
      tree: run_on(["(ab)"]).tree,
    }
  })
}

test "no ranking is saved if the tree wasn't" with scenarios {
  with_tool(() => {
    expect run_command("one.xml --out absent/saved.xml --ranking ranking.csv")
      == refusal(3, "the tree wasn't saved: absent/saved.xml: no such file or folder")
    expect scenarios.read_file("ranking.csv") is none
  })
}

test "whatever fails, the saved ranking is the old one or the new one" with scenarios {
  with_tool(() => {
    write_file("ranking.csv", "{ranking_heading}1,Merlot,0,0\n")
    check_all_or_nothing("one.xml two.xml --ranking ranking.csv")
  })
}

test "two runs that save one ranking leave all of one of theirs" with scenarios {
  with_tool(() => {
    scenarios.check_concurrent("one.xml --ranking ranking.csv", "two.xml --ranking ranking.csv")
  })
}
