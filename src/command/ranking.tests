// Saving the ranking with --ranking, and the files that it leaves alone.
import server/scenarios { CommandResult, check_all_or_nothing, run_command, write_file }
import ../main { Outcome, all_files, make_link, refusal, refused, run_on, with_tool }
import ../samples { document_of, document_of_newick }
import ./fixtures { Request, document_with }

const ranking_heading = "\u{feff}Rank,Variety,Disputes settled,Disputes left\n"

fn write_grapes() {
  write_file("trees.xml", document_of_newick([
    "(((Merlot,Regent),Malbec),(Syrah,Durif),Gamay)",
    "((Merlot,Malbec),((Shiraz,Regent),Durif),Gamay)",
    "((Merlot,Malbec),(Syrah,Durif),(Gamay,Regent))",
  ]))
  write_file("synonyms.csv", "Syrah,Shiraz\n")
}

test "--ranking saves the report's table" with scenarios {
  with_tool(() => {
    write_grapes()
    expect run_command("trees.xml --synonyms synonyms.csv --ranking ranking.csv") == CommandResult {
      stdout: """
        3 trees, 6 shared varieties
        Read as Syrah: Shiraz

        Consensus, with the number of trees that support each grouping
        ├─ Gamay
        ├─ Regent
        ├─ 2/3
        │  ├─ Durif
        │  └─ Syrah
        └─ 2/3
           ├─ Malbec
           └─ Merlot

        Disputed divisions: 5 of the trees' 9
        Changing places: Regent, Gamay

        Varieties, by how much removing each one improves agreement
        Rank  Variety  Disputes settled  Disputes left
           1  Regent                  5              0
           2  Gamay                   3              2
           3  Durif                   1              4
           3  Malbec                  1              4
           3  Merlot                  1              4
           3  Syrah                   1              4

        """,
    }

    expect scenarios.read_file("ranking.csv") == ranking_heading + """
      1,Regent,5,0
      2,Gamay,3,2
      3,Durif,1,4
      3,Malbec,1,4
      3,Merlot,1,4
      3,Syrah,1,4

      """
  })
}

test "--ranking leaves out what's pruned, and the tree beside it can be read" with scenarios {
  with_tool(() => {
    write_grapes()
    rows = "1,Durif,0,0\n1,Gamay,0,0\n1,Malbec,0,0\n1,Merlot,0,0\n1,Syrah,0,0\n"
    pruned = run_command("trees.xml -s synonyms.csv --prune --out tree.xml --ranking ranking.csv")
    expect pruned.exit_code == 0 and pruned == run_command("trees.xml -s synonyms.csv --prune")
    expect pruned.stdout.contains("\nRegent (round 1, gain 2)\n")
    expect scenarios.read_file("ranking.csv") == ranking_heading + rows

    again = run_command("tree.xml --ranking again.csv")
    expect again.exit_code == 0 and again == run_command("tree.xml")
    expect scenarios.read_file("again.csv") == ranking_heading + rows
  })
}

test "--ranking replaces what's there, with names that a spreadsheet can read" with scenarios {
  with_tool(() => {
    trees = document_of(["((LP)(RS))", "((LP)(RS))", "((LR)(PS))"])
      .replace(">L<", ">+Laburnocytisus<")
      .replace(">P<", ">Pinot, clone 777<")
      .replace(">R<", `>Rosa "Peace"<`)
      .replace(">S<", ">Spätburgunder<")
    write_file("trees.xml", trees)
    write_file("Ranks.CSV", each("{ranking_heading}1,Merlot,0,0\n", "my notes".repeat(99), ""))
    result = run_command("trees.xml --ranking Ranks.CSV")
    expect result.exit_code == 0 and result == run_command("trees.xml")
    expect scenarios.read_file("Ranks.CSV")
      == ranking_heading
        + "1,'+Laburnocytisus,1,0\n"
        + "1,\"Pinot, clone 777\",1,0\n"
        + "1,\"Rosa \"\"Peace\"\"\",1,0\n"
        + "1,Spätburgunder,1,0\n"
  })
}

test "--ranking spells a name as the saved tree does" with scenarios {
  with_tool(() => {
    outcome = run_on(["(\u{9b})"], "--ranking saved.csv")
    expect outcome.tree.contains("<name>\u{9b}</name>")
    expect outcome.ranking == "{ranking_heading}1,\u{9b},0,0\n"
  })
}

test "the saved ranking is the report's, and nothing else changes" (
  request: Request,
  should_prune: Bool,
) with scenarios {
  with_tool(() => {
    options = request.options() + if should_prune { " --prune" } else { "" }
    write_file("ranking.csv", "earlier")
    outcome = run_on(request.trees(), "{options} --ranking ranking.csv")
    expect outcome == run_on(request.trees(), options)

    saved = scenarios.read_file("ranking.csv")
    if outcome.result.stdout.cut_text("Disputes left\n").1 is some(printed) {
      rows = printed.lines().map(row => row.words().list().join(",") + "\n")
      expect saved == ranking_heading + rows.join("")
    } else {
      expect outcome.result.exit_code == 1 and saved == "earlier"
    }
  })
}

test "--ranking takes one name, which ends in .csv" with scenarios {
  with_tool(() => {
    name = each("ranking.txt", "csv", "rankingcsv", "a.csv.bak", "a.csv/")
    expect run_on(["(ab)"], "--ranking {name}")
      == refused(2, "--ranking: the name has to end in .csv (see --help)")
    expect run_on(["(ab)"], "--ranking a.csv --ranking b.csv")
      == refused(2, "--ranking was given twice (see --help)")
    expect [name, "a.csv", "b.csv"].all(file => scenarios.read_file("{file}") is none)
  })
}

test "a refused run saves no ranking" with scenarios {
  with_tool(() => {
    write_file("apart.xml", document_of(["(AB)", "(CD)"]))
    (arguments, exit_code) = each(
      ("apart.xml", 1),
      ("absent.xml", 2),
      ("one.xml --without q", 2),
      ("one.xml --out two.xml", 2),
    )
    result = run_command("{arguments} --ranking ranking.csv")
    expect result.exit_code == exit_code and result == run_command(arguments)
    expect scenarios.read_file("ranking.csv") is none
  })
}

test "--ranking never replaces an input" with scenarios {
  with_tool(() => {
    write_file("names.csv", "Alpha,a\n")
    write_file("trees.csv", document_of(["(ab)"]))
    make_link("one.xml", "link.csv")
    (destination, input) = each(
      ("names.csv", "names.csv"),
      ("./names.csv", "names.csv"),
      ("trees.csv", "trees.csv"),
      ("link.csv", "one.xml"),
    )
    before = scenarios.read_file("{input}")
    expect run_on(["(ab)"], "one.xml trees.csv -s names.csv --ranking {destination}")
      == refused(2, "--ranking would overwrite {input}")
    expect scenarios.read_file("{input}") == before
  })
}

test "--ranking and --out can't be one file, whether or not it's there yet" with scenarios {
  with_tool(() => {
    earlier: Text? = each(none, "", document_with([:consensus]))
    if earlier is some(contents) { write_file("both.csv", contents) }
    write_file("folder/notes", "")
    make_link(".", "here")
    destination = each("both.csv", "./both.csv", "folder/../both.csv", "here/both.csv")
    expect run_command("one.xml --out both.csv --ranking {destination}")
      == refusal(2, "--ranking would overwrite the tree in both.csv")
    expect scenarios.read_file("both.csv") == earlier
  })
}

test "a clash with --ranking changes no file and creates none" with scenarios {
  with_tool(() => {
    write_file("trees.xml", document_of_newick(["((Gamay,Pinot Noir),(Merlot,Syrah))"]))
    write_file("synonyms.csv", "Syrah,Shiraz\n")
    (options, clash) = each(
      ("--synonyms synonyms.csv --ranking ./synonyms.csv", "synonyms.csv"),
      ("--out both.csv --ranking ./both.csv", "the tree in both.csv"),
    )
    before = all_files()
    expect run_command("trees.xml {options}") == refusal(2, "--ranking would overwrite {clash}")
    expect all_files() == before
  })
}

test "--ranking leaves a tree that turns out to be the same file" with scenarios {
  with_tool(() => {
    scenarios.main_host().edit_disk(disk => { disk.ignores_case = true })
    make_link("tree.csv", "link.csv")
    (out, destination) =
      each(("tree.csv", "TREE.CSV"), ("tree.csv", "link.csv"), ("link.csv", "tree.csv"))
    command = "one.xml --out {out} --ranking {destination}"
    expect run_command(command)
      == refusal(3, "the ranking wasn't saved: it would overwrite the tree in {out}")
    expect run_command(command) == refusal(2, "--ranking would overwrite the tree in {out}")
    expect run_command("one.xml --out free.xml").exit_code == 0
    expect scenarios.read_file("tree.csv") == scenarios.read_file("free.xml")
  })
}

test "a ranking that can't be saved is reported, and the tree stays" with scenarios {
  with_tool(() => {
    write_file("folder.csv/notes", "")
    make_link("loop.csv", "loop.csv")
    (destination, reason) = each(
      ("missing/ranking.csv", "no such file or folder"),
      ("one.xml/ranking.csv", "it isn't a folder"),
      ("folder.csv", "it's a folder"),
      ("loop.csv", "the path or the operation is invalid"),
    )
    expect run_on(["(ab)"], "--ranking {destination}") == Outcome {
      result: refusal(3, "the ranking wasn't saved: {destination}: {reason}"),
      tree: run_on(["(ab)"]).tree,
    }
  })
}

test "a file that can't be looked up is refused at once with --out, but not with --ranking"
    with scenarios {
  with_tool(() => {
    write_file("empty.xml", "<phyloxml/>")
    make_link("loop.csv", "loop.csv")
    write_file("saved.csv", "")
    (input, destination) = each(("", "loop.csv"), ("loop.csv", "saved.csv"))
    expect run_command("empty.xml {input} --out {destination}")
      == refusal(2, "loop.csv: the path or the operation is invalid")
    expect run_command("empty.xml {input} --ranking {destination}")
      == refusal(1, "empty.xml: it has no <phylogeny>")
  })
}

test "no ranking is saved if the tree wasn't" with scenarios {
  with_tool(() => {
    expect run_command("one.xml --out absent/saved.xml --ranking ranking.csv")
      == refusal(3, "the tree wasn't saved: absent/saved.xml: no such file or folder")
    expect scenarios.read_file("ranking.csv") is none
  })
}

test "whatever fails, the saved ranking is the old one or the new one" with scenarios {
  with_tool(() => {
    write_file("ranking.csv", "{ranking_heading}1,Merlot,0,0\n")
    check_all_or_nothing("one.xml two.xml --ranking ranking.csv")
  })
}

test "two runs that save one ranking leave all of one of theirs" with scenarios {
  with_tool(() => {
    scenarios.check_concurrent("one.xml --ranking ranking.csv", "two.xml --ranking ranking.csv")
  })
}
