// Setting varieties aside with --without, and how the results show them.
import server/scenarios { CommandResult, run_command, write_file }
import ../main { refused, run_on, with_tool }
import ../model
import ../samples { document_of_newick }
import ./fixtures { Invisible, Request, without_additions }

test "--without is the same as deleting those varieties" (request: Request) with scenarios {
  with_tool(() => {
    deleted = request.trees().map(tree => model.deleting(tree, request.asked()))
    found = run_on(request.trees(), request.options())
    if request.asked() != "" and model.varieties(deleted[0]).size < 2 {
      expect found == refused(1, "--without leaves fewer than two varieties")
    } else {
      expect without_additions(found) == run_on(deleted)
      expect (found == without_additions(found))
        == (request.asked() == "" or found.result.exit_code != 0)
    }
  })
}

test "--without matches like any other name, and counts a variety once" with scenarios {
  with_tool(() => {
    write_file("names.csv", "Regent,x,Gf 67\n")
    mark = each(Invisible.all).text
    name = each("X", "REGENT", "' gf__67 '", "{mark}Reg{mark}ent", "x --without regent")
    result = run_command("one.xml two.xml -s names.csv --without {name}")
    expect result.stdout.starts_with("3 trees, 5 shared varieties\nRead as A: a\nLeft out: z")
    expect result == run_command("one.xml two.xml -s names.csv --without x")
  })
}

test "--without refuses a name that no tree has, even if it has synonyms" with scenarios {
  with_tool(() => {
    write_file("names.csv", "Regent,x\n")
    name = each("Regnet", "Regent", "_", "")
    expect run_on(["(ab())", each("(ab)", "(cd)")], "-s names.csv --without a --without '{name}'")
      == refused(2, "--without: no tree has \"{name}\"")
  })
}

test "--without changes nothing if only some trees have the variety" with scenarios {
  with_tool(() => {
    trees: List<Text> = ["(abcz)", each("(abc)", "(a)", "(d)")]
    expect run_on(trees, "--without z") == run_on(trees)
  })
}

test "--without has to leave two varieties" with scenarios {
  with_tool(() => {
    expect run_on(["(ABC)", "(CBA)"], "--without A").result.exit_code == 0
    expect run_on(["(ABC)", "(CBA)"], "--without A --without B {each("", "--without C")}")
      == refused(1, "--without leaves fewer than two varieties")
  })
}

test "--without applies before repeated tips are judged" with scenarios {
  with_tool(() => {
    expect run_on(["((ax)b(cx))"], "--without x").result.stdout
      .starts_with("1 tree, 3 shared varieties\n\n")
    expect run_on(["(((ax)a)bc)"], "--without x").result.stdout.contains("Counted once: a ")
    expect run_on(["((ax)b(cx))"], "--without b")
      == refused(1, "trees.xml: tree 1 has x in more than one place")
  })
}

test "the report says where a set-aside variety stands" with scenarios {
  with_tool(() => {
    write_file("trees.xml", document_of_newick([
      "((Merlot,(Malbec,Regent)),(Syrah,Durif),((Gamay,Pinot Noir),Riesling))",
      "((Merlot,Malbec),((Shiraz,Gf 67-198-3),Durif),(Gamay,Pinot_Noir))",
      "((Merlot,Malbec),(Syrah,Durif),((Gamay,Pinot Noir),REGENT))",
    ]))
    write_file("synonyms.csv", "Syrah,Shiraz\nRegent,Gf 67-198-3\n")
    expect run_command(
      "trees.xml --synonyms synonyms.csv --without gf_67-198-3 --without Riesling --without regent"
    )
      == CommandResult {
        stdout: """
          3 trees, 6 shared varieties
          Read as Pinot Noir: Pinot_Noir
          Read as Syrah: Shiraz
          Left out: Riesling (in 1 of 3 trees)

          Set aside, with the varieties that each stands beside
          Regent (as asked)
            1/3 Malbec
            1/3 Syrah
            1/3 Gamay, Pinot Noir

          Consensus, with the number of trees that support each grouping
          ├─ 3/3
          │  ├─ Durif
          │  └─ Syrah
          ├─ 3/3
          │  ├─ Gamay
          │  └─ Pinot Noir
          └─ 3/3
             ├─ Malbec
             └─ Merlot

          Disputed divisions: 0 of the trees' 9
          Changing places: (none)

          Varieties, by how much removing each one improves agreement
          Rank  Variety     Disputes settled  Disputes left
             1  Durif                      0              0
             1  Gamay                      0              0
             1  Malbec                     0              0
             1  Merlot                     0              0
             1  Pinot Noir                 0              0
             1  Syrah                      0              0

          """,
      }
  })
}

test "three places are shown, with four names each" with scenarios {
  with_tool(() => {
    trees: List<Text> = ["(abcdefgx)", "(abcdefgx)", "(a(bc)defgx)", "(ab(cde)fgx)", "((ab)cdefgx)"]
    expect run_on(trees, "--without x").result.stdout.contains("""
      x (as asked)
        2/5 a, b, c, d and 2 more
        1/5 a, b, f, g
        1/5 a, d, e, f and 1 more

      Consensus
      """)
  })
}

test "the saved tree names what was set aside, and can be replaced" with scenarios {
  with_tool(() => {
    write_file("trees.xml", document_of_newick(["(a,b,Z,r&amp;&lt;2&gt;)"]))
    expect run_command("trees.xml --without z --without 'R&<2>' -o saved.xml").exit_code == 0
    expect scenarios.read_file("saved.xml")?.contains("""
          <name>Majority-rule consensus of 1 tree</name>
          <description>Set aside: r&amp;&lt;2&gt;, Z</description>
          <clade>
      """)
      == true
    expect run_command("one.xml -o saved.xml").exit_code == 0
  })
}

test "neither a set-aside name nor its place can control the terminal" with scenarios {
  with_tool(() => {
    expect run_on(["((\u{9b}\u{202e})ab)"], "--without \u{9b}").result.stdout
      .contains("\n\u{fffd} (as asked)\n  1/1 \u{fffd}\n")
    expect not run_command("one.xml --without \u{1b}c").stderr.contains("\u{1b}")
  })
}
