// What the report shows and mentions.
import server/scenarios { CommandResult, run_command, start_command, write_file }
import ../main { with_tool }
import ../samples { document_of, document_of_newick }

test "the report" with scenarios {
  with_tool(() => {
    expect run_command("one.xml two.xml") == CommandResult {
      stdout: """
        3 trees, 6 shared varieties
        Read as A: a
        Left out: z (in 1 of 3 trees)

        Consensus, with the number of trees that support each grouping
        ├─ c
        ├─ x
        ├─ 3/3
        │  ├─ A
        │  └─ b
        └─ 2/3
           ├─ d
           └─ e

        Disputed divisions: 4 of the trees' 9
        Changing places: c, x

        Varieties, by how much removing each one improves agreement
        Rank  Variety  Disputes settled  Disputes left
           1  c                       3              1
           1  x                       3              1
           3  d                       1              3
           3  e                       1              3
           5  A                       0              4
           5  b                       0              4

        """,
    }
  })
}

test "a variety at neighboring tips is mentioned" with scenarios {
  with_tool(() => {
    write_file("pair.xml", document_of(["((aa)bc)"]))
    expect run_command("pair.xml").stdout.starts_with(
      "1 tree, 3 shared varieties\nCounted once: a (at neighboring tips of one tree)\n"
    )
  })
}

test "tips with no name are mentioned" with scenarios {
  with_tool(() => {
    write_file("nameless.xml", document_of(["(a()b())"]))
    expect run_command("nameless.xml").stdout.contains("\nLeft out: 2 tips with no name\n")
  })
}

test "a tip with no species is named by its cultivar, or else left out" with scenarios {
  with_tool(() => {
    trees = document_of_newick(["((E,T),(Spelt,?),Khorasan,_)"])
      .replace(
        "<name>E</name>",
        "<taxonomy><code>TRIDC</code><common_name>Emmer</common_name></taxonomy>",
      )
      .replace("<name>T</name>", "<taxonomy><code>TRIMO</code></taxonomy>")
      .replace("<clade><name>?</name></clade>", "<clade/>")
    write_file("trees.xml", trees)
    expect run_command("trees.xml") == CommandResult {
      stdout: """
        1 tree, 4 shared varieties
        Left out: 2 tips with no name

        Consensus, with the number of trees that support each grouping
        ├─ Emmer
        ├─ TRIMO
        └─ 1/1
           ├─ Khorasan
           └─ Spelt

        Disputed divisions: 0 of the trees' 1
        Changing places: (none)

        Varieties, by how much removing each one improves agreement
        Rank  Variety   Disputes settled  Disputes left
           1  Emmer                    0              0
           1  Khorasan                 0              0
           1  Spelt                    0              0
           1  TRIMO                    0              0

        """,
    }
  })
}

test "a file that's named twice votes twice" with scenarios {
  with_tool(() => {
    write_file("for.xml", document_of(["(ab(cd))"]))
    write_file("against.xml", document_of(["(ac(bd))"]))
    expect run_command("for.xml against.xml").stdout.contains("├─ c\n└─ d\n\n")
    expect run_command("for.xml against.xml for.xml").stdout.contains("└─ 2/3\n   ├─ c\n   └─ d\n")
  })
}

test "a file's second vote counts in the ranking too" with scenarios {
  with_tool(() => {
    write_file("for.xml", document_of_newick(["((Zweigelt,Gamay),(Émir,Auxerrois))"]))
    write_file("against.xml", document_of_newick(["((Auxerrois,Gamay),(Émir,Zweigelt))"]))
    expect run_command("for.xml against.xml for.xml") == CommandResult {
      stdout: """
        3 trees, 4 shared varieties

        Consensus, with the number of trees that support each grouping
        ├─ Auxerrois
        ├─ Émir
        └─ 2/3
           ├─ Gamay
           └─ Zweigelt

        Disputed divisions: 1 of the trees' 3
        Changing places: (none)

        Varieties, by how much removing each one improves agreement
        Rank  Variety    Disputes settled  Disputes left
           1  Auxerrois                 1              0
           1  Émir                      1              0
           1  Gamay                     1              0
           1  Zweigelt                  1              0

        """,
    }
  })
}

test "a name with an accent is listed alphabetically" with scenarios {
  with_tool(() => {
    write_file("accent.xml", document_of(["(ZÉA)"]))
    expect run_command("accent.xml").stdout.lines().last_items(3).map(row => row.words().list()[1])
      == ["A", "É", "Z"]
  })
}

test "a name can't control the terminal" with scenarios {
  with_tool(() => {
    write_file("odd.xml", document_of(["(a\u{9b}\u{202e})", "(a\u{9b})"]))
    printed = run_command("odd.xml").stdout
    expect printed.contains("Left out: \u{fffd} (") and printed.contains("└─ \u{fffd}\n")
    expect not printed.contains("\u{9b}") and not printed.contains("\u{202e}")
  })
}

test "a reader that goes away ends the tool with 141" with scenarios {
  with_tool(() => {
    process = start_command("one.xml")
    process.close_output()
    expect process.wait_for_exit(1m) == 141
  })
}
