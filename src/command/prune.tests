// Setting varieties aside with --prune.
import server/scenarios { CommandResult, run_command, write_file }
import ../main { refusal, refused, run_on, with_tool }
import ../model
import ../samples { Study, document_of_newick }
import ./fixtures { Request, without_additions }

test "--prune sets sisters aside together, whatever the roots and the order" with scenarios {
  with_tool(() => {
    write_file("trees.xml", document_of_newick([
      "(((((A,(S1,S2)),B),C),(D,E)),((F,G),(H,(I,(J,(K,X))))))",
      "(((((A,X),B),C),(D,E)),((F,G),(H,(I,((J,(S1,S2)),K)))))",
      "(((((A,B),C),(D,E)),X),((F,(G,(S2,S1))),(H,(I,(J,K)))))",
      "((((A,B),C),((D,(S1,S2)),E)),((F,G),(H,(I,(J,(K,X))))))",
    ]))
    expect run_command("trees.xml --prune --out steady.xml") == CommandResult {
      stdout: """
        4 trees, 11 shared varieties

        Set aside, with the varieties that each stands beside
        X (round 1, gain 15)
          2/4 K
          1/4 A
          1/4 A, B, C, D and 1 more
        S1 (round 2, gain 7)
          1/4 A
          1/4 D
          1/4 G
        S2 (round 2, gain 7)
          1/4 A
          1/4 D
          1/4 G

        Consensus, with the number of trees that support each grouping
        ├─ 4/4
        │  ├─ 4/4
        │  │  ├─ C
        │  │  └─ 4/4
        │  │     ├─ A
        │  │     └─ B
        │  └─ 4/4
        │     ├─ D
        │     └─ E
        ├─ 4/4
        │  ├─ H
        │  └─ 4/4
        │     ├─ I
        │     └─ 4/4
        │        ├─ J
        │        └─ K
        └─ 4/4
           ├─ F
           └─ G

        Disputed divisions: 0 of the trees' 32
        Changing places: (none)

        Varieties, by how much removing each one improves agreement
        Rank  Variety  Disputes settled  Disputes left
           1  A                       0              0
           1  B                       0              0
           1  C                       0              0
           1  D                       0              0
           1  E                       0              0
           1  F                       0              0
           1  G                       0              0
           1  H                       0              0
           1  I                       0              0
           1  J                       0              0
           1  K                       0              0

        """,
    }

    saved = scenarios.read_file("steady.xml")
    expect saved?.contains("<description>Set aside: X, S1, S2</description>") == true

    write_file("moved.xml", document_of_newick([
      "((C,(((D,(S2,S1)),E),((((I,(J,(X,K))),H),(G,F))))),A,B)",
      "((B,A),C,((D,E),(X,(((((S1,S2),G),F),((I,(K,J)),H))))))",
      "((F,G),((((B,(A,X)),C),(D,E))),(((K,(J,(S2,S1))),I),H))",
      "(((F,G),(((E,D),((B,(A,(S2,S1))),C)))),H,((J,(K,X)),I))",
    ]))
    expect run_command("moved.xml --prune --out steady.xml") == run_command("trees.xml --prune")
    expect scenarios.read_file("steady.xml") == saved
  })
}

test "--prune breaks a tie alphabetically" with scenarios {
  with_tool(() => {
    write_file("trees.xml", document_of_newick([
      "((((A,Y),B),(C,D)),(((E,x),F),(G,H)))",
      "(((A,B),((C,Y),D)),((E,F),((G,x),H)))",
    ]))
    expect run_command("trees.xml --prune") == CommandResult {
      stdout: """
        2 trees, 8 shared varieties

        Set aside, with the varieties that each stands beside
        x (round 1, gain 4)
          1/2 E
          1/2 G
        Y (round 2, gain 4)
          1/2 A
          1/2 C

        Consensus, with the number of trees that support each grouping
        ├─ 2/2
        │  ├─ 2/2
        │  │  ├─ E
        │  │  └─ F
        │  └─ 2/2
        │     ├─ G
        │     └─ H
        ├─ 2/2
        │  ├─ A
        │  └─ B
        └─ 2/2
           ├─ C
           └─ D

        Disputed divisions: 0 of the trees' 10
        Changing places: (none)

        Varieties, by how much removing each one improves agreement
        Rank  Variety  Disputes settled  Disputes left
           1  A                       0              0
           1  B                       0              0
           1  C                       0              0
           1  D                       0              0
           1  E                       0              0
           1  F                       0              0
           1  G                       0              0
           1  H                       0              0

        """,
    }
  })
}

test "--prune changes nothing if no gain is above 0" with scenarios {
  with_tool(() => {
    write_file("trees.xml", document_of_newick([
      "((A,B),C,(D,E))",
      "((A,B),C,(D,E))",
      "((A,C),B,(D,E))",
    ]))
    expect run_command("trees.xml --prune") == CommandResult {
      stdout: """
        3 trees, 5 shared varieties

        Consensus, with the number of trees that support each grouping
        ├─ C
        ├─ 2/3
        │  ├─ A
        │  └─ B
        └─ 3/3
           ├─ D
           └─ E

        Disputed divisions: 1 of the trees' 6
        Changing places: (none)

        Varieties, by how much removing each one improves agreement
        Rank  Variety  Disputes settled  Disputes left
           1  A                       1              0
           1  B                       1              0
           1  C                       1              0
           4  D                       0              1
           4  E                       0              1

        """,
    }

    trees: List<Text> = ["((ab)c(de))", "((ab)c(de))", "((ac)b(de))"]
    expect run_on(trees, "--prune") == run_on(trees)
    expect run_on(["(a)"], "--prune") == run_on(["(a)"])
  })
}

test "--prune follows --without" with scenarios {
  with_tool(() => {
    write_file("trees.xml", document_of_newick([
      "(((A,Check),(B,X)),(C,D),(E,(F,Check)))",
      "(((A,Check),B),((C,X),D),(E,F))",
      "(((A,B),Check),(C,D),((E,X),F))",
    ]))
    expect run_command("trees.xml --without check --prune") == CommandResult {
      stdout: """
        3 trees, 6 shared varieties

        Set aside, with the varieties that each stands beside
        Check (as asked)
          2/3 A
          1/3 A, B
        X (round 1, gain 3)
          1/3 B
          1/3 C
          1/3 E

        Consensus, with the number of trees that support each grouping
        ├─ 3/3
        │  ├─ A
        │  └─ B
        ├─ 3/3
        │  ├─ C
        │  └─ D
        └─ 3/3
           ├─ E
           └─ F

        Disputed divisions: 0 of the trees' 9
        Changing places: (none)

        Varieties, by how much removing each one improves agreement
        Rank  Variety  Disputes settled  Disputes left
           1  A                       0              0
           1  B                       0              0
           1  C                       0              0
           1  D                       0              0
           1  E                       0              0
           1  F                       0              0

        """,
    }
  })
}

test "--prune doesn't excuse a variety in two places" with scenarios {
  with_tool(() => {
    expect run_on(["((ax)b(cx))"], "--prune")
      == refused(1, "trees.xml: tree 1 has x in more than one place")
  })
}

test "--prune names the tree that has a variety in two places" with scenarios {
  with_tool(() => {
    write_file("trees.xml", document_of_newick([
      "((Gamay,Regent),(Merlot,Syrah))",
      "((Gamay,Regent),Merlot,(Syrah,Regent))",
    ]))
    expect run_command("trees.xml --prune")
      == refusal(1, "trees.xml: tree 2 has Regent in more than one place")
  })
}

// The model is given other roots, and another order of branches and trees.
test "--prune sets aside what the model does, and is the same as deleting those" (
  study: Study,
  layout: Int,
  mask: u16,
) with scenarios {
  with_tool(() => {
    trees = study.texts_with_wanderers().map(tree => model.deleting(tree, ""))
    moved = study.texts_with_wanderers(layout).reversed().map(tree => model.deleting(tree, ""))

    // About a quarter are asked for, which leaves enough to prune.
    request = Request { study, mask: mask & (mask >> 1), has_copy: false }
    (entries, aside) = model.pruning(trees, request.asked())

    found = run_on(moved, "--prune {request.options()}")
    expect without_additions(found) == run_on(trees.map(tree => model.deleting(tree, aside)))
    if aside == "" {
      expect found == without_additions(found)
    } else {
      names = aside.char_list().map(name => "{name}").join(", ")
      expect found.result.stdout.contains("each stands beside\n{entries}\nConsensus")
      expect found.tree.contains("<description>Set aside: {names}</description>")
    }
  })
}
