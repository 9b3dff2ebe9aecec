# Breeding line tree consensus
Combines phyloXML trees of plant varieties into the groupings that most analyses support, and names the varieties that keep changing places.

    stet build
    tmp/main examples/*.xml --synonyms examples/synonyms.csv --out tmp/consensus.xml --ranking tmp/ranking.csv

Building needs Python 3.11 or later and a C compiler. The files are read by Python's `xml.etree.ElementTree`, in a sandbox, so keep the folder `main.foreign` beside the program. The example's trees are made up, and it prints:

```text
3 trees, 9 shared varieties
Read as Cabernet Franc: Cabernet_Franc
Read as Cabernet Sauvignon: Cabernet_Sauvignon
Read as Pinot Noir: Pinot_Noir, Spätburgunder
Read as Syrah: Shiraz
Left out: Riesling (in 1 of 3 trees)

Consensus, with the number of trees that support each grouping
├─ Regent
├─ 2/3
│  ├─ Merlot
│  └─ 2/3
│     ├─ Cabernet Franc
│     └─ Cabernet Sauvignon
├─ 2/3
│  ├─ Gamay
│  └─ 2/3
│     ├─ Chardonnay
│     └─ Pinot Noir
└─ 2/3
   ├─ Mondeuse
   └─ Syrah

Disputed divisions: 8 of the trees' 18
Changing places: Regent, Gamay

Varieties, by how much removing each one improves agreement
Rank  Variety             Disputes settled  Disputes left
   1  Regent                             7              1
   2  Gamay                              2              6
   3  Cabernet Franc                     1              7
   3  Cabernet Sauvignon                 1              7
   3  Chardonnay                         1              7
   3  Merlot                             1              7
   3  Mondeuse                           1              7
   3  Pinot Noir                         1              7
   3  Syrah                              1              7
```

- **Trees.** Every `<phylogeny>` in every file has one vote. The trees are trimmed to the varieties that they all have. Roots, branch lengths and the trees' own support values are ignored.
- **Unknown elements.** A file is refused if it has a variant of phyloXML's namespace, in any capitals. So is one with an element that phyloXML doesn't define, directly inside `<phyloxml>`, a tree or a clade, if that is or holds a `phylogeny`, `clade`, `name` or `taxonomy`, at any depth and in any capitals. That's the limit of what's caught. Other unknown elements, and those in other programs' namespaces, are ignored, so a tip written `<leaf label="A"/>`, or `<Clade><Name>` inside a `<property>`, is skipped without a word.
- **Named roots.** A file can't say whether the name on a root with one branch is a label or a variety. `--named-root label` ignores the name of every such root, and `--named-root variety` reads each as a tip. If every tree has such a root and their names all match, synonyms included, the run is refused until you give one. That's the only case that's caught: if the names differ, or only some trees have such a root, they're read as tips unless you say otherwise. Roots are judged as the files have them, whatever is set aside, which is the one way that setting a variety aside differs from deleting it.
- **Names** match whatever their case (except for Turkish ı and İ) and extra spaces, and an underscore is a space. Six invisible characters are removed from every name first: U+00AD, U+200B, U+200E, U+200F, U+2060 and U+FEFF. In the `--synonyms` file, which is CSV in UTF-8, each row has a preferred name and then its other names.
- **A tip with no `<name>`** is named by its species, if it has one. A tree is refused if two such tips have the same species but different cultivars, which are their common names, or else their codes. Both match as all names do, synonyms included.
- **A synonyms file is refused** if a name in it has a semicolon, a tab or a line break, quoted or not, apart from white space at its ends. That catches most wrong separators and stray quotes, but not a pair of quotes that joins names on one line. Names in trees may have all three, but one with a semicolon can't be given a synonym. It's also refused if any name in it has a character that XML can't hold, such as the zero bytes of a damaged file.
- **The consensus.** Cutting a branch divides the varieties into two groups. The consensus has the divisions that more than half of the trees contain, each drawn as its smaller group, so its top level isn't an ancestor. `--out` saves it as phyloXML, with each count in a `<confidence type="count">`.
- **Saving.** `--out` replaces a file only if it's empty or an earlier consensus: phyloXML with just one tree, whose name begins "Majority-rule consensus of". Any other file there, one that can't be read, or an input of the run is left untouched, and the run exits with 2. There's no option to force it.
- **An earlier consensus** that's an input has one vote, like any tree. In a run with more than one tree, the report's first line is followed by one such as `Earlier consensus, with one vote: old.xml` for each argument that is one, in order. It's known by the same test as for `--out`, so one that's been retitled, or pasted into a file with other trees, isn't named.
- **The ranking.** Each time that a tree has a division which the consensus lacks is one *dispute*. A variety's score is how many fewer there would be if it alone were removed from every tree. It's named as *changing places* if that's more than half the number of trees. Varieties that move together as a block can hide each other.
- **`--ranking FILE`** also saves the ranking's table as CSV, in UTF-8 with a byte-order mark and LF line ends. FILE must end in `.csv`, in any case. A name that starts with `=`, `+`, `-` or `@` gets an apostrophe in front, and then one with a comma or a double quote is quoted. Whatever is in FILE is replaced, but if it's an input of the run or the file for `--out`, the run saves nothing and exits with 2. It's saved whole or not at all, after any tree and before the report. If it can't be, or only then turns out to be the tree's file, the tree stays, there's no report, and the exit code is 3.
- **`--without NAME`** sets a variety aside, and may be repeated. NAME matches like any other name. It applies before repeated tips are judged, and doesn't stand in for `--named-root`. A variety that only some trees have is just left out. The run exits with 2 if no tree has it, and with 1 if so many are set aside that fewer than two remain.
- **`--prune`** then sets more aside, in rounds. The candidates are each remaining variety, and each side, with two to five varieties, of a grouping in their consensus. A candidate's *gain* is how much the sum of the consensus's support counts rises without it. Each round takes the highest, until none is above 0. A tie goes to the group with fewer varieties, and then to the first alphabetically. Pruning can miss wanderers that only help when removed together. If the trees disagree all over, it can set many ordinary varieties aside.
- **What's set aside** is listed before the consensus, and in the saved tree's description. All the rest is about the remaining varieties alone. A variety's *place* in a tree is the smallest nonempty group of remaining varieties that cutting one branch leaves on its side, with ties settled as above. Its three commonest places are shown, each with the number of trees that have it. With `--without Gamay --prune`, the example has:

```text
Set aside, with the varieties that each stands beside
Gamay (as asked)
  2/3 Chardonnay, Pinot Noir
  1/3 Pinot Noir
Regent (round 1, gain 3)
  1/3 Cabernet Franc
  1/3 Syrah
  1/3 Chardonnay, Pinot Noir
```

The exit code is 1 for input that can't be used, 2 for a wrong argument or a file that can't be read or mustn't be replaced, and 3 if output couldn't be written. A closed pipe, as after `| head`, ends it quietly with 141.

1,000 similar trees of 2,000 varieties (160 MB) took 36 seconds, nearly all of it to read the XML. Long, ladder-like trees that disagree are the slowest to rank: 50 of 3,000 varieties took 15 seconds. Memory grows with the square of the number of varieties, and a ladder's time faster still: one of 20,000 took a minute and 1.3 GB. Its saved consensus is 800 MB, and checking that before replacing it took 15 seconds more.

These are the times for `--prune`, on four cores. It takes longer the more varieties there are and the more it sets aside, so a panel of 10,000 still takes minutes.

| Study | Set aside | Without `--prune` | With it |
|-|-|-|-|
| 5 trees of 2,000 varieties that differ among close relatives | 115 | 0.2 s | 2 s |
| The same with 3,000 | 172 | 0.2 s | 4 s |
| The same with 10,000 | 596 | 1 s | 2 minutes |
| 1,000 bootstrap trees of 500 varieties | 81 to 96 | 5 s | 8 to 12 s |
| 1,000 trees of 500, of which a third wander | 167 | 5 s | 19 s |
| 1,000 similar trees of 2,000, with ten wanderers | 10 | 21 s | 21 s |

## How sure it is
The proofs start from the trees as Python returns them, and from which names mean the same variety. They end at the groupings, the scores and the rounds of pruning, and at the lines of the saved ranking. That the report and the saved tree show those results is only tested. The proofs cover the runs that finish, and don't show that a run can't crash. The main claims are in src/analysis.stet, src/pruning.stet, src/rerooting.stet and src/main.stet.

**Proved about the result**
- Every tree that's read has one vote. There's no result if any tree file can't be read.
- The synonyms come from the `--synonyms` file alone. There's no result if that file is refused.
- Without `--named-root`, there's no result if the same name was read from every tree's root.
- Each variety that every tree has is either in the consensus once or set aside once, and no other is in either. It's set aside exactly when you asked for it or a round of pruning took it, so never without `--without` or `--prune`.
- Trimming leaves a tree with just the divisions that its branches make of the remaining varieties.
- Once the roots and the `--without` names are settled, the trees are refused in just three cases: they share no variety, `--without` sets some aside and leaves fewer than two, or one tree has a remaining variety in two places.
- A grouping is in the consensus, once, exactly when more than half of the trees contain it. Its count is the number of those trees. Any two groupings stand together in some tree.
- Without `--prune`, rerooting a tree or reordering its branches changes no variety, count or grouping, nor whether the trees are refused. The exception is that trees which are all rooted at the same tip need `--named-root variety`. That a rerooted or reordered file is read with the same names on each side of each branch is only tested.
- A variety's score is what removing it from every tree's divisions and counting again gives. Each variety has one score, and the highest come first.
- Each round of pruning takes a candidate whose gain is above 0, and no candidate's is higher. After the last round, none is above 0. A gain is what removing those varieties from every tree's divisions and counting again gives. Each round starts from the same divisions and counts as trimming your trees afresh would give.

**Proved about your files**, if no other program moves or writes them during the run
- At most two files are saved: the tree, and then the ranking. Neither replaces an input, and the ranking doesn't replace that tree.
- `--out` replaces an ordinary file only after reading it, and finding it empty or an earlier consensus.
- With `--out` or `--ranking`, a run succeeds only if a file was saved there. The report's summary isn't begun until the ranking is saved.
- A run that exits with 1 or 2 saves nothing. That every refusal gets one of those codes isn't proved: a clash with `--ranking` that only shows after the tree is saved exits with 3, and the tree stays.
- After its heading, the saved ranking has a line for each score, in order, with that variety's disputes settled and left. The report's table is made from the same rows, but printing it is only tested.
- Saving adds at most an apostrophe and CSV's quotes to a name, and no cell starts with `=`, `+`, `-` or `@`. A spreadsheet may still take a name such as 3-4 for a date, or find a formula in `a;=b` if it splits at semicolons.

**Checked on every run:** that the chosen groupings fit into one tree. Given that check, it's proved that each grouping has just its own varieties below it. After each round of pruning, it's checked that two varieties or more remain, and that the total support has risen by just the gain. If a check failed, the command would crash and give no result.

**Only tested**
- Reading the command line, the files, the XML and the synonyms, including that no tree or tip in a file is skipped, within the limit given under "Unknown elements".
- Finding a named root, that `--named-root label` is the same as deleting those names, and that no other run is asked for that option.
- Removing invisible characters, deciding which names match, and their alphabetical order.
- Matching the names given to `--without`, and refusing one that no tree has.
- That the report and the saved tree are otherwise those of files with the set-aside varieties deleted.
- Which of two candidates with equal gains is taken, and the round and gain that are shown beside each variety.
- Finding places, and that neither roots nor the order of branches or trees changes them or what's pruned.
- That tips which share a species but are different cultivars are refused, however the species is spelled.
- Which tree and variety a refusal names.
- The name that each variety is shown by, and the rank numbers, in the saved ranking as in the report.
- Writing the report and the saved tree, including the "Changing places" line and the notes on an earlier consensus's vote and on what was left out or counted once.
- That roots and branch order change neither the scores nor the order of the drawing.
- Telling an earlier consensus or a standard stream from any other file, and that `--out` is checked again just before the save.
- That `--out` and `--ranking` are each saved whole or not at all.
- The saved ranking's heading, that only names which start like a formula get an apostrophe, and that it reads back as CSV.
- That `--ranking` replaces any other file, changes neither the report nor the tree, and is refused before anything is saved if it names an input or the file for `--out`.

Generated studies of up to 14 varieties, or 18 for pruning, are compared with a slow model. A separate count in Python checks every grouping and score that the built program gives on studies of up to 193 varieties, and every grouping and a few scores on studies of up to 2,001, where it also reads the saved ranking back and compares it with the report. For `--prune`, it checks every round's choice on studies of up to 131 varieties, and every gain and place that's shown on studies of 500. Pruning is timed on studies of up to 3,500 varieties or 1,000 trees.
