# Breeding line tree consensus
Plant breeders choose distant parents from family-like trees that are computed from genetic markers, but different analyses give different trees. This command combines your trees into the groupings that most of them support, and names the varieties that keep changing places. It reads the trees from phyloXML files.

## Running it
To build it, you need Stet, Python 3.11 or later and a C compiler. Run these two commands in this folder. The second combines three made-up trees of grape varieties, prints a report, and saves the consensus and the ranking in tmp/.

    stet build
    tmp/main examples/*.xml --synonyms examples/synonyms.csv --out tmp/consensus.xml --ranking tmp/ranking.csv

It prints this report:

```text
3 trees, 9 shared varieties
Read as Cabernet Franc: Cabernet_Franc
Read as Cabernet Sauvignon: Cabernet_Sauvignon
Read as Pinot Noir: Pinot_Noir, Spätburgunder
Read as Syrah: Shiraz
Left out: Riesling (in 1 of 3 trees)

Consensus, with the number of trees that support each grouping
├─ Regent
├─ 2/3
│  ├─ Merlot
│  └─ 2/3
│     ├─ Cabernet Franc
│     └─ Cabernet Sauvignon
├─ 2/3
│  ├─ Gamay
│  └─ 2/3
│     ├─ Chardonnay
│     └─ Pinot Noir
└─ 2/3
   ├─ Mondeuse
   └─ Syrah

Disputed divisions: 8 of the trees' 18
Changing places: Regent, Gamay

Varieties, by how much removing each one improves agreement
Rank  Variety             Disputes settled  Disputes left
   1  Regent                             7              1
   2  Gamay                              2              6
   3  Cabernet Franc                     1              7
   3  Cabernet Sauvignon                 1              7
   3  Chardonnay                         1              7
   3  Merlot                             1              7
   3  Mondeuse                           1              7
   3  Pinot Noir                         1              7
   3  Syrah                              1              7
```

If you move the program, keep the folder `main.foreign` beside it. The program needs it to read the files, which it does with Python's `xml.etree.ElementTree`, in a sandbox.

## Reading the report
**The summary** comes first. Every `<phylogeny>` in every file is a tree, and has one vote. The trees are trimmed to the *shared* varieties, which are those that they all have, so Riesling is left out here. The "Read as" lines show which spellings and synonyms were taken for one variety. Roots, branch lengths and the trees' own support values are ignored.

**The consensus** is the drawing. Cutting one branch of a tree divides the varieties into two groups, and that is a *division*. A division with a single variety on one side is in every tree, so it isn't counted or shown. The consensus has the divisions that more than half of the trees contain, which are its *groupings*. The number on each is its *support*, so here two of the three trees set Mondeuse and Syrah apart from the rest. Each grouping is drawn as its smaller group, so the top level of the drawing isn't an ancestor.

**The disputes** measure how much the trees disagree. Each time that a tree has a division which the consensus lacks is one *dispute*. Here the three trees have 18 divisions between them, and 8 of those are disputed.

**The ranking** shows which varieties cause the disputes. A variety's score, under "Disputes settled", is how many fewer there would be if it alone were removed from every tree. Without Regent, only one of the 8 would be left. A variety is named as *changing places* if its score is more than half the number of trees. Varieties that move together as a block can hide each other.

## Options
**`--synonyms FILE`**, or `-s`, says which names mean the same variety. The file is CSV in UTF-8, and each row has a preferred name and then its other names, as in `Syrah,Shiraz`.

**`--out FILE`**, or `-o`, also saves the consensus as phyloXML, with each grouping's support in a `<confidence type="count">`. It replaces only an empty file or an earlier consensus.

**`--ranking FILE`** also saves the ranking's table as CSV. FILE must end in `.csv`, in small letters or capitals. Whatever is in FILE is replaced, unless it's an input of the run or the file for `--out`.

**`--named-root label`** or **`--named-root variety`** says what the name on a root with one branch is, since a file can't. With `label` the name of every such root is ignored, and with `variety` each is read as a tip. If every tree has such a root and their names all match, the run is refused until you give one.

**`--without NAME`** sets a variety aside, and may be repeated. The shared varieties that aren't set aside are the *remaining* ones.

**`--prune`** then sets more aside, in rounds, for as long as that makes the consensus better supported. The candidates are each remaining variety, and each side, with two to five varieties, of a grouping in their consensus. A candidate's *gain* is how much the sum of the consensus's support counts rises without it. Each round takes the highest, until none is above 0.

What's set aside is listed before the consensus, and in the saved tree's description. All the rest is about the remaining varieties alone, even the number of shared varieties in the first line. If you add `--without Gamay --prune` to the example, its report has this section:

```text
Set aside, with the varieties that each stands beside
Gamay (as asked)
  2/3 Chardonnay, Pinot Noir
  1/3 Pinot Noir
Regent (round 1, gain 3)
  1/3 Cabernet Franc
  1/3 Syrah
  1/3 Chardonnay, Pinot Noir
```

Below each variety are its three commonest places, each with the number of trees that have it. A variety's *place* in a tree is the smallest nonempty group of remaining varieties that cutting one branch leaves on its side.

## The fine print
### Exit codes
The exit code is 1 for input that can't be used, 2 for a wrong argument or a file that can't be read or mustn't be replaced, and 3 if output couldn't be written. A closed pipe, as after `| head`, ends the run quietly with 141.

### Tree files
- A file is refused if it has a variant of phyloXML's namespace, in any capitals. So is one with an element that phyloXML doesn't define, directly inside `<phyloxml>`, a tree or a clade, if that is or holds a `phylogeny`, `clade`, `name` or `taxonomy`, at any depth and in any capitals.
- That's the limit of what's caught. Other unknown elements, and those in other programs' namespaces, are ignored. So a tip written `<leaf label="A"/>`, or `<Clade><Name>` inside a `<property>`, is skipped without a word.
- A file is refused if it's in a multi-byte encoding such as Shift_JIS, though UTF-8 and UTF-16 are read. A file with an accent is also refused if its encoding is declared as `utf8`, and not as `UTF-8`.
- A run is asked for `--named-root` only if the names on all the roots match, synonyms included. If the names differ, or only some trees have such a root, they're read as tips unless you say otherwise.
- An earlier consensus that's an input has one vote, like any tree. In a run with more than one tree, the report's first line is followed by one such as `Earlier consensus, with one vote: old.xml` for each argument that is one, in order. It's known by the test under "Saving", so one that's been retitled, or pasted into a file with other trees, isn't named.

### Names and synonyms
- Names match whatever their case (except for Turkish ı and İ) and extra spaces, and an underscore is a space. Six invisible characters are removed from every name first: U+00AD, U+200B, U+200E, U+200F, U+2060 and U+FEFF.
- A tip with no `<name>` is named by its species, if it has one. A tree is refused if two such tips have the same species but different cultivars, which are their common names, or else their codes. Species and cultivars both match as all names do, synonyms included.
- A synonyms file is refused if a name in it has a semicolon, a tab or a line break, quoted or not, apart from white space at its ends. That catches most wrong separators and stray quotes, but not a pair of quotes that joins names on one line. Names in trees may have all three, but one with a semicolon can't be given a synonym.
- A synonyms file is also refused if its lines end in CR alone, or if any name in it has a character that XML can't hold, such as the zero bytes of a damaged file.

### Setting varieties aside
- The name that you give to `--without` matches like any other name. A variety that only some trees have is just left out. The run exits with 2 if no tree has it, and with 1 if so many are set aside that fewer than two remain.
- `--without` applies before repeated tips are judged, and doesn't stand in for `--named-root`. Roots are judged as the files have them, whatever is set aside, which is the one way that setting a variety aside differs from deleting it.
- A tie between candidates, or between groups that could be a place, goes to the group with fewer varieties, and then to the first alphabetically.
- Pruning can miss varieties that only help when they're removed together. If the trees disagree all over, it can set many ordinary varieties aside.

### Saving
- The tree is saved first, then the ranking, and then the report is printed. Each file is saved whole or not at all.
- An earlier consensus is phyloXML with just one tree, whose name begins "Majority-rule consensus of". So `--out` also replaces another program's tree, if it's alone in its file and its name begins that way.
- `--out` leaves any other file untouched unless it's empty, as it does one that can't be read or an input of the run. The run then exits with 2, and there's no option to force it.
- If `--ranking` names an input of the run or the file for `--out`, the run saves nothing and exits with 2. If the ranking can't be saved, or its file only then turns out to be the tree's, the tree stays, there's no report, and the exit code is 3.
- If the shell sends the report to the file that `--out` or `--ranking` names, the report is lost, and the run still exits with 0.
- The ranking is saved in UTF-8, with a byte-order mark and LF line ends. A name that starts with `=`, `+`, `-` or `@` gets an apostrophe in front, and then one with a comma or a double quote is quoted.

### Time and memory
A run on 1,000 similar trees of 2,000 varieties (160 MB) took 36 seconds, nearly all of it to read the XML. A huge XML comment is slow to read. With 500 of 1,000 trees commented out (103 MB), a run took over two minutes, against about ten seconds with them deleted.

Long, ladder-like trees that disagree are the slowest to rank: 50 of 3,000 varieties took 15 seconds. Memory grows with the square of the number of varieties, and a ladder's time faster still: one of 20,000 took a minute and 1.3 GB. Its saved consensus is 800 MB, and checking that before replacing it took 15 seconds more.

These are the times for `--prune`, on four cores. It takes longer the more varieties there are and the more it sets aside, so a panel of 10,000 still takes minutes.

| Study | Set aside | Without `--prune` | With it |
|-|-|-|-|
| 5 trees of 2,000 varieties that differ among close relatives | 115 | 0.2 s | 2 s |
| The same with 3,000 | 172 | 0.2 s | 4 s |
| The same with 10,000 | 596 | 1 s | 2 minutes |
| 1,000 bootstrap trees of 500 varieties | 81 to 96 | 5 s | 8 to 12 s |
| 1,000 trees of 500, of which a third wander | 167 | 5 s | 19 s |
| 1,000 similar trees of 2,000, with ten wanderers | 10 | 21 s | 21 s |

## What is proved, and what is only tested
The program is written in Stet, whose compiler can prove that a claim holds for every input. A test only tries some inputs.

The proofs start from the trees as Python returns them, and from which names mean the same variety. They end at the groupings, the scores and the rounds of pruning, and at the lines of the saved ranking. That the report and the saved tree show those results is only tested. The proofs cover the runs that finish, and don't show that a run can't crash. The main claims are in src/analysis.stet, src/pruning.stet, src/rerooting.stet, src/input.stet, src/output.stet and src/main.stet.

### Proved about the result
- Every tree that's read has one vote. There's no result if any tree file can't be read.
- The synonyms come from the `--synonyms` file alone. There's no result if that file is refused.
- Without `--named-root`, there's no result if the same name was read from every tree's root.
- Each variety that every tree has is either in the consensus once or set aside once, and no other is in either. It's set aside exactly when you asked for it or a round of pruning took it, so never without `--without` or `--prune`.
- Trimming leaves a tree with just the divisions that its branches make of the remaining varieties.
- Once the roots and the `--without` names are accepted, the trees are refused in just three cases: they share no variety, `--without` sets some aside and leaves fewer than two, or one tree has a remaining variety in two places.
- A grouping is in the consensus, once, exactly when more than half of the trees contain it. Its count is the number of those trees. Any two groupings stand together in some tree.
- Without `--prune`, rerooting a tree or reordering its branches changes no variety, count or grouping, nor whether the trees are refused. The exception is that trees which are all rooted at the same tip need `--named-root variety`. That a rerooted or reordered file is read with the same names on each side of each branch is only tested.
- A variety's score is what removing it from every tree's divisions and counting again gives. Each variety has one score, and the highest come first.
- Each round of pruning takes a candidate whose gain is above 0, and no candidate's is higher. After the last round, none is above 0. A gain is what removing those varieties from every tree's divisions and counting again gives. Each round starts from the same divisions and counts as trimming your trees afresh would give.

### Proved about your files
These hold if no other program moves or writes the files during the run.
- At most two files are saved: the tree, and then the ranking. Neither replaces an input, and the ranking doesn't replace that tree.
- `--out` replaces an ordinary file only after reading it, and finding it empty or an earlier consensus.
- With `--out` or `--ranking`, a run succeeds only if a file was saved there. The report's summary isn't begun until the ranking is saved.
- A run that exits with 1 or 2 saves nothing. That every refusal gets one of those codes isn't proved: a clash with `--ranking` that only shows after the tree is saved exits with 3, and the tree stays.
- After its heading, the saved ranking has a line for each score, in order, with that variety's disputes settled and left. The report's table is made from the same rows, but printing it is only tested.
- Saving adds at most an apostrophe and CSV's quotes to a name, and no cell starts with `=`, `+`, `-` or `@`. A spreadsheet may still take a name such as 3-4 for a date, or find a formula in `a;=b` if it splits at semicolons.

### Checked on every run
The program checks that the chosen groupings fit into one tree. Given that check, it's proved that each grouping has just its own varieties below it. After each round of pruning, it checks that two varieties or more remain, and that the total support has risen by just the gain. If a check failed, the command would crash and give no result.

### Only tested
- Reading the command line, the files, the XML and the synonyms is only tested. That includes the rule that no tree or tip in a file is skipped, within the limit given under "Tree files".
- The tests check that a named root is found, that `--named-root label` is the same as deleting those names, and that no other run is asked for that option.
- They check that invisible characters are removed, which names match, and their alphabetical order.
- They check that tips which share a species but are different cultivars are refused, however the species is spelled, and which tree and variety a refusal names.
- They check that the names given to `--without` are matched, and that one which no tree has is refused.
- They check that the report and the saved tree are otherwise those of files with the set-aside varieties deleted.
- They check which of two candidates with equal gains is taken, and the round and gain that are shown beside each variety.
- They check each variety's places, and that neither roots nor the order of branches or trees changes those or what's pruned.
- They check that roots and branch order change neither the scores nor the order of the drawing.
- Writing the report and the saved tree is only tested. That includes the "Changing places" line, and the notes on an earlier consensus's vote and on what was left out or counted once. It also includes the name that each variety is shown by and the rank numbers, in the saved ranking as in the report.
- The tests check that an earlier consensus or a standard stream is told from any other file, and that `--out` is checked again just before the save.
- They check that `--out` and `--ranking` are each saved whole or not at all.
- They check the saved ranking's heading, that only names which start like a formula get an apostrophe, and that it reads back as CSV.
- They check that `--ranking` replaces any other file, changes neither the report nor the tree, and is refused before anything is saved if it names an input or the file for `--out`.

Generated studies of up to 14 varieties, or 18 for pruning, are compared with a slow model. A separate count in Python checks every grouping and score that the built program gives on studies of up to 193 varieties, and every grouping and a few scores on studies of up to 2,001, where it also reads the saved ranking back and compares it with the report. For `--prune`, it checks every round's choice on studies of up to 131 varieties, and every gain and place that's shown on studies of 500. Pruning is timed on studies of up to 3,500 varieties or 1,000 trees.

## Working on it
`stet prove --thorough` checks the proofs, and `stet test --thorough --scripts` runs the tests. Start reading at `run` in src/main.stet, and for pruning, at the top of src/pruning.stet. A module's tests are beside it, those of the whole command are in src/command/, and the scripts in test/ try the built program. NOTES.md has the rules that must always hold, and the smaller ones that this page leaves out.
