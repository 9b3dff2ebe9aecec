# Reviews

## 2027-01-07, at 323b622

### What was tried
- 6,000 generated studies against a separate model: random roots, repeated and nameless tips, odd names, `--without` and `--prune`. The 3,126 usable ones had the model's groupings, rounds, places, ranking and CSV. The rest were rightly refused, and saved nothing.
- `--ranking` and `--out` through links, pipes and streams, with a write that fails, with a file put there during the run, and in eight runs at once. No input was overwritten, and no file was left half written.
- XML that's cut short, joined, in 14 encodings or has entities, and about 20 odd synonyms files.
- 3,000 files in one run (4 s), one file of 627 MB (37 s) and a ladder of 12,000 varieties (12 s).

### Bugs
**1. `--prune` takes minutes on five trees of a few thousand varieties.** This writes five analyses that differ only among close relatives, and agree on two thirds of their divisions:

```python
import random, sys
r = random.Random(1)
def tree(names):
    if len(names) == 1: return names[0]
    cut = r.randint(1, len(names) - 1)
    return tree(names[:cut]), tree(names[cut:])
def write(t):
    if isinstance(t, str): return f"<clade><name>{t}</name></clade>"
    a, b = t
    if not isinstance(a, str) and r.random() < 0.6: a, b = r.choice([(a[0], (a[1], b)), (a[1], (a[0], b))])
    return f"<clade>{write(a)}{write(b)}</clade>"
base = tree([f"Line {i}" for i in range(int(sys.argv[1]))])
print("<phyloxml>", *(f"<phylogeny>{write(base)}</phylogeny>" for _ in range(5)), "</phyloxml>", sep="\n")
```

Save it as study.py, and run `python3 study.py 3000 > study.xml` (0.8 MB) and `tmp/main study.xml --prune`.

| Varieties | Set aside | Without `--prune` | With it, on four cores | A separate program, on one core |
|-|-|-|-|-|
| 1,000 | 62 | 0.1 s | 5 s | 0.3 s |
| 2,000 | 115 | 0.2 s | 54 s | 1.8 s |
| 3,000 | 172 | 0.2 s | 216 s (847 s of processor time) | 3.5 s |

It should take seconds: the separate program, in C++, scores every candidate in every round, and gave just the same rounds and gains. The command's answer is right, but it prints nothing for over three minutes. README.md's times for `--prune` don't warn of it, and these studies are far smaller than the ones that it times.

**2. A tree is skipped with no warning if its namespace or its tags have the wrong capitals.** It takes a file that was put together or edited by hand, so it should be rare.

```xml
<phyloxml xmlns="http://www.phyloxml.org">
  <phylogeny><clade>
    <clade><clade><name>A</name></clade><clade><name>B</name></clade></clade>
    <clade><clade><name>C</name></clade><clade><name>D</name></clade></clade>
  </clade></phylogeny>
  <phylogeny xmlns="http://www.phyloXML.org"><clade>
    <clade><clade><name>A</name></clade><clade><name>C</name></clade></clade>
    <clade><clade><name>B</name></clade><clade><name>D</name></clade></clade>
  </clade></phylogeny>
</phyloxml>
```

It should be refused with exit 1, as it is with `https://www.phyloxml.org`. NOTES.md says that a file is refused if a tree would be skipped for "a variant of phyloXML's namespace", and rule 6 says that a damaged file gives no result. The program exits 0, says "1 tree", and shows C and D as a grouping with 1/1, though only half of the trees have it.

The same happens if the second tree is written with `<Phylogeny>`, `<Clade>` and `<Name>`. One tip written `<Clade><Name>D</Name></Clade>` is skipped too, and D is reported as left out.

### For the owner to decide
Each was seen, and each follows the rules as they're written.

1. **Should an earlier consensus be refused as an input?** After `--out c.xml`, a later run on `*.xml` gives it a vote, and only the number of trees shows that. Adding the consensus of aflp.xml and snp.xml to the three examples, with their synonyms, took the groupings from five to one.
2. **Should different cultivars be told apart when their species names them?** With no `<name>`, *Vitis vinifera* with the common name Merlot in one tree and Syrah in another is one variety, with no note. Within one tree, neighbors with the same species and common name ("grape") but different codes are merged, with just a "Counted once" line.
3. **Should `--ranking` replace a synonyms file that this run doesn't use?** `tmp/main *.xml --ranking synonyms.csv` replaces it and exits 0, as the ticket says. It's the slip that once cost a tree file with `--out`.
4. **Should a run fail if its report is lost?** `--ranking r.csv > r.csv` and `--out t.xml > t.xml` both exit 0, with no report anywhere. NOTES.md names only the first.
5. **Should the saved ranking guard more names?** 007, 3-4, 1E5 and `a;=1+1` are saved bare, so a spreadsheet may read a number, a date or, if it splits at semicolons, a formula. This is NOTES.md's open question. No spreadsheet was tried.
6. **Should the report mention a name that it ignores?** A parent that's named on an inner clade in every tree is missing from the result, with no "Left out" line. So is a variety at every root under `--named-root label`.
7. **Should a synonym that matches nothing be reported?** `Syrah,"Shiraz,Hermitage"` and `Syrah,“Shiraz”` are accepted and join nothing. Only the "Left out" lines show it.
8. **Should more encodings be read?** Shift_JIS, GB2312 and EUC-KR files are refused. So is one with an accent that declares `utf8`, as Python's `tostring(encoding="utf8")` writes it, and its message is just "not well-formed".

## 2027-01-07, second review, at b6769de
The code is the same as in the review above, so its bugs and questions still stand.

### What was tried
- 1,993 generated studies of up to 132 varieties, with synonyms, names in several scripts, annotations and namespace prefixes, spread over several files. The report's notes, drawing, ranking and "Changing places" line, and the saved tree, matched a separate model. Rerooting and reordering changed no byte of any output. Deleting the set-aside varieties changed only their section and description.
- Ctrl-C, a kill, a pause and a killed Python reader during a run, pipes that stall for two minutes, closed and full streams, odd paths and options, and an empty environment. No file was damaged, and no process was left behind.
- One file of 4.4 GB (34 s), 50,000 varieties (7 s), 200,000 rows of synonyms (4 s), 2,800 uses of `--without` (5 s), and 100 trees of 3,000 varieties with every tip doubled (15 s).
- Bootstrapped neighbor-joining trees of a simulated breeding panel, with `--prune`. 100 trees of 500 varieties took 16 to 22 s, and 1,000 took 111 s, against 11 s without it. So the slow pruning above also comes with many trees of a few hundred varieties.

### Bugs
**1. Commenting out trees in a large file makes reading it take minutes.** That's a natural way to drop the early trees of a long run and still keep them. This writes 1,000 trees of 2,000 varieties (103 MB), and puts as many as you ask for in one XML comment:

```python
import sys
def tree(a, b):
    if b - a == 1: return f"<clade><name>Line {a}</name></clade>"
    return f"<clade>{tree(a, (a + b) // 2)}{tree((a + b) // 2, b)}</clade>"
one, n = f"<phylogeny>{tree(0, 2000)}</phylogeny>\n", int(sys.argv[1])
print(f"<phyloxml>\n<!--\n{one * n}-->\n{one * (1000 - n)}</phyloxml>")
```

Save it as burnin.py, and run `python3 burnin.py 500 > study.xml` and `tmp/main study.xml`.

| Trees in the comment | Trees that vote | Time |
|-|-|-|
| 0 | 1,000 | 29 s |
| 250 | 750 | 61 s |
| 500 | 500 | 169 s |
| 0, with those 500 deleted | 500 | 12 s |

It should take about as long as with the trees deleted, since the report is the same, byte for byte. `ElementTree.fromstring` reads the whole commented file in 4 s. Instead, doubling the comment makes the delay about four times as long, and nothing is printed meanwhile. This was built with Python 3.11.7 and Expat 2.5.0, which README.md allows. No other version was tried.

**2. A synonyms file whose end has turned to zero bytes is accepted.** A crash or an interrupted copy can leave a file like that, so it should be rare.

```sh
{ head -c 15 examples/synonyms.csv; head -c 35 /dev/zero; } > damaged.csv
tmp/main examples/*.xml --synonyms damaged.csv
```

It should be refused with exit 1, by rule 6: a damaged file gives no result. No tree can have a name with a zero byte, and one in a preferred name is refused already. The program exits 0, with 7 varieties in place of 9, and three groupings in place of five. Syrah and Pinot Noir are lost, and only the "Left out" lines show it. Of the 50 places in that file where the zeros could start, 32 gave exit 0 and lost a variety.

**3. Two cultivars are merged if their species' name is written in two ways that match.** It needs nameless tips that are neighbors, with just one cultivar under each spelling, so it should be very rare.

```xml
<phyloxml><phylogeny><clade>
  <clade>
    <clade><taxonomy><scientific_name>Iso&#xEB;tes lacustris</scientific_name><common_name>Tarn</common_name></taxonomy></clade>
    <clade><taxonomy><scientific_name>Isoe&#x308;tes lacustris</scientific_name><common_name>Loch</common_name></taxonomy></clade>
  </clade>
  <clade><clade><name>C</name></clade><clade><name>D</name></clade></clade>
</clade></phylogeny></phyloxml>
```

It should be refused with exit 1, as it is when both tips write ë in the same way. NOTES.md says that a tree is refused if two tips "would be named by the same scientific name, but have different common names". The program exits 0, with three varieties, no grouping and "Counted once: Isoëtes lacustris".

The same happens to Moneymaker under *Solanum lycopersicum* and Heinz 1706 under *Lycopersicon esculentum*, if a row of synonyms joins those two species names.

**The earlier bug 2 isn't only about capitals.** Inside a clade, `<node><node><name>E</name></node><node><name>F</name></node></node>` is skipped too, with exit 0. In a run on that one tree, E and F aren't mentioned at all.

### For the owner to decide
Each was seen, and each follows the rules as they're written or tested.

1. **Should `--out` replace a consensus that another program made?** With aflp.xml's tree named "Majority-rule consensus of 1000 AFLP bootstraps", the slip `--out *.xml` replaces that file and exits 0. That's the test that you asked for, but it's also a natural name for one of your own analyses.
2. **Should a species stand for tips that only something else tells apart?** Two nameless neighbors of *Vitis vinifera* are merged, with just a "Counted once" line, if only one has a common name (Merlot), or if their `<sequence>` names are Merlot and Syrah. Yet two with the same code, VITVI, are refused if only one has the common name "grape".
3. **Should a synonyms file with CR line ends be read?** Older Mac spreadsheets save CSV that way. It's refused with a clear message, but neither README.md nor NOTES.md says so.
