# Breeding line tree consensus
Combines phyloXML trees of plant varieties into the groupings that most analyses support, and names the varieties that keep changing places.

    stet build
    tmp/main examples/*.xml --synonyms examples/synonyms.csv --out tmp/consensus.xml

Building needs Python 3.11 or later and a C compiler. The files are read by Python's `xml.etree.ElementTree`, in a sandbox, so keep the folder `main.foreign` beside the program. The example's trees are made up, and it prints:

```text
3 trees, 9 shared varieties
Read as Cabernet Franc: Cabernet_Franc
Read as Cabernet Sauvignon: Cabernet_Sauvignon
Read as Pinot Noir: Pinot_Noir, Spätburgunder
Read as Syrah: Shiraz
Left out: Riesling (in 1 of 3 trees)

Consensus, with the number of trees that support each grouping
├─ Regent
├─ 2/3
│  ├─ Merlot
│  └─ 2/3
│     ├─ Cabernet Franc
│     └─ Cabernet Sauvignon
├─ 2/3
│  ├─ Gamay
│  └─ 2/3
│     ├─ Chardonnay
│     └─ Pinot Noir
└─ 2/3
   ├─ Mondeuse
   └─ Syrah

Disputed divisions: 8 of the trees' 18
Changing places: Regent, Gamay

Varieties, by how much removing each one improves agreement
Rank  Variety             Disputes settled  Disputes left
   1  Regent                             7              1
   2  Gamay                              2              6
   3  Cabernet Franc                     1              7
   3  Cabernet Sauvignon                 1              7
   3  Chardonnay                         1              7
   3  Merlot                             1              7
   3  Mondeuse                           1              7
   3  Pinot Noir                         1              7
   3  Syrah                              1              7
```

- **Trees.** Every `<phylogeny>` in every file has one vote. The trees are trimmed to the varieties that they all have. Roots, branch lengths and the trees' own support values are ignored.
- **Names** match whatever their case and extra spaces, and an underscore is a space. In the `--synonyms` file, which is CSV in UTF-8, each row has a preferred name and then its other names.
- **The consensus.** Cutting a branch divides the varieties into two groups. The consensus has the divisions that more than half of the trees contain, each drawn as its smaller group, so its top level isn't an ancestor. `--out` saves it as phyloXML, with each count in a `<confidence type="count">`.
- **The ranking.** Each time that a tree has a division which the consensus lacks is one *dispute*. A variety's score is how many fewer there would be if it alone were removed from every tree. It's named as *changing places* if that's more than half the number of trees. Varieties that move together as a block can hide each other.

The exit code is 1 for input that can't be used, 2 for a wrong argument or a file that can't be read, and 3 if output couldn't be written.

1,000 similar trees of 2,000 varieties (160 MB) took 18 seconds, nearly all of it to read the XML. Long, ladder-like trees that disagree are the slowest to rank: 50 of 3,000 varieties took 15 seconds.

## How sure it is
**Proved,** given each tree's divisions and the list of shared varieties:
- A division's count is the number of trees that contain it.
- A division is chosen for the consensus exactly when more than half of the trees contain it, and any two that are chosen stand together in some tree.
- The consensus tree has each variety on that list exactly once.

**Checked on every run:** the consensus tree has the chosen divisions and no others.

**Only tested:** reading the XML, matching names, trimming, finding a tree's divisions, putting each count beside its grouping, the ranking, writing the results, and that `--out` never replaces an input. That roots and branch order change no count is tested on generated trees. The counts and scores are compared with a slow model, and on large trees with a separate count in Python.
