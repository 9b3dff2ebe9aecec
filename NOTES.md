# Notes

## Rules that must always hold
1. A grouping appears in the consensus exactly when more than half of the trees contain it. A tie isn't enough.
2. A grouping's support is the number of trees that contain it, and no tree is counted twice.
3. Each variety that all the trees share is either in the consensus once or set aside once, never both. No other is in either.
4. Reordering branches, or rooting an input tree elsewhere, never changes the counts.
5. A variety's score is just what I'd get by removing it from every tree and counting again.
6. If a name is ambiguous or a file is damaged, I'm told, and I get no result that rests on a guess.
7. My input files are never overwritten, even by `--ranking`, which replaces any other file.
8. `--out` never replaces a file that holds anything but an earlier consensus.
9. With `--named-root label`, the result is just what I'd get by deleting those roots' names from the files.
10. Adding U+00AD, U+200B, U+200E, U+200F, U+2060 or U+FEFF anywhere in a name never changes the result.
11. Apart from the "Set aside" section and description, a result is just what I'd get by deleting the set-aside varieties from my files, along with any branches that they leave empty. The exception is named roots, which are judged as the files have them, whatever is set aside.
12. Each round of `--prune` raises the total support by just the gain shown, and no candidate would have raised it more.
13. Neither rooting nor the order of branches or trees changes what's set aside, or its places.
14. The saved ranking has just the report's varieties, ranks and numbers, in the same order.
15. When a run succeeds, each file that I asked for holds what I asked for. So the ranking never replaces the run's saved tree.
16. A refused run saves nothing.
17. A file that's accepted loses no tree or tip to wrong capitals or an unknown wrapper, within the limit that README.md gives.
18. An earlier consensus never votes beside another tree without the report naming it.
19. Respelling a species' name in a way that still matches never changes whether a tree is refused.

## Other rules that a user would notice
- A tip's name is its `<name>`, or else its taxonomy's scientific name, common name or code, in that order. A name of only spaces and underscores is blank. A tip with none is left out, and the report counts those.
- Names on inner clades are ignored, except on a root with one branch. That's named as a tip is, so its taxonomy counts too. With `--named-root label` its name isn't read at all, and can't cause a refusal.
- A run with a single tree needs `--named-root` too, if that tree has a named root with one branch. The message spells the name as the first tree does.
- A file is refused if a tip's name has markup inside it, or if the field that would name a tip is there twice with different text. A scientific name may be there twice if the two match, and the first is used.
- Where two tips of a tree would be named by one species, the tree is also refused if either's cultivar has markup inside it, or is there twice with different text.
- Accents, punctuation and word breaks matter in a name, so "IR64" and "IR 64" need a row of synonyms. So do names that differ in Turkish case, such as Işık and IŞIK.
- A variety is shown by its preferred name, or if it has none, by the spelling that sorts first by its bytes.
- Synonyms come only from the CSV file. A tip's `<taxonomy><synonym>` isn't used, since it usually names the species, and would merge all of its varieties.
- The six invisible characters are ignored outside a CSV name's quotes too, so files with byte-order marks can be joined. Any others, such as the zero-width joiner, make a different name.
- A synonyms file is refused if it lists a name under two varieties, if no row has two names, or if a preferred name is missing. A variety may have several rows.
- In a synonym, a line break is any of Unicode's: LF, CR, VT, FF, U+0085, U+2028 or U+2029. A refusal for a name gives the line on which its row starts.
- Two tips of one variety count once if they're side by side, and otherwise the run is refused. They're side by side unless some branch has that variety and another on each of its sides. This is judged after trimming and `--without`, but before `--prune`.
- A division with one variety on a side is in every tree, so it isn't counted or shown.
- Trees with no variety in common are refused. One tree, or one shared variety, is enough.
- A file with no tree, or a tree without exactly one root clade, is refused. The phyloXML namespace is optional.
- A file is also refused if it has a `<phylogeny>` or a `<clade>` that's out of place, or an XInclude. So is one with a `<name>` or a `<taxonomy>` directly in an element that stands where a clade could, unless that's a `<sequence>`, a `<taxonomy>` or another program's.
- An element counts as defined if phyloXML 1.10 or 1.20 has it anywhere, so a `<name>` directly inside `<phyloxml>` is ignored.
- A file that's named twice votes twice, and if it's an earlier consensus, the report names it twice.
- `--synonyms`, `--out`, `--ranking` and `--named-root` may each be given only once.
- A `--without` name that no tree has is reported once the files are read and their roots are settled, and before any other refusal. Only the first is named. No tree has a blank name, or a root's name under `--named-root label`.
- `--without` can't rescue a file that's refused as it's read.
- The branch to a single tip counts for a place too. So in a tree with no groupings, a variety stands beside all the remaining ones but the last alphabetically.
- A set-aside variety with several tips in a tree has one place there, the smallest for any of them. A remaining variety is on each side that has one of its tips.
- Agreement is measured by disputes, which README.md defines.
- Varieties with equal scores share a rank, and are listed alphabetically. An accented letter sorts with its plain one, but letters such as ø and ł come after z.
- `--out` is saved whole or not at all, before the report is printed.
- What's at `--out` is checked before the inputs are read, and again just before the save. A link is judged by the file that it leads to. A consensus that's damaged, so that it can't be read as phyloXML, isn't replaced.
- Pipes and devices are written without that check. So are /dev/stdout, /dev/stderr, /dev/fd/1 and /dev/fd/2, even if the shell appends them to a file. By any other name, such a stream is judged as that file.
- A `--ranking` that's an input of the run, or the same file as `--out`, is refused with exit 2 before the inputs are read. That's checked again just before the ranking is saved. A clash that only shows then, as with a link to a tree that wasn't there yet, or a disk that ignores case, gives exit 3, and the tree stays.
- A `--ranking` that can't be looked up or replaced whole, such as a folder or a pipe, gives exit 3. A link is followed, and stays a link.
- The saved ranking spells names as the saved tree does. So it keeps the control characters that the report hides from a terminal.
- If the shell sends the report to the file that `--ranking` names, that file ends up with just the ranking.
