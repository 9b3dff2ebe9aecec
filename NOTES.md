# Notes

## Rules that must always hold
1. A grouping appears in the consensus exactly when more than half of the trees contain it, so a tie isn't enough. Its support is the number of those trees, and no tree is counted twice.
2. Each variety that all the trees share is either in the consensus once or set aside once, never both. No other is in either.
3. Reordering branches or trees, or rooting an input tree elsewhere, never changes the counts, what's set aside or its places.
4. A variety's score is just what I'd get by removing it from every tree and counting again.
5. Each round of `--prune` raises the total support by just the gain shown, and no candidate would have raised it more.
6. Apart from the "Set aside" section and description, a result is just what I'd get by deleting the set-aside varieties from my files, along with any branches that they leave empty. The exception is named roots, which are judged as the files have them.
7. With `--named-root label`, the result is just what I'd get by deleting those roots' names from the files.
8. If a name is ambiguous or a file is damaged, I'm told, and I get no result that rests on a guess. So a file that's accepted loses no tree or tip to wrong capitals or an unknown wrapper, within the limit that README.md gives.
9. Adding one of the six invisible characters anywhere in a name never changes the result. Respelling a species' name in any way that still matches never changes whether a tree is refused.
10. An earlier consensus never votes beside another tree without the report naming it.
11. My input files are never overwritten, and `--out` never replaces a file that holds anything but an earlier consensus.
12. A refused run saves nothing. When a run succeeds, each file that I asked for holds what I asked for. So the ranking never replaces the run's saved tree, and it has just the report's varieties, ranks and numbers, in the same order.

## Other rules that a user would notice
### Tree files
- The phyloXML namespace is optional. An element counts as defined if phyloXML 1.10 or 1.20 has it anywhere, so a `<name>` directly inside `<phyloxml>` is ignored.
- A file is refused if it has no tree, a tree without exactly one root clade, a `<phylogeny>` or a `<clade>` that's out of place, or an XInclude. So is one with a `<name>` or a `<taxonomy>` directly in an element that stands where a clade could, unless that's a `<sequence>`, a `<taxonomy>` or another program's.
- A file that's named twice votes twice. One tree, or one shared variety, is enough for a run.

### Tips and roots
- A tip with neither a `<name>` nor a species is named by its common name, or else its code. A name of only spaces and underscores is blank. A tip with no name is left out, and the report counts those.
- A file is refused if the field that would name a tip has markup inside it, or is there twice with different text. The same goes for the cultivars of two tips that would be named by one species. A scientific name may be there twice if the two match, and the first is used.
- Names on inner clades are ignored, except on a root with one branch. That's named as a tip is, so its taxonomy counts too. With `--named-root label` its name isn't read at all, and can't cause a refusal.
- The message that asks for `--named-root`, which even a run with a single tree can get, spells the name as the first tree does.
- Two tips of one variety count once if they're side by side, and otherwise the run is refused. They're side by side unless some branch has that variety and another on each of its sides. This is judged after trimming and before `--prune`.

### Names and synonyms
- Accents, punctuation, word breaks and any invisible character but the six, such as the zero-width joiner, make a different name. So "IR64" and "IR 64" need a row of synonyms.
- A variety is shown by its preferred name, or if it has none, by the spelling that sorts first by its bytes. The saved tree and the saved ranking keep the control characters that the report hides from a terminal.
- Varieties with equal scores share a rank, and are listed alphabetically. An accented letter sorts with its plain one, but letters such as ø and ł come after z.
- A tip's `<taxonomy><synonym>` isn't used, since it usually names the species, and would merge all of its varieties.
- A synonyms file is refused if it lists a name under two varieties, if no row has two names, or if a preferred name is missing. A variety may have several rows. A refusal for a name gives the line on which its row starts.
- In a synonyms file, a line break in a name is any of Unicode's: LF, CR, VT, FF, U+0085, U+2028 or U+2029. The six invisible characters are ignored outside a name's quotes too, so files with byte-order marks can be joined.

### Setting varieties aside
- `--without` is looked at once the files are read and their roots are accepted, so it can't rescue a file that's refused as it's read. The first of its names that no tree has is then reported before any other refusal. No tree has a blank name, or a root's name under `--named-root label`.
- The branch to a single tip counts for a place too. So in a tree with no groupings, a variety stands beside all the remaining ones but the last alphabetically.
- A set-aside variety with several tips in a tree has one place there, the smallest for any of them. A remaining variety is on each side that has one of its tips.

### Options and saving
- `--synonyms`, `--out`, `--ranking` and `--named-root` may each be given only once.
- The files at `--out` and `--ranking` are each checked before the inputs are read, and again just before that save. A clash with `--ranking` can show only at the second check, as with a link to a tree that wasn't there yet, or a disk that ignores case.
- A link at `--out` or `--ranking` is judged by the file that it leads to, and stays a link.
- `--out` doesn't replace a consensus that's damaged, so that it can't be read as phyloXML.
- `--out` writes to pipes and devices without looking at what they hold. So it does to /dev/stdout, /dev/stderr, /dev/fd/1 and /dev/fd/2, even if the shell appends them to a file. By any other name, such a stream is judged as that file.
- A `--ranking` that can't be looked up or replaced whole, such as a folder or a pipe, gives exit 3.
