# Notes

## Open questions
- **Where do synonyms come from?** The spec doesn't say. They come from a CSV file that the user names. A tip's `<taxonomy><synonym>` isn't used, since it usually names the species, and would merge all of its varieties.
- **What is agreement?** It's measured by disputes: the times that a tree has a division which the consensus lacks. A removal improves agreement by the number of disputes that it settles.
- **What if a tree has one variety at two tips?** If they sit side by side they count as one. Otherwise the run is refused, since choosing one would make the counts depend on the order of branches.
- **Is a named root with a single branch a variety?** Yes, since that's how a tree that's rooted at a tip is written. Names on all other inner clades are ignored.

## Rules that must always hold
1. A grouping appears in the consensus exactly when more than half of the trees contain it. A tie isn't enough.
2. A grouping's support is the number of trees that contain it, and no tree is counted twice.
3. Each variety that all the trees share appears once in the result, and no other does.
4. Reordering branches, or rooting an input tree elsewhere, never changes the counts.
5. A variety's score is just what I'd get by removing it from every tree and counting again.
6. If a name is ambiguous or a file is damaged, I'm told, and I get no result that rests on a guess.
7. My input files are never overwritten.
