# Notes

## Open questions about the spec
- **What format is the bibliography in?** The spec doesn't say. It's read as BibTeX, with each paper's reference list in a `cites` field.
- **Does a direct citation rank a paper?** The spec ranks "by shared references", and also follows citations "in both directions". Only shared references earn points. Citing a bookmark, or being cited by one, gets a paper onto the list and breaks ties.
- **When is a title enough to fold a preprint?** Only if the first author's surname matches too, and just one published paper fits. If several fit, the preprint stays by itself.
- **What about two published entries that name the same preprint?** They fold into one, even with different DOIs, since an identifier joins them and not their titles.

## Rules that must always hold
1. Two published papers are never merged because their titles match.
2. A preprint and its published version are one entry, and citing both counts as one citation.
3. If one paper lists another as a reference, the other lists it as citing it, and nothing else is listed.
4. I'm never offered a paper that I've bookmarked or read, and no other paper that's tied to my bookmarks is left out.
5. A suggestion lists every link that earned its place, each of them is real, and they add up to its score.
6. A reference never counts for more than one that fewer papers cite.
7. A mark that the screen shows is saved, and stays until I remove it.
