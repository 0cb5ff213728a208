# Notes
The rules for folding and citations apply to entries and references as the program reads them. README.md's "Known limits" says where it misreads them, and where else it falls short.

## Rules that must always hold
1. Two papers that count as published are never merged because their titles match.
2. A preprint and its published version are one entry wherever the rules for folding join them, and citing both then counts as one citation.
3. If one paper lists another as a reference, the other lists it as citing it, and nothing else is listed.
4. An item of a reference list that's ignored never ties two papers together.
5. I'm never offered a work that I've bookmarked or read. Of the others, the reading list leaves out no paper that has an entry and is tied to my bookmarks, and Foundations has each work that two or more of my bookmarks cite, once, and nothing else.
6. A suggestion lists every link that earned its place, each of them is real, and they add up to its score. In Foundations, those are exactly the bookmarks that cite the work.
7. A reference never counts for more than one that fewer papers cite. In Foundations, that holds between works that equally many bookmarks cite.
8. While I stay in the reading list or Foundations, no two of its rows change places. Opening a paper from the list counts as staying, however many steps I go on from there.
9. Entering a section shows the same ranking as a restart would, with the marks that are on the screen.
10. A mark that the screen shows has been saved, and stays until I remove it or the marks file is deleted.
11. A mark shows only on the work that it belongs to, with an entry or without, and changing one work's mark never changes another's.
12. After `b` or `r` and then `u`, every bibliography that shares the marks file has the marks that it had before.
13. I can get from every tab to every other, by keys or clicks, and I then see that tab's own contents.
14. No key or click, on any page, ends in "A bug stopped the last change".

## Other rules
### Reading the file
- A line ends in LF, CR LF or CR, and one that isn't UTF-8 is read as Windows-1252.
- As in BibTeX, an entry can begin anywhere on a line, and `@comment` doesn't hide one that begins a line of its own. A `%` hides the rest of its line, but `#` and `//` don't. `crossref` isn't followed.
- An entry that can't be read, or whose key is already taken, is left out and listed under Problems. Keys ignore case. A file with no readable entry is refused.
- A year is just a number if it has only digits, with no sign. With no `year`, so is a `date` of up to four digits, such as 868, but 20080301 gives no year.

### Identifiers and references
- An arXiv number in `journal`, `note` or `howpublished` is the entry's own only in a phrase like "arXiv preprint arXiv:1706.03762". After other words, as in "arXiv admin note: text overlap with …", it's another paper's.
- A link to doi.org, arXiv, bioRxiv or medRxiv names a work in a reference list or a search, and identifies an entry in `url`, `howpublished` or `eprint`, as a `volume` like `abs/1706.03762` does. One to arxiv.org or export.arxiv.org may have `/abs/`, `/pdf/` or `/html/`. One to bioRxiv or medRxiv may have `/content/`, `/content/biorxiv/`, `/content/medrxiv/` or `/lookup/doi/`.
- Any other link in those fields, or an `eprint` that doesn't read as an identifier, is ignored, and isn't listed under Problems. If the entry's `doi` is a publisher's, another publisher's DOI in `url` or `howpublished` is ignored too, since it may be the whole volume's.
- A letter or a digit of any script counts toward making an item a reference. An entry that lists an ignored item twice has one problem for it.
- One of arXiv's DOIs with a full stop after it is other text, but Problems reports it as it does any such DOI.
- A cited work that has no entry counts as a shared reference, and can be opened, but isn't in Papers, searches or the reading list. Its versions can't be folded.

### Folding
- **What's published.** An entry with a publisher's DOI, an ISBN, or a journal that isn't a preprint server is published. So is one that shows no sign of being a preprint. A PubMed number doesn't make an entry published if its journal or another identifier is a preprint server's. A journal or a conference with "Preprints" in its name isn't a server, unless README.md's table has it. The number in "Available at SSRN 3456789" may have a colon before it, and with no number, that name is a journal's.
- **Folding by title.** A title never joins two published entries, or two preprints with no published paper to fold into, even if they're duplicates. A preprint whose title fits is listed under Problems if several papers, a server's numbers or its year keep it apart. It's too new if its earliest year is more than two after the published paper's latest. Those are the years of the entries that identifiers connect, so another preprint that folds by title doesn't count, and if either has no year, it folds. Years never settle a choice between several papers or several preprints, and never part entries that share an identifier.
- **What counts as the same title and first author.** Titles are compared by their letters and digits, and by + and #, without case or accents. The TeX, HTML entities and style tags that the program knows, and raised or lowered digits, count as what they show. A Greek letter counts as its English name, and a TeX symbol that isn't known as the name of its command. Authors are compared by the last word of the surname. One whose name has a word such as Collaboration, Consortium or Group is compared by all of its words, apart from "the".
- A folded paper has the references of all its versions, and never cites itself. Its place in the file is that of its first entry. If a published version's title differs from the paper's, Problems lists the first such version.

### The lists
- On the reading list, a shared reference scores once, however many bookmarks cite it. Its link names up to four of them, and the reference's own page shows the rest.
- In Foundations, a bookmark earns its points even if I've read it too. Works that are level on score and on bookmarks go in the file's order if they have entries, and then the others in the order that the file first cites them. A work's links are in the order of the file.
- An empty Foundations says whether I have fewer than two bookmarks, they cite nothing in common, or I've marked all that they do.
- Works that join the reading list or Foundations while I stay there are ranked among themselves as they are when the list first shows them. A row that goes and comes back during one stay returns to its place, whatever took it away. One that was marked before I entered has no place, so `u` brings it back at the end, and highlights it there.
- After a change of marks in either list, the highlight stays on its paper if that's still there, unless `u` has brought a row back. Otherwise it goes to the first row left of those that were below it, or else to the nearest that was above. So marking the last row moves it up, even if that brings new rows. But when I come back from a paper that has gone, a new row counts as below it.
- The line about ranking again takes the place of the rule under the list, so no row moves when it appears. It isn't shown on an open paper. A search leaves the list, as another section does.
- "Cited beside" lists every paper that's in a reference list with the open one, the most often first. Other lists of papers that aren't ranked have the most cited first.

### The screen
- On any open paper or cited work, → shows the next tab and ← the one before, going round at the ends.
- "Why suggested" has Foundations first and then the reading list, each with its own score and links, whichever list it was opened from.
- The section bar keeps its names and counts whole, and goes on to another line where it has to.
- A search needs all of its words, and lists the papers that needed their abstracts last. A Greek letter counts as its English name even inside a word, so "η" also finds "beta". A word of the query that has a backslash is read as TeX.

### Marks
- **What a mark belongs to.** Each of a folded paper's keys is saved with its own entry's title, and a missing title matches only another missing title, or one that's all punctuation. A key that looks like an identifier is still just a key, so it never passes its mark to a work with no entry.
- **Removing a mark** removes it under all of its names, even those that the bibliography no longer has. But if a marked paper has been split, each part has the mark until I remove it there. A part may have no entry, as when a deleted entry is still cited by two of its identifiers, or an entry's DOI is changed and the old one is still cited.
- **Marks that fit no paper** are listed under Problems as they were at the start, if an entry now has the mark's key, or has taken its text or any spelling of its identifier as a key, unless that entry has the same mark. The row is at that entry's line, and gives the title that the mark was saved with, if it came from an entry. A bookmark and a read mark are listed apart.
- **Older marks files.** A mark that was saved on a key with no title is one mark for every paper that has that key, whatever its title, in any bibliography that shares the marks file. Removing it from one removes it from all, and it's never listed under Problems. A mark on a link that an earlier version didn't understand, or on a revision's DOI from a server that it didn't know, is a mark on the identifier that this is read as now. Once this version has saved a change, the versions that saved no titles can't open the file.
- **Undo.** `u` undoes just what my last change did to the marks file, and a second `u` undoes that. So if another copy of the program had already made the same change, though my screen didn't show it yet, `u` leaves it. A mark that another copy has saved since under other names stays too, and so does what's left of mine if it has removed a part of a split paper. The message then says which mark the paper has.
- **A failed save** leaves the screen with the marks that the file then holds, or the old ones if it can't be read, and says why it failed. If the file was read and doesn't have the change, the message is "couldn't be saved". Otherwise it's "may not have been saved", and `u` undoes the change if the screen shows it. If the marks file is damaged, the program leaves it alone and doesn't start.
- Marks made by another copy of the program appear at the next change or restart, and not when I enter a section.
