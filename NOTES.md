# Notes

## Open questions about the spec
- Should the number in "Available at SSRN 3456789" identify the entry, as `10.2139/ssrn.3456789` does? Today it only shows that the entry is a preprint. So a citation of that DOI misses it, and two such entries with different numbers can fold into one article.

## Rules that must always hold
1. Two published papers are never merged because their titles match.
2. A preprint and its published version are one entry, and citing both counts as one citation.
3. If one paper lists another as a reference, the other lists it as citing it, and nothing else is listed.
4. I'm never offered a paper that I've bookmarked or read, and no other paper that has an entry and is tied to my bookmarks is left out of the reading list.
5. A suggestion lists every link that earned its place, each of them is real, and they add up to its score.
6. A reference never counts for more than one that fewer papers cite. In Foundations, that holds between works that equally many bookmarks cite.
7. A mark that the screen shows is saved, and stays until I remove it.
8. I can get from every tab to every other, by keys or clicks, and I then see that tab's own contents.
9. No key or click, on any page, ends in "A bug stopped the last change".
10. An item of a reference list that's ignored never ties two papers together.
11. A mark shows only on the work that I marked, with an entry or without, and changing one work's mark never changes another's. For marks, the same key with the same title is the same paper, even if its DOI has changed.
12. Foundations has every work that two or more of my bookmarks cite, once, unless I've bookmarked or read it, and nothing else.
13. A work's links in Foundations are exactly the bookmarks that cite it, and add up to its score.
14. While I stay in the reading list or Foundations, no two of its rows change places. Opening a paper from the list counts as staying, however many steps I go on from there.
15. Entering a section shows the same ranking as a restart with the same marks would.
16. After `b` or `r` and then `u`, every bibliography that shares the marks file has the marks that it had before.

## Other rules
- The bibliography is BibTeX, with each paper's reference list in a `cites` field.
- On the reading list, only shared references earn points. Citing a bookmark, or being cited by one, gets a paper onto that list and breaks ties.
- A title folds a preprint only if the first author's surname matches too, and just one published paper fits. If several fit, or the fold would bring together two numbers from one preprint server, the preprint stays by itself and is listed under Problems.
- A preprint that would fold by title stays apart, and is listed under Problems, if its earliest year is more than two after the published paper's latest. Those are the years of the entries that identifiers connect, so another preprint that folds by title doesn't count. If either has no year, it folds. Years never settle a choice between several papers or several preprints, and never part entries that share an identifier.
- Surnames are compared by their last word. A first author whose name has a word such as Collaboration, Consortium or Group is compared by all of its words, apart from "the".
- Two published entries that name the same preprint fold into one, even with different DOIs, since an identifier joins them and not their titles. If their titles differ, that's listed under Problems.
- A preprint's own PubMed number isn't a published identifier, so an entry that's plainly from a preprint server can still fold by title.
- A title folds only a preprint into a published paper. Two published entries or two preprints with no identifier in common stay apart, even if they're duplicates.
- An entry with a publisher's DOI, an ISBN, or a journal that isn't a preprint server is published. So is one that shows no sign of being a preprint. A journal or a conference with "Preprints" in its name isn't a server, apart from a few known ones such as PeerJ Preprints.
- The number in "Available at SSRN 3456789" may have a colon before it. With no number, that name is a journal's.
- An arXiv number in `journal`, `note` or `howpublished` is the entry's own only in a phrase like "arXiv preprint arXiv:1706.03762". After other words, as in "arXiv admin note: text overlap with …", it's another paper's.
- A link to arXiv, at arxiv.org or export.arxiv.org, may have `/abs/`, `/pdf/` or `/html/`. One to bioRxiv or medRxiv may have `/content/`, `/content/biorxiv/`, `/content/medrxiv/` or `/lookup/doi/`. Each works in a reference list and a search too.
- A link in `url`, `howpublished` or `eprint` identifies an entry if it leads to doi.org, arXiv, bioRxiv or medRxiv, and so does a `volume` like `abs/1706.03762`. Any other link, or an `eprint` that isn't an identifier, is ignored, and isn't listed under Problems. If the entry's `doi` is a publisher's, another publisher's DOI in `url` or `howpublished` is ignored too, since it may be the whole volume's.
- Titles are compared without case, accents, spaces or punctuation, apart from + and #. TeX, HTML's style tags and entities, and raised or lowered digits count as what they show. A Greek letter counts as its English name, and a TeX symbol that isn't known as the name of its command.
- A folded paper has the references of all its versions, and never cites itself.
- A letter or a digit of any script counts toward making an item a reference. An entry that lists an ignored item twice has one problem for it.
- One of arXiv's DOIs with a full stop after it is other text, but Problems reports it as it does any such DOI.
- A cited work that has no entry still counts as a shared reference. It can be opened and marked, and be in Foundations, but isn't in Papers, searches or the reading list. Its versions can't be folded.
- A shared reference scores once, however many bookmarks cite it. Its link names up to four of them, and the reference's own page shows the rest.
- Suggestions that are level on points and on direct citations keep the order of the file.
- In Foundations, each bookmark that cites a work earns the work's share once for every other bookmark that cites it, even if I've read that bookmark too. Ties go to the work that more bookmarks cite, then to works with entries in the file's order, then to the others in the order that the file first cites them. A folded paper's place in the file is that of its first entry.
- Works that join the reading list or Foundations while I stay there go at its end, ranked among themselves as they are when the list first shows them. A row that goes and comes back during one stay returns to its place, whatever took it away. One that was marked before I entered has no place, so `u` brings it back at the end, and highlights it there.
- After a change of marks in either list, the highlight stays on its paper if that's still there, unless `u` has brought a row back. Otherwise it goes to the first row left of those that were below it, or else to the nearest that was above. So marking the last row moves it up, even if that brings new rows. But when I come back from a paper that has gone, a new row counts as below it.
- The line about ranking again takes the place of the rule under the list, so no row moves when it appears. It isn't shown on an open paper. A search leaves the list, as another section does.
- An empty Foundations says whether I have fewer than two bookmarks, they cite nothing in common, or I've marked all that they do.
- "Why suggested" has Foundations first and then the reading list, each with its own score and links, whichever list it was opened from. A work's links in Foundations are in the order of the file.
- The section bar keeps its names and counts whole, and goes on to another line where it has to.
- "Cited beside" lists every paper that's in a reference list with the open one, the most often first. Other lists of papers have the most cited first.
- On any open paper or cited work, → shows the next tab and ← the one before, going round at the ends, and a click shows the tab that was clicked. A tab has the same rows however it was reached.
- A search needs all of its words, and lists the papers that needed their abstracts last. A Greek letter counts as its English name there too, in the query and in the papers, so "η" also finds "beta". A word of the query that has a backslash is read as TeX.
- An entry that can't be read, or whose key is already taken, is left out and listed under Problems. Keys ignore case. A file with no readable entry is refused.
- A year is just a number if it has only digits, with no sign. With no `year`, so is a `date` of up to four digits, such as 868, but 20080301 gives no year.
- A line that isn't UTF-8 is read as Windows-1252. `crossref` isn't followed. A line ends in LF, CR LF or CR.
- As in BibTeX, an entry can begin anywhere on a line, and `@comment` doesn't hide one that begins a line of its own. A `%` hides the rest of its line, but `#` and `//` don't.
- Each of a folded paper's keys is saved with its own entry's title. For marks, a missing title matches only another missing title, or one that's all punctuation.
- A mark keeps the names that its work had when I marked it. So if an entry gains a PubMed number after that and is then deleted, a work that's cited by that number alone lacks the mark.
- A mark that an earlier version saved on a link that it didn't understand, or on a revision's DOI from a server that it didn't know, is a mark on the identifier that this is read as now.
- A mark goes with an identifier, from a work with no entry to an entry and back. A mark on a work that's cited by other text belongs only to a work with no entry that's cited by that text, ignoring case. An entry's key never passes its mark to a work with no entry, even a key that looks like an identifier.
- If a marked paper is later split, each part has the mark until I remove it there. A part may have no entry, as when a deleted entry is still cited by two of its identifiers, or an entry's DOI is changed and the old one is still cited. Otherwise removing a mark removes it under all of its names, even those that the bibliography no longer has.
- Problems lists the marks that fit no paper as they were at the start, at the line of the entry that has the key now, with a bookmark and a read mark listed apart. That includes a mark on text, or on any kind of identifier in any spelling, that an entry has taken as its key, unless that entry has the same mark. If the mark came from a deleted entry, the row gives that entry's title.
- A mark that was saved on a key with no title, by an earlier version, is one mark for every paper that has its key, in any bibliography that shares the marks file. Removing it from one removes it from all. It's never listed under Problems.
- `u` undoes just what my last change did to the marks file, and a second `u` undoes that. So if another copy of the program had already made the same change, though my screen didn't show it yet, `u` leaves it. A mark that another copy has saved since under other names stays too, and so does what's left of mine if it has removed a part of a split paper. The message then says which mark the paper has.
- After a failed save the screen shows the marks that the file then holds, or the old ones if it can't be read, and says why it failed. If the file was read and doesn't have the change, the message is "couldn't be saved". Otherwise it's "may not have been saved", and `u` undoes the change if the screen shows it. If the marks file is damaged, the program leaves it alone and doesn't start.
- Marks made by another copy of the program appear at the next change or restart. Entering a section doesn't read the marks file again, so rule 15 goes by the marks on the screen.
