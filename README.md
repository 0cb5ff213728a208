# Papers Around This Paper
Follows a lab's bibliography through its citations in both directions, in the terminal. As you bookmark papers, a reading list ranks the unread ones around them, and says why each is there.

    stet build
    tmp/main examples/bee-lab.bib

Type `/hedgerows` and Enter, press `b` to bookmark that paper, and then `3`:

    Displaced foragers take shortcuts: evidence for a map
    +334  Cites Kowal & Quist 2012 (cited by 3), as does ★ Rossi et al. 2022
    +334  Cites doi:10.5555/radar.2001.4 (cited by 3), as does ★ Rossi et al. 2022
    +100  Cites Brandt & Okafor 1984 (cited by 10), as does ★ Rossi et al. 2022
     +56  Cites Aldous 1968 (cited by 18), as does ★ Rossi et al. 2022
          Is cited by ★ Rossi et al. 2022

Bookmark that paper too, and press `5` for Foundations, the works that your bookmarks build on:

    Learning flights, tracked by harmonic radar
    Cited by 3 papers, 2 of them bookmarks.
    +334  ★ Patel & Kowal 2014 cites it
    +334  ★ Rossi et al. 2022 cites it

| Key | What it does |
|-|-|
| `1` `2` `3` `4` `5` | Shows the papers, your bookmarks, the reading list, the problems found in the file, or Foundations. `3` and `5` rank their lists afresh, even if you're already there |
| `/` | Searches titles, authors, years, journals, keywords, keys, identifiers and abstracts. "alpha" and "α" find each other. The papers stay narrowed until you press Esc there |
| ↑ ↓ PgUp PgDn | Moves the highlight |
| Enter, Esc | Opens the highlighted paper, or goes back |
| ← → | In an open paper, shows what it cites, what cites it, what's cited beside it, its details, or why it's suggested, for each list that it's on. A click on a tab does too |
| `b`, `r` | Sets or clears the highlighted paper's bookmark (★) or read mark (✓), even if it has no entry |
| `u` | Undoes the last `b` or `r`, in every bibliography that shares the marks file, and keeps what another copy of the program has changed meanwhile |
| `q` | Quits |

The reading list and Foundations hold still while you work down them, even if you open a paper and follow its links. The row that you mark goes, the rest keep their order with their new scores, and the highlight moves to the next row. `u` puts the row back. Works that a new bookmark brings join the list at its end. While the order isn't that of a fresh ranking, a line below the list says which key ranks it again.

Marks are saved at once in `~/.local/state/papers/` (or under `$XDG_STATE_HOME`), in a file named after the bibliography. `--marks FILE` keeps them elsewhere. Two bibliographies with the same file name share that file, and so share the marks of the papers that both have. The bibliography is never changed.

A mark belongs to a paper that has one of its identifiers, or one of its keys with the title that this key had when you marked it. Titles are compared as for folding. So a paper with no identifier must be marked again if it's retitled, or given a new key. And the same key with the same title is the same paper even if its DOI has changed, so a key that passes from one "Editorial" to another takes its mark along. A mark that fits no paper stays saved, and shows again when its paper is back. If its key is in the bibliography, Problems gives that key and the saved title, unless the paper under that key has the same mark when the program starts.

A work that's cited but has no entry can be marked wherever it shows. If it's cited by an identifier, its mark passes to an entry that's added with that identifier, and a deleted entry's mark passes back in the same way. Only the identifiers that a work had when you marked it count. If it's cited by other text, such as `tanaka1975`, the mark belongs only to a work with no entry that's cited by that text, ignoring case. An entry that takes that text, or an identifier, just as its key doesn't get the mark, and Problems says so as above. Nor does a deleted entry's key pass on its mark.

Marks from before titles were saved still follow their keys, whatever the title, until you remove them. Once this version has saved a change, the versions from before then can't open the marks file.

## The bibliography
It's a BibTeX file. A paper's reference list goes in `cites`, as keys, DOIs, arXiv numbers or `pmid:` numbers, with commas between them:

    @article{ito2010, author = {Ito, Ken}, title = {Flights over calm water}, year = 2010,
      doi = {10.5555/jin.2010.30}, cites = {haddad1999, 10.5555/jin.1984.12, arXiv:1800.00001}}

A line that begins like an entry, as `@home (FAH)` does, ends the entry that it's in, even inside a field. That keeps an unclosed brace from swallowing the rest of the file. The entry that was cut short is left out and listed under Problems, so join such a line to the one before it.

A year that's just a number stays as it is. Otherwise it's the first group of exactly four digits in `year`, as in `2008a` or `Spring 2008`, or failing that in `date`. With neither, the entry has no year.

An item that's neither an entry's key nor an identifier counts as a reference only if it has both a letter and a digit, as `Tanaka 1975` does. Any other, such as `TODO` or either half of `Smith, 2004`, is in no tab, count or link. Problems says that it's ignored, for each entry that lists it.

A full stop after a cited DOI counts as part of it, since it could be. If no entry has that DOI, Problems says that it ends in a full stop, once for each entry that cites it.

**Folding.** Entries that share a DOI, an arXiv number or a PubMed number are one paper, even two with different DOIs that name one preprint. A preprint also folds into the published paper that has its title and first author, if only one does and the preprint isn't more than two years newer. If it is, or if the title changed, give both entries the same `doi`, or put the preprint's arXiv number, DOI or bioRxiv link in the `eprint` of both. A DOI in `eprint` identifies its entry whoever issued it, and whatever `eprinttype` says. Of a paper's entries that count as published and have titles, the one with the latest year names it. No year counts as earliest, and ties go by the file's order.

**Preprint servers.** No list of them is ever complete, so these are the ones that are known. A preprint with any other server's DOI counts as published, and has to be folded by hand. Case doesn't matter, except that CORR in capitals is a journal.

| Server's names | Its DOIs begin |
|-|-|
| arXiv, CoRR, Computing Research Repository | `10.48550/arXiv.` |
| Authorea Preprints | `10.22541/` |
| bioRxiv, medRxiv | `10.1101/` and a digit, or `10.64898/` |
| ChemRxiv | `10.26434/` |
| EarthArXiv | `10.31223/` |
| EcoEvoRxiv | `10.32942/` |
| engrXiv | `10.31224/` |
| JMIR Preprints | `10.2196/preprints.` |
| OSF Preprints | `10.31219/` |
| PeerJ Preprints | `10.7287/peerj.preprints` |
| Preprints, Preprints.org | `10.20944/preprints` |
| PsyArXiv | `10.31234/` |
| Research Square, Res Sq | `10.21203/rs.` |
| SciELO Preprints | `10.1590/SciELOPreprints.` |
| SocArXiv | `10.31235/` |
| SSRN, SSRN Electronic Journal, "Available at SSRN" with a number | `10.2139/ssrn.` |
| TechRxiv | `10.36227/` |
| Any other name that has "rxiv", or the word "preprint" | |

**Ranking.** Each work has 1,000 points, divided among the papers that cite it and rounded up. A paper scores its share of each reference that a bookmark cites too. So a reference that only the two of them cite is worth 500, and a classic that 100 papers cite is worth 10.

**Foundations** has each work that two or more bookmarks cite, with an entry or without, unless you've bookmarked or read it. Each of those bookmarks earns the work's share once for every other one. So three bookmarks among five citing papers earn 400 each, and the score is 1,200.

## What's proved
**Folding and citations,** for any bibliography, once its entries have been read:
- Every entry belongs to just one paper, and entries that share an identifier are always the same paper.
- Two published entries are folded only if a chain of shared identifiers connects them, whatever their titles.
- A preprint folds by title exactly when just one published paper has its title and its first author's surname, the preprint is at most two years newer or either has no year, and the fold wouldn't bring together two numbers from one preprint server. Entries that identifiers connect count as one here, with all of their titles and years.
- If a paper has published entries with titles, it has the title of one of them, and none has a later year. Which of them wins a tie, and the authors and year that are shown, are only tested.
- One paper cites another exactly when a version of it lists a key or an identifier of the other. That counts once, and holds in both directions. No reference is dropped, apart from a paper's to itself, and no key or identifier leads to two papers.
- An item of `cites` that's ignored, like `TODO`, never ties two papers together. Every other item is a reference.

**The two lists,** for any marks:
- Both always follow the current marks, and neither has a work twice, or one that's bookmarked or read.
- The reading list has just the other papers with entries that share a reference with a bookmark, cite one or are cited by one. It's ranked by score, and then by how many citations run directly between the paper and your bookmarks.
- A suggestion's links are all of those ties and no others, each once, and the weightiest first. Their points are as under Ranking, and add up to the score.
- A shared reference never earns more points than a rarer one.
- Foundations has just the other works that two or more bookmarks cite. It's ranked by score, and then by how many bookmarks cite the work.
- A work's links there are exactly the bookmarks that cite it, each once. Their points are as under Foundations, and add up to the score. Of two works that equally many bookmarks cite, the more widely cited never scores more.
- Entering either list ranks it afresh. Until you next enter a section, no two of its rows change places, whatever you open, mark or undo, and it always has the same works and scores as a fresh ranking. The program takes its order to be out of date exactly when a fresh ranking's would differ.

**Marks,** on works with an entry or without:
- Setting or clearing a mark always tries to save it. If the save reports success, the mark changes.
- After a failed save the file is read again, and you have the marks that it holds, or the old ones if it can't be read. A change is reported as not saved only if the file was read and doesn't have it. For an undo, telling whether the file has it is only tested.
- A new mark records all of its paper's identifiers and keys, each key with its own entry's title, and nothing else. For a work with no entry, it records just the name that the work is cited by.
- That mark passes between an entry and a work with no entry exactly when they share an identifier that it records. It passes between two works with no entry exactly when they're cited by the same name.
- Setting or clearing one work's mark leaves every other work's marks as they were, and keeps the marks that fit no paper. That's proved of the change itself. That a save makes it to what the file holds, and writes it all back, is only tested.
- Undoing a change brings back each key, identifier and text that it took from the file, and no other, and can remove only a mark that the change wrote. If nothing else has changed since, every paper of any bibliography has the marks that it had before. That too is proved of the undoing itself. That `u` has the right record of the change, and applies it to what the file holds, is only tested.

**Where the proofs stop.** These jobs are only tested, so a slip in one can give a wrong answer though everything above holds:
- **Reading an entry.** That includes finding its identifiers, year and first author, and deciding when two titles, surnames, keys or identifiers are the same.
- **Telling a preprint from a published paper,** and one preprint server from another. One part is proved: an entry counts as published if its DOI isn't from a server on the program's list. So a preprint with any other server's DOI counts as published too.
- **The keyboard and the screen.** That includes what each key does, which change `u` undoes, where the highlight goes, that ties keep the order of the file, and showing the right citations and links in a tab or below a list.
- **What reaches the disk.**

Nor is it proved that the program never stops on a bug. REVIEWS.md lists the wrong and missed folds that are known.

## What's only tested
- **Reading entries and recognizing preprints,** by examples, and by generated titles, groups of authors, journals' names, preprint numbers, links, years and text between entries, by each name and DOI in the table of servers, and by the whole Greek alphabet. So a wrong fold, or a missed one, can still come from how an entry is read.
- **From the file to the screen.** Generated labs, whose true citations are known, are written as BibTeX with references in many spellings and placeholders among them. The papers, both directions of citations, the marks, the reading list and Foundations with their ties in the order of the file, and each link's words under its own list's heading are then read off the screen, before and after a restart.
- **Keeping your place.** Where the highlight goes, that new rows join at the end, and the line about ranking again are tested by examples, and by generated marks, undos and trips through open papers, with another copy's marks among them. After each, the screen is compared with a restart's.
- **Marks after edits.** Generated files give keys to other papers, retitle them, and fold, split and delete them between starts. A mark is also followed through each way of adding or deleting one entry. The generated files also check which marks on keys Problems lists. Its report of a mark on other text or an identifier, and opening an earlier version's marks, are tested by examples.
- **Undo.** Three copies of the program, each with a generated bibliography, share one marks file. Each change is undone and redone, and every bibliography's marks are compared with what they were. Removals are also undone after the other copies' changes, and after each call of a save has failed in turn.
- **Saving marks.** Every single disk fault that the simulator offers is tried on three saves at once, on a first save and on a removal, and each run ends in nine different power cuts. The power is also cut at each step of a save. What the screen then shows and says is compared with the file, as each call of a save fails in turn. Several faults together are only sampled.
- **Keys and clicks.** Every arrow and click between tabs is tried on every paper in the example, and generated walks look for one that stops with a bug.
- What's cited beside a paper (against a slow model), searching, the list of problems, why Foundations is empty, and that the section bar and the scores show all their digits.
- **Size.** A script checks the top of the reading list, before and after a bookmark there, and Foundations, for 50,000 papers with some 40 references, a placeholder and a saved mark each. They load in about two seconds, and a change of marks takes about a tenth of one.
