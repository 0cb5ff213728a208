# Papers Around This Paper
Papers Around This Paper is a terminal program that helps you decide what to read next in your lab's bibliography. You open a paper, and move to what it cites, what cites it or what's often cited beside it. A preprint and its published version are folded into one paper. As you bookmark papers, a reading list ranks the unread ones around them, and says why each is there.

## Try it
Build the program, and start it on the example bibliography:

    stet build
    tmp/main examples/bee-lab.bib

Type `/hedgerows` and Enter to find a paper, and press `b` to bookmark it. Then press `3` for the reading list. Below the list, it explains the top suggestion:

    Displaced foragers take shortcuts: evidence for a map
    +334  Cites Kowal & Quist 2012 (cited by 3), as does ★ Rossi et al. 2022
    +334  Cites doi:10.5555/radar.2001.4 (cited by 3), as does ★ Rossi et al. 2022
    +100  Cites Brandt & Okafor 1984 (cited by 10), as does ★ Rossi et al. 2022
     +56  Cites Aldous 1968 (cited by 18), as does ★ Rossi et al. 2022
          Is cited by ★ Rossi et al. 2022

Bookmark that paper too, and press `5` for Foundations, the works that your bookmarks build on:

    Learning flights, tracked by harmonic radar
    Cited by 3 papers, 2 of them bookmarks.
    +334  ★ Patel & Kowal 2014 cites it
    +334  ★ Rossi et al. 2022 cites it

Press `q` to quit. Your bookmarks will still be there the next time, so press `2` and remove them with `b` if you want to repeat the example.

## What your bibliography must hold
It's a BibTeX file, and the program never changes it. Each paper's reference list goes in a `cites` field, as keys, DOIs, arXiv numbers or `pmid:` numbers, with commas between them:

    @article{ito2010, author = {Ito, Ken}, title = {Flights over calm water}, year = 2010,
      doi = {10.5555/jin.2010.30}, cites = {haddad1999, 10.5555/jin.1984.12, arXiv:1800.00001}}

A work that's cited needs no entry of its own. Press `4` for Problems, which lists the entries and references that may need mending, with their lines.

## Keys
| Key | What it does |
|-|-|
| `1` `2` `3` `4` `5` | Shows the papers, your bookmarks, the reading list, the problems found in the file, or Foundations. `3` and `5` rank their lists afresh, even if you're already there |
| `/` | Searches titles, authors, years, journals, keywords, keys, identifiers and abstracts. "alpha" and "α" find each other. The papers stay narrowed until you press Esc there |
| ↑ ↓ PgUp PgDn | Moves the highlight |
| Enter, Esc | Opens the highlighted paper, or goes back |
| ← → | In an open paper, shows what it cites, what cites it, what's cited beside it, its details, or why it's suggested, for each list that it's on. A click on a tab does too |
| `b`, `r` | Sets or clears the highlighted paper's bookmark (★) or read mark (✓), even if it has no entry |
| `u` | Undoes the last `b` or `r`, in every bibliography that shares the marks file, and keeps what another copy of the program has changed meanwhile |
| `q` | Quits |

The reading list and Foundations hold still while you work down them, even if you open a paper and follow its links. The row that you mark goes, the rest keep their order with their new scores, and the highlight moves to the next row. `u` puts the row back. Works that a new bookmark brings join the list at its end. While the order isn't that of a fresh ranking, a line below the list says which key ranks it again.

Bookmarks and read marks are saved at once in `~/.local/state/papers/` (or under `$XDG_STATE_HOME`), in a file named after the bibliography. `--marks FILE` keeps them elsewhere. Two bibliographies with the same file name share that file, and so share the marks of the papers that both have.

## Known limits
Problems doesn't report most of these. An open paper's Details tab shows which entries were folded into it.

- **Different papers can be folded into one.** A preprint can fold into another paper whose title differs only in a symbol (♀ and ♂, `<` and `>`, `n` and `\sqrt{n}`), a `subtitle` or the vowel signs of an Indian script, or whose first author only shares a surname. A paper from a proceedings volume with "Preprint" in its name is taken for a preprint, and "et al." or "Jr." after a name is taken for the surname. Two bioRxiv preprints can both fold into one article if one has the newer DOI prefix. A wrong `eprint` folds too, and so does one from viXra that looks like an arXiv number.
- **A preprint can stay apart from its published version,** so that citing both counts twice. That happens if a title or an author's name has TeX, HTML or MathML that the program misreads, which also shows garbled. It happens too if the server isn't a [known one](#preprint-servers), if the entry has a PubMed number and names its server only in `publisher`, or if two revisions of a PeerJ preprint both have entries.
- **A citation can miss its paper.** A doi.org link with `?` or `#`, a DOI with markup such as `{\textunderscore}`, another revision of a PeerJ preprint, and two DOIs with a semicolon between them are each taken for another work. An entry's arXiv number isn't read from `journaltitle`, or from a `journal` such as "CoRR abs/2401.00001".
- **The number in "Available at SSRN 3456789" doesn't identify its entry.** So a citation of `10.2139/ssrn.3456789` misses it unless you put that in its `doi`, and two such entries with different numbers can fold into one article.
- **A piece of a reference can tie two papers.** `Smith, 2004a` and `Jones, 2004a` both cite "2004a".
- **Deleting the marks file while the program runs drops the marks.** They go from the screen at your next change, with no warning.
- **The Problems page has two faults.** If an identifier folds three or more published papers with different titles, it names only one of those that vanish. It also cuts off line numbers from a million up.
- **Searching and small screens.** A search for `co2` doesn't find CO₂, and "Jensen et al. 2020" doesn't find the paper that shows that way. A screen of 14 lines, or a title of many lines, can leave no room for a list's rows.

**To fold two entries by hand,** put the preprint's arXiv number, DOI or bioRxiv link in the `eprint` of both. Giving both the same `doi` works too, but citations of a DOI that you replace then miss the paper. To part two entries, correct the identifier that they share, or make the words of their titles differ.

That's all you need to use the program. The rest of this page is for looking things up.

## What's proved and what's only tested
The proofs hold for any bibliography and any marks, but they start from the entries as they were read.

**Proved**
- **Folding.** Every entry is in just one paper, and entries that share an identifier are the same paper. Two entries that count as published are folded only if identifiers connect them, and an entry counts as published if it has a DOI that isn't a known server's. A preprint folds by title exactly when the rule under [Folding](#folding) says so. If a paper has published entries with titles, it has the title of one from the latest year.
- **Citations.** One paper cites another exactly when a version of it lists a key or an identifier of the other. That counts once, and holds in both directions. No key or identifier leads to two papers, and no reference is dropped, apart from a paper's to itself and an item that's ignored, which never ties two papers together.
- **The two lists.** Each always has just the works that [Ranking](#ranking) gives for the current marks, once each. A work's links are all of its real ties and no others, and their points add up to its score. A shared reference never earns more than a rarer one, which in Foundations holds between works that equally many bookmarks cite.
- **Holding still.** Entering a list ranks it by score, with direct citations or citing bookmarks breaking ties. No two rows then change places until you next enter a section, and the program knows exactly when that order is out of date.
- **Marks.** A new mark records just its work's names. Setting or clearing it leaves every other work's marks as they were, and keeps those that fit no paper. It passes between an entry and a work with no entry only by an identifier that it records. Undoing a change brings back just the names that it took, and removes only what it wrote.
- **Saving.** Setting or clearing a mark always tries to save it, and you then have the marks that were saved. After a failed save you have those that the file holds, or the old ones if it can't be read. A change is called not saved only if the file was read and doesn't have it.

**Only tested,** so a slip here can give a wrong answer though all of the above holds:
- **Reading entries.** That covers identifiers, years and authors, which titles, keys and identifiers are the same, and what's a preprint from which server. Most of the known limits come from here.
- **The keys and the screen.** That covers what each key does, what each tab and list shows, where the highlight goes, the remaining ties, searching, "Cited beside" and Problems. It isn't proved that the program never stops on a bug.
- **The marks file.** That covers making a change to what the file holds and writing it all back, what reaches the disk under faults and power cuts, several copies saving at once, and opening older files. It also covers which change `u` undoes, and telling whether a failed undo is in the file.
- **Speed.** With 50,000 papers of some 40 references each, loading takes two or three seconds, and a change of marks takes about a tenth of one.

`stet prove --thorough` checks the proofs, and `stet test --thorough --scripts` runs the tests.

## The rules in detail
NOTES.md has the finer ones that aren't here.

### Ranking
The reading list has each paper with an entry that shares a reference with a bookmark, cites one or is cited by one, unless you've bookmarked or read it. Each work has 1,000 points, divided among the papers that cite it and rounded up. A paper scores its share of each reference that a bookmark cites too. So a reference that only the two of them cite is worth 500, and a classic that 100 papers cite is worth 10. Direct citations between a paper and your bookmarks earn no points, but break ties, and papers that are still level keep the order of the file. A suggestion's weightiest links come first.

Foundations has each work that two or more bookmarks cite, with an entry or without, unless you've bookmarked or read it. Each of those bookmarks earns the work's share once for every other one. So three bookmarks among five citing papers earn 400 each, and the score is 1,200. Ties go to the work that more bookmarks cite.

### Folding
Entries that share a DOI, an arXiv number or a PubMed number are one paper, even two with different DOIs that name one preprint. A DOI in `eprint` identifies its entry whoever issued it, and whatever `eprinttype` says.

A preprint also folds into the published paper that has its title and its first author's surname, if only one does. It doesn't if it's more than two years newer, or if that would bring together two numbers from one preprint server, which is told by their DOIs' prefix. Entries that identifiers connect count as one here, with all of their titles and years.

Of a paper's entries that count as published and have titles, the one with the latest year names it. No year counts as earliest, and ties go by the file's order.

### Preprint servers
No list of them is ever complete, so these are the ones that are known. A preprint with any other server's DOI counts as published, and has to be folded by hand. Case doesn't matter, except that CORR in capitals is a journal.

| Server's names | Its DOIs begin |
|-|-|
| arXiv, CoRR, Computing Research Repository | `10.48550/arXiv.` |
| Authorea Preprints | `10.22541/` |
| bioRxiv, medRxiv | `10.1101/` and a digit, or `10.64898/` |
| ChemRxiv | `10.26434/` |
| EarthArXiv | `10.31223/` |
| EcoEvoRxiv | `10.32942/` |
| engrXiv | `10.31224/` |
| JMIR Preprints | `10.2196/preprints.` |
| OSF Preprints | `10.31219/` |
| PeerJ Preprints | `10.7287/peerj.preprints` |
| Preprints, Preprints.org | `10.20944/preprints` |
| PsyArXiv | `10.31234/` |
| Research Square, Res Sq | `10.21203/rs.` |
| SciELO Preprints | `10.1590/SciELOPreprints.` |
| SocArXiv | `10.31235/` |
| SSRN, SSRN Electronic Journal, "Available at SSRN" with a number | `10.2139/ssrn.` |
| TechRxiv | `10.36227/` |
| Any other name that has "rxiv", or the word "preprint" | |

### Entries and references
A line that begins like an entry, as `@home (FAH)` does, ends the entry that it's in, even inside a field. That keeps an unclosed brace from swallowing the rest of the file. The entry that was cut short is left out and listed under Problems, so join such a line to the one before it.

A year that's just a number stays as it is. Otherwise it's the first group of exactly four digits in `year`, as in `2008a` or `Spring 2008`, or failing that in `date`. With neither, the entry has no year.

An item that's neither an entry's key nor an identifier counts as a reference only if it has both a letter and a digit, as `Tanaka 1975` does. Any other, such as `TODO` or either half of `Smith, 2004`, is in no tab, count or link. Problems says that it's ignored, for each entry that lists it.

A full stop after a cited DOI counts as part of it, since it could be. If no entry has that DOI, Problems says that it ends in a full stop, once for each entry that cites it.

### Marks after the bibliography changes
A mark belongs to a paper that has one of its identifiers, or one of its keys with the title that this key had when you marked it. Titles are compared as for folding. So a paper with no identifier must be marked again if it's retitled, or given a new key. And the same key with the same title is the same paper even if its DOI has changed, so a key that passes from one "Editorial" to another takes its mark along. A mark that fits no paper stays saved, and shows again when its paper is back. Problems lists it if another paper has its key and lacks that mark.

A work that's cited but has no entry can be marked wherever it shows. If it's cited by an identifier, its mark passes to an entry that's added with that identifier, and a deleted entry's mark passes back in the same way. Only the identifiers that a work had when you marked it count. If it's cited by other text, such as `tanaka1975`, the mark belongs only to a work with no entry that's cited by that text, ignoring case. An entry that takes that text, or an identifier, just as its key doesn't get the mark, and Problems says so. Nor does a deleted entry's key pass on its mark.
