# Papers Around This Paper
Follows a lab's bibliography through its citations in both directions, in the terminal. As you bookmark papers, a reading list ranks the unread ones around them, and says why each is there.

    stet build
    tmp/main examples/bee-lab.bib

Type `/hedgerows` and Enter, press `b` to bookmark that paper, and then `3`:

    Displaced foragers take shortcuts: evidence for a map
    +334  Cites Kowal & Quist 2012 (cited by 3), as does ★ Rossi et al. 2022
    +334  Cites doi:10.5555/radar.2001.4 (cited by 3), as does ★ Rossi et al. 2022
    +100  Cites Brandt & Okafor 1984 (cited by 10), as does ★ Rossi et al. 2022
     +56  Cites Aldous 1968 (cited by 18), as does ★ Rossi et al. 2022
          Is cited by ★ Rossi et al. 2022

| Key | What it does |
|-|-|
| `1` `2` `3` `4` | Shows all papers, your bookmarks, the reading list, or the problems found in the file |
| `/` | Searches titles, authors, years, journals, keywords, keys, identifiers and abstracts |
| ↑ ↓ PgUp PgDn | Moves the highlight |
| Enter, Esc | Opens the highlighted paper, or goes back |
| ← → | In an open paper, shows what it cites, what cites it, what's cited beside it, its details, or why it's suggested. A click on a tab does too |
| `b`, `r` | Sets or clears the highlighted paper's bookmark (★) or read mark (✓) |
| `u` | Undoes the last `b` or `r` |
| `q` | Quits |

Marks are saved at once in `~/.local/state/papers/` (or under `$XDG_STATE_HOME`), in a file named after the bibliography. `--marks FILE` keeps them elsewhere. The bibliography is never changed.

## The bibliography
It's a BibTeX file. A paper's reference list goes in `cites`, as keys, DOIs, arXiv numbers or `pmid:` numbers, with commas between them:

    @article{ito2010, author = {Ito, Ken}, title = {Flights over calm water}, year = 2010,
      doi = {10.5555/jin.2010.30}, cites = {haddad1999, 10.5555/jin.1984.12, arXiv:1800.00001}}

**Folding.** Entries that share a DOI, an arXiv number or a PubMed number are one paper. A preprint also folds into the published paper that has its title and first author, if only one does. If the title changed, give both entries the same `eprint` or `doi`.

**Ranking.** Each work has 1,000 points, divided among the papers that cite it and rounded up. A paper scores its share of each reference that a bookmark cites too. So a reference that only the two of them cite is worth 500, and a classic that 100 papers cite is worth 10.

## What's proved
- Entries that share an identifier are always folded. Two published entries are folded only if a chain of shared identifiers connects them, whatever their titles.
- One paper cites another exactly when a version of it lists a version of the other. That counts once, and shows in both directions.
- The reading list has just the papers that aren't bookmarked or read, and that share a reference with a bookmark, cite one or are cited by one. The highest scores come first.
- A suggestion's links are all of those ties and no others, and its score is what its shared references add up to.
- A reference never counts for more than one that fewer papers cite.
- Changing one paper's mark leaves the marks under all other keys and identifiers alone.

## What's only tested
Reading BibTeX, recognizing identifiers, telling a preprint from a published paper, and finding the entry that a reference names, all of which feed the proved parts. Also which preprints fold by title and what's cited beside a paper (both against slow models), searching, the screen, and saving marks (with disk faults, power cuts and two copies at once). Every arrow and click between tabs is tried on every paper in the example, and generated walks of keys and clicks look for one that stops with a bug. A script checks the top of the reading list for 20,000 papers with 40 references each, which load in about a second.
