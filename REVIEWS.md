# Reviews
Bugs 1, 2, 4, 6, 7 and 8 have been fixed since, and the rest stand. The owner has settled the questions: Problems lists a cited DOI that ends in a full stop, a paper's latest published entry names it, and the others stand as the program answers them.

## 2027-01-09, at 4ef6f9d
I drove the built program through a terminal, and found six bugs. All are in how an entry is read or folded, and Problems says nothing about any of them.

**Tried, with no bug found.**
- Keeping my place: the ticket's cases 1, 3, 4 and 5, emptying a list and undoing that, the mouse wheel, pasting and resizing. Also 45 random labs with 120 steps each of marks, undos and trips through open papers, where the rows, scores, highlight and the line about ranking again all matched a model of my own.
- The marks file: empty, cut short, doubled, from a newer version, another program's JSON, the bibliography itself, a link, in a missing folder, damaged while in use, and two copies marking at once. No file was overwritten, and neither copy lost a mark.
- Size: test/large.py, 50,000 entries on one line with a tenth broken, 5,000 authors or 20,000 references per paper, a 1.8 MB abstract, and the example twice over.

### Bugs, worst first
In these, `FOX` stands for `author = {Fox, Ann}, title = {Bee maps}`, and `J` for this entry:

    @article{j, FOX, year = 2025, journal = {Nature}, doi = {10.5555/j}}

**1. A preprint from a server that the program knows isn't folded, so citing both versions counts twice.** Take `J` and these, bookmark `a` and press `3`:

    @article{p, FOX, year = 2024, journal = {Res Sq}, doi = {10.21203/rs.3.rs-123456/v1}}
    @article{a, author = {Li, Bo}, title = {Aaa}, cites = {p, j}}
    @article{b, author = {Ito, K}, title = {Bbb}, cites = {p, j}}

- Right: three papers, and `b` scores 500, by SPEC.md and rule 2. That's what `journal = {Research Square}` gives, and "Res Sq" is PubMed's name for it.
- Seen: four papers, `b` scores 1,000, and both versions are on the reading list.
- The same happens with each of these in place of `p`'s journal and DOI:
  - `journal = {Available at SSRN 3456789}`, as Google Scholar writes it
  - `journal = {Computing Research Repository}, url = {https://arxiv.org/abs/2401.00001}`
  - `journal = {JMIR Preprints}, doi = {10.2196/preprints.12345}`, though it folds without its own DOI
  - `journal = {SciELO Preprints}, doi = {10.1590/SciELOPreprints.1234}`
  - `journal = {engrXiv}, doi = {10.31224/osf.io/abcde}`

**2. A year such as 2008a is dropped, so a new preprint vanishes into an old paper.**

    @article{j, FOX, year = {2008a}, journal = {Nature}, doi = {10.5555/j}}
    @misc{p, FOX, year = 2026, eprint = {2601.00001}}

- Right: two papers, with the preprint under Problems, since it's 18 years newer (README.md, Folding). That's what `year = {2008}` gives.
- Seen: one paper, shown as "Fox" with no year. `year = {2008 Mar}` and `date = {2008/2009}` fold too.

**3. TeX in a title is shown as something else, which folds different papers and parts equal ones.** NOTES.md says that TeX counts as what it shows, and an unknown symbol as its command's name. Each pair is a 2025 article and a 2026 arXiv preprint by one author.

| Article | Preprint | Right | Seen |
|-|-|-|-|
| `Sorting in $n$ rounds` | `Sorting in $\sqrt{n}$ rounds` | two papers | one |
| `Measurement of $\nu_\mu$ disappearance` | the same with `$\bar{\nu}_\mu$`, the antineutrino | two papers | one |
| `$\mathrm {CO}_2$ and bees`, with the space | `CO2 and bees` | one paper, as without the space | two, one titled "mathrm CO_2 and bees" |

`\text {CO}` goes like `\mathrm {CO}`. The title `Sorting in $\sqrt{n}$ rounds, $\frac{1}{2}$-approximation` shows as "Sorting in n rounds, 12-approximation".

**4. Some ordinary links to bioRxiv, medRxiv and arXiv don't identify their entry, so its citations are missed.**

    @misc{p, FOX, url = {https://www.biorxiv.org/content/biorxiv/early/2024/03/02/2024.03.01.111111.full.pdf}}
    @article{a, title = {Aaa}, cites = {10.1101/2024.03.01.111111}}

- Right: `p` is cited by one paper, since NOTES.md says that a link to those sites identifies an entry. It is without the second `biorxiv/`.
- Seen: it's cited by none. Nor does it count as a preprint, so it doesn't fold by title.
- Citations are missed too with `https://www.medrxiv.org/content/medrxiv/early/…`, `http://biorxiv.org/lookup/doi/10.1101/2024.03.01.111111`, and `https://arxiv.org/html/2401.00001v1` cited as `arXiv:2401.00001`.

**5. A title brings together two bioRxiv preprints, if one has bioRxiv's newer DOI prefix.** Take `J` and these:

    @article{p, FOX, year = 2024, journal = {bioRxiv}, doi = {10.1101/2024.03.01.111111}}
    @article{q, FOX, year = 2026, journal = {bioRxiv}, doi = {10.64898/2026.03.01.222222}}

- Right: three papers and two problems, since NOTES.md says that a fold never brings together two numbers from one server. That's what `10.1101/2025.03.01.222222` gives.
- Seen: one paper.

**6. Unrelated preprints become one paper if their OSF codes are a v and four digits.** Such codes are rare.

    @misc{a, FOX, year = 2020, doi = {10.31234/osf.io/v2345}}
    @misc{b, author = {Li, Bo}, title = {Ant trails}, year = 2023, doi = {10.31234/osf.io/v6789}}

- Right: two papers, since they share no identifier, title or author.
- Seen: just "Bee maps", with the DOI `10.31234/osf.io`.

### For the owner to decide
I saw each of these. They follow the rules as written, or no rule covers them, but they could hurt a user.
- Should Problems list a preprint that an identifier folds into a paper with another title and another author? With a wrong `eprint`, Li's "Ant trails" vanishes into Fox's "Bee maps" unreported. An earlier ticket settled only the case of two published entries.
- Should a title fold need more than the first author's surname? Bo Wang's 2019 preprint "A survey" folds into Li Wang's 2025 article of that name.
- Should `subtitle` count as part of a title? It's ignored, so the preprint of Part II folds into the article Part I.
- Should the vowel signs of Indian scripts count as accents? They do, so a preprint "दिल" folds into its author's article "दाल".
- Should a TeX symbol match the sign that it shows? `$\pm$` doesn't match ±, nor `$\ell_1$` ℓ1, nor `{\DJ}uri{\'c}` Đurić, so those preprints stay apart unreported.
- Should a search for `co2` or `h2o` find `CO$_2$` or H₂O? It finds nothing, though folding takes those as equal. Nor does "Jensen et al. 2020", typed as the screen shows it, find that paper.
- Should `2004a` be a reference? `Smith, 2004a` in one list and `Jones, 2004a` in another tie the two papers with 500 points. Problems does list it.
- Should Problems list a cited DOI that's probably mistyped? `10.5555/j.` and `10.5555/j;10.5555/k` each become a work with no entry, and `j` loses the citation.
- Should the program say so if the marks file is deleted while it runs? At the next `r`, the two bookmarks that were on the screen went for good, and it said only that the paper was marked as read.
- Should the reading list give up its links on a short screen? At 80 columns and 14 lines or fewer, it has no highlighted row in sight.

## 2027-01-09, second review, at 584788e
I drove the built program through a terminal, looking where the review above didn't, and found twelve more bugs. The code hasn't changed, so its six still stand. Problems lists none of these inputs, except where I say so.

**Tried, with no bug found.**
- The screen: 32 walks of 700 random keys and clicks, half of them with resizing down to one cell. Also 25 runs of keys typed ahead against the same keys typed singly, and scrolling long tabs and Problems.
- Searching: dashes, curly quotes, ligatures, letters such as ø and ı, other scripts, and a query that finds nothing.
- Odd text: 400 files of jumbled TeX, entities, control characters and identifiers, some cut short. None stopped the program, and the bookmarks were the same after a restart.
- Files: odd file names, a bibliography through a link or a pipe, a state folder that's missing or a link, a save that runs out of room, and signals.
- Size: 20,000 bookmarks among 50,000 papers load in 2.5 s, and a change of marks takes under 0.4 s.

### Bugs, worst first
`FOX` and `J` are as above. "Citing `x, y`" means adding these, bookmarking `a` and pressing `3`. If `x` and `y` name one paper, `b` must score 500, by SPEC.md and rule 2.

    @article{a, author = {Li, Bo}, title = {Aaa}, cites = {x, y}}
    @article{b, author = {Ito, K}, title = {Bbb}, cites = {x, y}}

**7. README.md's way to fold a preprint by hand does nothing, unless its server is on the program's short list.** Cite `p, j`:

    @article{j, FOX, year = 2025, journal = {Nature}, doi = {10.5555/j}, eprint = {10.5281/zenodo.123456}}
    @misc{p, author = {Fox, Ann}, title = {Maps of bees}, year = 2024, doi = {10.5281/zenodo.123456}, eprint = {10.5281/zenodo.123456}}

- Right: three papers and 500, since README.md says to put the preprint's DOI "in the `eprint` of both". That's what Research Square's `10.21203/rs.3.rs-1/v1` gives.
- Seen: four papers and 1,000, as with engrXiv's `10.31224/2345`. So that remedy can't mend the entries of bug 1 whose DOIs aren't known.

**8. Undoing the removal of a bookmark doesn't bring all of it back.** Use one marks file throughout. Start with `J` and this entry, which fold, and bookmark the paper:

    @misc{p, FOX, year = 2024, eprint = {2401.00001}}

Then start with just `J`, and press `b` and `u`. Then start with just `p`, as another refs.bib might have it.

- Right: `p` is bookmarked, as it is if I press neither key, since `u` "undoes the last `b` or `r`".
- Seen: `u` says "Fox 2025 is bookmarked", but `p` has lost its bookmark for good.
- An older file's mark goes the same way. With `{"bookmarked": ["key:li2020"], "read": []}`, `b` and `u` in one bibliography remove it from another whose `li2020` has a different title.

**9. When one identifier folds three published papers, Problems names only one of the two that vanish.**

    @article{j, title = {Bee maps}, journal = {Nature}, doi = {10.5555/j}, eprint = {1011.1669}}
    @article{k, title = {Ant trails}, journal = {Nature}, doi = {10.5555/k}, eprint = {1011.1669}}
    @article{l, title = {Wasp nests}, journal = {Nature}, doi = {10.5555/l}, eprint = {1011.1669}}

- Right: one paper, with both `k` and `l` under Problems. NOTES.md says "If their titles differ, that's listed".
- Seen: one problem, for `k`. "Wasp nests" has no row, and no problem names it.

**10. A doi.org link with `?` or `#` leads to another work.** Take `J`, and cite `j, https://doi.org/10.5555/j?utm_source=x`, or the same with `#sec1`.

- Right: 500, as with the bare link. Such endings are understood on links to arXiv and bioRxiv.
- Seen: 1,000. Likewise an entry with `url = {https://doi.org/10.1101/2024.03.01.111111?rss=1}` misses the citations of that DOI, though NOTES.md says that a link to doi.org identifies it.

**11. An arXiv number in `journaltitle`, biblatex's name for `journal`, isn't read.** Take `J` and this, and cite `j, arXiv:2401.00001`:

    @article{p, FOX, year = 2024, journaltitle = {arXiv preprint arXiv:2401.00001}}

- Right: 500, as with `journal`.
- Seen: 1,000, though `p` is taken for a preprint and folds into `j`.

**12. Two revisions of a PeerJ preprint count as two works.** Take `J` and this, and cite `j, 10.7287/peerj.preprints.2795v2`:

    @article{p, FOX, year = 2024, journal = {PeerJ Preprints}, doi = {10.7287/peerj.preprints.2795v1}}

- Right: 500, as with bioRxiv's `10.1101/279500v1` and `v2`.
- Seen: 1,000. If `v2` has an entry too, neither folds into `j`, and Problems lists both.

**13. A preprint with a PubMed number doesn't fold if its server is in `publisher`.** Take `J` and this, and cite `p, j`:

    @misc{p, FOX, year = 2024, publisher = {bioRxiv}, pmid = {7}}

- Right: three papers and 500, as without the `pmid`. NOTES.md says that a preprint's own PubMed number doesn't keep it from folding.
- Seen: four papers and 1,000.

**14. Markup in a `doi` field turns it into another DOI.** Give an entry `doi = {10.5555/j{\textunderscore}28}`, and have another cite `10.5555/j_28`.

- Right: it's cited by one paper, as with `{\_}`, or else Problems says that the DOI isn't valid.
- Seen: it's cited by none, and its DOI shows as `10.5555/jtextunderscore28`. Citations are missed too with `{\textless}` or `&lt;` for the `<` that many older DOIs have.

**15. Three more ways for different papers to become one.** Each is rare, and should give two papers.

| Entries | Why two |
|-|-|
| Fox's 2025 article `Flight of ♀ bees` and her 2024 arXiv preprint `Flight of ♂ bees`, or `P = NP` and `P ≠ NP` | NOTES.md leaves out only case, accents, spaces and punctuation. `P $\neq$ NP` does stay apart |
| `J` and `@inproceedings{p, FOX, year = 2024, booktitle = {Preprint Volume, 14th Conference on Biometeorology}}` | Both are published, so rule 1 applies. "Preprints, 14th …" does stay apart |
| Two unrelated entries with `eprint = {1203.0001}`, one with `archivePrefix = {viXra}` and one with `{arXiv}` | They share no identifier, and NOTES.md says that any other `eprint` is ignored |

**16. Some of HTML's style tags stay in a title, and stop a fold.** Fox's article is `Bees <u>do</u> fly`, and her arXiv preprint `Bees do fly`.

- Right: one paper, as with `<i>`, since NOTES.md says that style tags count as what they show.
- Seen: two, one with the tags on the screen. So too with `<tt>`, `<small>`, `<span style="…">` and `<i class="…">`.

**17. A TeX command that ends in a space cuts an author's name in two.** Take `author = {Paul Erd\H os and Fran\c cois Fox and Ann Bj\o rn}`.

- Right: "Erdős et al.", and on the paper's page "Paul Erdős, François Fox, Ann Bjørn". `Erd\H os, Paul` is read rightly.
- Seen: "os et al.", and "Paul Erd os, Fran cois Fox, Ann Bjø rn". A preprint by `Erdős, Paul` doesn't fold into an article by `Paul Erd\H os`.

**18. Problems cuts off line numbers from a million up,** at any width. 50,000 papers with a line for each reference take over two million lines. Put `@article{a, cites = {TODO}}` after 1,234,566 empty lines, and press `4`.

- Right: "Line 1234567".
- Seen: "Line 12345…".

**More cases of the bugs above.**
- Bug 3: `Nano\&microplastics` shows as "Nanoµplastics". `\texorpdfstring{$\alpha$}{alpha} waves` shows as "αalpha waves", `Bee\hspace{0.167em}maps` as "Bee0.167emmaps" and `$\left(n\right)$` as "left(nright)", and each of those three stops a fold.
- Bug 4: `https://export.arxiv.org/abs/2401.00001` doesn't identify its entry.

### For the owner to decide
- Which version should name a paper that I fold by giving both entries the same `doi`, as README.md and Problems advise? Today it's the first in the file, so a 2025 Nature article shows under its 2020 preprint's title and year. Problems then lists the fold for its differing titles. And if that DOI replaced the preprint's own, the citations of the old one are lost unreported.
- Should `<`, `>` and a decimal point count in a title? They don't, so a preprint `Bees at $T < T_c$` folds into the article `Bees at $T > T_c$`, and "Bees at 15 °C" into "Bees at 1.5 °C".
- Should MathML and `<inf>` count as what they show? Publishers' titles have them. They stay on the screen and stop a fold.
- Should `Ann Fox et al.` and `Ann Fox Jr.` be read as Fox? They show as "et al. 2025" and "Jr. 2025", and a preprint by `Bo Li et al.` folds into Fox's article of the same title.
- Should `journal = {Preprint arXiv:2401.00001}`, `{eprint arXiv:2401.00001}` or `{CoRR abs/2401.00001}` give the entry that number? None does, so its citations are missed unreported.
- Should an open paper's title be cut short? One of 1,560 characters leaves no room for any row of its tabs at 80 by 24.
