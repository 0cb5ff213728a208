# Reviews

## 2027-01-09, at 4ef6f9d
I drove the built program through a terminal, and found six bugs. All are in how an entry is read or folded, and Problems says nothing about any of them.

**Tried, with no bug found.**
- Keeping my place: the ticket's cases 1, 3, 4 and 5, emptying a list and undoing that, the mouse wheel, pasting and resizing. Also 45 random labs with 120 steps each of marks, undos and trips through open papers, where the rows, scores, highlight and the line about ranking again all matched a model of my own.
- The marks file: empty, cut short, doubled, from a newer version, another program's JSON, the bibliography itself, a link, in a missing folder, damaged while in use, and two copies marking at once. No file was overwritten, and neither copy lost a mark.
- Size: test/large.py, 50,000 entries on one line with a tenth broken, 5,000 authors or 20,000 references per paper, a 1.8 MB abstract, and the example twice over.

### Bugs, worst first
In these, `FOX` stands for `author = {Fox, Ann}, title = {Bee maps}`, and `J` for this entry:

    @article{j, FOX, year = 2025, journal = {Nature}, doi = {10.5555/j}}

**1. A preprint from a server that the program knows isn't folded, so citing both versions counts twice.** Take `J` and these, bookmark `a` and press `3`:

    @article{p, FOX, year = 2024, journal = {Res Sq}, doi = {10.21203/rs.3.rs-123456/v1}}
    @article{a, author = {Li, Bo}, title = {Aaa}, cites = {p, j}}
    @article{b, author = {Ito, K}, title = {Bbb}, cites = {p, j}}

- Right: three papers, and `b` scores 500, by SPEC.md and rule 2. That's what `journal = {Research Square}` gives, and "Res Sq" is PubMed's name for it.
- Seen: four papers, `b` scores 1,000, and both versions are on the reading list.
- The same happens with each of these in place of `p`'s journal and DOI:
  - `journal = {Available at SSRN 3456789}`, as Google Scholar writes it
  - `journal = {Computing Research Repository}, url = {https://arxiv.org/abs/2401.00001}`
  - `journal = {JMIR Preprints}, doi = {10.2196/preprints.12345}`, though it folds without its own DOI
  - `journal = {SciELO Preprints}, doi = {10.1590/SciELOPreprints.1234}`
  - `journal = {engrXiv}, doi = {10.31224/osf.io/abcde}`

**2. A year such as 2008a is dropped, so a new preprint vanishes into an old paper.**

    @article{j, FOX, year = {2008a}, journal = {Nature}, doi = {10.5555/j}}
    @misc{p, FOX, year = 2026, eprint = {2601.00001}}

- Right: two papers, with the preprint under Problems, since it's 18 years newer (README.md, Folding). That's what `year = {2008}` gives.
- Seen: one paper, shown as "Fox" with no year. `year = {2008 Mar}` and `date = {2008/2009}` fold too.

**3. TeX in a title is shown as something else, which folds different papers and parts equal ones.** NOTES.md says that TeX counts as what it shows, and an unknown symbol as its command's name. Each pair is a 2025 article and a 2026 arXiv preprint by one author.

| Article | Preprint | Right | Seen |
|-|-|-|-|
| `Sorting in $n$ rounds` | `Sorting in $\sqrt{n}$ rounds` | two papers | one |
| `Measurement of $\nu_\mu$ disappearance` | the same with `$\bar{\nu}_\mu$`, the antineutrino | two papers | one |
| `$\mathrm {CO}_2$ and bees`, with the space | `CO2 and bees` | one paper, as without the space | two, one titled "mathrm CO_2 and bees" |

`\text {CO}` goes like `\mathrm {CO}`. The title `Sorting in $\sqrt{n}$ rounds, $\frac{1}{2}$-approximation` shows as "Sorting in n rounds, 12-approximation".

**4. Some ordinary links to bioRxiv, medRxiv and arXiv don't identify their entry, so its citations are missed.**

    @misc{p, FOX, url = {https://www.biorxiv.org/content/biorxiv/early/2024/03/02/2024.03.01.111111.full.pdf}}
    @article{a, title = {Aaa}, cites = {10.1101/2024.03.01.111111}}

- Right: `p` is cited by one paper, since NOTES.md says that a link to those sites identifies an entry. It is without the second `biorxiv/`.
- Seen: it's cited by none. Nor does it count as a preprint, so it doesn't fold by title.
- Citations are missed too with `https://www.medrxiv.org/content/medrxiv/early/…`, `http://biorxiv.org/lookup/doi/10.1101/2024.03.01.111111`, and `https://arxiv.org/html/2401.00001v1` cited as `arXiv:2401.00001`.

**5. A title brings together two bioRxiv preprints, if one has bioRxiv's newer DOI prefix.** Take `J` and these:

    @article{p, FOX, year = 2024, journal = {bioRxiv}, doi = {10.1101/2024.03.01.111111}}
    @article{q, FOX, year = 2026, journal = {bioRxiv}, doi = {10.64898/2026.03.01.222222}}

- Right: three papers and two problems, since NOTES.md says that a fold never brings together two numbers from one server. That's what `10.1101/2025.03.01.222222` gives.
- Seen: one paper.

**6. Unrelated preprints become one paper if their OSF codes are a v and four digits.** Such codes are rare.

    @misc{a, FOX, year = 2020, doi = {10.31234/osf.io/v2345}}
    @misc{b, author = {Li, Bo}, title = {Ant trails}, year = 2023, doi = {10.31234/osf.io/v6789}}

- Right: two papers, since they share no identifier, title or author.
- Seen: just "Bee maps", with the DOI `10.31234/osf.io`.

### For the owner to decide
I saw each of these. They follow the rules as written, or no rule covers them, but they could hurt a user.
- Should Problems list a preprint that an identifier folds into a paper with another title and another author? With a wrong `eprint`, Li's "Ant trails" vanishes into Fox's "Bee maps" unreported. An earlier ticket settled only the case of two published entries.
- Should a title fold need more than the first author's surname? Bo Wang's 2019 preprint "A survey" folds into Li Wang's 2025 article of that name.
- Should `subtitle` count as part of a title? It's ignored, so the preprint of Part II folds into the article Part I.
- Should the vowel signs of Indian scripts count as accents? They do, so a preprint "दिल" folds into its author's article "दाल".
- Should a TeX symbol match the sign that it shows? `$\pm$` doesn't match ±, nor `$\ell_1$` ℓ1, nor `{\DJ}uri{\'c}` Đurić, so those preprints stay apart unreported.
- Should a search for `co2` or `h2o` find `CO$_2$` or H₂O? It finds nothing, though folding takes those as equal. Nor does "Jensen et al. 2020", typed as the screen shows it, find that paper.
- Should `2004a` be a reference? `Smith, 2004a` in one list and `Jones, 2004a` in another tie the two papers with 500 points. Problems does list it.
- Should Problems list a cited DOI that's probably mistyped? `10.5555/j.` and `10.5555/j;10.5555/k` each become a work with no entry, and `j` loses the citation.
- Should the program say so if the marks file is deleted while it runs? At the next `r`, the two bookmarks that were on the screen went for good, and it said only that the paper was marked as read.
- Should the reading list give up its links on a short screen? At 80 columns and 14 lines or fewer, it has no highlighted row in sight.
