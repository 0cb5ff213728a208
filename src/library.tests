// One paper is here as a preprint, as an article and as a copy of that article.
const lab = [
  `@misc{pre, title = {Bees count}, author = {Li, Bo}, eprint = {1901.00001}, cites = {old}}`,
  `@article{pub, title = {Bees Count.}, author = {Bo Li}, year = 2020, doi = {10.5555/a},`,
  `  cites = {pre, old, 10.5555/elsewhere}}`,
  `@article{copy, doi = {https://doi.org/10.5555/A}}`,
  `@book{old, title = {Old}}`,
  `@article{fan, title = {Fan}, cites = {PRE, pub, arXiv:1901.00001v2, doi:10.5555/ELSEWHERE}}`,
].join("\n")

test "the versions of a paper are one entry, under the published one's title" {
  papers = read(lab).papers
  expect papers.map(paper => paper.title) == ["Bees Count.", "Old", "Fan", "doi:10.5555/elsewhere"]
  expect papers[0].versions.map(version => version.key) == ["pub", "copy", "pre"]
  expect papers[0].byline == "Li 2020" and not papers[3].has_entry()
}

test "citing a preprint and its published version is one citation" {
  library = read(lab)
  expect library.citations.cites == [[1, 3], [], [0, 3], []]
  expect library.citations.cited_by == [[2], [0], [], [0, 2]]
  expect library.problems.is_empty()
}

test "a paper is found by any name of any version" {
  name = Name.from_text(each("key:pre", "key:copy", "doi:10.5555/a", "arXiv:1901.00001"))
  expect read(lab).find(name) == 0
}

test "papers with one title and different published identifiers stay apart" {
  (first, second) = each(
    (`doi = {10.5555/a}`, `doi = {10.5555/b}`),
    (`pmid = 1`, `pmid = 2`),
    (`isbn = 1`, `isbn = 2`),
    (`doi = {10.5555/a}, eprint = {1901.00001}`, `doi = {10.5555/b}, journal = {arXiv}`),
  )
  same = `title = {Editorial}, author = {Li}`
  library =
    read("@misc\{a, {same}, {first}}\n@unpublished\{p, {same}}\n@misc\{b, {same}, {second}}")
  expect library.papers.size == 3
  expect library.problems.map(problem => problem.line) == [2]
}

test "a journal or a conference whose name sounds like a preprint server isn't folded by title" {
  same = `title = {Wax}, author = {Eze}`
  other = each(
    "@article\{b, {same}, journal = \{Polymer Preprints}, pmid = 2}",
    // Clinical Orthopaedics and Related Research
    "@article\{b, {same}, journal = \{CORR}, pmid = 2}",
    "@inproceedings\{b, {same}, booktitle = \{Preprints of the 19th IFAC World Congress}}",
  )
  expect read("@article\{a, {same}, journal = \{Bone}, pmid = 1}\n{other}").papers.size == 2
}

test "one collaboration's preprint isn't folded into another's paper" {
  title = `title = {Search for dark photons}`
  library = read(
    [
      "@article\{a, {title}, author = \{\{ATLAS Collaboration}}, doi = \{10.5555/a}}",
      "@misc\{b, {title}, author = \{\{CMS Collaboration}}, eprint = \{2101.00001}}",
    ].join("\n")
  )
  expect library.papers.map(paper => paper.byline) == ["ATLAS Collaboration", "CMS Collaboration"]
}

// Returns how many papers are cited by one that cites a published article and another entry by its
// author. That has these fields, and both have the same title unless they're given their own.
pub fn citations_with(fields: Str, titles: (Str, Str) = ("Bees", "Bees")) -> Size {
  library = read(
    [
      `@book{fan, cites = {a, b}}`,
      "@article\{a, title = \{{titles.0}}, author = \{Li}, doi = \{10.5555/a}}",
      "@article\{b, title = \{{titles.1}}, author = \{Li}, {fields}}",
    ].join("\n")
  )
  library.citations.cites[0].size
}

test "a preprint folds by what its title shows, however that's written" {
  preprint = `journal = {bioRxiv}`
  titles = each(
    ("The “waggle” dance", `The {\textquotedblleft}waggle{\textquotedblright} dance`),
    ("Sleep in <i>Apis mellifera</i>", "Sleep in Apis mellifera"),
    ("CO₂ and bees", "CO$_2$ and bees"),
  )
  expect citations_with(preprint, titles) == 1
  expect citations_with(preprint, ("A hive of 10² bees", "A hive of 10³ bees")) == 2
}

test "a paper isn't folded into one that arXiv says it overlaps with" {
  library = read(
    [
      `@misc{a, title = {Bees count}, eprint = {1901.00001}}`,
      `@misc{b, title = {Ants walk}, eprint = {2001.00002},`,
      `  note = {arXiv admin note: text overlap with arXiv:1901.00001}}`,
    ].join("\n")
  )
  expect library.papers.map(paper => paper.title) == ["Bees count", "Ants walk"]
}

test "published entries that share a DOI but not a title are folded, and reported" {
  library = read(
    `@inbook{a, title = {One}, doi = {10.5555/b}} @inbook{b, title = {Two}, doi = {10.5555/b}}`
  )
  expect library.papers.size == 1
  expect library.problems.map(problem => problem.message)
    == ["b is folded into a by an identifier, though their titles differ."]
}

test "two entries with different DOIs that name one preprint are one paper" {
  eprint = `eprint = {1901.00001}`
  library = read("@book\{a, doi = \{10.5555/a}, {eprint}} @book\{b, doi = \{10.5555/b}, {eprint}}")
  expect library.papers.size == 1
}

test "a reference that may be a typo is reported once, and can still be shared" {
  library = read(`@book{a, cites = {Frisch67}} @book{b, cites = {frisch67}}`)
  expect library.citations.cited_by[2] == [0, 1]
  expect library.problems.map(problem => problem.message)
    == ["a cites Frisch67, which is neither a key nor an identifier."]
}

test "a reference needs a letter and a digit, in any script, unless it's an entry's key" {
  library = read(`@book{a, cites = {田中 1975, Ito ٢٠٠٤, 1984, todo, TODO}} @book{1984}`)
  expect library.citations.cites[0].map(work => library.papers[work].title)
    == ["1984", "田中 1975", "Ito ٢٠٠٤"]
  expect library.problems.count(problem => problem.message.contains("is ignored")) == 1
}

test "a key that looks like an identifier is still a key" {
  expect read(`@book{10.5555/a} @book{b, cites = {10.5555/a}}`).citations.cites == [[], [0]]
}

test "citing a preprint by its number and its published version is one citation" {
  (fields, number) = each(
    (`journal = {ArXiv}, volume = {abs/1901.00001}`, "arXiv:1901.00001"),
    (`journal = {{arXiv} preprint {arXiv}:1901.00001}`, "arXiv:1901.00001"),
    (`eprinttype = {arxiv}, eprint = {1901.00001 [cs]}`, "arXiv:1901.00001"),
    (`url = {https://www.biorxiv.org/content/10.1101/666666v1}`, "10.1101/666666"),
  )
  same = `title = {Bees}, author = {Li}`
  library = read(
    [
      "@book\{fan, cites = \{pub, {number}}}",
      "@article\{pub, {same}, doi = \{10.5555/a}}",
      "@misc\{pre, {same}, {fields}}",
    ].join("\n")
  )
  expect library.citations.cites == [[1], []]
}

test "a retitled paper folds when it's given the eprint that bioRxiv exported" {
  eprint = `eprint = {https://www.biorxiv.org/content/early/2019/01/02/666666.full.pdf}`
  library = read(
    [
      "@article\{pub, title = \{New}, doi = \{10.5555/a}, {eprint}}",
      "@article\{pre, title = \{Old}, doi = \{10.1101/666666}, {eprint}}",
    ].join("\n")
  )
  expect library.papers.size == 1
}

const example: [u8] = embed "../examples/bee-lab.bib"

test "the example folds two preprints, and keeps two reviews with one title" {
  library = read(example)
  expect library.papers.filter(paper => paper.versions.size > 1).map(paper => paper.byline)
    == ["Fujita & Eze 2020", "Jensen et al. 2019"]
  expect library.papers.count(paper => paper.title == "Recent advances in bee navigation") == 2
  expect library.papers.count(paper => paper.has_entry()) == 20
}

test "two preprints whose OSF codes are a v and four digits stay apart" {
  library = read(
    [
      `@misc{a, title = {Bee maps}, doi = {10.31234/osf.io/v2345}}`,
      `@misc{b, title = {Ant trails}, doi = {10.31234/osf.io/v6789}}`,
    ].join("\n")
  )
  expect library.papers.map(paper => paper.title) == ["Bee maps", "Ant trails"]
}

type Decade = Int where 200 <= it <= 202
data Version { is_preprint: Bool, has_title: Bool, decade: Decade? }

test "the first of its latest published entries with titles names a paper, and the rest keep order" (
  versions: [Version; 4],
) {
  var file = "", namer: Int? = none
  for at, version in versions {
    kind = if version.is_preprint { "misc" } else { "book" }
    title = if version.has_title { "T{at}" } else { Text() }
    year = if version.decade is some(decade) { "{decade}0" } else { Text() }
    file.add("@{kind}\{k{at}, author = \{A{at}}, title = \{{title}}, year = \{{year}}, ")
    file.add("eprint = 1901.00001}\n")

    is_later = namer is none
      or (namer is some(best) and (version.decade else 0) > (versions[best].decade else 0))
    if version.has_title and not version.is_preprint and is_later { namer = at }
  }

  paper = read(file).papers[0]
  order = [0, 1, 2, 3].sorted_by(
    at => (namer != at, versions[at].is_preprint, not versions[at].has_title)
  )
  expect paper.versions.map(version => version.key) == order.map(at => Text("k{at}"))
  if namer is some(at) {
    expect paper.title == "T{at}"
    expect paper.byline
      == if versions[at].decade is some(decade) { "A{at} {decade}0" } else { "A{at}" }
  }
}

// DOIs of a journal, of two servers and of arXiv, which is read as its number.
table Cited | doi: Str {
  journal   | "10.5555/j"
  biorxiv   | "10.1101/123456v2"
  square    | "10.21203/rs.3.rs-1/v1"
  arxiv     | "10.48550/arXiv.2401.00001"
}

table Label | text: Str {
  bare      | ""
  doi       | "doi:"
  link      | "https://doi.org/"
}

data Item { cited: Cited, label: Label, has_stop: Bool }

test "each entry is told once of each DOI with a full stop that it cites and no entry has" (
  lists: [[Item; 4]; 3],
  owned: Cited?,
) {
  var file = List<Text>(), expected = List<(Int, Cited)>()
  for at, list in lists {
    items = list.map(
      item => Text("{item.label.text}{item.cited.doi}{if item.has_stop { "." } else { "" }}")
    )
    file.push("@book\{k{at}, cites = \{{items.join(", ")}}}")
    for item in list {
      // An arXiv number has no full stop, so no entry can have that DOI.
      is_owned = owned == item.cited and item.cited != :arxiv
      if item.has_stop and not is_owned { expected.push_unique((at + 1, item.cited)) }
    }
  }

  if owned is some(cited) { file.push("@book\{owner, doi = \{{cited.doi}.}}") }
  problems = read(file.join("\n")).problems.filter(problem => problem.line <= 3)
  expect problems.map(problem => problem.line) == expected.map(each => each.0)
  for at, (_, cited) in expected {
    message = problems[at].message
    expect message.contains("{cited.doi}.") and message.contains("ends in a full stop")
  }
}
