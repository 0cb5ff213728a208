import ./authors
import ./tex

// An id that begins with x is arXiv's.
fn version(is_preprint: Bool, title: Text?, ids: [Text]) -> Clues {
  identifiers = ids.map(value => Identifier {
    scheme: if value.starts_with("x") { :arxiv } else { :doi },
    value,
  })

  Clues { identifiers, is_preprint, signature: title }
}

fn preprint(title: Str, ids: [Text] = []) -> Clues { version(true, title, ids) }

fn published(title: Str, ids: [Text] = []) -> Clues { version(false, title, ids) }

fn signature_of(title: Str, names: Str) -> Text? {
  signature(Entry { key: "a", title, authors: authors.parse(names) })
}

test "a preprint joins its published version by an identifier or by its title" {
  expect fold([preprint("old", ["x"]), published("new", ["a", "x"])]).labels == [0, 0]
  expect fold([preprint("t", ["x"]), published("t", ["a"]), preprint("t")]).labels == [1, 1, 1]
}

test "a preprint isn't a bridge between two published papers with its title" {
  expect fold([published("t", ["a"]), preprint("t"), published("t", ["b"])])
    == Folding { labels: [0, 1, 2], undecided: [1] }
  expect fold([published("t", ["a", "x"]), preprint("t", ["x"]), published("t", ["b"])])
    == Folding { labels: [0, 0, 2], undecided: [] }
}

test "nor is a preprint whose title changed" {
  entries = [
    published("t", ["a"]),
    published("u", ["b"]),
    preprint("t", ["x"]),
    preprint("u", ["x"]),
  ]
  expect fold(entries) == Folding { labels: [0, 1, 2, 2], undecided: [2] }
}

test "a title doesn't bring together two numbers from one preprint server" {
  expect fold([published("t", ["a", "x1"]), preprint("t", ["x2"])])
    == Folding { labels: [0, 1], undecided: [1] }
  expect fold([published("t", ["a"]), preprint("t", ["x1"]), preprint("t", ["x2"])])
    == Folding { labels: [0, 1, 2], undecided: [1, 2] }
}

fn Clues.of_year(self, year: Int) -> Clues { Clues { ..self, year } }

test "the preprint's earliest year is compared with the published paper's latest" {
  (old_paper, new_preprint) = (published("t", ["a"]).of_year(2008), preprint("t", ["x"]))
  late = new_preprint.of_year(2026)
  expect fold([old_paper, late, new_preprint])
    == Folding { labels: [0, 1, 1], undecided: [], too_late: [(1, 0)] }
  expect fold([old_paper, late, new_preprint.of_year(2010)]).labels == [0, 0, 0]
  expect fold([old_paper, late, old_paper.of_year(2024)]).labels == [0, 0, 0]
  expect fold([published("t", ["a"]), late]).labels == [0, 0]
  expect fold([old_paper.of_year(Int.max_value()), late]).labels == [0, 0]
  expect fold([old_paper, late.of_year(Int.max_value())]).labels == [0, 1]
}

test "years don't choose between two papers, or between two preprints" {
  (old_paper, late) = (published("t", ["a"]).of_year(2008), preprint("t", ["x1"]).of_year(2026))
  expect fold([old_paper, late, published("t", ["b"]).of_year(2026)])
    == Folding { labels: [0, 1, 2], undecided: [1] }
  expect fold([old_paper, late, preprint("t", ["x2"]).of_year(2007)])
    == Folding { labels: [0, 1, 2], undecided: [1, 2] }
}

test "a signature ignores how a title and a name were typed" {
  expect signature_of("Path-Integration in Bées.", "van Dijk, A. and Li, B.")
    == signature_of("path integration in bees", "Dijk, Anna van")
  expect signature_of("Part 1", "Li") != signature_of("Part 2", "Li")
  expect signature_of("On C++", "Li") != signature_of("On C", "Li")
  expect signature_of("Bees", "Li") != signature_of("Bees", "Ito")
  expect signature_of("蜜蜂", "Li") != signature_of("蚂蚁", "Li")
  expect signature_of("?", "Li") is none and signature_of("Bees", "") is none
}

// A piece of a title, and the ways in which exports write it, with a | between them.
table Piece | spellings: Str {
  species   | `Apis|\emph{Apis}|\textit {Apis}|{\itshape Apis}|{\sl Apis}|<i>Apis</i>|<EM>Apis</EM>`
  escaped   | `Bombus|{\textless}i{\textgreater}Bombus{\textless}/i{\textgreater}|&lt;i&gt;Bombus&lt;/i&gt;`
  quoted    | `"dance"|“dance”|{\textquotedblleft}dance{\textquotedblright}|\textquoteleft dance'`
  joined    | `R&D|R\&D|R&amp;D|R\&amp;D|R\textunderscore D|R{\ldots}D`
  square    | `m2|m²|m$^2$|m<sup>2</sup>|m\textsuperscript{2}`
  cube      | `m3|m³|m$^{3}$|m<sup>3</sup>`
  gas       | `CO2|CO₂|CO$_2$|CO<sub>2</sub>`
  ion       | `K+|K⁺|K$^+$`
  epsilon   | `ε|ϵ|$\epsilon$|$\varepsilon$|&epsilon;`
  delta     | `Δ|$\Delta$|\ensuremath{\Delta}|{\textDelta}`
  micro     | `µm|μm|$\mu$m|{\textmu}m|$\upmu$m`
  degrees   | `5°C|5{\textdegree}C|5$^\circ$C`
}

fn title_of(pieces: [(Piece, u8)], shift: Int) -> Text {
  words = pieces.map(((piece, choice)) => {
    spellings = piece.spellings.split('|').list()
    Text(spellings[(choice + shift) % spellings.size])
  })

  tex.plain("On {words.join(" ")}")
}

test "two titles match just when they read the same, whatever their markup" (
  pieces: List<(Piece, u8)>,
  others: List<(Piece, u8)>,
  shift: u8,
) {
  compared = each(pieces, others)
  is_same = signature_of(title_of(pieces, 0), "Li") == signature_of(title_of(compared, shift), "Li")
  expect is_same == (pieces.map(each => each.0) == compared.map(each => each.0))
}

type GroupName = atlas | cms | bee | wasp
type GroupKind = collaboration | consortium | group | team | network | organization | investigators
data Group { name: GroupName, kind: GroupKind }

// These are the ways in which exports write a group as an author.
fn Group.spellings(self) -> List<Text> {
  (name, kind) = (@name.name, @kind.name.upper_ascii())
  ["\{{name} {kind}}", "\{The {name} {kind}}", "The {name} {kind}", "{kind}, {name}"]
}

test "two groups are one author just when they have one name, however it's written" (
  a: Group,
  b: Group,
) {
  other = each(a, b, Group { ..a, name: b.name })
  is_same =
    signature_of("Bees", each(a.spellings())) == signature_of("Bees", each(other.spellings()))
  expect is_same == (a == other)
}

type Few = Int where 0 <= it <= 2
type Several = Int where 0 <= it <= 9
type Drawn { is_preprint: Bool, title: Few?, doi: Several?, arxiv: Several?, year: Several? }

// Returns the entries that a chain of shared identifiers leads to from `start`.
fn chained(entries: [Drawn], start: Int) -> Set<Int> {
  var reached = Set<Int>.of([start])
  for _ in entries {
    for at, entry in entries {
      if entry.doi is not none and reached.any(i => entries[i].doi == entry.doi) { reached.add(at) }
      if entry.arxiv is not none and reached.any(i => entries[i].arxiv == entry.arxiv) {
        reached.add(at)
      }
    }
  }

  reached
}

// Returns the chain that this entry's title leads to, or else its own.
fn by_title(entries: [Drawn], chains: [Set<Int>], at: Int) -> Set<Int> {
  own = chains[at]
  if own.any(i => not entries[i].is_preprint) { return own }
  var fitting = List<Set<Int>>()
  for other, entry in entries {
    has_title = entry.title is not none and own.any(i => entries[i].title == entry.title)
    if has_title and chains[other].any(i => not entries[i].is_preprint) {
      fitting.push_unique(chains[other])
    }
  }

  if fitting.size == 1 { fitting[0] } else { own }
}

fn home(entries: [Drawn], chains: [Set<Int>], at: Int) -> Set<Int> {
  wanted = by_title(entries, chains, at)
  for other, entry in entries {
    is_rival = entry.arxiv is not none
      and not chains[at].has(other)
      and by_title(entries, chains, other) == wanted
    if is_rival and chains[at].any(i => entries[i].arxiv is not none) { return chains[at] }
  }

  earliest = chains[at].filter_map(i => entries[i].year).min() else return wanted
  latest = wanted.filter_map(i => entries[i].year).max() else return wanted
  if earliest - latest > 2 { chains[at] } else { wanted }
}

test "folding matches a slow model" (drawn: List<Drawn>) {
  entries = drawn.first_items(9)
  labels = fold(entries.map(entry => {
    ids = [entry.doi.map(n => Text("{n}")), entry.arxiv.map(n => Text("x{n}"))].filter_map(id => id)
    undated = version(entry.is_preprint, entry.title.map(n => Text("{n}")), ids)
    Clues { ..undated, year: entry.year.map(n => 2000 + n) }
  })).labels

  chains = List.filled_by(entries.size, at => chained(entries, at))
  for i in 0..entries.size {
    for j in 0..entries.size {
      expect (labels[i] == labels[j]) == (home(entries, chains, i) == home(entries, chains, j))
    }
  }
}
