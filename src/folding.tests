import ./authors

fn version(is_preprint: Bool, title: Text?, ids: [Text]) -> Clues {
  identifiers = ids.map(value => Identifier { scheme: :doi, value })
  Clues { identifiers, is_preprint, signature: title }
}

fn preprint(title: Str, ids: [Text] = []) -> Clues { version(true, title, ids) }

fn published(title: Str, ids: [Text] = []) -> Clues { version(false, title, ids) }

fn signature_of(title: Str, names: Str) -> Text? {
  signature(Entry { key: "a", title, authors: authors.parse(names) })
}

test "a preprint joins its published version by an identifier or by its title" {
  expect fold([preprint("old", ["x"]), published("new", ["a", "x"])]).labels == [0, 0]
  expect fold([preprint("t", ["x"]), published("t", ["a"]), preprint("t")]).labels == [1, 1, 1]
}

test "a preprint isn't a bridge between two published papers with its title" {
  expect fold([published("t", ["a"]), preprint("t"), published("t", ["b"])])
    == Folding { labels: [0, 1, 2], undecided: [1] }
  expect fold([published("t", ["a", "x"]), preprint("t", ["x"]), published("t", ["b"])])
    == Folding { labels: [0, 0, 2], undecided: [] }
}

test "nor is a preprint whose title changed" {
  entries = [
    published("t", ["a"]),
    published("u", ["b"]),
    preprint("t", ["x"]),
    preprint("u", ["x"]),
  ]
  expect fold(entries) == Folding { labels: [0, 1, 2, 2], undecided: [2] }
}

test "a signature ignores how a title and a name were typed" {
  expect signature_of("Path-Integration in Bées.", "van Dijk, A. and Li, B.")
    == signature_of("path integration in bees", "Dijk, Anna van")
  expect signature_of("Part 1", "Li") != signature_of("Part 2", "Li")
  expect signature_of("On C++", "Li") != signature_of("On C", "Li")
  expect signature_of("Bees", "Li") != signature_of("Bees", "Ito")
  expect signature_of("蜜蜂", "Li") != signature_of("蚂蚁", "Li")
  expect signature_of("?", "Li") is none and signature_of("Bees", "") is none
}

type Few = Int where 0 <= it <= 2
type Several = Int where 0 <= it <= 9
type Drawn { is_preprint: Bool, title: Few?, id: Several?, other_id: Several? }

// Returns the entries that a chain of shared identifiers leads to from `start`.
fn chained(entries: [Drawn], start: Int) -> Set<Int> {
  var reached = Set<Int>.of([start])
  for _ in entries {
    for at, entry in entries {
      for id in [entry.id, entry.other_id] {
        if id is not none and reached.any(i => entries[i].id == id or entries[i].other_id == id) {
          reached.add(at)
        }
      }
    }
  }

  reached
}

// Returns the entries that identifiers chain to the paper where this one belongs.
fn home(entries: [Drawn], chains: [Set<Int>], at: Int) -> Set<Int> {
  own = chains[at]
  if own.any(i => not entries[i].is_preprint) { return own }
  var fitting = List<Set<Int>>()
  for other, entry in entries {
    has_title = entry.title is not none and own.any(i => entries[i].title == entry.title)
    if has_title and chains[other].any(i => not entries[i].is_preprint) {
      fitting.push_unique(chains[other])
    }
  }

  if fitting.size == 1 { fitting[0] } else { own }
}

test "folding matches a slow model" (drawn: List<Drawn>) {
  entries = drawn.first_items(9)
  labels = fold(entries.map(entry => {
    ids = [entry.id, entry.other_id].filter_map(id => id.map(n => Text("{n}")))
    version(entry.is_preprint, entry.title.map(n => Text("{n}")), ids)
  })).labels

  chains = List.filled_by(entries.size, at => chained(entries, at))
  for i in 0..entries.size {
    for j in 0..entries.size {
      expect (labels[i] == labels[j]) == (home(entries, chains, i) == home(entries, chains, j))
    }
  }
}
