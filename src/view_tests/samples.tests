// Entries and bibliographies that several of the tests in this folder use.

// An article with no title, whose author is its key.
pub fn article(key: Str, cites: Str = "") -> Text {
  "@article\{{key}, author = \{{key}}, keywords = \{find-{key}-}, cites = \{{cites}}}\n"
}

pub fn articles(prefix: Str, count: Size, cites: Str) -> Text {
  List.filled_by(count, n => article("{prefix}{n}", cites)).join("")
}

// Twenty papers cite `classic`, three each `old1990` and 10.5555/x, and two tanaka1975.
pub const citing_articles = [
  article("a", "classic, 10.5555/x, old1990, tanaka1975, TODO, 10.5555/solo"),
  article("b", "classic, 10.5555/x, old1990, Tanaka1975, TODO"),
  article("c", "classic, old1990"),
  article("d", "classic, 10.5555/x"),
  articles("p", 16, "classic"),
].join("")

pub const small_lab = citing_articles + article("old1990") + article("classic")

pub const built_on_by_a_and_b: List<Text> = [
  "tanaka1975 (1,000)",
  "old1990 (668)",
  "doi:10.5555/x (668)",
  "classic (100)",
]

pub const fox = `author = {Fox, Ann}, title = {Bee maps}`

pub const in_nature = "@article\{j, {fox}, year = 2025, journal = \{Nature}, doi = \{10.5555/j}}"

pub const at_arxiv = "@misc\{p, {fox}, year = 2024, eprint = \{2401.00001}}"

pub const two_papers = `@book{a, author = {A}, cites = {b}} @book{b, author = {B}}`

// The lab keeps editing its file, which has up to three papers. Only the first has a DOI.
pub type Few = Int where 0 <= it < 3

// Entries like these fold and come apart in every way from one file to the next. What they cite has
// an entry in some files, and none in others.
pub data Version { title: Few, doi: Few?, is_preprint: Bool }

pub fn file_of(versions: [Version; 4], deleted: Few) -> Text {
  var file = Text(`@book{fan, cites = {k2, k3, 10.5555/0, 10.5555/1, 10.5555/2}}`)
  for key, version in versions[..4 - deleted] {
    kind = if version.is_preprint { "unpublished" } else { "article" }
    doi = if version.doi is some(n) { "doi = \{10.5555/{n}}" } else { Text() }
    file.add("@{kind}\{k{key}, author = \{Li}, title = \{Study {version.title}}, {doi}}\n")
  }

  file
}

pub const first_marks: List<Text> = [`{}`, `{"bookmarked": ["key:k0", "key:k1", "doi:10.5555/0"]}`]
