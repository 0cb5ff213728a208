import sim
import system { FakeDisk }
import tasks

with Fs, Disk, FileInfo, FileControl = FakeDisk.new()

// Paper 3 has two versions.
fn lab() -> Library {
  library.read(
    `@book{a} @book{b} @book{c} @book{d, title = {D}, doi = {10.5555/d}} @book{e, doi = {10.5555/d}}`
  )
}

fn save_in(change: Change, found: Library) -> Marks {
  var made = Revision {}
  save("marks.json", :change(change), found, edit made)
}

fn save_in_lab(change: Change) -> Marks { save_in(change, lab()) }

fn bookmark(paper: Size) -> Change { Change { paper, mark: :bookmarked, is_set: true } }

// Returns the papers that are bookmarked, and those that are read.
fn Marks.papers(self) -> (List<Size>, List<Size>) {
  (@papers_with(:bookmarked, lab()).keys().sorted(), @papers_with(:read, lab()).keys().sorted())
}

test "marks are saved, and one is cleared without the others" {
  expect load("marks.json") == Marks {}
  for paper in [0, 1] { _ = save_in_lab(Change { paper, mark: :read, is_set: true }) }
  _ = save_in_lab(bookmark(0))
  marks = save_in_lab(Change { paper: 0, mark: :read, is_set: false })
  expect marks.papers() == ([0], [1]) and marks.marks.size == 2
  expect load("marks.json") == marks
}

// The lab's paper 3 with just one of its versions, or as two papers.
const only_d = `@book{d, title = {D}}`
const only_e = `@book{e}`
const split = `@book{d, title = {D}} @book{e}`

fn bookmarks_in(bibliography: Str) -> List<Size> {
  load("marks.json").papers_with(:bookmarked, library.read(bibliography)).keys().sorted()
}

fn remove_first_bookmark(bibliography: Str) {
  _ = save_in(Change { ..bookmark(0), is_set: false }, library.read(bibliography))
}

test "each key is saved with the title of its own entry" {
  _ = save_in_lab(bookmark(3))
  expect bookmarks_in(only_d) == [0] and bookmarks_in(only_e) == [0]
  expect bookmarks_in(`@book{e, title = {D}} @book{d}`).is_empty()
}

test "a version that comes back doesn't bring back a mark that was removed" {
  _ = save_in_lab(bookmark(3))
  remove_first_bookmark(only_d)
  expect load("marks.json") == Marks {}
}

test "each part of a paper that was split has its mark until it's removed there" {
  _ = save_in_lab(bookmark(3))
  expect bookmarks_in(split) == [0, 1]
  remove_first_bookmark(split)
  expect bookmarks_in(split) == [1]
}

test "a file that isn't understood is never overwritten" {
  contents = each(`{"bookmarked": ["a"`, `{"from_a_later_version": 1}`)
  Fs.write_file("marks.json", contents)
  expect load("marks.json") fails json.Error { .. }
  expect save_in_lab(bookmark(1)) fails json.Error { .. }
  expect Fs.files["marks.json"] == contents
}

test "a name that no version would write stays in the file as it is, and marks nothing" {
  name = each("", "a", "KEY:a", "isbn:7", "doi:", "doi:Nonsense", "arXiv:x", "pmid:007")
  Fs.write_file("marks.json", "\{\"read\": [\"{name}\"]}")
  marks = save_in_lab(bookmark(1))
  expect marks.papers() == ([1], []) and marks.problems(lab()).is_empty()
  expect Fs.files["marks.json"].contains("\"name\": \"{name}\"")
}

// Returns what the file would hold after each of nine power cuts, which keep different parts of
// what wasn't synced. The first keeps none. They strike at the disk's snapshot, or now if it has
// none.
fn after_power_cuts() -> List<Marks> {
  List.filled_by(9, seed => {
    var disk = Disk.at_snapshot()
    disk.restart(seed)
    with Fs, Disk, FileInfo, FileControl = take disk { load("marks.json") }
  })
}

const savers: List<Size> = [0, 1, 2]

// Saves three bookmarks at once, and returns those whose saves succeeded.
fn save_at_once() -> List<Size> {
  outcomes = tasks.map(savers, paper => {
    _ = save_in_lab(bookmark(paper)) catch _ { return none }
    some(paper)
  })

  outcomes.filter_map(each => each)
}

test "with no faults, saves at the same time all succeed" {
  expect save_at_once() == savers and load("marks.json").papers() == (savers, [])
}

// A simulation of every kind at once would only try a sample of the faults. These are all the kinds
// that a disk offers.
const disk_faults: List<sim.FaultKind> = [
  :lost_request,
  :lost_reply,
  :late_request,
  :slow,
  :outage,
  :error,
  :cut_short,
]

test "a save that succeeded outlasts others at the same time, disk faults and a power cut" {
  earlier = save_in_lab(bookmark(3)).marks[0]
  confirmed = simulate(only: [each(disk_faults)], () => save_at_once())
  for marks in after_power_cuts() {
    (bookmarked, read) = marks.papers()
    expect marks.marks.has(earlier) and confirmed.all(paper => bookmarked.has(paper))
    expect marks.marks.size == bookmarked.size and read.is_empty()
  }
}

// Returns a change, and the marks before and after it, with those before already saved.
fn each_change() -> (Change, Marks, Marks) {
  both = Change { paper: 3, mark: :read, is_set: true }
  doi = SavedName { name: Name.from_text("doi:10.5555/d") }
  names = [
    SavedName { name: Name.from_text("key:d"), title: "D" },
    doi,
    SavedName { name: Name.from_text("key:e"), title: "" },
    doi,
  ]
  if each(false, true) {
    return (both, Marks {}, Marks { marks: [SavedMark { mark: :read, names }] })
  }

  _ = save_in_lab(bookmark(3))
  (
    Change { ..both, is_set: false },
    save_in_lab(both),
    Marks { marks: [SavedMark { mark: :bookmarked, names }] },
  )
}

test "whatever fails, a first save or a removal happens whole or not at all" {
  (change, before, after) = each_change()
  saved = simulate(() => some(save_in_lab(change)) catch _ { none })
  expect saved is none or saved == after
  for marks in after_power_cuts() { expect marks == after or (saved is none and marks == before) }
}

test "a power cut at any point of a save leaves the old marks or the new" {
  (change, before, after) = each_change()
  most_steps = 20
  steps = each(0..=most_steps)
  Disk.snapshot_at = steps
  _ = save_in_lab(change)
  if steps == 0 { expect Disk.has_snapshot() }
  if steps == most_steps { expect not Disk.has_snapshot() }
  for marks in after_power_cuts() {
    expect marks == after or (Disk.has_snapshot() and marks == before)
  }
}

test "an old mark still fits a key or a DOI that was read as Latin-1" {
  Fs.write_file("marks.json", `{"read": ["key:\u008aimek", "doi:10.5555/\u008a\u00961"]}`)

  // The same characters could also have been in a file in UTF-8.
  written = "@book\{\u{8a}imek} @book\{b, doi = \{10.5555/\u{8a}\u{96}1}}"
  contents = each(copy written.bytes, written.char_list().map(char => u8(Int(char))))
  expect load("marks.json").papers_with(:read, library.read(contents)) == Set.of([0, 1])
}

test "each identifier of a deleted entry has its mark, until it's removed there" {
  entry = library.read(`@book{k1, doi = {10.5555/a}, pmid = 7}`)
  _ = save_in(bookmark(0), entry)
  cited = `@book{fan, cites = {k1, pmid:7, 10.5555/a}}`
  expect bookmarks_in(cited) == [2, 3]
  _ = save_in(Change { ..bookmark(2), is_set: false }, library.read(cited))
  expect bookmarks_in(cited) == [3]
}

test "a key keeps its mark from a work with no entry, whatever it looks like and whenever it was saved" {
  key = each("k1", "10.5555/a", "doi:10.5555/a", "text:k1")
  if each(false, true) {
    Fs.write_file("marks.json", "\{\"bookmarked\": [\"key:{key}\"]}")
  } else {
    _ = save_in(bookmark(0), library.read("@book\{{key}}"))
  }

  expect bookmarks_in("@book\{{key}}") == [0]
  expect bookmarks_in("@book\{fan, cites = \{{key}, key:{key}, k1}}").is_empty()
}

// Saves a bookmark with this one name, as it is.
fn write_bookmark(name: Str) {
  names = [SavedName { name: Name.from_text(name) }]
  marks = Marks { marks: [SavedMark { mark: :bookmarked, names }] }
  Fs.write_file("marks.json", json.encode(marks))
}

test "a mark that was saved with a revision, before its server was known, stays on its work" {
  cited = each("10.31224/osf.io/abcde_v2", "10.1590/scielopreprints.1.v2", "10.2196/preprints.1/v2")
  write_bookmark("doi:{cited}")
  file = "@book\{fan, cites = \{{cited}}}"
  expect bookmarks_in(file) == [1]
  _ = save_in(Change { ..bookmark(1), is_set: false }, library.read(file))
  expect load("marks.json") == Marks {}
}

test "a mark that was saved on a link, before that was understood, is on the work it leads to" {
  link = each("https://arxiv.org/html/2401.00001v1", "http://biorxiv.org/lookup/doi/10.1101/111111")
  write_bookmark("text:{link}")
  fan = "@book\{fan, cites = \{{link}}}"
  expect bookmarks_in(fan) == [1] and bookmarks_in("{fan} @misc\{p, url = \{{link}}}") == [1]
}

test "reading the marks file leaves a new mark on its work, however oddly that's cited" (
  tail: Text,
) {
  start = each("k1", `\URL10.5555/`, "10.31224/v2", "doi.org/10.5555/%7B", "doi.org/10.1101/1%41")
  found = library.read("@book\{fan, cites = \{{start}{tail}}}")
  for paper in 0..found.papers.size {
    saved = save_in(bookmark(paper), found)
    expect load("marks.json") == saved
  }
}

// The ways to cite one work, with a | between them, and the field that gives an entry its name.
table Work | spellings: Str    | field: Str {
  text     | "Ito2019|ITO2019" | ""
  doi      | "10.5555/x.1|10.5555/X.1|doi:10.5555/x.1|https://doi.org/10.5555/x.1" | "doi = \{10.5555/x.1}"
  preprint | "10.1101/111111v2|biorxiv.org/lookup/doi/10.1101/111111" | "doi = \{10.1101/111111}"
  arxiv    | "2401.00001|arXiv:2401.00001v1|10.48550/arXiv.2401.00001" | "eprint = 2401.00001"
  pubmed   | "pmid:7|PMID:007" | "pmid = 7"
}

test "a mark on any cited work still shows, or is reported once, when an entry takes its name" {
  (work, mark) = (each(Work.all), each(Mark.all))
  spellings = work.spellings.split('|').map(spelling => Text(spelling))
  (cited, key) = (each(spellings), each(spellings))
  fan = "@book\{fan, cites = \{{cited}}}\n"

  // The mark may have come from an entry that has since been deleted, even one with that key.
  old_key = if work == :text { none } else { each<Text?>(none, "old", key) }
  deleted = if old_key is some(own) {
    "@book\{{own}, title = \{Old}, {work.field}} @book\{twin, title = \{Old}, {work.field}}"
  } else {
    Text()
  }

  saved = save_in(Change { paper: 1, mark, is_set: true }, library.read(fan + deleted))
  later = library.read("{fan}@book\{{key}, title = \{New}, {each("", work.field)}}")
  was = if old_key is none { "a work with no entry" } else { `"Old"` }
  message =
    "{key} was {was} when it was {mark.participle}. That mark is kept until the paper is back."
  expect saved.problems(later)
    == if saved.papers_with(mark, later).is_empty() { [Problem { line: 2, message }] } else { [] }

  // Once the new entry has that mark too, nothing is missing.
  expect save_in(Change { paper: 1, mark, is_set: true }, later).problems(later).is_empty()
}
