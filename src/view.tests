import system { FakeDisk }
import tasks
import ./marks
import ./view_tests/desk {
  Desk, down, key_for, left, problems_on, start_with, table_on, with_bookmarks,
}
import ./view_tests/samples {
  Few, Version, article, at_arxiv, built_on_by_a_and_b, citing_articles, file_of, first_marks,
  in_nature, small_lab, two_papers,
}

with Fs, Disk, FileInfo, FileControl = FakeDisk.new()

test "b and r mark whatever is highlighted, and the marks are there the next time" {
  var desk = Desk()
  expect desk.press("{down}\rb").contains("★ bookmarked")
  expect desk.press("{down}r").contains("Aldous 1968 is marked as read")
  var later = Desk()
  expect later.press("").contains(" ✓ Aldous 1968") and later.press("").contains("★  Brandt")
  expect later.press("2").contains("Bookmarks (1)") and later.listed() == ["Brandt & Okafor 1984"]
}

test "u brings back a bookmark that was removed" {
  var desk = Desk()
  expect desk.press("b2b").contains("Press b on a paper")
  expect desk.press("u").contains("★  Aldous 1968")
  expect desk.press("\r").contains("Bookmarks › Aldous 1968")
}

test "a bookmarked preprint stays bookmarked when its published version replaces it" {
  var desk = Desk(bibliography: `@misc{pre, title = {Early}, eprint = {1901.00001}}`)
  _ = desk.press("b")

  // Marks that are made in between don't erase it.
  var between = Desk(bibliography: `@book{other}`)
  _ = between.press("b")
  var later = Desk(bibliography: `@article{pub, doi = {10.5555/a}, eprint = {1901.00001}}`)
  expect later.press("").contains("Bookmarks (1)")
  expect later.press("b").contains("Bookmarks (0)")
}

test "a mark that can't be saved isn't shown" {
  var desk = Desk()
  Fs.free_bytes = 0
  screen = desk.press("b")
  expect screen.contains("couldn't be saved") and not screen.contains("★")
  expect not desk.press(down).contains("couldn't be saved")
}

test "a work that has no entry can be opened and marked" {
  var desk = Desk(bibliography: `@book{a, cites = {10.5555/x}}`)
  expect desk.press("\r{down}b").contains("doi:10.5555/x is bookmarked. Press u")
  expect desk.press("\r").contains("not in the bibliography") and desk.listed() == ["Anon."]
  expect desk.press("r").contains("★ bookmarked  ✓ read")
  expect desk.press(left.repeat(2))
    .contains("This work isn't suggested, since you've bookmarked it.")
}

test "a mark doesn't pass to another paper with its key, and is back when its paper is" {
  hives = `@article{fox, author = {Fox}, title = {Hives}, cites = {10.5555/x}}`
  first = [`@article{li2020, author = {Li}, title = {Bee maps}, cites = {10.5555/x}}`, hives]
  _ = start_with(first).press("r{down}b")

  var desk = start_with([
    `@article{li2020, author = {Li}, title = {Ant trails}, cites = {10.5555/x}}`,
    hives,
  ])
  expect table_on(desk.press("")) == ["Li (0)", "★ Fox (0)"]
  expect table_on(desk.press("3")) == ["Li (500)"]
  expect problems_on(desk.press("4")) == [
    `li2020 was "Bee maps" when it was marked as read. That mark is kept until the paper is back.`,
  ]

  desk = start_with(first)
  screen = desk.press("")
  expect table_on(screen) == ["✓ Li (0)", "★ Fox (0)"]
  expect screen.contains("Reading list (0)") and screen.contains("Problems (0)")
}

test "two bibliographies that share a marks file and a key keep their own marks" {
  first = [`@article{li2020, title = {Bee maps}}`]
  second = [`@article{li2020, title = {Ant trails}}`]
  _ = start_with(first).press("b")
  var desk = start_with(second)
  expect desk.press("").contains("Bookmarks (0)") and desk.press("b").contains("Bookmarks (1)")
  expect desk.press("u").contains("Bookmarks (0)")
  expect start_with(first).press("").contains("Bookmarks (1)")
  expect start_with(second).press("").contains("Bookmarks (0)")
}

const edited_lab = [
  `@article{c, author = {C}, title = {Maps of bees}, doi = {10.5555/a}}`,
  `@article{b, author = {B}, title = {{A}nt Trails.}}`,
]

test "a mark follows its paper's identifier, and a title that's only written another way" {
  _ = start_with([
    `@article{a, title = {Bee maps}, doi = {10.5555/a}}`,
    `@article{b, title = {Ant trails}}`,
  ]).press("b{down}b")
  screen = start_with(edited_lab).press("")
  expect table_on(screen) == ["★ C (0)", "★ B (0)"] and screen.contains("Problems (0)")
}

test "a mark that was saved with no title follows its key until it's removed" {
  Fs.write_file("marks.json", `{"bookmarked": ["key:b"], "read": []}`)
  retitled = [`@article{b, author = {B}, title = {Wasps}}`]
  expect table_on(start_with(edited_lab).press("r")) == ["✓ C (0)", "★ B (0)"]
  expect table_on(start_with(retitled).press("")) == ["★ B (0)"]
  expect table_on(start_with(edited_lab).press("")) == ["✓ C (0)", "★ B (0)"]
  _ = start_with(edited_lab).press("{down}b")
  expect table_on(start_with(edited_lab).press("")) == ["✓ C (0)", "B (0)"]
  expect table_on(start_with(retitled).press("")) == ["B (0)"]
}

data Listing { paper: Few, key: Few, is_retitled: Bool, is_in_capitals: Bool }

data Visit { file: [Listing; 4], toggles: [(Few, Mark); 2] }

fn Listing.title(self) -> Text {
  title = "{if @is_retitled { "New" } else { "Old" }} study {@paper}"
  if @is_in_capitals { "{title.upper_ascii()}." } else { title }
}

fn Listing.bibtex(self) -> Text {
  doi = if @paper == 0 { `doi = {10.5555/a}` } else { "" }
  "@article\{k{@key}, title = \{{@title()}}, {doi}}\n"
}

// Whether a mark that was made on this listing belongs to the one that's there now.
fn Listing.is_still(self, now: Listing) -> Bool {
  @paper == now.paper and (@paper == 0 or (@key == now.key and @is_retitled == now.is_retitled))
}

test "each mark is on just the paper that got it, or is listed, however the file is edited" (
  visits: [Visit; 5],
) {
  var made = List<(Listing, Mark)>()
  for visit in visits {
    var file = List<Listing>()
    for listing in visit.file {
      if file.all(other => other.paper != listing.paper and other.key != listing.key) {
        file.push(listing)
      }
    }

    var desk = Desk((160, 40), file.map(listing => listing.bibtex()).join(""))
    var strays = List<Text>()
    for (then, mark) in made {
      heir = file.first_where(now => now.key == then.key) else continue
      is_covered = made.any(other => other.1 == mark and other.0.is_still(heir))
      if not is_covered and not file.any(now => then.is_still(now)) {
        verb = if mark == :read { "marked as read" } else { "bookmarked" }
        strays.push("k{then.key} was \"{then.title()}\" when it was {verb}")
      }
    }

    problems = problems_on(desk.press("4")).map(problem => Text(problem.cut_text(". That").0))
    expect problems.sorted() == strays.sorted()

    for toggle in [none] + visit.toggles.map(each => some(each)) {
      if toggle is some((choice, mark)) {
        row = choice % file.size
        _ = desk.press("1{down.repeat(row)}{key_for(mark)}")
        kept = made.filter(other => other.1 != mark or not other.0.is_still(file[row]))
        made = if kept.size == made.size { made + [(file[row], mark)] } else { kept }
      }

      expect table_on(desk.press("1")) == file.map(now => {
        has = Mark.all.map(mark => made.any(other => other.1 == mark and other.0.is_still(now)))
        Text("{if has[0] { "★" } else { "" }}{if has[1] { "✓" } else { "" }} Anon. (0)".trim())
      })
    }
  }
}

test "changing one paper's mark changes no other, and lasts, however papers fold and split" (
  visits: [([Version; 4], Few, [(u8, Mark); 2]); 4],
) {
  Fs.write_file("marks.json", each(first_marks))
  for (versions, deleted, toggles) in visits {
    file = file_of(versions, deleted)
    var desk = Desk(bibliography: file)
    for (choice, mark) in toggles {
      before = desk.marks()
      paper: Size = choice % desk.app.library.papers.size
      desk.app.toggle(paper, mark)
      after = desk.marks()
      expect after.difference(before).union(before.difference(after)).keys() == [(paper, mark)]
      expect Desk(bibliography: file).marks() == after
    }
  }
}

// A save syncs the new file, puts it in the old one's place, and then syncs the folder.
test "when only a save's last step fails, the screen shows what the file holds" {
  var desk = start_with([two_papers])
  expect desk.press("b").contains("Reading list (1)")
  Fs.syncs_before_failure = 1
  screen = desk.press("b")
  expect start_with([two_papers]).press("").contains("Bookmarks (0)")
  expect screen.contains("Bookmarks (0)") and screen.contains("Reading list (0)")
  expect screen.contains("may not have been saved")
}

test "when the disk fails before the file is replaced, the bookmark stays" {
  var desk = start_with([two_papers])
  _ = desk.press("b")
  Fs.syncs_before_failure = 0
  screen = desk.press("b")
  expect screen.contains("Bookmarks (1)") and screen.contains("couldn't be saved")
  expect start_with([two_papers]).press("").contains("Bookmarks (1)")
}

// Returns a desk where b will set or clear a bookmark, after another copy has made a mark.
fn before_a_save() -> Desk {
  var desk = start_with([two_papers])
  _ = desk.press(each("", "b"))
  _ = start_with([two_papers]).press("{down}r")
  desk
}

test "whichever call of a save fails, the screen has the file's marks, or if need be the old ones" {
  var desk = before_a_save()
  (before, had_bookmark) = (desk.marks(), desk.has_bookmark())
  most_calls = 40
  (calls, stays_broken) = (each(0..=most_calls), each(false, true))
  Fs.failing_calls = [calls] + List.filled(if stays_broken { 99 } else { 0 }, 0)
  screen = desk.press("b")
  Fs.failing_calls = []

  later = start_with([two_papers])
  is_confirmed = screen.contains("Press u to undo")
  is_changed = later.has_bookmark() != had_bookmark
  is_unread = stays_broken and not is_confirmed
  if calls == most_calls { expect is_confirmed }
  if is_confirmed { expect is_changed }
  expect desk.marks() == if is_unread { before } else { later.marks() }
  if not is_confirmed {
    expect screen.contains(
      if is_changed or is_unread { "may not have been saved" } else { "couldn't be saved" }
    )
  }
}

test "whatever the disk does, a change that's said to be saved or not saved stays that way" {
  var desk = before_a_save()
  had_bookmark = desk.has_bookmark()
  screen = simulate(() => desk.press("b"))

  // A call that was given up on may still happen.
  _ = tasks.sleep(1h)
  if each(false, true) { Disk.restart(each(0..3)) }
  is_changed = start_with([two_papers]).has_bookmark() != had_bookmark
  if not screen.contains("may not have been saved") {
    expect screen.contains(if is_changed { "Press u to undo" } else { "couldn't be saved" })
    expect desk.has_bookmark() == (had_bookmark != is_changed)
  }
}

test "u undoes a change that a failed save left in the file, and not the one before" {
  var desk = start_with([two_papers])
  _ = desk.press("r")
  Fs.syncs_before_failure = 1
  expect table_on(desk.press("b")) == ["★✓ B (1)", "A (0)"]
  Fs.syncs_before_failure = none
  expect table_on(desk.press("u")) == ["✓ B (1)", "A (0)"]
}

test "u doesn't remove a mark that another copy has put back" {
  var desk = start_with([two_papers])
  _ = desk.press("bb")
  _ = start_with([two_papers]).press("b")
  Fs.syncs_before_failure = 0
  expect desk.press("r").contains("Bookmarks (1)")
  Fs.syncs_before_failure = none
  expect desk.press("u").contains("Bookmarks (1)")
}

test "a mark passes from an identifier to the entry that's added with it, and back" {
  var desk = with_bookmarks(small_lab, ["a", "b"])
  expect table_on(desk.press("5{down}{down}r"))
    == ["tanaka1975 (1,000)", "old1990 (668)", "classic (100)"]
  expect table_on(desk.press("u")) == built_on_by_a_and_b
  _ = desk.press("5{down}{down}r")
  expect table_on(start_with([small_lab]).press("/find-d-\r\r"))
    == ["classic (20)", "✓ doi:10.5555/x (3)"]

  desk = start_with(["{small_lab}@article\{xu, author = \{Xu}, doi = \{10.5555/X}}"])
  expect table_on(desk.press("/xu\r")) == ["✓ Xu (3)"]
  for section in ["3", "5"] { expect not desk.press(section).contains("Xu") }
  expect table_on(desk.press("/xu\rrb")) == ["★ Xu (3)"]

  desk = start_with([small_lab])
  expect table_on(desk.press("2")) == ["★ doi:10.5555/x (3)", "★ a (0)", "★ b (0)"]
  expect table_on(desk.press("b")) == ["★ a (0)", "★ b (0)"]
  expect table_on(start_with([small_lab]).press("5")) == built_on_by_a_and_b
  expect table_on(start_with(["@article\{xu, author = \{Xu}, doi = \{10.5555/X}}"]).press(""))
    == ["Xu (0)"]
}

const kept_for_tanaka = "tanaka1975 was a work with no entry when it was marked as read. "
  + "That mark is kept until the paper is back."

test "no mark passes between an entry's key and a work that's cited by that text" {
  _ = with_bookmarks(small_lab, ["a", "b"]).press("5rr")
  var desk = start_with([citing_articles + article("classic") + article("tanaka1975")])
  expect table_on(desk.press("5"))
    == ["tanaka1975 (1,000)", "doi:10.5555/x (668)", "old1990 (668)", "classic (100)"]
  expect desk.app.read.is_empty()
  expect problems_on(desk.press("4")).filter(problem => problem.contains("is kept"))
    == [kept_for_tanaka]

  // The text's case doesn't matter.
  desk = start_with([each(small_lab, small_lab.replace("tanaka", "TANAKA"))])
  expect table_on(desk.press("5")) == ["doi:10.5555/x (668)", "classic (100)"]
  expect desk.app.read.size == 2
}

test "a mark on text is kept but not reported, once the entry with that key has the same mark" {
  _ = with_bookmarks(small_lab, ["a", "b"]).press("5r")
  with_entry = small_lab + article("tanaka1975")
  start_with([with_entry]).press_on(["tanaka1975"], "b")
  expect problems_on(start_with([with_entry]).press("4")).has(kept_for_tanaka)
  start_with([with_entry]).press_on(["tanaka1975"], "r")
  expect not start_with([with_entry]).press("4").contains("is kept")

  // Removing the entry's mark leaves the text's.
  start_with([with_entry]).press_on(["tanaka1975"], "r")
  expect table_on(start_with([small_lab]).press("/find-a-\r\r")).has("✓ tanaka1975 (2)")
}

// A fan cites k1 and 10.5555/a, and the lab may have one other entry.
table Edit   | entry: Str {
  no_entry   | ""
  key        | `@book{k1, author = {Key}}`
  doi        | `@book{k2, author = {Doi}, doi = {10.5555/a}}`
  both       | `@book{k1, author = {Both}, doi = {10.5555/a}}`
  doi_as_key | `@book{10.5555/a, author = {Odd}}`
}

// Whether two rows of the fan's Cites tab, from any two of those files, are one work.
fn is_same_work(a: Str, b: Str) -> Bool {
  a == b
    or [["Key", "Both"], ["Doi", "Both"], ["Doi", "doi:10.5555/a"], ["Both", "doi:10.5555/a"]].any(
      pair => pair.has(a) and pair.has(b)
    )
}

test "a mark shows on just the work that got it, whichever entry is added or deleted" {
  fan = `@book{fan, keywords = {find-fan-}, cites = {k1, 10.5555/a}}`
  var before = start_with([fan, each(Edit.all).entry])
  _ = before.press("/find-fan-\r\r")
  row = each(0..before.app.rows.size)
  marked = before.listed()[row]
  _ = before.press("{down.repeat(row + 1)}b")

  var after = start_with([fan, each(Edit.all).entry])
  screen = after.press("/find-fan-\r\r")
  expect table_on(screen) == after.listed()
    .map(work => Text("{if is_same_work(marked, work) { "★ " } else { "" }}{work} (1)"))
}

test "undoing a removal brings the mark back in another bibliography too" {
  mark = each(Mark.all)
  _ = start_with([in_nature, at_arxiv]).press(key_for(mark))
  undos = each(0..=3)
  _ = start_with([in_nature]).press("{key_for(mark)}{"u".repeat(undos)}")
  expect start_with([at_arxiv]).app.has_mark(0, mark) == (undos % 2 == 1)
}

test "undoing a removal brings back a mark that was saved with no title" {
  Fs.write_file("marks.json", `{"bookmarked": ["key:li2020"], "read": []}`)
  _ = start_with([`@article{li2020, title = {One}}`]).press("bu")
  screen = start_with([`@article{li2020, title = {Two}}`]).press("")
  expect screen.contains("Bookmarks (1)") and screen.contains("Problems (0)")
}

// A change that one of three copies of the program makes. Each has its own bibliography, and its
// screen is out of date once another has made a change.
data Toggle { desk: Few, paper: u8, mark: Mark }

fn Toggle.make(self, edit desks: List<Desk>) {
  edit app = desks[@desk].app
  app.toggle(@paper % app.library.papers.size, @mark)
}

fn desks_after(files: [([Version; 4], Few); 3], earlier: [Toggle]) -> List<Desk> {
  Fs.write_file("marks.json", each(first_marks))
  var desks = files.map(((versions, deleted)) => Desk(bibliography: file_of(versions, deleted)))
  for toggle in earlier { toggle.make(edit desks) }
  desks
}

// Returns the marks, and the problems with them, that each bibliography would have at a restart.
fn marks_everywhere(desks: [Desk]) -> List<(List<Set<Size>>, Set<Text>)> {
  saved = marks.load("marks.json")
  desks.map(
    desk => (
      Mark.all.map(mark => saved.papers_with(mark, desk.app.library)),
      Set.of(saved.problems(desk.app.library).map(problem => problem.message)),
    )
  )
}

test "each u takes every bibliography back to the marks that it had before the last change" (
  files: [([Version; 4], Few); 3],
  earlier: [Toggle; 8],
  mark: Mark,
) {
  var desks = desks_after(files, earlier)
  before = marks_everywhere(desks)
  for desk in desks {
    for paper in 0..desk.app.library.papers.size {
      var app = copy desk.app
      app.toggle(paper, mark)
      after = marks_everywhere(desks)
      for expected in [before, after, before] {
        app.undo()
        expect marks_everywhere(desks) == expected
      }
    }
  }
}

// Returns each name that the file has under each mark. A bibliography's marks go by just these.
fn saved_names() -> Set<(Mark, marks.SavedName)> {
  Set.of(
    marks.load("marks.json").marks.flat_map(saved => saved.names.map(name => (saved.mark, name)))
  )
}

test "undoing a removal adds what it took, and keeps all that other copies have changed since" (
  files: [([Version; 4], Few); 3],
  earlier: [Toggle; 8],
  choice: u8,
  meanwhile: [(Bool, u8); 3],
) {
  var desks = desks_after(files, earlier)
  marked = desks[0].marks().keys()
  if marked.is_empty() { return }
  (paper, mark) = marked[choice % marked.size]
  before = saved_names()
  desks[0].app.toggle(paper, mark)
  taken = before.difference(saved_names())

  for (is_third, other) in meanwhile {
    Toggle { desk: if is_third { 2 } else { 1 }, paper: other, mark }.make(edit desks)
  }

  kept = saved_names()
  _ = desks[0].press("u")
  expect saved_names() == kept.union(taken)
}

test "b and u leave a mark that another copy had made, though the screen didn't show it yet" {
  var desk = start_with([in_nature])
  _ = start_with([in_nature, at_arxiv]).press("b")
  screen = desk.press("bu")
  expect screen.contains("Bookmarks (1)") and screen.contains("Fox 2025 is bookmarked")
  expect start_with([at_arxiv]).has_bookmark()
}

test "u doesn't bring back the other part of a split paper, if another copy has removed that" {
  _ = start_with([in_nature, at_arxiv]).press("b")
  split = [in_nature, at_arxiv.replace("2024", "2030")]
  var desk = start_with(split)
  expect table_on(desk.press("b")) == ["Fox 2025 (0)", "★ Fox 2030 (0)"]
  _ = start_with(split).press("{down}b")
  expect table_on(desk.press("u")) == ["★ Fox 2025 (0)", "Fox 2030 (0)"]
}

test "whichever call fails in a removal or its undo, u can still bring all of the mark back" {
  _ = start_with([in_nature, at_arxiv]).press("b")
  var desk = start_with([in_nature])
  (earlier, failing) = each(("", "b"), ("b", "u"))
  _ = desk.press(earlier)

  // Another copy's bookmark makes the screen look as if the undo had been saved.
  if failing == "u" and each(false, true) { _ = start_with([in_nature]).press("b") }
  Fs.failing_calls = [each(0..=40)]
  screen = desk.press(failing)
  Fs.failing_calls = []

  is_whole = start_with([at_arxiv]).has_bookmark()
  expect screen.contains("couldn't be saved") == (is_whole == (failing == "b"))
  if not is_whole { _ = desk.press("u") }
  expect desk.has_bookmark() and start_with([at_arxiv]).has_bookmark()
}

test "a mark on a cited DOI is reported when an entry takes that DOI as its key" {
  fan = `@article{a, title = {Aaa}, cites = {10.5555/x.1}}`
  _ = start_with([fan]).press("\r{down}b")
  var screen = start_with([fan, `@article{10.5555/x.1, title = {Xxx}}`]).press("4")
  expect screen.contains("Bookmarks (0)") and screen.contains("Line 2 ")
  expect problems_on(screen) == [
    "10.5555/x.1 was a work with no entry when it was bookmarked. "
      + "That mark is kept until the paper is back.",
  ]

  screen = start_with([fan, `@article{10.5555/x.1, title = {Xxx}, doi = {10.5555/x.1}}`]).press("")
  expect screen.contains("Bookmarks (1)") and screen.contains("Problems (0)")
}
