// What `u` undoes, in each bibliography that shares the marks file.
import system { FakeDisk }
import ../marks { Mark }
import ./desk { Desk, down, key_for, start_with, table_on }
import ./samples { Few, Version, at_arxiv, file_of, first_marks, in_nature, two_papers }

with Fs, Disk, FileInfo, FileControl = FakeDisk.new()

test "u brings back a bookmark that was removed" {
  var desk = Desk()
  expect desk.press("b2b").contains("Press b on a paper")
  expect desk.press("u").contains("★  Aldous 1968")
  expect desk.press("\r").contains("Bookmarks › Aldous 1968")
}

test "undoing a removal brings the mark back in another bibliography too" {
  mark = each(Mark.all)
  _ = start_with([in_nature, at_arxiv]).press(key_for(mark))
  undos = each(0..=3)
  _ = start_with([in_nature]).press("{key_for(mark)}{"u".repeat(undos)}")
  expect start_with([at_arxiv]).app.has_mark(0, mark) == (undos % 2 == 1)
}

test "undoing a removal brings back a mark that was saved with no title" {
  Fs.write_file("marks.json", `{"bookmarked": ["key:li2020"], "read": []}`)
  _ = start_with([`@article{li2020, title = {One}}`]).press("bu")
  screen = start_with([`@article{li2020, title = {Two}}`]).press("")
  expect screen.contains("Bookmarks (1)") and screen.contains("Problems (0)")
}

test "b and u leave a mark that another copy had made, though the screen didn't show it yet" {
  var desk = start_with([in_nature])
  _ = start_with([in_nature, at_arxiv]).press("b")
  screen = desk.press("bu")
  expect screen.contains("Bookmarks (1)") and screen.contains("Fox 2025 is bookmarked")
  expect start_with([at_arxiv]).has_bookmark()
}

test "u doesn't bring back the other part of a split paper, if another copy has removed that" {
  _ = start_with([in_nature, at_arxiv]).press("b")
  split = [in_nature, at_arxiv.replace("2024", "2030")]
  var desk = start_with(split)
  expect table_on(desk.press("b")) == ["Fox 2025 (0)", "★ Fox 2030 (0)"]
  _ = start_with(split).press("{down}b")
  expect table_on(desk.press("u")) == ["★ Fox 2025 (0)", "Fox 2030 (0)"]
}

test "u undoes a change that a failed save left in the file, and not the one before" {
  var desk = start_with([two_papers])
  _ = desk.press("r")
  Fs.syncs_before_failure = 1
  expect table_on(desk.press("b")) == ["★✓ B (1)", "A (0)"]
  Fs.syncs_before_failure = none
  expect table_on(desk.press("u")) == ["✓ B (1)", "A (0)"]
}

test "u doesn't remove a mark that another copy has put back" {
  var desk = start_with([two_papers])
  _ = desk.press("bb")
  _ = start_with([two_papers]).press("b")
  Fs.syncs_before_failure = 0
  expect desk.press("r").contains("Bookmarks (1)")
  Fs.syncs_before_failure = none
  expect desk.press("u").contains("Bookmarks (1)")
}

test "whichever call fails in a removal or its undo, u can still bring all of the mark back" {
  _ = start_with([in_nature, at_arxiv]).press("b")
  var desk = start_with([in_nature])
  (earlier, failing) = each(("", "b"), ("b", "u"))
  _ = desk.press(earlier)

  // Another copy's bookmark makes the screen look as if the undo had been saved.
  if failing == "u" and each(false, true) { _ = start_with([in_nature]).press("b") }
  Fs.failing_calls = [each(0..=40)]
  screen = desk.press(failing)
  Fs.failing_calls = []

  is_whole = start_with([at_arxiv]).has_bookmark()
  expect screen.contains("couldn't be saved") == (is_whole == (failing == "b"))
  if not is_whole { _ = desk.press("u") }
  expect desk.has_bookmark() and start_with([at_arxiv]).has_bookmark()
}

// A change that one of three copies of the program makes. Each has its own bibliography, and its
// screen is out of date once another has made a change.
data Toggle { desk: Few, paper: u8, mark: Mark }

fn Toggle.make(self, edit desks: List<Desk>) {
  edit app = desks[@desk].app
  app.toggle(@paper % app.library.papers.size, @mark)
}

fn desks_after(files: [([Version; 4], Few); 3], earlier: [Toggle]) -> List<Desk> {
  Fs.write_file("marks.json", each(first_marks))
  var desks = files.map(((versions, deleted)) => Desk(bibliography: file_of(versions, deleted)))
  for toggle in earlier { toggle.make(edit desks) }
  desks
}

// Returns the marks, and the problems with them, that each bibliography would have at a restart.
fn marks_everywhere(desks: [Desk]) -> List<(List<Set<Size>>, Set<Text>)> {
  saved = marks.load("marks.json")
  desks.map(
    desk => (
      Mark.all.map(mark => saved.papers_with(mark, desk.app.library)),
      Set.of(saved.problems(desk.app.library).map(problem => problem.message)),
    )
  )
}

test "each u takes every bibliography back to the marks that it had before the last change" (
  files: [([Version; 4], Few); 3],
  earlier: [Toggle; 8],
  mark: Mark,
) {
  var desks = desks_after(files, earlier)
  before = marks_everywhere(desks)
  for desk in desks {
    for paper in 0..desk.app.library.papers.size {
      var app = copy desk.app
      app.toggle(paper, mark)
      after = marks_everywhere(desks)
      for expected in [before, after, before] {
        app.undo()
        expect marks_everywhere(desks) == expected
      }
    }
  }
}

// Returns each name that the file has under each mark. A bibliography's marks go by just these.
fn saved_names() -> Set<(Mark, marks.SavedName)> {
  Set.of(
    marks.load("marks.json").marks.flat_map(saved => saved.names.map(name => (saved.mark, name)))
  )
}

test "undoing a removal adds what it took, and keeps all that other copies have changed since" (
  files: [([Version; 4], Few); 3],
  earlier: [Toggle; 8],
  choice: u8,
  meanwhile: [(Bool, u8); 3],
) {
  var desks = desks_after(files, earlier)
  marked = desks[0].marks().keys()
  if marked.is_empty() { return }
  (paper, mark) = marked[choice % marked.size]
  before = saved_names()
  desks[0].app.toggle(paper, mark)
  taken = before.difference(saved_names())

  for (is_third, other) in meanwhile {
    Toggle { desk: if is_third { 2 } else { 1 }, paper: other, mark }.make(edit desks)
  }

  kept = saved_names()
  _ = desks[0].press("u")
  expect saved_names() == kept.union(taken)
}
