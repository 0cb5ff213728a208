// Setting and clearing marks.
import json
import system { FakeDisk }
import ./desk { Desk, down, left, start_with, table_on }
import ./samples { in_nature }

with Fs, Disk, FileInfo, FileControl = FakeDisk.new()

test "b and r mark whatever is highlighted, and the marks are there the next time" {
  var desk = Desk()
  expect desk.press("{down}\rb").contains("★ bookmarked")
  expect desk.press("{down}r").contains("Aldous 1968 is marked as read")
  var later = Desk()
  expect later.press("").contains(" ✓ Aldous 1968") and later.press("").contains("★  Brandt")
  expect later.press("2").contains("Bookmarks (1)") and later.listed() == ["Brandt & Okafor 1984"]
}

test "a work that has no entry can be opened and marked" {
  var desk = Desk(bibliography: `@book{a, cites = {10.5555/x}}`)
  expect desk.press("\r{down}b").contains("doi:10.5555/x is bookmarked. Press u")
  expect desk.press("\r").contains("not in the bibliography") and desk.listed() == ["Anon."]
  expect desk.press("r").contains("★ bookmarked  ✓ read")
  expect desk.press(left.repeat(2))
    .contains("This work isn't suggested, since you've bookmarked it.")
}

test "two bibliographies that share a marks file and a key keep their own marks" {
  first = [`@article{li2020, title = {Bee maps}}`]
  second = [`@article{li2020, title = {Ant trails}}`]
  _ = start_with(first).press("b")
  var desk = start_with(second)
  expect desk.press("").contains("Bookmarks (0)") and desk.press("b").contains("Bookmarks (1)")
  expect desk.press("u").contains("Bookmarks (0)")
  expect start_with(first).press("").contains("Bookmarks (1)")
  expect start_with(second).press("").contains("Bookmarks (0)")
}

test "each change and each undo says which mark the paper has now" {
  var desk = start_with([`@article{a, author = {Li}, title = {Aaa}}`])
  before = desk.press("")
  expect desk.press("u") == before and not Fs.files.has("marks.json")

  steps = [
    ("r", "Li is marked as read."),
    ("r", "Li is marked as unread."),
    ("u", "Li is marked as read."),
    ("u", "Li is marked as unread."),
    ("b", "Li is bookmarked."),
    ("b", "Li is no longer bookmarked."),
  ]
  for (key, message) in steps {
    expect desk.press(key).lines().last()?.trim() == "{message} Press u to undo."
  }
}

const two_marks = [
  `{"stet_version": 2, "marks": [`,
  `  {"mark": "bookmarked", "names": [{"name": "key:j", "title": "Bee maps"},`,
  `    {"name": "doi:10.5555/j"}, {"name": "key:p", "title": "Bee Maps."},`,
  `    {"name": "arXiv:2401.00001"}]},`,
  `  {"mark": "read", "names": [{"name": "text:tanaka 1975"}]}]}`,
].join("\n")

test "the marks file has each name of a marked work, and each key's own title" {
  entries = [
    `@misc{p, author = {Fox, Ann}, title = {Bee Maps.}, year = 2024, eprint = {2401.00001}}`,
    in_nature,
    `@article{a, cites = {Tanaka 1975}}`,
  ]
  _ = start_with(entries).press("b{down}\r{down}r")
  expect json.pretty(try Fs.files["marks.json"].utf8()).trim() == json.pretty(two_marks)

  Fs.write_file("marks.json", two_marks)
  var later = start_with(entries)
  expect table_on(later.press("")) == ["★ Fox 2025 (0)", "Anon. (0)"]
  expect table_on(later.press("{down}\r")) == ["✓ Tanaka 1975 (1)"]
}
