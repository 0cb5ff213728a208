// Setting and clearing marks.
import system { FakeDisk }
import ./desk { Desk, down, left, start_with }

with Fs, Disk, FileInfo, FileControl = FakeDisk.new()

test "b and r mark whatever is highlighted, and the marks are there the next time" {
  var desk = Desk()
  expect desk.press("{down}\rb").contains("★ bookmarked")
  expect desk.press("{down}r").contains("Aldous 1968 is marked as read")
  var later = Desk()
  expect later.press("").contains(" ✓ Aldous 1968") and later.press("").contains("★  Brandt")
  expect later.press("2").contains("Bookmarks (1)") and later.listed() == ["Brandt & Okafor 1984"]
}

test "a work that has no entry can be opened and marked" {
  var desk = Desk(bibliography: `@book{a, cites = {10.5555/x}}`)
  expect desk.press("\r{down}b").contains("doi:10.5555/x is bookmarked. Press u")
  expect desk.press("\r").contains("not in the bibliography") and desk.listed() == ["Anon."]
  expect desk.press("r").contains("★ bookmarked  ✓ read")
  expect desk.press(left.repeat(2))
    .contains("This work isn't suggested, since you've bookmarked it.")
}

test "two bibliographies that share a marks file and a key keep their own marks" {
  first = [`@article{li2020, title = {Bee maps}}`]
  second = [`@article{li2020, title = {Ant trails}}`]
  _ = start_with(first).press("b")
  var desk = start_with(second)
  expect desk.press("").contains("Bookmarks (0)") and desk.press("b").contains("Bookmarks (1)")
  expect desk.press("u").contains("Bookmarks (0)")
  expect start_with(first).press("").contains("Bookmarks (1)")
  expect start_with(second).press("").contains("Bookmarks (0)")
}
