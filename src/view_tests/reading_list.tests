// What's on the reading list, and the links that explain it.
import system { FakeDisk }
import ./desk { Desk, down, last_part, left, start_with, table_on }
import ./samples { small_lab }

with Fs, Disk, FileInfo, FileControl = FakeDisk.new()

test "the reading list ranks by shared references, and explains the highlighted paper" {
  var desk = Desk()
  expect desk.press("3").contains("Bookmark a paper")
  screen = desk.press("/hedgerows\rb3")
  expect desk.listed()[..3] == ["Patel & Kowal 2014", "Fujita & Eze 2020", "Osei & Ito 2024"]
  expect desk.app.rows[..3].map(row => row.figure)
    == [334 + 334 + 100 + 56, 334 + 100 + 56, 334 + 100 + 56]
  expect screen.contains("+334  Cites Kowal & Quist 2012 (cited by 3), as does ★ Rossi et al. 2022")
  expect screen.contains(" +56  Cites Aldous 1968 (cited by 18), as does ★ Rossi et al. 2022")
  expect screen.contains("Is cited by ★ Rossi et al. 2022")
}

test "links that don't fit below the list are all there once the paper is open" {
  var desk = Desk((80, 40))
  _ = desk.press("/hedgerows\rb/wildfire\rb/crosswinds\rb/sixteen\rb/silva\r\r{left}")
  links = desk.app.rows.size
  _ = desk.press("3")
  position = try desk.listed().find("da Silva 2025")
  expect desk.press(down.repeat(position)).contains("Enter shows all {links} links")
  score = desk.app.rows[position].figure
  screen = desk.press("\r")
  expect screen.count("Cites ") - 1 == links  // One is the tab's title.
  expect screen.words().filter_map(word => word.strip_prefix("+")?.to_int()).sum() == score
  expect screen.contains("Cites Ito 2010 (cited by 3), as do ★ Jensen et al. 2019, ★ Osei & Ito")
}

test "a classic that many bookmarks cite names a few, and leads to the rest" {
  entries = List.filled_by(8, n => Text("@book\{k{n}, author = \{N{n}}, cites = \{Frisch67}}"))
  var desk = Desk(bibliography: entries.join("\n"))
  expect desk.press("{"b{down}".repeat(7)}3\r").contains("★ N0, ★ N1, ★ N2, ★ N3 and 3 more")
  expect desk.press("{down}\r").count("★") == 7
}

test "a suggestion leaves the list when it's read or bookmarked" {
  var desk = Desk()
  _ = desk.press("/hedgerows\rb3{each("r", "b")}")
  expect not desk.listed().has("Patel & Kowal 2014")
  _ = desk.press("u")
  expect desk.listed()[0] == "Patel & Kowal 2014"
}

test "a bookmark with no entry brings the papers that cite it onto the reading list" {
  var desk = start_with([small_lab])
  screen = desk.press("/find-d-\r\r{down}{down}b")
  for count in ["Papers (22)", "Bookmarks (1)", "Foundations (0)"] { expect screen.contains(count) }
  expect table_on(desk.press("2")) == ["★ doi:10.5555/x (3)"]
  expect table_on(desk.press("3")) == ["a (0)", "b (0)", "d (0)"]
  for keys in ["", down, down] {
    expect last_part(desk.press(keys))[1..] == ["Cites ★ doi:10.5555/x"]
  }

  expect desk.press("/10.5555/x").contains("No paper has all of those words")
}
