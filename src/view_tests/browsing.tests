// Listing, opening and searching papers, and the section bar.
import system { FakeDisk }
import ./desk { Desk, down, escape, last_part, left, right, start_with, table_on, up }
import ./samples { article }

with Fs, Disk, FileInfo, FileControl = FakeDisk.new()

test "the papers are listed, the most cited first" {
  var desk = Desk()
  expect desk.press("").contains("The Orientation of Bees")
  expect desk.listed().size == 20 and desk.listed()[..2] == ["Aldous 1968", "Brandt & Okafor 1984"]
}

test "an open paper leads to what it cites, what cites it and what's cited beside it" {
  var desk = Desk()
  expect desk.press("{down}\r").contains("Papers › Brandt & Okafor 1984")
  expect desk.listed() == ["Aldous 1968"]
  _ = desk.press(right)
  expect desk.listed().size == 10 and desk.listed()[0] == "Haddad & Brandt 1999"
  expect desk.press(right).contains("Together")
  expect desk.listed()[0] == "Aldous 1968" and desk.app.rows[0].figure == 10
  expect desk.press("{left}{down}\r").contains("› Haddad & Brandt 1999")
}

test "the highlight moves between an open paper's title and its list" {
  var desk = Desk()
  _ = desk.press("{down}\r")
  expect desk.highlighted().starts_with("A method for training")
  _ = desk.press(down)
  expect desk.highlighted().contains("Aldous 1968")
  _ = desk.press(up)
  expect desk.highlighted().starts_with("A method for training")
}

test "going back retraces each step" {
  var desk = Desk()
  _ = desk.press("{down}\r{right}{down}{down}")
  before = desk.highlighted()
  _ = desk.press("\r{escape}")
  expect desk.highlighted() == before
  _ = desk.press("\x7f")
  expect desk.highlighted().contains("Brandt & Okafor 1984") and desk.app.trail.is_empty()
}

fn breadcrumbs_on(screen: Str) -> Text? {
  Text((try screen.lines().first_where(line => line.contains("›"))).trim())
}

test "the line above the title has the last four steps of the way here" {
  var desk = start_with([
    article("A", "B"),
    article("B", "C"),
    article("C", "D"),
    article("D", "E"),
    article("E"),
  ])
  _ = desk.press("/find-A-\r\r{down}\r")
  expect breadcrumbs_on(desk.press("{down}\r")) == "Papers › A › B › C"
  expect breadcrumbs_on(desk.press("{down}\r")) == "… › A › B › C › D"
  expect breadcrumbs_on(desk.press(escape)) == "Papers › A › B › C"
}

test "editors stand in for missing authors, a key for a title, and a school comes before a publisher" {
  var desk = start_with([
    `@book{e, editor = {Ito, Ken and Li, Bo}, year = 2001, title = {Hives},`,
    `  publisher = {Comb Press}}`,
    `@phdthesis{t, author = {Fox, Ann}, editor = {Wu, Di}, year = 2002, school = {Leeds},`,
    `  publisher = {Comb Press}}`,
  ])
  expect table_on(desk.press("")) == ["Ito & Li 2001 (0)", "Fox 2002 (0)"]
  expect last_part(desk.press("")) == ["Hives", "Comb Press · 2001"]
  expect last_part(desk.press(down)) == ["t", "Leeds · 2002"]
}

test "a search narrows the list as it's typed, and its letters aren't shortcuts" {
  var desk = Desk()
  expect desk.press("/quist ko").contains("1 paper") and desk.listed() == ["Kowal & Quist 2012"]
  expect desk.press("\r\r").contains("Papers › Kowal & Quist 2012")
  expect desk.press(escape).contains("1 paper")
  expect desk.press(escape).contains("20 papers")
}

test "a search can start from an open paper, and one that finds nothing can be mended" {
  var desk = Desk()
  expect desk.press("\r/odometerx\r").contains("No paper has all of those words")
  _ = desk.press("\x7f")

  // The second is cited more often, but has the word only in its abstract.
  expect desk.listed() == ["da Silva 2025", "Jensen et al. 2019"]
}

test "the section bar takes as many lines as it needs to show each section whole" {
  columns = each(30..=100)
  var desk = Desk((columns, 24))
  _ = desk.press("/hedgerows\rb")
  labels = [
    "1 Papers (20)",
    "2 Bookmarks (1)",
    "3 Reading list (19)",
    "4 Problems (1)",
    "5 Foundations (0)",
  ]
  for label in labels {
    _ = desk.click(label)
    expect desk.app.place.page is :section(shown) and label.contains(shown.title)
  }

  lines = desk.press("").lines().find_where(line => line.starts_with("──"))
  expect (lines == 1) == (columns >= 92)
}
