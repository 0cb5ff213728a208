// An open paper's tabs, and the arrows and clicks that lead from one to another.
import system { FakeDisk }
import ./desk { Desk, down, end, escape, last_part, left, right, start_with, table_on }

with Fs, Disk, FileInfo, FileControl = FakeDisk.new()

test "the details show each version, and scroll" {
  var desk = Desk()
  screen = desk.press("/sixteen\r\r{down}{left}{left}")
  expect screen.contains("Also as: Preprint · 2018 · arXiv:1800.00001")
  expect screen.contains("We join a sky compass")
    and screen.contains("Entry jensen2018pre, on line")
  expect desk.press("b").contains("★ bookmarked")
  desk.session.resize((80, 16))
  expect not desk.press("").contains("A circuit model")
  expect desk.press(down.repeat(9)).contains("A circuit model")
}

test "an empty tab says why" {
  var desk = Desk()
  expect desk.press("\r").contains("lists no references")
}

test "each empty list or tab has its own reason" {
  var desk = start_with([`@article{a, author = {Li}, cites = {10.5555/x}}`])
  (keys, reason) = each<(Text, Text)>(
    ("4", "Nothing in the bibliography needs mending."),
    ("3", "No unread paper is tied to your bookmarks."),
    ("\r{right}", "No paper in the bibliography cites this one."),
    ("\r{right}{right}", "No paper in the bibliography cites this one along with another."),
    ("\r{down}\r{left}", "This work has no entry, so its references aren't known."),
    ("\r{down}\r{right}{right}", "This work has no entry, so nothing more is known of it."),
  )
  expect last_part(desk.press("b{keys}")) == [reason]
}

// These keys open Patel & Kowal 2014 from the reading list, on "Why suggested".
const open_suggestion = "/hedgerows\rb3\r"

const cited_by_patel: List<Text> = [
  "Aldous 1968 (18)",
  "Brandt & Okafor 1984 (10)",
  "Quist & Okafor 1992 (4)",
  "Kowal & Quist 2012 (3)",
  "doi:10.5555/radar.2001.4 (3)",
]

test "Right leads from a suggestion's links to what it cites" {
  var desk = Desk()
  expect table_on(desk.press("{open_suggestion}{right}")) == cited_by_patel
}

test "Right goes round the tabs and back to the links" {
  var desk = Desk()
  screen = desk.press("{open_suggestion}{right.repeat(5)}")
  expect screen.contains("Score 824.") and screen.contains("Is cited by ★ Rossi et al. 2022")
  expect screen.words().filter_map(word => word.strip_prefix("+")?.to_int()) == [334, 334, 100, 56]
  expect desk.listed().size == 5
}

test "a click leads from a suggestion's links to what cites it" {
  var desk = Desk()
  _ = desk.press(open_suggestion)
  expect table_on(desk.click("Cited by 3"))
    == ["Novák 2016 (4)", "Osei & Ito 2024 (1)", "★ Rossi et al. 2022 (0)"]
}

test "a click leads from a suggestion's links to what's cited beside it" {
  var desk = Desk()
  _ = desk.press(open_suggestion)
  rows = table_on(desk.click("Cited beside"))
  expect rows.size == 9
  expect rows[..3] == ["Aldous 1968 (3)", "Haddad & Brandt 1999 (2)", "Brandt & Okafor 1984 (2)"]
}

test "Right leads on from the reason that a paper isn't suggested" {
  var desk = Desk()
  expect desk.press("/displaced\r\r{right.repeat(4)}")
    .contains("This paper isn't suggested, since nothing ties it to a bookmark.")
  expect table_on(desk.press(right)) == cited_by_patel
}

test "a click leads on from the reason that a work with no entry isn't suggested" {
  var desk = Desk()
  _ = desk.press("{open_suggestion}{right}{down.repeat(5)}\r")
  screen = desk.press(right.repeat(3))
  expect screen.contains("› doi:10.5555/radar.2001.4")
  expect screen.contains("This work isn't suggested, since it has no entry.")
  expect table_on(desk.click("Cited by 3"))
    == ["Kowal & Quist 2012 (3)", "Patel & Kowal 2014 (3)", "★ Rossi et al. 2022 (0)"]
}

// The tabs from left to right, as the user sees them.
const tab_titles: List<Text> = ["Cites", "Cited by", "Cited beside", "Details", "Why suggested"]

// Returns the screen without its help line, which changes with the focus.
fn Desk.page(edit self) -> Text { @render().text().lines()[..23].join("\n") }

// Returns the position of the tab that's underlined.
fn Desk.tab(edit self) -> Size? {
  // At 80 columns, the section bar has the first two lines.
  run = try @render().runs()[2..].flat_map(runs => runs).first_where(run => run.style.underline)
  tab_titles.find_where(title => run.text.starts_with(title))
}

test "every arrow and click, from every tab of every paper, shows the tab that it leads to" {
  var fresh = Desk()
  _ = fresh.press(each("", "/hedgerows\rb/wildfire\rr{escape}", "/hedgerows\rb/displaced\rb5"))
  paper = each(0..fresh.app.library.papers.size)
  var pages = List<Text>()
  for tab in 0..5 {
    var desk = copy fresh
    desk.open_at(paper, tab)
    pages.push(desk.page())
  }

  for from in 0..5 {
    // The highlight is on the title, or on the last row if there is one.
    for keys in ["", "{down}{end}"] {
      var start = copy fresh
      start.open_at(paper, from)
      _ = start.press(keys)
      for (arrow, to) in [(right, (from + 1) % 5), (left, (from + 4) % 5)] {
        var desk = copy start
        _ = desk.press(arrow)
        expect desk.tab() == to and desk.page() == pages[to]
      }

      for to, title in tab_titles {
        var desk = copy start
        _ = desk.click(title)

        // Details that are already on show stay where they were scrolled to.
        expected = if to == from and title == "Details" { start.page() } else { pages[to] }
        expect desk.tab() == to and desk.page() == expected
      }
    }
  }
}
