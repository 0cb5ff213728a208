// Runs the program for the tests in this folder, and reads its screen. Each of the other files
// tests one subject, apart from samples.tests, which has the bibliographies that they share.
import extra/term_ui as ui
import extra/tui
import ../app { App, Tab }
import ../library
import ../marks { Mark }
import ../view

const example: [u8] = embed "../../examples/bee-lab.bib"

pub const up = "\x1b[A"
pub const down = "\x1b[B"
pub const right = "\x1b[C"
pub const left = "\x1b[D"
pub const end = "\x1b[F"
pub const escape = "\x1b"

// One running copy of the program. Its Session runs the view with no terminal.
pub data Desk { app: App, session: ui.Session }

pub fn Desk.new(size: (Int, Int) = (80, 24), bibliography: [u8] = example) -> Desk {
  app = App.new(library.read(bibliography), marks.load("marks.json"), "marks.json")
  Desk { app, session: ui.Session.new(size, view.theme) }
}

// Starts the program on a bibliography of these entries. Every start has the same marks file.
pub fn start_with(entries: [Str]) -> Desk { Desk((160, 40), entries.join("\n")) }

pub fn with_bookmarks(bibliography: Str, articles: [Str]) -> Desk {
  var desk = Desk((80, 40), bibliography)
  desk.press_on(articles, "b")
  desk
}

// Adds articles by Li and Ito that both cite `names`, bookmarks Li's and shows the reading list.
pub fn citing(entries: [Str], names: Str) -> Desk {
  file = [
    entries.join("\n"),
    "@article\{a, author = \{Li, Bo}, title = \{Aaa}, cites = \{{names}}}",
    "@article\{b, author = \{Ito, K}, title = \{Bbb}, cites = \{{names}}}",
  ]
  var desk = start_with(file)
  _ = desk.press("/aaa\rb3")
  desk
}

pub fn Desk.render(edit self) -> tui.Frame {
  @session.render((edit provider) => with ui.View = edit provider { view.show(edit @app) })
}

// Returns the text on the screen after these keys.
pub fn Desk.press(edit self, keys: Str) -> Text {
  @session.send_keys(keys)
  @render().text()
}

// Highlights each of these articles in turn, and presses the keys.
pub fn Desk.press_on(edit self, articles: [Str], keys: Str) {
  for key in articles { _ = @press("/find-{key}-\r{keys}") }
}

pub fn key_for(mark: Mark) -> Str {
  if mark == :read { "r" } else { "b" }
}

// Clicks on the first place where the screen has this text, and returns the screen after that.
pub fn Desk.click(edit self, text: Str) -> Text {
  lines = @render().text().lines().map(line => Text(line))
  row = lines.find_where(line => line.contains(text)) else panic("the screen has no {text}")
  column = lines[row].cut_text(text).0.char_count()
  @session.send_event(:mouse(tui.MouseEvent { act: :press(:left), column, row, mods: :plain }))
  @render().text()
}

// Opens a paper or a cited work at one of its tabs, without any key or click on that page.
pub fn Desk.open_at(edit self, paper: Size, tab: Size) {
  @app.open(paper)
  @app.show_tab(Tab.all[tab])
  _ = @render()
}

pub fn Desk.highlighted(edit self) -> Text { ui.highlighted_text(@render()) }

pub fn Desk.listed(self) -> List<Text> {
  @app.rows.map(row => @app.library.papers[row.paper].short_name())
}

pub fn Desk.marks(self) -> Set<(Size, Mark)> {
  Set.of(
    @app.bookmarked.map(paper => (paper, Mark.bookmarked))
      + @app.read.map(paper => (paper, Mark.read))
  )
}

pub fn Desk.has_bookmark(self) -> Bool { not @app.bookmarked.is_empty() }

// Returns the number of papers, and the top row of the reading list.
pub fn Desk.count_and_top(edit self) -> (Size, Text) {
  (@app.library.count_with_entries(), table_on(@press("3"))[0])
}

// Reads a table of papers off the screen, with each row like "★ Rossi et al. 2022 (0)".
pub fn table_on(screen: Str) -> List<Text> {
  lines = screen.lines()
  header = lines.find_where(line => line.trim().starts_with("Paper  ")) else return []
  var rows = List<Text>()
  for line in lines[header + 1..] {
    cells = line.split_text("  ").filter(cell => not cell.is_blank()).map(cell => Text(cell.trim()))
    [.., title, figure] = cells else break
    name = cells[..cells.size - 2].join(" ")
    rows.push("{name.replace("(no entry)", title)} ({figure})")
  }

  rows
}

// Returns the lines that are between the screen's last two rules.
pub fn last_part(screen: Str) -> List<Text> {
  parts = screen.lines().split_where(line => line.contains("────"))
  parts[parts.size - 2].filter(line => not line.is_blank()).map(line => Text(line.trim()))
}

// Reads the problems off a screen that's wide enough for each to take one line.
pub fn problems_on(screen: Str) -> List<Text> {
  screen.lines().filter_map(line => Text((try (try line.strip_prefix(" Line ")).cut(' ').1).trim()))
}
