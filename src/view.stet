// What the screen shows, and what each key does.
import extra/term_ui as ui
import extra/tui { Style }
import ./app { App, Control, Notice, Row, Section, Tab }
import ./entry { Entry }
import ./foundations
import ./library { Paper }
import ./marks { Mark }

part paper_page, ranked_lists

// A list shows its selection only while it has the focus, so one thing is highlighted at a time.
pub const theme = ui.Theme { inactive_selection: Style {} }

const muted = Style { dim: true }
const heading = Style { bold: true, color: :cyan }
const starred = Style { color: :yellow }
const ticked = Style { color: :green }
const advice = Style { color: :yellow }
const alarming = Style { bold: true, color: :red }

const section_gap = 3

// This runs again after every key, so the state may change only inside a handler.
pub fn show(edit app: App) {
  // A notice lasts until the next key.
  ui.intercept_keys(_ => {
    app.clear_notice()
    false
  })

  section_bar(edit app)
  ui.separator()

  // Each place is a component of its own, so that it starts with its own focus and scrolling.
  ui.column(height: :fill, padding: (1, 0), () => ui.component("{app.moves}", () => {
    ui.autofocus(app.place.focus.name)
    match app.place.page {
      :section(:papers) => papers_page(edit app)
      :section(:bookmarks) => bookmarks_page(edit app)
      :section(:reading_list) => reading_list_page(edit app)
      :section(:problems) => problems_page(app)
      :section(:foundations) => foundations_page(edit app)
      :paper(paper, tab) => paper_page(edit app, paper, tab)
    }

    // Opening a row leaves this page, so it has to wait until the page has been drawn.
    row_keys(edit app)
  }))

  if not app.trail.is_empty() and is_back_pressed() { app.go_back() }
  if not ui.has_focus("search") { letter_keys(edit app) }
  ui.separator()
  ui.row(padding: (1, 0), () => {
    if app.notice is some(notice) { notice_line(app, notice) } else { ui.key_help() }
  })
}

fn section_bar(edit app: App) {
  current = (app.trail.first() else app.place).page
  ui.column(padding: (1, 0), () => ui.with_size(height: :fit, (columns, _) => {
    for line in section_lines(app, columns) {
      ui.row(
        gap: section_gap,
        () => for section in line {
          ui.row(gap: 1, () => {
            ui.label("{section.key}", style: Style { bold: true })
            ui.label(section_label(app, section), style: tab_style(current == :section(section)))
            if ui.is_clicked() or ui.is_pressed(:char(section.key)) { app.show_section(section) }
          })
        },
      )
    }
  }))
}

// Breaks the bar into lines of this width, so that no count is cut off.
fn section_lines(app: App, columns: Size) -> List<List<Section>> {
  var lines = List<List<Section>>(), room = 0
  for section in Section.all {
    width = "{section.key} {section_label(app, section)}".char_count()
    if width > room {
      lines.push([])
      room = columns
    }

    lines[lines.size - 1].push(section)
    room -= width + section_gap
  }

  lines
}

fn section_label(app: App, section: Section) -> Text {
  count = match section {
    :papers => app.library.count_with_entries()
    :bookmarks => app.bookmarked.size
    :reading_list => app.suggestions.size
    :problems => app.problems.size
    :foundations => app.foundations.size
  }

  "{section.title} ({count.with_commas()})"
}

fn notice_line(app: App, notice: Notice) {
  match notice {
    :marked(paper, mark, is_set) => {
      ui.label(
        "{app.library.papers[paper].short_name()} {new_state(mark, is_set)}. Press u to undo."
      )
    }
    :not_saved(reason) => ui.text("That couldn't be saved: {reason}", style: alarming, width: :fill)
    :in_doubt(reason) => {
      ui.text("That change may not have been saved: {reason}", style: alarming, width: :fill)
    }
  }
}

table new_state(mark: Mark, is_set: Bool) -> Str {
  :bookmarked | true  => "is bookmarked"
  :bookmarked | false => "is no longer bookmarked"
  :read       | true  => "is marked as read"
  :read       | false => "is marked as unread"
}

fn letter_keys(edit app: App) {
  if ui.is_pressed(:char('/'), help: "search") { app.start_search() }
  if ui.is_pressed(:char('u')) { app.undo() }
  if ui.is_pressed(:char('q'), help: "quit") { ui.quit() }
}

fn is_back_pressed() -> Bool {
  ui.is_pressed(:escape, help: "back") or ui.is_pressed(:backspace)
}

fn papers_page(edit app: App) {
  search_line(edit app)
  if app.rows.is_empty() { return placeholder("No paper has all of those words.") }

  step_up_from_rows(app, :search)
  paper_table(edit app, "Cited by")
  preview(app)
}

fn bookmarks_page(edit app: App) {
  if app.rows.is_empty() { return placeholder("Press b on a paper to bookmark it.") }

  paper_table(edit app, "Cited by")
  preview(app)
}

fn problems_page(app: App) {
  problems = app.problems
  if problems.is_empty() {
    return placeholder("Nothing in the bibliography needs mending.")
  }

  ui.scroll_list("rows", problems.size, at => {
    problem = problems[at]
    ui.row(gap: 1, () => {
      ui.label("Line {problem.line}", style: muted, width: :fixed(11))
      ui.text(problem.message, width: :fill)
    })
  })
}

fn search_line(edit app: App) {
  var query = copy app.query
  ui.row(gap: 1, () => {
    ui.label("/", style: heading)
    hint = "title, author, year, journal or DOI"
    if ui.text_input("search", edit query, placeholder: hint) { ui.focus("rows") }
    ui.label(app.rows.size.with_noun("paper", "papers"), style: muted)
  })

  if query != app.query { app.search_for(query) }

  is_typing = ui.has_focus("search")
  if is_typing and ui.is_pressed(:down, help: "results") { ui.focus("rows") }
  if (is_typing or not query.is_empty()) and ui.is_pressed(:escape, help: "all papers") {
    app.end_search()
  }
}

// Lets Up go on from the first row to the control above the list.
fn step_up_from_rows(app: App, above: Control) {
  ui.intercept_keys(event => {
    leaves_list = event is :key(:up, :plain) and app.place.selected == 0
    if leaves_list { ui.focus(above.name) }
    leaves_list
  })
}

// The page's rows. `figure_title` is the heading of the column of numbers.
fn paper_table(edit app: App, figure_title: Str) {
  columns = [
    ui.TableColumn { title: "", width: :fixed(2) },
    ui.TableColumn { title: "Paper", width: :percent(30) },
    ui.TableColumn { title: "Title" },
    ui.TableColumn {
      title: figure_title,
      width: :fixed(max(8, widest_figure(app.rows))),
      align: :right,
    },
  ]
  app.select(ui.table_list("rows", columns, app.rows.size, app.place.selected, (at, column) => {
    row = app.rows[at]
    paper = app.library.papers[row.paper]
    match column {
      0 => mark_signs(app, row.paper)
      1 if not paper.has_entry() => ui.label("(no entry)", style: muted)
      1 => ui.label(paper.byline)
      2 => ui.label(paper.title, style: Style { dim: not paper.has_entry() })
      else => ui.label(row.figure.with_commas(), align: :right)
    }
  }))
}

fn widest_figure(rows: [Row]) -> Size {
  widest = rows.max_by(row => row.figure) else return 0
  widest.figure.with_commas().size
}

fn row_keys(edit app: App) {
  if not ui.has_focus("rows") { return }
  paper = app.selected_paper() else return
  if ui.is_pressed(:enter, help: "open") { app.open(paper) }
  mark_keys(edit app, paper)
}

fn mark_keys(edit app: App, paper: Size) {
  if ui.is_pressed(:char('b'), help: "bookmark") { app.toggle(paper, :bookmarked) }
  if ui.is_pressed(:char('r'), help: "read") { app.toggle(paper, :read) }
}

fn mark_signs(app: App, paper: Size) {
  ui.row(() => {
    ui.label(if app.has_mark(paper, :bookmarked) { "★" } else { " " }, style: starred)
    ui.label(if app.has_mark(paper, :read) { "✓" } else { " " }, style: ticked)
  })
}

// A table cuts long titles short, so the selected one is repeated below it.
fn preview(app: App) {
  paper = app.library.papers[app.selected_paper() else return]
  ui.separator()
  ui.column(height: :fixed(3), () => {
    ui.text(paper.title, style: heading)
    if paper.versions.first() is some(main) { ui.label(source_line(main), style: muted) }
  })
}

// Returns where and when a version appeared, and its identifiers.
fn source_line(version: Entry) -> Text {
  var parts = List<Text>()
  if version.is_preprint { parts.push("Preprint") }
  repeats_identifier = version.identifiers.any(id => version.venue.contains(id.value))
  if not version.venue.is_empty() and not repeats_identifier { parts.push(version.venue) }
  if version.year is some(year) { parts.push("{year}") }
  (parts + version.identifiers.map(id => id.text())).join(" · ")
}

// Takes the place of a list that's empty.
fn placeholder(message: Str) {
  ui.column(height: :fill, padding: (2, 1), () => ui.text(message, style: muted))
}
