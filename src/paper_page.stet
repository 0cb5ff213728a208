// The page of one open paper: what it is, and a tab for each way to move on from it.
part of view

fn paper_page(edit app: App, number: Size, tab: Tab) {
  shared_library = copy app.library
  paper = shared_library.papers[number]
  ui.row(gap: 2, () => {
    ui.label(breadcrumbs(app), style: muted, width: :fill)
    if app.has_mark(number, :bookmarked) { ui.label("★ bookmarked", style: starred) }
    if app.has_mark(number, :read) { ui.label("✓ read", style: ticked) }
  })

  // The title can be highlighted as a row can, and then the keys act on the open paper.
  ui.control("title", has_focus => {
    ui.text(paper.title, style: Style { ..heading, reverse: has_focus })
    mark_keys(edit app, number)
    if not app.rows.is_empty() and ui.is_pressed(:down) { ui.focus("rows") }
  })

  summary(paper)
  ui.label("")
  chosen = tab_bar(app, number, tab)
  ui.separator()
  if not app.rows.is_empty() { step_up_from_rows(app, :title) }
  match tab {
    :details if paper.has_entry() => details(paper)
    _ if app.rows.is_empty() => placeholder(why_empty(app, number, tab))
    :cited_beside => paper_table(edit app, "Together")
    :why => link_list(edit app, number)
    else => paper_table(edit app, "Cited by")
  }

  // This replaces the rows, so it has to wait until they've been drawn.
  if chosen is some(next) { app.show_tab(next) }
}

// Returns the last few steps of the way here.
fn breadcrumbs(app: App) -> Text {
  steps = (app.trail + [app.place]).last_items(4).map(place => match place.page {
    :section(section) => Text(section.title)
    :paper(paper, _) => app.library.papers[paper].short_name()
  })

  "{if app.trail.size >= 4 { "… › " } else { "" }}{steps.join(" › ")}"
}

fn summary(paper: Paper) {
  [main, ..] = paper.versions else return ui.label("Cited here, but not in the bibliography.")
  ui.label(main.authors.full())
  ui.label(source_line(main), style: muted)
  if paper.versions.size > 1 {
    others = paper.versions[1..].map(version => source_line(version))
    ui.label("Also as: {others.join("; ")}", style: muted)
  }
}

// Shows each entry that was folded into this paper, so that a wrong fold can be seen and mended.
fn details(paper: Paper) {
  var runs = List<tui.Run>()
  for version in paper.versions {
    runs.push(tui.Run {
      text: "Entry {version.key}, on line {version.line}",
      style: Style { bold: true },
    })

    lines = [
      version.title,
      version.authors.full(),
      source_line(version),
      version.keywords,
      version.abstract,
    ]
    runs.push(tui.Run { text: "\n{lines.filter(line => not line.is_empty()).join("\n")}\n\n" })
  }

  // The title keeps the focus here, so that b and r still have a paper to act on.
  ui.scroll("details", takes_focus: false, () => ui.styled_text(runs))
  if ui.is_pressed(:down) { ui.scroll_by("details", 1) }
  if ui.is_pressed(:up) { ui.scroll_by("details", -1) }
}

// Returns the tab that a click or an arrow has just chosen.
fn tab_bar(app: App, paper: Size, current: Tab) -> Tab? {
  var chosen: Tab? = none
  ui.row(
    gap: 3,
    () => for tab in Tab.all {
      count = match tab {
        :cites => " {app.library.citations.cites[paper].size.with_commas()}"
        :cited_by => " {app.library.times_cited(paper).with_commas()}"
        :cited_beside | :details | :why => Text()
      }

      ui.row(() => {
        ui.label("{tab.title}{count}", style: tab_style(tab == current))
        if ui.is_clicked() { chosen = tab }
      })
    },
  )

  if ui.is_pressed(:left) { chosen = tab_after(current, -1) }
  if ui.is_pressed(:right, help: "tab") { chosen = tab_after(current, 1) }
  chosen
}

fn tab_after(tab: Tab, steps: Int) -> Tab { Tab.all[(Int(tab) + steps).floor_mod(Tab.all.size)] }

fn tab_style(is_current: Bool) -> Style {
  if is_current { Style { ..heading, underline: true } } else { muted }
}

fn why_empty(app: App, paper: Size, tab: Tab) -> Text {
  has_entry = app.library.papers[paper].has_entry()
  noun = if has_entry { "paper" } else { "work" }
  match tab {
    :cites if has_entry => "The bibliography lists no references for this paper."
    :cites => "This work has no entry, so its references aren't known."
    :cited_by => "No paper in the bibliography cites this one."
    :cited_beside => "No paper in the bibliography cites this one along with another."
    :details => "This work has no entry, so nothing more is known of it."
    :why if app.has_mark(paper, :bookmarked) =>
      "This {noun} isn't suggested, since you've bookmarked it."
    :why if app.has_mark(paper, :read) => "This {noun} isn't suggested, since you've read it."
    :why if not has_entry => "This work isn't suggested, since it has no entry.\n"
      + "It would be in Foundations if two of your bookmarks cited it."
    :why => "This paper isn't suggested, since nothing ties it to a bookmark."
  }
}
