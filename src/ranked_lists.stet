// The reading list and Foundations, and the links that explain each suggestion.
part of view

// How many lines below a list are for the highlighted paper's links.
const link_lines = 6

// Naming every bookmark that cites a classic could overflow the screen. Its own page has them all.
const most_names = 4

fn reading_list_page(edit app: App) {
  if app.bookmarked.is_empty() {
    return placeholder("Bookmark a paper with b, and the ones around it will be ranked here.")
  }

  if app.rows.is_empty() {
    return placeholder("No unread paper is tied to your bookmarks.")
  }

  paper_table(edit app, "Score")
  paper = app.selected_paper() else return
  rule_below(app, :reading_list)
  ui.label(app.library.papers[paper].title, style: heading)
  first_links(app, app.reading_links(paper))
}

fn foundations_page(edit app: App) {
  if app.rows.is_empty() { return placeholder(why_no_foundations(app)) }

  paper_table(edit app, "Score")
  work = app.selected_paper() else return
  links = app.foundation_links(work)
  rule_below(app, :foundations)
  ui.label(app.library.papers[work].title, style: heading)
  ui.label(citing_papers(app, work, links.size), style: muted)
  first_links(app, links)
}

// The offer to rank a list again is in this line, so that no row has to move to make room for it.
fn rule_below(app: App, list: Section) {
  if not app.is_out_of_order() { return ui.separator() }

  ui.row(gap: 1, () => {
    ui.label("This order is out of date. Press {list.key} to rank it again.", style: advice)
    ui.column(width: :fill, () => ui.separator())
  })
}

fn why_no_foundations(app: App) -> Str {
  if app.bookmarked.size < 2 {
    "You have fewer than two bookmarks. The works that two or more of them cite will be ranked here."
  } else if not foundations.shared_references(app.library.citations, app.bookmarked).is_empty() {
    "You've bookmarked or read every work that two or more of your bookmarks cite."
  } else {
    "No work is cited by two or more of your bookmarks."
  }
}

fn citing_papers(app: App, work: Size, bookmarks: Size) -> Text {
  times = app.library.times_cited(work)
  "Cited by {times.with_commas()} papers, {bookmarks.with_commas()} of them bookmarks."
}

// Shows as many of the highlighted work's links as fit below a list.
fn first_links(app: App, links: [Row]) {
  fits = links.size <= link_lines
  width = points_width(links)
  ui.column(height: :fixed(link_lines), () => {
    for link in links.first_items(if fits { link_lines } else { link_lines - 1 }) {
      beside_points(link, width, () => ui.label(describe_link(app, link)))
    }

    if not fits {
      ui.label("{" ".repeat(width)}  … Enter shows all {links.size} links.", style: muted)
    }
  })
}

// Lists all of the open work's links in full. Each can be followed. If it's on both lists, each has
// its heading above its own links, and one line keeps both scores in sight.
fn link_list(edit app: App, work: Size) {
  rows = copy app.rows
  split = rows.partition_point(link => link.tie == :builds_on)
  (built_on, tied) = (rows[..split], rows[split..])
  is_on_both = not built_on.is_empty() and not tied.is_empty()
  if is_on_both {
    ui.label(
      "On two lists: Foundations with {score_text(built_on)}, and the reading list with {score_text(tied)}."
    )
  } else if tied.is_empty() {
    foundations_heading(app, work, built_on)
  } else {
    reading_list_heading(tied)
  }

  width = points_width(rows)
  app.select(ui.list("rows", rows.size, app.place.selected, at => {
    link = rows[at]
    if is_on_both and at == 0 { foundations_heading(app, work, built_on) }
    if is_on_both and at == split { reading_list_heading(tied) }
    beside_points(link, width, () => {
      ui.text(describe_link(app, link))
      paper = app.library.papers[link.paper]
      if paper.has_entry() { ui.label(paper.title, style: muted) }
    })
  }))
}

fn score_text(links: [Row]) -> Text { links.sum(link => link.figure).with_commas() }

fn foundations_heading(app: App, work: Size, links: [Row]) {
  list_heading(:foundations, "Score {score_text(links)}. {citing_papers(app, work, links.size)}")
}

fn reading_list_heading(links: [Row]) {
  list_heading(
    :reading_list,
    "Score {score_text(links)}. The fewer papers cite a shared reference, the more it counts.",
  )
}

fn list_heading(list: Section, summary: Str) {
  ui.label(list.title, style: heading)
  ui.label(summary)
}

fn points_width(links: [Row]) -> Size { "+".size + max(3, widest_figure(links)) }

fn beside_points(link: Row, width: Size, children: fn()) {
  ui.row(gap: 2, () => {
    points = if link.figure == 0 { Text() } else { "+{link.figure.with_commas()}" }
    ui.label(points, style: ticked, align: :right, width: :fixed(width))
    ui.column(width: :fill, children)
  })
}

fn describe_link(app: App, link: Row) -> Text {
  name = app.library.papers[link.paper].short_name()
  match link.tie else panic("an explanation's rows have ties") {
    :cites => "Cites ★ {name}"
    :cited_by => "Is cited by ★ {name}"
    :builds_on => "★ {name} cites it"
    :shared => {
      times = app.library.times_cited(link.paper).with_commas()
      bookmarks = app.bookmarks_citing(link.paper)
      verb = if bookmarks.size == 1 { "does" } else { "do" }
      "Cites {name} (cited by {times}), as {verb} {name_bookmarks(app, bookmarks)}"
    }
  }
}

fn name_bookmarks(app: App, bookmarks: [Size]) -> Text {
  named = bookmarks.first_items(most_names).map(paper => "★ {app.library.papers[paper].byline}")
  others = bookmarks.size - named.size
  if others == 0 { named.join(", ") } else { "{named.join(", ")} and {others} more" }
}
