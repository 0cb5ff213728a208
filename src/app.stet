// The state of the interface, and what the user can do to it. It knows nothing about the screen.
import ./library { Library }

// The sides from which an open paper can be seen.
pub table Tab  | title: Str {
  cites        | "Cites"
  cited_by     | "Cited by"
  cited_beside | "Cited beside"
}

pub type Page = papers | paper(Size, Tab)

// A paper in a page's list. What `figure` counts depends on the page.
pub data Row { paper: Size, figure: Int }

// `was_left` means that one of its rows has been opened.
pub data Place { page: Page, selected: Size = 0, was_left: Bool = false }

// The state is copied for each key, so what's large is shared.
pub type App {
  pub readonly library: Frozen<Library>,
  pub readonly place: Place = Place { page: :papers },
  // The places to go back to, the latest last.
  pub readonly trail: List<Place> = [],
  pub readonly rows: Frozen<List<Row>> = Frozen.of([]),
}

pub fn App.new(take library: Library) -> App {
  var app = App { library: Frozen.of(library) }
  app.refresh()
  app
}

pub fn App.select(edit self, row: Size) { @place.selected = row }

pub fn App.selected_paper(self) -> Size? { @rows.get(@place.selected)?.paper }

pub fn App.open(edit self, paper: Size) {
  // Nothing is known of what a missing work cites.
  tab: Tab = if @library.papers[paper].has_entry() { :cites } else { :cited_by }
  @trail.push(Place { ..@place, was_left: true })
  @place = Place { page: :paper(paper, tab) }
  @refresh()
}

pub fn App.show_tab(edit self, tab: Tab) {
  :paper(paper, _) = @place.page else return
  @place = Place { ..@place, page: :paper(paper, tab), selected: 0 }
  @refresh()
}

pub fn App.go_back(edit self) {
  @place = @trail.pop() else return
  @refresh()
}

fn App.refresh(edit self) { @rows = Frozen.of(@rows_of(@place.page)) }

fn App.rows_of(self, page: Page) -> List<Row> {
  citations = @library.citations
  match page {
    :papers => @most_cited_first(List.filled_by(@library.entry_count(), paper => Size(paper)))
    :paper(paper, :cites) => @most_cited_first(citations.cites[paper])
    :paper(paper, :cited_by) => @most_cited_first(citations.cited_by[paper])
    :paper(paper, :cited_beside) => {
      citations.cited_beside(paper).map(each => Row { paper: each.paper, figure: each.times })
    }
  }
}

fn App.most_cited_first(self, papers: [Size]) -> List<Row> {
  var rows = papers.map(paper => Row { paper, figure: @library.times_cited(paper) })
  rows.sort_by_int(row => -row.figure)
  rows
}
