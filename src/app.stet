// The state of the interface, and what the user can do to it. It knows nothing about the screen.
import ./bibtex { Problem }
import ./foundations { Foundation }
import ./library { Library }
import ./lineup { Lineup, nearest_row }
import ./marks { Change, Mark, Marks, Request, Revision }
import ./ranking { Link, Suggestion, Tie }
import ./search { Index }

// The sides from which an open paper can be seen.
pub table Tab  | title: Str {
  cites        | "Cites"
  cited_by     | "Cited by"
  cited_beside | "Cited beside"
  details      | "Details"
  why          | "Why suggested"
}

pub table Section | title: Str     | key: Char {
  papers          | "Papers"       | '1'
  bookmarks       | "Bookmarks"    | '2'
  reading_list    | "Reading list" | '3'
  problems        | "Problems"     | '4'
  foundations     | "Foundations"  | '5'
}

pub type Page = section(Section) | paper(Size, Tab)

fn Page.is_ranked(self) -> Bool { self is :section(:reading_list | :foundations) }

// A paper in a page's list. What `figure` counts depends on the page. A row that
// explains a suggestion has a `tie`.
pub data Row { paper: Size, figure: Int, tie: Tie? = none }

// The parts of a page that can have the focus.
pub type Control = rows | title | search

// `focus` is where the focus starts when the user comes to this place.
pub data Place { page: Page, selected: Size = 0, focus: Control = :rows }

// What the last key did.
pub type Notice = marked(Size, Mark, Bool) | not_saved(Text) | in_doubt(Text)

// What `u` would undo, and the paper and the mark that it was for.
data LastChange { paper: Size, mark: Mark, revision: Frozen<Revision> }

// The state is copied for each key, so what's large is shared.
pub type App {
  pub readonly library: Frozen<Library>,
  index: Frozen<Index>,
  marks_path: Path,
  // Those of the bibliography, and those of the marks as they were at the start.
  pub readonly problems: Frozen<List<Problem>>,
  pub readonly bookmarked: Frozen<Set<Size>> = Frozen.of(Set()),
  pub readonly read: Frozen<Set<Size>> = Frozen.of(Set()),
  pub readonly suggestions: Frozen<List<Suggestion>> = Frozen.of([]),
  pub readonly foundations: Frozen<List<Foundation>> = Frozen.of([]),
  last_change: LastChange? = none,
  pub readonly notice: Notice? = none,
  pub readonly query: Text = "",
  pub readonly place: Place = Place { page: :section(:papers) },
  // The places to go back to, the latest last.
  pub readonly trail: List<Place> = [],
  // This goes up at each move from one place to another.
  pub readonly moves: Int = 0,
  // The order of the reading list or Foundations, since the user last entered a section.
  lineup: Frozen<Lineup> = Frozen.of(Lineup()),
  pub readonly rows: Frozen<List<Row>> = Frozen.of([]),
}
  // The reading list is never out of date.
  claim @suggestions
    == ranking.suggest(@library.citations, @library.count_with_entries(), @bookmarked, @read)
  // It never offers a paper that's marked, or that has no entry.
  claim every each in @suggestions {
    not @bookmarked.has(each.paper)
      and not @read.has(each.paper)
      and @library.papers.get(each.paper)?.has_entry() == true
  }
  // Foundations is never out of date either, and never offers a work that's marked.
  claim @foundations == foundations.rank(@library.citations, @bookmarked, @read)
  claim every each in @foundations { not @bookmarked.has(each.work) and not @read.has(each.work) }
  // Until the user enters a section, every paper keeps its place, and a list's rows go by those.
  claim every pub method except [show_section] { @lineup.keeps(old @lineup) }
  claim every pub method {
    if (old self).is_lined_up() { @is_lined_up() }
  }

// The rows that a restart with these marks would have in the reading list or Foundations.
spec fn App.fresh_rows(self) -> [Row] {
  if @place.page == :section(:reading_list) {
    @suggestions.map(each => Row { paper: each.paper, figure: each.score })
  } else {
    @foundations.map(each => Row { paper: each.work, figure: each.score })
  }
}

// Whether a ranked list has just those rows, with their current scores, each in its place.
spec fn App.is_lined_up(self) -> Bool {
  @place.page is not :section(:reading_list | :foundations)
    or (is_permutation(@rows, @fresh_rows()) and @lineup.orders(@rows))
}

// Whether a paper has a mark on the screen just when it has that mark in `saved`.
spec fn App.shows(self, saved: Marks) -> Bool {
  every mark: Mark {
    every number: Size {
      @has_mark(number, mark)
        == (@library.papers.get(number) is some(paper) and saved.has_on_paper(mark, paper))
    }
  }
}

pub fn App.new(take library: Library, saved: Marks, take marks_path: Path) -> App {
  claim result.shows(saved) and result.is_lined_up()

  index = Frozen.of(Index.new(library))
  problems = Frozen.of((library.problems + saved.problems(library)).sorted_by(each => each.line))
  var app = App { library: Frozen.of(library), index, marks_path, problems }
  app.adopt(saved)
  app
}

pub fn App.clear_notice(edit self) { @notice = none }

pub fn App.select(edit self, row: Size) { @place.selected = row }

fn App.select_paper(edit self, paper: Size) {
  if @rows.find_where(row => row.paper == paper) is some(row) { @select(row) }
}

pub fn App.selected_paper(self) -> Size? { @rows.get(@place.selected)?.paper }

pub fn App.open(edit self, paper: Size) {
  tab: Tab = if @place.page.is_ranked() {
    :why
  } else if @library.papers[paper].has_entry() {
    :cites
  } else {
    :cited_by  // That's all that is known of a work that has no entry.
  }

  @trail.push(Place { ..@place, focus: :rows })
  @move_to(Place { page: :paper(paper, tab), focus: :title })
}

pub fn App.show_tab(edit self, tab: Tab) {
  :paper(paper, _) = @place.page else return
  @place = Place { ..@place, page: :paper(paper, tab), selected: 0 }
  @refresh()
}

pub fn App.go_back(edit self) {
  place = @trail.pop() else return
  left = @place.page
  @move_to(place)

  // New marks may have changed the list.
  :paper(paper, _) = left else return
  if @place.page.is_ranked() {
    @select(@lineup.row_near(@rows, paper))
  } else if @selected_paper() != paper {
    @select_paper(paper)
  }
}

pub fn App.show_section(edit self, section: Section) {
  claim @place.page == :section(section)
  claim if section is :reading_list | :foundations { @rows == @fresh_rows() }

  @trail.clear()
  @lineup = Frozen.of(Lineup())
  @move_to(Place { page: :section(section) })
}

pub fn App.start_search(edit self) {
  @query.clear()
  @trail.clear()
  @move_to(Place { page: :section(:papers), focus: :search })
}

pub fn App.search_for(edit self, query: Str) {
  @query = query
  @place.selected = 0
  @refresh()
}

pub fn App.end_search(edit self) {
  @query.clear()
  @move_to(Place { page: :section(:papers) })
}

pub fn App.has_mark(self, paper: Size, mark: Mark) -> Bool {
  match mark {
    :bookmarked => @bookmarked.has(paper)
    :read => @read.has(paper)
  }
}

// The mark changes on the screen only once the file has the change.
pub fn App.toggle(edit self, paper: Size, mark: Mark) {
  claim marks.save called
  claim every marks.save(_, _, _, _) returned saved { @shows(saved) }
  claim if marks.save returned _ {
    @has_mark(paper, mark) != (old self).has_mark(paper, mark)
  } else if not (marks.load returned _) {
    identical(@bookmarked, old @bookmarked) and identical(@read, old @read)
  }

  // A save that fails may have changed the file, so the screen then goes by what the file holds.
  claim (marks.load called) == not (marks.save returned _)
  claim every marks.load(_) returned held { @shows(held) }

  // It only says that nothing was saved if it has read the file, and the change isn't there.
  claim if @notice is some(:not_saved(_)) {
    marks.load returned _ and @has_mark(paper, mark) == (old self).has_mark(paper, mark)
  }

  // It asks to change just this mark of just this paper.
  claim before marks.save(_, asked, _, _) {
    asked is :change(change) and change.paper == paper and change.mark == mark
  }

  @save(paper, mark, :change(Change { paper, mark, is_set: not @has_mark(paper, mark) }))
}

// A marked paper may vanish from its list, so this is the way to mend a slip of the finger.
pub fn App.undo(edit self) {
  claim (marks.save called) == (old @last_change is not none)
  claim before marks.save(_, asked, _, _) { asked is :undo(_) }

  last = copy @last_change else return
  had_mark = @has_mark(last.paper, last.mark)
  @save(last.paper, last.mark, :undo(last.revision))
  if @place.page.is_ranked() and had_mark { @select_paper(last.paper) }
}

// Saves a change to this mark of this paper, shows the marks that the file then has, and tells the
// user how it went.
fn App.save(edit self, paper: Size, mark: Mark, request: Request) {
  claim marks.save called
  claim every marks.save(_, _, _, _) returned saved { @shows(saved) }

  // A save that fails may have changed the file, so the screen then goes by what the file holds.
  claim (marks.load called) == not (marks.save returned _)
  claim every marks.load(_) returned held { @shows(held) }
  claim if not (marks.save returned _) and not (marks.load returned _) {
    identical(@bookmarked, old @bookmarked) and identical(@read, old @read)
  }

  // It only says that nothing was saved if it has read the file, and the change isn't there.
  claim if @notice is some(:not_saved(_)) {
    marks.load returned _ and match request {
      :change(change) => @has_mark(change.paper, change.mark) != change.is_set
      :undo(revision) => every marks.load(_) returned held { not held.has_undone(revision) }
    }
  }

  var made = Revision {}
  saved = marks.save(@marks_path, request, @library, edit made) catch failure {
    held = marks.load(@marks_path) catch _ {
      @notice = :in_doubt("{failure}")
      return
    }

    @adopt(held)
    if @is_carried_out(request, held) {
      // A power cut may still lose it.
      @notice = :in_doubt("{failure}")
      @last_change = LastChange { paper, mark, revision: Frozen.of(made) }
    } else {
      @notice = :not_saved("{failure}")
    }

    return
  }

  @adopt(saved)

  // The notice goes by the screen, since another copy's mark may stay after an undo.
  @notice = :marked(paper, mark, @has_mark(paper, mark))
  @last_change = LastChange { paper, mark, revision: Frozen.of(made) }
}

// Whether the marks that are on the screen, which are `shown`, have what was asked for.
fn App.is_carried_out(self, request: Request, shown: Marks) -> Bool {
  match request {
    :change(change) => @has_mark(change.paper, change.mark) == change.is_set
    :undo(revision) => shown.has_undone(revision)
  }
}

fn App.adopt(edit self, saved: Marks) {
  claim @shows(saved) and identical(@library, old @library)
  claim @is_lined_up() and @lineup.keeps(old @lineup) and @place.page == old @place.page

  @bookmarked = Frozen.of(saved.papers_with(:bookmarked, @library))
  @read = Frozen.of(saved.papers_with(:read, @library))
  @suggestions = Frozen.of(
    ranking.suggest(@library.citations, @library.count_with_entries(), @bookmarked, @read)
  )
  @foundations = Frozen.of(foundations.rank(@library.citations, @bookmarked, @read))

  before = @rows.map(row => row.paper)
  @refresh()
  if @place.page.is_ranked() { @select(nearest_row(@rows, before, @place.selected)) }
}

fn App.move_to(edit self, place: Place) {
  @place = place
  @moves += 1
  @refresh()
}

fn App.refresh(edit self) {
  claim @is_lined_up() and @lineup.keeps(old @lineup)
  claim if @place.page.is_ranked() and (old @lineup).is_new() { @rows == @fresh_rows() }

  var rows = @rows_of(@place.page)
  if @place.page.is_ranked() { rows = @lineup.edit_value(lineup => lineup.arrange(rows)) }
  @rows = Frozen.of(rows)
}

// The reading list and Foundations come freshly ranked.
fn App.rows_of(self, page: Page) -> List<Row> {
  citations = @library.citations
  match page {
    :section(:bookmarks) => @most_cited_first(@bookmarked.keys().sorted())
    :section(:papers) => {
      found = @index.find(@query)
      @most_cited_first(found.by_heading) + @most_cited_first(found.by_abstract)
    }
    :section(:reading_list) =>
      @suggestions.map(each => Row { paper: each.paper, figure: each.score })
    :section(:foundations) => @foundations.map(each => Row { paper: each.work, figure: each.score })
    :section(:problems) | :paper(_, :details) => []
    :paper(paper, :why) => @foundation_links(paper) + @reading_links(paper)
    :paper(paper, :cites) => @most_cited_first(citations.cites[paper])
    :paper(paper, :cited_by) => @most_cited_first(citations.cited_by[paper])
    :paper(paper, :cited_beside) => {
      citations.cited_beside(paper).map(each => Row { paper: each.paper, figure: each.times })
    }
  }
}

// Whether the page is a list whose order isn't that of a fresh ranking.
pub fn App.is_out_of_order(self) -> Bool {
  claim result
    == (@place.page is :section(:reading_list | :foundations)
      and @rows.map(row => row.paper) != @fresh_rows().map(row => row.paper))

  if not @place.page.is_ranked() { return false }
  ranked = @rows_of(@place.page)
  if ranked.size != @rows.size { return true }
  for at, row in ranked {
    if row.paper != @rows[at].paper { return true }
  }

  false
}

// Returns a row for each link that has put this paper on the reading list.
pub fn App.reading_links(self, paper: Size) -> List<Row> {
  suggestion = @suggestions.first_where(each => each.paper == paper) else return []
  suggestion.links(@library.citations).map(row_for)
}

// Returns a row for each link that has put this work in Foundations.
pub fn App.foundation_links(self, work: Size) -> List<Row> {
  found = @foundations.first_where(each => each.work == work) else return []
  found.links().map(row_for)
}

fn row_for(link: Link) -> Row {
  Row { paper: link.paper, figure: link.points, tie: link.tie }
}

pub fn App.bookmarks_citing(self, work: Size) -> List<Size> {
  @library.citations.cited_by[work].filter(paper => @bookmarked.has(paper))
}

fn App.most_cited_first(self, papers: [Size]) -> List<Row> {
  var rows = papers.map(paper => Row { paper, figure: @library.times_cited(paper) })
  rows.sort_by_int(row => -row.figure)
  rows
}
