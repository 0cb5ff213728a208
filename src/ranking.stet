// Ranks the unread papers by the references that they share with the bookmarked ones.
import ./citations { Citations, is_rising }

// Each work has this many points, which are divided among the papers that cite it.
const points_per_work = 1000

// The three lists are the links that put the paper on the reading list. `shared` has its references
// that a bookmark cites too, and `cites` and `cited_by` have bookmarks.
pub data Suggestion {
  paper: Size,
  score: Int,
  shared: List<Size>,
  cites: List<Size>,
  cited_by: List<Size>,
}

pub fn Suggestion.direct_links(self) -> Int { @cites.size + @cited_by.size }

// Returns what it's worth to share a reference that this many papers cite.
pub fn points(times_cited: Size) -> Int {
  require times_cited > 0

  // It's the paper's share of 1,000 points, rounded up.
  claim (result - 1) * times_cited < 1000 <= result * times_cited

  // Even a classic counts for something, but for very little.
  claim 1 <= result <= 1000
  claim if times_cited >= 100 { result <= 10 }

  points_per_work.ceil_div(times_cited)
}

pub proof fn classics_count_for_less(rare: Size, classic: Size) {
  require 1 <= rare <= classic

  claim points(classic) <= points(rare)
  claim if rare <= 100 and classic >= 2 * rare { points(classic) < points(rare) }
}

spec fn is_cited_by_bookmark(citations: Citations, bookmarks: Set<Size>, work: Size) -> Bool {
  any other in 0..citations.cites.size { bookmarks.has(other) and citations.cites[other].has(work) }
}

spec fn is_tied(citations: Citations, bookmarks: Set<Size>, paper: Size) -> Bool {
  is_cited_by_bookmark(citations, bookmarks, paper) or any work in citations.cites[paper] {
    bookmarks.has(work) or is_cited_by_bookmark(citations, bookmarks, work)
  }
}

// Whether the suggestion has just the paper's real links, each once, and the score that they earn.
spec fn is_explained(citations: Citations, bookmarks: Set<Size>, suggestion: Suggestion) -> Bool {
  paper = suggestion.paper
  paper < citations.cites.size
    and suggestion.shared
      == citations.cites[paper].filter(work => is_cited_by_bookmark(citations, bookmarks, work))
    and suggestion.cites == citations.cites[paper].filter(other => bookmarks.has(other))
    and suggestion.cited_by == citations.cited_by[paper].filter(other => bookmarks.has(other))
    and suggestion.score == suggestion.shared.sum(work => points(citations.cited_by[work].size))
}

// A higher score comes first, then more direct citations, and then the earlier paper in the file.
spec fn outranks(a: Suggestion, b: Suggestion) -> Bool {
  (direct_a, direct_b) = (a.cites.size + a.cited_by.size, b.cites.size + b.cited_by.size)
  if a.score != b.score {
    a.score > b.score
  } else if direct_a != direct_b {
    direct_a > direct_b
  } else {
    a.paper < b.paper
  }
}

// Only the first `candidates` papers can be suggested, since the others have no entries.
pub fn suggest(
  citations: Citations,
  candidates: Size,
  bookmarks: Set<Size>,
  read: Set<Size>,
) -> List<Suggestion> {
  require candidates <= citations.cites.size

  claim every each in result { is_explained(citations, bookmarks, each) }
  claim every each in result { each.paper < candidates }
  claim every paper in 0..candidates {
    result.any(each => each.paper == paper)
      == (not bookmarks.has(paper) and not read.has(paper) and is_tied(citations, bookmarks, paper))
  }

  claim result.all_distinct(each => each.paper)
  claim every i in 0..result.size {
    every j in i + 1..result.size { outranks(result[i], result[j]) }
  }

  is_wanted = cited_by_bookmarks(citations, bookmarks)
  var suggestions = List<Suggestion>()
  for paper in 0..candidates {
    invariant every each in suggestions { each.paper < paper }
    invariant every i in 0..suggestions.size {
      every j in i + 1..suggestions.size { suggestions[i].paper < suggestions[j].paper }
    }

    if bookmarks.has(paper) or read.has(paper) { continue }
    suggestion = links_of(citations, bookmarks, is_wanted, paper)
    if suggestion.shared.size + suggestion.direct_links() > 0 { suggestions.push(suggestion) }
  }

  suggestions.sort_by(each => (-each.score, -each.direct_links()))
  suggestions
}

// Returns whether a bookmark cites each work.
fn cited_by_bookmarks(citations: Citations, bookmarks: Set<Size>) -> List<Bool> {
  claim result.size == citations.cites.size
  claim every work in 0..result.size {
    result[work] == is_cited_by_bookmark(citations, bookmarks, work)
  }

  citations.cited_by.map(papers => papers.any(paper => bookmarks.has(paper)))
}

fn links_of(
  citations: Citations,
  bookmarks: Set<Size>,
  is_wanted: [Bool],
  paper: Size,
) -> Suggestion {
  proved require is_wanted.size == citations.cites.size
  proved require every work in 0..is_wanted.size {
    is_wanted[work] == is_cited_by_bookmark(citations, bookmarks, work)
  }

  claim result.paper == paper and is_explained(citations, bookmarks, result)
  claim (result.shared.size + result.cites.size + result.cited_by.size > 0)
    == is_tied(citations, bookmarks, paper)

  shared = citations.cites[paper].filter(work => is_wanted[work])
  Suggestion {
    paper,
    score: shared.sum(work => points(citations.cited_by[work].size)),
    shared,
    cites: citations.cites[paper].filter(other => bookmarks.has(other)),
    cited_by: citations.cited_by[paper].filter(other => bookmarks.has(other)),
  }
}

// How a link ties a work to the bookmarks. `paper` is the shared reference, or the bookmark. The
// links of Foundations are all `builds_on`, and the others are the reading list's.
pub type Tie = shared | cites | cited_by | builds_on
pub data Link { tie: Tie, paper: Size, points: Int }

// Whether the suggestion has this link, and the link has the points that it earned by itself.
spec fn is_link_of(citations: Citations, suggestion: Suggestion, link: Link) -> Bool {
  match link.tie {
    :shared => suggestion.shared.has(link.paper)
      and link.paper < citations.cited_by.size
      and link.points == points(citations.cited_by[link.paper].size)
    :cites => suggestion.cites.has(link.paper) and link.points == 0
    :cited_by => suggestion.cited_by.has(link.paper) and link.points == 0
    :builds_on => false
  }
}

// Returns all of the suggestion's links, the weightiest first.
pub fn Suggestion.links(self, citations: Citations) -> List<Link> {
  claim result.size == @shared.size + @cites.size + @cited_by.size
  claim every paper in @shared {
    result.any(link => link.tie == :shared and link.paper == paper)
  }

  claim every paper in @cites {
    result.any(link => link.tie == :cites and link.paper == paper)
  }

  claim every paper in @cited_by {
    result.any(link => link.tie == :cited_by and link.paper == paper)
  }

  claim every link in result { is_link_of(citations, self, link) }
  claim if is_rising(@shared) and is_rising(@cites) and is_rising(@cited_by) {
    result.all_distinct(link => (link.tie, link.paper))
  }

  claim every i in 1..result.size { result[i - 1].points >= result[i].points }
  claim result.sum(link => link.points)
    == @shared.sum(work => points(citations.cited_by[work].size))

  var links = @shared.map(paper => Link {
    tie: :shared,
    paper,
    points: points(citations.cited_by[paper].size),
  })
    + @cites.map(paper => Link { tie: :cites, paper, points: 0 })
    + @cited_by.map(paper => Link { tie: :cited_by, paper, points: 0 })
  links.sort_by(link => -link.points)
  links
}
