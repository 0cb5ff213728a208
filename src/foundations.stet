// Ranks the works that several bookmarks cite, whether or not they have entries.
import ./citations { Citations, is_rising }
import ./ranking { Link, points }

// Each of the `bookmarks` cites the work, and is a link that earns `link_points`.
pub data Foundation { work: Size, score: Int, bookmarks: List<Size>, link_points: Int }

spec fn is_cited_by_two(citations: Citations, bookmarks: Set<Size>, work: Size) -> Bool {
  any first in 0..citations.cites.size {
    any second in 0..first {
      bookmarks.has(first)
        and bookmarks.has(second)
        and citations.cites[first].has(work)
        and citations.cites[second].has(work)
    }
  }
}

// Whether the links are just the bookmarks that cite the work, each once. Each earns the work's
// share once for every other one, and together they make its score.
spec fn is_explained(citations: Citations, bookmarks: Set<Size>, found: Foundation) -> Bool {
  found.work < citations.cited_by.size
    and is_rising(found.bookmarks)
    and (every paper: Size {
      found.bookmarks.has(paper)
        == (paper < citations.cites.size
          and bookmarks.has(paper)
          and citations.cites[paper].has(found.work))
    })
    and citations.cited_by[found.work].size > 0
    and found.link_points
      == points(citations.cited_by[found.work].size) * (found.bookmarks.size - 1)
    and found.score == found.link_points * found.bookmarks.size
}

// A higher score comes first, then more bookmarks, and then the earlier work in the library, where
// those with no entry come last.
spec fn outranks(a: Foundation, b: Foundation) -> Bool {
  if a.score != b.score {
    a.score > b.score
  } else if a.bookmarks.size != b.bookmarks.size {
    a.bookmarks.size > b.bookmarks.size
  } else {
    a.work < b.work
  }
}

pub fn rank(citations: Citations, bookmarks: Set<Size>, read: Set<Size>) -> List<Foundation> {
  claim every each in result { is_explained(citations, bookmarks, each) }
  claim every work in 0..citations.cites.size {
    result.any(each => each.work == work)
      == (not bookmarks.has(work)
        and not read.has(work)
        and is_cited_by_two(citations, bookmarks, work))
  }

  claim result.all_distinct(each => each.work)
  claim every i in 0..result.size {
    every j in i + 1..result.size { outranks(result[i], result[j]) }
  }

  var ranked = List<Foundation>()
  for work in 0..citations.paper_count() {
    invariant every each in ranked { each.work < work }
    invariant every i in 0..ranked.size {
      every j in i + 1..ranked.size { ranked[i].work < ranked[j].work }
    }

    if bookmarks.has(work) or read.has(work) { continue }
    if links_of(citations, bookmarks, work) is some(found) { ranked.push(found) }
  }

  ranked.sort_by(each => (-each.score, -each.bookmarks.size))
  ranked
}

fn links_of(citations: Citations, bookmarks: Set<Size>, work: Size) -> Foundation? {
  claim (result is not none) == is_cited_by_two(citations, bookmarks, work)
  claim if result is some(found) {
    found.work == work and is_explained(citations, bookmarks, found)
  }

  citing = citations.cited_by[work].filter(paper => bookmarks.has(paper))
  if citing.size < 2 { return none }
  link_points = points(citations.cited_by[work].size) * (citing.size - 1)
  Foundation { work, score: link_points * citing.size, bookmarks: citing, link_points }
}

pub fn Foundation.links(self) -> List<Link> {
  claim result.size == @bookmarks.size
  claim every at, link in result {
    link == Link { tie: :builds_on, paper: @bookmarks[at], points: @link_points }
  }

  claim result.sum(link => link.points) == @link_points * @bookmarks.size

  @bookmarks.map(paper => Link { tie: :builds_on, paper, points: @link_points })
}

// Whether any work is cited by two bookmarks, marked or not.
pub fn share_a_reference(citations: Citations, bookmarks: Set<Size>) -> Bool {
  var cited = Set<Size>()
  for paper in bookmarks {
    for work in citations.cites[paper] {
      if cited.has(work) { return true }
      cited.add(work)
    }
  }

  false
}

pub proof fn classics_count_for_less(
  citations: Citations,
  bookmarks: Set<Size>,
  rare: Foundation,
  classic: Foundation,
) {
  require is_explained(citations, bookmarks, rare), is_explained(citations, bookmarks, classic)
  require rare.bookmarks.size == classic.bookmarks.size
  require citations.cited_by[rare.work].size <= citations.cited_by[classic.work].size

  claim classic.score <= rare.score
}
