// Ranks the works that several bookmarks cite, whether or not they have entries.
import ./citations { Citations, is_rising }
import ./ranking { Link, points }

// Each of the `bookmarks` cites the work, and is a link that earns `link_points`.
pub data Foundation { work: Size, score: Int, bookmarks: List<Size>, link_points: Int }

// Whether this paper is a bookmark that cites the work.
spec fn is_link(citations: Citations, bookmarks: Set<Size>, paper: Size, work: Size) -> Bool {
  paper < citations.cites.size and bookmarks.has(paper) and citations.cites[paper].has(work)
}

spec fn is_cited_before(
  citations: Citations,
  bookmarks: Set<Size>,
  work: Size,
  paper: Size,
) -> Bool {
  any earlier in 0..paper { is_link(citations, bookmarks, earlier, work) }
}

spec fn is_cited_by_two(citations: Citations, bookmarks: Set<Size>, work: Size) -> Bool {
  any paper in 0..citations.cites.size {
    is_link(citations, bookmarks, paper, work)
      and is_cited_before(citations, bookmarks, work, paper)
  }
}

// Whether the links are just the bookmarks that cite the work, each once. Each earns the work's
// share once for every other one, and together they make its score.
spec fn is_explained(citations: Citations, bookmarks: Set<Size>, found: Foundation) -> Bool {
  found.work < citations.cited_by.size
    and is_rising(found.bookmarks)
    and (every paper: Size {
      found.bookmarks.has(paper) == is_link(citations, bookmarks, paper, found.work)
    })
    and citations.cited_by[found.work].size > 0
    and found.link_points
      == points(citations.cited_by[found.work].size) * (found.bookmarks.size - 1)
    and found.score == found.link_points * found.bookmarks.size
}

// A higher score comes first, then more bookmarks, and then the earlier work in the library, where
// those with no entry come last.
spec fn outranks(a: Foundation, b: Foundation) -> Bool {
  if a.score != b.score {
    a.score > b.score
  } else if a.bookmarks.size != b.bookmarks.size {
    a.bookmarks.size > b.bookmarks.size
  } else {
    a.work < b.work
  }
}

pub fn rank(citations: Citations, bookmarks: Set<Size>, read: Set<Size>) -> List<Foundation> {
  claim every each in result { is_explained(citations, bookmarks, each) }
  claim every work in 0..citations.cites.size {
    result.any(each => each.work == work)
      == (not bookmarks.has(work)
        and not read.has(work)
        and is_cited_by_two(citations, bookmarks, work))
  }

  claim result.all_distinct(each => each.work)
  claim every i in 0..result.size {
    every j in i + 1..result.size { outranks(result[i], result[j]) }
  }

  unmarked = shared_references(citations, bookmarks)
    .filter(work => not bookmarks.has(work) and not read.has(work))
  var ranked = unmarked.map(work => links_of(citations, bookmarks, work))
  ranked.sort_by(each => (-each.score, -each.bookmarks.size))
  ranked
}

// Returns the works that two or more bookmarks cite, marked or not. It goes by the bookmarks' own
// lists, which are a small part of a large bibliography.
pub fn shared_references(citations: Citations, bookmarks: Set<Size>) -> List<Size> {
  claim is_rising(result)
  claim every work: Size {
    result.has(work) == is_cited_by_two(citations, bookmarks, work)
  }

  var once = Set<Size>(), twice = Set<Size>()
  for paper, works in citations.cites {
    invariant every work: Size {
      once.has(work) == is_cited_before(citations, bookmarks, work, paper)
    }

    invariant every work: Size {
      twice.has(work) == any later in 0..paper {
        is_link(citations, bookmarks, later, work)
          and is_cited_before(citations, bookmarks, work, later)
      }
    }

    if not bookmarks.has(paper) { continue }
    twice.extend(works.filter(work => once.has(work)))
    once.extend(works)
  }

  twice.keys().sorted()
}

fn links_of(citations: Citations, bookmarks: Set<Size>, work: Size) -> Foundation {
  claim result.work == work and is_explained(citations, bookmarks, result)

  citing = citations.cited_by[work].filter(paper => bookmarks.has(paper))
  link_points = points(citations.cited_by[work].size) * (citing.size - 1)
  Foundation { work, score: link_points * citing.size, bookmarks: citing, link_points }
}

pub fn Foundation.links(self) -> List<Link> {
  claim result.size == @bookmarks.size
  claim every at, link in result {
    link == Link { tie: :builds_on, paper: @bookmarks[at], points: @link_points }
  }

  claim result.sum(link => link.points) == @link_points * @bookmarks.size

  @bookmarks.map(paper => Link { tie: :builds_on, paper, points: @link_points })
}

pub proof fn classics_count_for_less(
  citations: Citations,
  bookmarks: Set<Size>,
  rare: Foundation,
  classic: Foundation,
) {
  require is_explained(citations, bookmarks, rare), is_explained(citations, bookmarks, classic)
  require rare.bookmarks.size == classic.bookmarks.size
  require citations.cited_by[rare.work].size <= citations.cited_by[classic.work].size

  claim classic.score <= rare.score
}
