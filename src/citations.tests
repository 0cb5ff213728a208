// Builds the citations of `count` works that each have one version. The first of them have these
// reference lists, and the rest have none.
pub fn from_lists(count: Size, lists: [List<Size>]) -> Citations {
  var references = List<Reference>()
  for citing, works in lists {
    for cited in works { references.push(Reference { citing, cited }) }
  }

  Citations.new(count, List.filled_by(count, at => Size(at)), references)
}

test "citing two versions, or citing from two versions, is one citation" {
  references =
    [(0, 2), (0, 3), (1, 3), (3, 2)].map(((citing, cited)) => Reference { citing, cited })
  citations = Citations.new(2, [0, 0, 1, 1], references)
  expect citations.cites == [[1], []] and citations.cited_by == [[], [0]]
}

test "papers that are cited together are listed, the most often first" {
  citations = from_lists(7, [[3, 4, 5, 6], [3, 5], [4]])
  expect citations.cited_beside(3).map(each => (each.paper, each.times)) == [(5, 2), (6, 1), (4, 1)]
  expect citations.cited_beside(0).is_empty()
}

type Paper = Int where 0 <= it < 6

test "being cited beside matches a slow count" (pairs: List<(Paper, Paper)>, paper: Paper) {
  citations = from_lists(
    6,
    List.filled_by(6, a => pairs.filter(pair => pair.0 == a).map(pair => Size(pair.1))),
  )
  companions = citations.cited_beside(paper)
  for other in 0..6 {
    var times = 0
    for citing in 0..6 {
      if citing == paper or citing == other or paper == other { continue }
      if pairs.has((citing, paper)) and pairs.has((citing, other)) { times += 1 }
    }

    expect companions.filter(each => each.paper == other).map(each => each.times)
      == if times == 0 { List<Size>() } else { [times] }
  }
}
