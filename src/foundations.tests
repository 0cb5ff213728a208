import ./citations { from_lists }

// Each list has the references of one paper. Returns each work in Foundations with its score.
fn scores(lists: [List<Size>], bookmarks: [Size], read: [Size] = []) -> List<(Size, Int)> {
  rank(from_lists(100, lists), Set.of(bookmarks), Set.of(read)).map(each => (each.work, each.score))
}

test "three bookmarks among five citing papers earn 400 each" {
  expect scores(List.filled(5, [99]), [0, 2, 4]) == [(99, 1200)]
}

test "a work needs two bookmarks, however many other papers cite it" {
  expect scores([[98, 99], [98], [99], [99]], [0, 1]) == [(98, 1000)]
  expect scores([[99, 99], [99]], [0]).is_empty() and scores([], []).is_empty()
}

test "a work that's marked is left out, but a bookmark that's been read still counts" {
  lists: List<List<Size>> = [[2, 98, 99], [2, 98, 99], []]
  expect scores(lists, [0, 1, 2], read: [0, 98]) == [(99, 1000)]
}

test "ties go to the work that more bookmarks cite, and then to the earlier one" {
  var lists: List<List<Size>> = [[99, 98, 97], [99, 98, 97], [99]]
  lists.grow_by(10, [97, 98])
  lists.grow_by(33, [99])
  expect scores(lists, [0, 1, 2]) == [(99, 168), (97, 168), (98, 168)]
}
