import ./citations { from_lists }

// Paper 0 is the bookmark. Works past the end of `lists` have no entries.
fn suggestions(lists: [List<Size>], read: [Size] = []) -> List<Suggestion> {
  suggest(from_lists(100, lists), lists.size, Set.of([0]), Set.of(read))
}

fn order(lists: [List<Size>], read: [Size] = []) -> List<Size> {
  suggestions(lists, read).map(each => each.paper)
}

expect points(2) == 500 and points(3) == 334 and points(1_000_000) == 1

test "one rare reference outweighs three classics" {
  var lists: List<List<Size>> = [[90, 91, 92, 99]]
  lists.grow_by(20, [90, 91, 92])
  lists.push([99])
  ranked = suggestions(lists)
  expect ranked[0] == Suggestion { paper: 21, score: 500, shared: [99], cites: [], cited_by: [] }
  expect ranked[1].score == 3 * 48 and ranked.size == 21
}

test "direct citations break ties, and by themselves come last" {
  expect order([[4, 99], [0], [99], [0, 99], [0], []]) == [3, 2, 4, 1]
}

test "papers that are level keep the order of the file" {
  expect order([[99], [99], [99], [99]]) == [1, 2, 3]
}

test "a paper that's been read isn't suggested, and leads to nothing" {
  expect order([[99], [98, 99], [98], [99]], read: [1]) == [3]
}

test "a bookmark with no links suggests nothing" { expect order([[], [99], [99]]).is_empty() }
