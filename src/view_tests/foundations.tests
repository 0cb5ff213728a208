// What's in Foundations, and the links that explain it.
import system { FakeDisk }
import ./desk { down, end, escape, last_part, left, table_on, up, with_bookmarks }
import ./samples { article, articles, built_on_by_a_and_b, small_lab }

with Fs, Disk, FileInfo, FileControl = FakeDisk.new()

test "Foundations has the works that two bookmarks cite, even if a bookmark has been read" {
  var desk = with_bookmarks(small_lab, ["a"])
  screen = desk.press("5")
  expect screen.contains("Foundations (0)") and screen.contains("fewer than two bookmarks")
  for keys in ["b", "r"] {
    desk.press_on(["b"], keys)
    expect table_on(desk.press("5")) == built_on_by_a_and_b
    expect desk.press("").contains("Foundations (4)")
  }
}

test "a third bookmark raises what it cites, and the reading list keeps its own rules" {
  var desk = with_bookmarks(small_lab, ["a", "b", "c"])
  expect table_on(desk.press("5"))
    == ["old1990 (2,004)", "tanaka1975 (1,000)", "doi:10.5555/x (668)", "classic (300)"]
  expect table_on(desk.press("3"))
    == [Text("d (384)")]
      + List.filled_by(16, n => Text("p{n} (50)"))
      + ["old1990 (0)", "classic (0)"]
}

test "below Foundations are the highlighted work's citing papers and its links" {
  var desk = with_bookmarks(small_lab, ["a", "b", "c"])
  expect last_part(desk.press("5{down}{down}")) == [
    "doi:10.5555/x",
    "Cited by 3 papers, 2 of them bookmarks.",
    "+334  ★ a cites it",
    "+334  ★ b cites it",
  ]
}

test "a work that's on both lists has each one's score and links, however it's reached" {
  var desk = with_bookmarks(small_lab, ["a", "b", "c"])
  keys = each("5\r", "3{end}{up}\r", "/find-old1990-\r\r{left}")
  expect last_part(desk.press(keys))
    == [
      "On two lists: Foundations with 2,004, and the reading list with 0.",
      "Foundations",
      "Score 2,004. Cited by 3 papers, 3 of them bookmarks.",
    ]
      + ["a", "b", "c"].flat_map(key => [Text("+668  ★ {key} cites it"), key])
      + ["Reading list", "Score 0. The fewer papers cite a shared reference, the more it counts."]
      + ["a", "b", "c"].flat_map(key => [Text("Is cited by ★ {key}"), key])

  // Each link can be followed, and going back finds it again.
  link = each(0..6)
  _ = desk.press(down.repeat(link + 1))
  before = desk.highlighted()
  expect desk.press("\r").contains("› old1990 › {["a", "b", "c"][link % 3]}  ")
  _ = desk.press(escape)
  expect desk.highlighted() == before
}

test "a work with no entry opens from Foundations on its links" {
  var desk = with_bookmarks(small_lab, ["a", "b", "c"])
  expect last_part(desk.press("5{down}{down}\r")) == [
    "Foundations",
    "Score 668. Cited by 3 papers, 2 of them bookmarks.",
    "+334  ★ a cites it",
    "a",
    "+334  ★ b cites it",
    "b",
  ]

  // With one of them gone, it has no links at all.
  expect desk.press("{down}b").contains("would be in Foundations if two")
}

test "Foundations follows each change of marks, and says why it's empty" {
  var desk = with_bookmarks(small_lab, ["c", "d"])
  expect table_on(desk.press("5")) == ["classic (100)"]
  expect desk.press(each("r", "b")).contains("You've bookmarked or read every work")
  expect table_on(desk.press("u")) == ["classic (100)"]
  desk.press_on(["d", "old1990"], "b")
  expect desk.press("5").contains("No work is cited by two or more of your bookmarks.")
}

test "a folded paper counts once in Foundations, as the work and as a bookmark" {
  file = [
    `@misc{p, author = {j}, title = {Maps}, eprint = {1901.00001}}`,
    `@article{j, author = {j}, title = {Maps}}`,
    article("f", "p, j"),
    `@article{g, author = {g}, title = {Hives}, keywords = {find-g-}, cites = {arXiv:1901.00001}}`,
    `@unpublished{g0, author = {g}, title = {Hives}, cites = {j}}`,
  ].join("\n")
  (first, second) = each(("f", "g"), ("g", "f"))
  var desk = with_bookmarks(file, [first])
  expect desk.press("5").contains("Foundations (0)")
  desk.press_on([second], "b")
  screen = desk.press("5")
  expect table_on(screen) == ["j (1,000)"]
  expect last_part(screen)[2..] == ["+500  ★ f cites it", "+500  ★ g cites it"]
}

test "of two works with one score, the one that more bookmarks cite comes first" {
  file = article("w1") + article("w2") + articles("m", 12, "w1") + articles("n", 36, "w2")
  var desk = with_bookmarks(file, ["m0", "m1", "n0", "n1", "n2"])
  expect table_on(desk.press("5")) == ["w2 (168)", "w1 (168)"]
}
