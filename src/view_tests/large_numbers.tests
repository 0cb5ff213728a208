// Counts and scores that are too wide for their usual room.
import system { FakeDisk }
import ./desk { Desk, down, end, last_part, table_on }
import ./samples { article, articles }

with Fs, Disk, FileInfo, FileControl = FakeDisk.new()

// Starts at 80 columns, with a bookmark on each of the first `bookmarks` keys from n0 on.
fn with_many_bookmarks(bibliography: Str, bookmarks: Size) -> Desk {
  keys = List.filled_by(bookmarks, n => Text("\"key:n{n}\""))
  Fs.write_file("marks.json", "\{\"bookmarked\": [{keys.join(", ")}]}")
  Desk(bibliography: bibliography)
}

test "large scores and points are shown with all their digits" {
  (count, score, points) = each((37, "37,296", "+1,008"), (1001, "1,001,000", "+1,000"))
  var desk = with_many_bookmarks(article("w3") + articles("n", count, "w3"), count)
  screen = desk.press("5")
  expect table_on(screen) == ["w3 ({score})"]
  expect last_part(screen)[2..]
    == List.filled_by(5, n => Text("{points}  ★ n{n} cites it"))
      + ["… Enter shows all {count} links."]
  expect desk.press("\r").contains("Score {score}.")
  expect desk.press(down.repeat(37)).contains("{points}  ★ n36 cites it")
  expect desk.press(end).contains("Is cited by ★ n{count - 1}")
}

test "at 80 columns, each section's key and large count can be read, and clicked" {
  // Each of 1,200 DOIs is cited by two of the 100 bookmarks, and 5,990 other papers cite the first.
  dois = List.filled_by(1200, n => Text("10.5555/{n}")).chunks(24).map(chunk => chunk.join(", "))
  file = List.filled_by(100, n => article("n{n}", dois[n / 2])).join("")
    + articles("s", 5990, "10.5555/0, TODO")
    + articles("t", 10, "TODO")
    + articles("u", 5900, "")
  var desk = with_many_bookmarks(file, 100)
  sections = [
    ("5 Foundations (1,200)", "2 of them bookmarks"),
    ("4 Problems (6,000)", "cites TODO"),
    ("3 Reading list (5,990)", "Cites doi:10.5555/0"),
    ("2 Bookmarks (100)", "★  n0"),
    ("1 Papers (12,000)", "12,000 papers"),
  ]
  for (label, content) in sections { expect desk.click(label).contains(content) }
}
