// The two ranked lists hold still while I work down them, and the highlight keeps my place.
import system { FakeDisk }
import ../marks { Mark }
import ./desk { Desk, down, end, escape, key_for, right, table_on, up, with_bookmarks }
import ./samples { article }

with Fs, Disk, FileInfo, FileControl = FakeDisk.new()

// The example's reading list, with only Rossi et al. 2022 bookmarked. The whole list is in sight.
fn on_reading_list() -> Desk {
  var desk = Desk((80, 40))
  _ = desk.press("/hedgerows\rb3")
  desk
}

const to_kowal = down.repeat(4)

const held_without_kowal: List<Text> = [
  "Patel & Kowal 2014 (1,074)",
  "Fujita & Eze 2020 (490)",
  "Osei & Ito 2024 (490)",
  "da Silva 2025 (406)",
  "Novák 2016 (640)",
]

// With a bookmark on `a`, the reading list is p, q and r. One on r brings n and m, which outrank p.
const growing_lab = [
  article("a", "x1"),
  article("p", "x1"),
  article("q", "x1"),
  article("r", "x1, y1, z1"),
  article("m", "y1"),
  article("n", "y1, z1"),
].join("")

fn offer_to_rank(key: Str) -> Text { "This order is out of date. Press {key} to rank it again." }

test "a bookmark takes its row off the reading list, and the rest stay, with their new scores" {
  var desk = on_reading_list()
  before = table_on(desk.press(to_kowal))
  expect before[..8] == [
    "Patel & Kowal 2014 (824)",
    "Fujita & Eze 2020 (490)",
    "Osei & Ito 2024 (490)",
    "da Silva 2025 (406)",
    "Kowal & Quist 2012 (390)",
    "Novák 2016 (390)",
    "Okafor 2021 (306)",
    "Moreau & Jensen 2021 (250)",
  ]
  expect before.last_items(2) == ["Okafor 2008 (56)", "Aldous 1968 (0)"]

  screen = desk.press("b")
  expect table_on(screen)[..5] == held_without_kowal
  expect table_on(screen).last_items(2) == ["Okafor 2008 (306)", "Aldous 1968 (0)"]
  expect desk.highlighted().contains("Novák 2016")
  expect screen.words().filter_map(word => word.strip_prefix("+")?.to_int()).sum() == 640

  expect table_on(desk.press("b"))[..6] == [
    "Patel & Kowal 2014 (1,074)",
    "Fujita & Eze 2020 (490)",
    "Osei & Ito 2024 (657)",
    "da Silva 2025 (406)",
    "Okafor 2021 (306)",
    "Moreau & Jensen 2021 (417)",
  ]
  expect desk.highlighted().contains("Okafor 2021")
}

type WayIn = key | click | by_another_section | restart

test "entering the reading list ranks it afresh, even from within it" {
  var desk = on_reading_list()
  _ = desk.press("{to_kowal}b{each("", "\r")}")
  match each(WayIn.all) {
    :key => _ = desk.press("3")
    :click => _ = desk.click("Reading list")
    :by_another_section => _ = desk.press("23")
    :restart => {
      desk = Desk((80, 40))
      _ = desk.press("3")
    }
  }

  expect table_on(desk.press(""))[..6] == [
    "Patel & Kowal 2014 (1,074)",
    "Novák 2016 (640)",
    "Fujita & Eze 2020 (490)",
    "Osei & Ito 2024 (490)",
    "da Silva 2025 (406)",
    "Okafor 2008 (306)",
  ]
  expect desk.highlighted().contains("Patel & Kowal 2014")
  expect not desk.press("").contains("rank it again")
}

const four_foundations = [
  article("a", "w1, w2, w3, w4"),
  article("b", "w1, w2, w3, w4"),
  article("c", "w2, w3, w4"),
  article("d", "w3, w4"),
  article("w1", "w4"),
  article("w2"),
  article("w3"),
  article("w4"),
].join("")

test "Foundations holds still too, until it's entered again" {
  var desk = with_bookmarks(four_foundations, ["a", "b"])
  expect table_on(desk.press("5")) == ["w1 (1,000)", "w2 (668)", "w3 (500)", "w4 (400)"]
  expect table_on(desk.press("b")) == ["w2 (668)", "w3 (500)", "w4 (1,200)"]
  expect desk.highlighted().contains("w2") and desk.press("").contains(offer_to_rank("5"))
  expect table_on(desk.press("5")) == ["w4 (1,200)", "w2 (668)", "w3 (500)"]
  expect not desk.press("").contains("rank it again")
}

test "papers that a new bookmark brings join the list at its end, the best first" {
  var desk = with_bookmarks(growing_lab, ["a"])
  expect table_on(desk.press("3{end}b")) == ["p (250)", "q (250)", "n (834)", "m (334)"]
  expect table_on(desk.press("u")) == ["p (250)", "q (250)", "r (250)"]
}

test "u puts a row back where it was and highlights it, and another u takes it away again" {
  var desk = on_reading_list()
  start = desk.press(to_kowal)
  _ = desk.press("b{down}{down}")
  expect table_on(desk.press("u")) == table_on(start)
  expect desk.highlighted().contains("Kowal & Quist 2012")
  expect not desk.press("").contains("rank it again")

  expect table_on(desk.press("{down}{down}u"))[..5] == held_without_kowal
  expect desk.highlighted().contains("Okafor 2021")
}

test "a row that was marked before I entered comes back at the end" {
  var desk = with_bookmarks(growing_lab, ["a"])
  expect table_on(desk.press("3r3u")) == ["q (250)", "r (250)", "p (250)"]
  expect desk.highlighted().trim().starts_with("p ")
}

test "the list holds still while I follow links from it, and I come back to the paper I opened" {
  var desk = on_reading_list()
  expect desk.press("\r{down}\r").contains("› Patel & Kowal 2014 › Kowal & Quist 2012")
  _ = desk.press("b{escape}")
  expect table_on(desk.press(escape))[..5] == held_without_kowal
  expect desk.highlighted().contains("Patel & Kowal 2014")
}

test "going back finds the paper that was open, though the list has changed" {
  var desk = Desk()
  _ = desk.press("/hedgerows\rb3{down}{down}\r{down}r{escape}")

  // Patel & Kowal, its first link, has now been read.
  expect desk.highlighted().contains("Osei & Ito 2024") and desk.app.place.selected == 1
}

test "if the paper that I opened has gone, I come back to the row below it" {
  var desk = on_reading_list()
  expect table_on(desk.press("{to_kowal}\rb{escape}"))[..5] == held_without_kowal
  expect desk.highlighted().contains("Novák 2016")
}

test "I come back to the first row left below, though rows above and below have gone too" {
  var desk = on_reading_list()
  _ = desk.press("{to_kowal}\rr{right}")

  // Each of these cites the one before.
  for name in ["Patel & Kowal 2014", "Novák 2016"] {
    _ = desk.press(right)
    _ = desk.click(name)
    expect desk.press("\rr").contains("{name} is marked as read")
  }

  for _ in 0..3 { _ = desk.press(escape) }
  expect desk.highlighted().contains("Okafor 2021")
}

test "marking a row moves the highlight to the one below, or above if it was last" {
  var desk = on_reading_list()
  keys = each("r", "\rr{escape}")
  _ = desk.press("{down}{keys}")
  expect desk.highlighted().contains("Osei & Ito 2024")
  expect not desk.press(end).contains("rank it again")
  expect desk.highlighted().contains("Aldous 1968")
  expect not desk.press(keys).contains("rank it again")
  expect desk.highlighted().contains("Okafor 2008")
}

test "new rows don't take the highlight from a last row that I mark, unless I had opened it" {
  var desk = with_bookmarks(growing_lab, ["a"])
  (keys, highlighted) = each(("b", "q "), ("\rb{escape}", "n "))
  _ = desk.press("3{end}{keys}")
  expect desk.highlighted().trim().starts_with(highlighted)
}

test "another copy's marks take their rows, and the highlight stays if my own can't be saved" {
  var desk = on_reading_list()
  _ = desk.press(to_kowal)
  _ = Desk().press("3r")
  Fs.syncs_before_failure = 0
  screen = desk.press("b")
  expect screen.contains("couldn't be saved") and table_on(screen)[0] == "Fujita & Eze 2020 (490)"
  expect desk.highlighted().contains("Kowal & Quist 2012")
}

test "a u that can't be saved leaves the highlight where it is" {
  var desk = on_reading_list()
  _ = desk.press("{each("b", "bu")}{end}")
  Fs.free_bytes = 0
  expect desk.press("u").contains("couldn't be saved")
  expect desk.highlighted().contains("Aldous 1968")
}

test "at 80 by 24, a line offers to rank the list again for as long as it's out of order" {
  var desk = Desk()
  before = desk.press("/hedgerows\rb3{to_kowal}")
  expect not before.contains("rank it again")

  screen = desk.press("b")
  expect screen.contains(offer_to_rank("3")) and screen.contains("Kowal & Quist 2012 is bookmarked")
  expect desk.press(down).contains(offer_to_rank("3"))
  expect not desk.press("\r").contains("rank it again")
  expect desk.press(escape).contains(offer_to_rank("3"))

  // It takes no room from the rows.
  expect table_on(screen).size == table_on(before).size
}

// Nine articles and a work with no entry, which are called k0 to k9.
type Numbered = Int where 0 <= it < 10

fn numbered_lab(citations: [(Numbered, Numbered)]) -> Text {
  List
    .filled_by(9, n => {
      article(
        "k{n}",
        citations.filter(each => each.0 == n).map(each => Text("k{each.1}")).join(", "),
      )
    })
    .join("")
}

// What I can do in a list. Where another copy of the program makes a mark, it's just before mine.
type Move =
  | go_to_row(u8)
  | mark(Mark)
  | mark_after_other_copy(Mark, Numbered, Mark)
  | undo
  | open_and_mark([Mark?; 3])
  | enter_again

fn names_in(table: [Text]) -> List<Text> { table.map(row => Text(row.cut(' ').0)) }

fn Desk.highlighted_name(edit self) -> Text? {
  Text(try @highlighted().replace("(no entry)", "").words().first())
}

// Opens the highlighted paper and then follows first links, with these marks on the way, and
// returns the last paper that got one.
fn Desk.wander(edit self, marks: [Mark?]) -> Text? {
  var last: Text? = none
  for mark in marks {
    _ = @press("\r")
    :paper(paper, _) = @app.place.page else panic("Enter opens a paper")
    if mark is some(chosen) {
      _ = @press(key_for(chosen))
      last = @app.library.papers[paper].short_name()
    }

    _ = @press(down)
  }

  while not @app.trail.is_empty() { _ = @press(escape) }
  last
}

test "whatever I do in a list, its rows keep their order, are a restart's, and I keep my place" (
  citations: [(Numbered, Numbered); 30],
  is_foundations: Bool,
  moves: [Move; 12],
) {
  file = numbered_lab(citations)
  key = if is_foundations { "5" } else { "3" }
  var desk = with_bookmarks(file, ["k0", "k1", "k2"][..if is_foundations { 3 } else { 1 }])
  var last_marked: Text? = if is_foundations { "k2" } else { "k0" }

  // Each work that the list has shown since I entered it, from the top.
  var seen = names_in(table_on(desk.press(key)))
  for move in moves {
    before = names_in(table_on(desk.press("")))
    current = desk.highlighted_name()
    if before.is_empty() and move is not (:undo | :enter_again) { continue }

    var wanted: Text? = none
    match move {
      :go_to_row(row) => {
        _ = desk.press(up.repeat(10) + down.repeat(row % before.size))
        wanted = before[row % before.size]
      }
      :mark(mark) => {
        _ = desk.press(key_for(mark))
        last_marked = current
      }
      :mark_after_other_copy(mark, other, other_mark) => {
        var other_copy = Desk(bibliography: file)
        other_copy.app.toggle(other % 9, other_mark)
        _ = desk.press(key_for(mark))
        last_marked = current
      }
      :undo => {
        _ = desk.press("u")
        wanted = last_marked
      }
      :open_and_mark(marks) => last_marked = desk.wander(marks) else last_marked
      :enter_again => {
        _ = desk.press(key)
        seen.clear()
      }
    }

    screen = desk.press("")
    fresh = table_on(Desk((80, 40), file).press(key))
    expect table_on(screen).sorted() == fresh.sorted()
    expect screen.contains(offer_to_rank(key)) == (table_on(screen) != fresh)

    now = names_in(table_on(screen))
    for name in names_in(fresh) { seen.push_unique(name) }
    expect now == seen.filter(name => now.has(name))

    // The highlight is on the first of these that's in the list.
    var choices = [wanted].filter_map(name => name)
    if current is some(name) and move is not :enter_again {
      around = if move is :open_and_mark(_) { seen } else { before }
      at = try around.find(name)
      choices += around[at..] + around[..at].reversed()
    }

    expect desk.highlighted_name() == (choices + now).filter(name => now.has(name)).first()
  }
}
