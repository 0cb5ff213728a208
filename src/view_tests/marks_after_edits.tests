// Which work a mark is on, or how it's reported, once the bibliography has been edited.
import system { FakeDisk }
import ../marks { Mark }
import ./desk { Desk, down, key_for, problems_on, start_with, table_on, with_bookmarks }
import ./samples {
  Few, Version, article, built_on_by_a_and_b, citing_articles, file_of, first_marks, small_lab,
}

with Fs, Disk, FileInfo, FileControl = FakeDisk.new()

test "a bookmarked preprint stays bookmarked when its published version replaces it" {
  var desk = Desk(bibliography: `@misc{pre, title = {Early}, eprint = {1901.00001}}`)
  _ = desk.press("b")

  // Marks that are made in between don't erase it.
  var between = Desk(bibliography: `@book{other}`)
  _ = between.press("b")
  var later = Desk(bibliography: `@article{pub, doi = {10.5555/a}, eprint = {1901.00001}}`)
  expect later.press("").contains("Bookmarks (1)")
  expect later.press("b").contains("Bookmarks (0)")
}

test "a mark doesn't pass to another paper with its key, and is back when its paper is" {
  hives = `@article{fox, author = {Fox}, title = {Hives}, cites = {10.5555/x}}`
  first = [`@article{li2020, author = {Li}, title = {Bee maps}, cites = {10.5555/x}}`, hives]
  _ = start_with(first).press("r{down}b")

  var desk = start_with([
    `@article{li2020, author = {Li}, title = {Ant trails}, cites = {10.5555/x}}`,
    hives,
  ])
  expect table_on(desk.press("")) == ["Li (0)", "★ Fox (0)"]
  expect table_on(desk.press("3")) == ["Li (500)"]
  expect problems_on(desk.press("4")) == [
    `li2020 was "Bee maps" when it was marked as read. That mark is kept until the paper is back.`,
  ]

  desk = start_with(first)
  screen = desk.press("")
  expect table_on(screen) == ["✓ Li (0)", "★ Fox (0)"]
  expect screen.contains("Reading list (0)") and screen.contains("Problems (0)")
}

const edited_lab = [
  `@article{c, author = {C}, title = {Maps of bees}, doi = {10.5555/a}}`,
  `@article{b, author = {B}, title = {{A}nt Trails.}}`,
]

test "a mark follows its paper's identifier, and a title that's only written another way" {
  _ = start_with([
    `@article{a, title = {Bee maps}, doi = {10.5555/a}}`,
    `@article{b, title = {Ant trails}}`,
  ]).press("b{down}b")
  screen = start_with(edited_lab).press("")
  expect table_on(screen) == ["★ C (0)", "★ B (0)"] and screen.contains("Problems (0)")
}

test "a mark that was saved with no title follows its key until it's removed" {
  Fs.write_file("marks.json", `{"bookmarked": ["key:b"], "read": []}`)
  retitled = [`@article{b, author = {B}, title = {Wasps}}`]
  expect table_on(start_with(edited_lab).press("r")) == ["✓ C (0)", "★ B (0)"]
  expect table_on(start_with(retitled).press("")) == ["★ B (0)"]
  expect table_on(start_with(edited_lab).press("")) == ["✓ C (0)", "★ B (0)"]
  _ = start_with(edited_lab).press("{down}b")
  expect table_on(start_with(edited_lab).press("")) == ["✓ C (0)", "B (0)"]
  expect table_on(start_with(retitled).press("")) == ["B (0)"]
}

test "a mark passes from an identifier to the entry that's added with it, and back" {
  var desk = with_bookmarks(small_lab, ["a", "b"])
  expect table_on(desk.press("5{down}{down}r"))
    == ["tanaka1975 (1,000)", "old1990 (668)", "classic (100)"]
  expect table_on(desk.press("u")) == built_on_by_a_and_b
  _ = desk.press("5{down}{down}r")
  expect table_on(start_with([small_lab]).press("/find-d-\r\r"))
    == ["classic (20)", "✓ doi:10.5555/x (3)"]

  desk = start_with(["{small_lab}@article\{xu, author = \{Xu}, doi = \{10.5555/X}}"])
  expect table_on(desk.press("/xu\r")) == ["✓ Xu (3)"]
  for section in ["3", "5"] { expect not desk.press(section).contains("Xu") }
  expect table_on(desk.press("/xu\rrb")) == ["★ Xu (3)"]

  desk = start_with([small_lab])
  expect table_on(desk.press("2")) == ["★ doi:10.5555/x (3)", "★ a (0)", "★ b (0)"]
  expect table_on(desk.press("b")) == ["★ a (0)", "★ b (0)"]
  expect table_on(start_with([small_lab]).press("5")) == built_on_by_a_and_b
  expect table_on(start_with(["@article\{xu, author = \{Xu}, doi = \{10.5555/X}}"]).press(""))
    == ["Xu (0)"]
}

const kept_for_tanaka = "tanaka1975 was a work with no entry when it was marked as read. "
  + "That mark is kept until the paper is back."

test "no mark passes between an entry's key and a work that's cited by that text" {
  _ = with_bookmarks(small_lab, ["a", "b"]).press("5rr")
  var desk = start_with([citing_articles + article("classic") + article("tanaka1975")])
  expect table_on(desk.press("5"))
    == ["tanaka1975 (1,000)", "doi:10.5555/x (668)", "old1990 (668)", "classic (100)"]
  expect desk.app.read.is_empty()
  expect problems_on(desk.press("4")).filter(problem => problem.contains("is kept"))
    == [kept_for_tanaka]

  // The text's case doesn't matter.
  desk = start_with([each(small_lab, small_lab.replace("tanaka", "TANAKA"))])
  expect table_on(desk.press("5")) == ["doi:10.5555/x (668)", "classic (100)"]
  expect desk.app.read.size == 2
}

test "a mark on text is kept but not reported, once the entry with that key has the same mark" {
  _ = with_bookmarks(small_lab, ["a", "b"]).press("5r")
  with_entry = small_lab + article("tanaka1975")
  start_with([with_entry]).press_on(["tanaka1975"], "b")
  expect problems_on(start_with([with_entry]).press("4")).has(kept_for_tanaka)
  start_with([with_entry]).press_on(["tanaka1975"], "r")
  expect not start_with([with_entry]).press("4").contains("is kept")

  // Removing the entry's mark leaves the text's.
  start_with([with_entry]).press_on(["tanaka1975"], "r")
  expect table_on(start_with([small_lab]).press("/find-a-\r\r")).has("✓ tanaka1975 (2)")
}

test "a mark on a cited DOI is reported when an entry takes that DOI as its key" {
  fan = `@article{a, title = {Aaa}, cites = {10.5555/x.1}}`
  _ = start_with([fan]).press("\r{down}b")
  var screen = start_with([fan, `@article{10.5555/x.1, title = {Xxx}}`]).press("4")
  expect screen.contains("Bookmarks (0)") and screen.contains("Line 2 ")
  expect problems_on(screen) == [
    "10.5555/x.1 was a work with no entry when it was bookmarked. "
      + "That mark is kept until the paper is back.",
  ]

  screen = start_with([fan, `@article{10.5555/x.1, title = {Xxx}, doi = {10.5555/x.1}}`]).press("")
  expect screen.contains("Bookmarks (1)") and screen.contains("Problems (0)")
}

// A fan cites k1 and 10.5555/a, and the lab may have one other entry.
table Edit   | entry: Str {
  no_entry   | ""
  key        | `@book{k1, author = {Key}}`
  doi        | `@book{k2, author = {Doi}, doi = {10.5555/a}}`
  both       | `@book{k1, author = {Both}, doi = {10.5555/a}}`
  doi_as_key | `@book{10.5555/a, author = {Odd}}`
}

// Whether two rows of the fan's Cites tab, from any two of those files, are one work.
fn is_same_work(a: Str, b: Str) -> Bool {
  a == b
    or [["Key", "Both"], ["Doi", "Both"], ["Doi", "doi:10.5555/a"], ["Both", "doi:10.5555/a"]].any(
      pair => pair.has(a) and pair.has(b)
    )
}

test "a mark shows on just the work that got it, whichever entry is added or deleted" {
  fan = `@book{fan, keywords = {find-fan-}, cites = {k1, 10.5555/a}}`
  var before = start_with([fan, each(Edit.all).entry])
  _ = before.press("/find-fan-\r\r")
  row = each(0..before.app.rows.size)
  marked = before.listed()[row]
  _ = before.press("{down.repeat(row + 1)}b")

  var after = start_with([fan, each(Edit.all).entry])
  screen = after.press("/find-fan-\r\r")
  expect table_on(screen) == after.listed()
    .map(work => Text("{if is_same_work(marked, work) { "★ " } else { "" }}{work} (1)"))
}

data Listing { paper: Few, key: Few, is_retitled: Bool, is_in_capitals: Bool }

data Visit { file: [Listing; 4], toggles: [(Few, Mark); 2] }

fn Listing.title(self) -> Text {
  title = "{if @is_retitled { "New" } else { "Old" }} study {@paper}"
  if @is_in_capitals { "{title.upper_ascii()}." } else { title }
}

fn Listing.bibtex(self) -> Text {
  doi = if @paper == 0 { `doi = {10.5555/a}` } else { "" }
  "@article\{k{@key}, title = \{{@title()}}, {doi}}\n"
}

// Whether a mark that was made on this listing belongs to the one that's there now.
fn Listing.is_still(self, now: Listing) -> Bool {
  @paper == now.paper and (@paper == 0 or (@key == now.key and @is_retitled == now.is_retitled))
}

test "each mark is on just the paper that got it, or is listed, however the file is edited" (
  visits: [Visit; 5],
) {
  var made = List<(Listing, Mark)>()
  for visit in visits {
    var file = List<Listing>()
    for listing in visit.file {
      if file.all(other => other.paper != listing.paper and other.key != listing.key) {
        file.push(listing)
      }
    }

    var desk = Desk((160, 40), file.map(listing => listing.bibtex()).join(""))
    var strays = List<Text>()
    for (then, mark) in made {
      heir = file.first_where(now => now.key == then.key) else continue
      is_covered = made.any(other => other.1 == mark and other.0.is_still(heir))
      if not is_covered and not file.any(now => then.is_still(now)) {
        verb = if mark == :read { "marked as read" } else { "bookmarked" }
        strays.push("k{then.key} was \"{then.title()}\" when it was {verb}")
      }
    }

    problems = problems_on(desk.press("4")).map(problem => Text(problem.cut_text(". That").0))
    expect problems.sorted() == strays.sorted()

    for toggle in [none] + visit.toggles.map(each => some(each)) {
      if toggle is some((choice, mark)) {
        row = choice % file.size
        _ = desk.press("1{down.repeat(row)}{key_for(mark)}")
        kept = made.filter(other => other.1 != mark or not other.0.is_still(file[row]))
        made = if kept.size == made.size { made + [(file[row], mark)] } else { kept }
      }

      expect table_on(desk.press("1")) == file.map(now => {
        has = Mark.all.map(mark => made.any(other => other.1 == mark and other.0.is_still(now)))
        Text("{if has[0] { "★" } else { "" }}{if has[1] { "✓" } else { "" }} Anon. (0)".trim())
      })
    }
  }
}

test "changing one paper's mark changes no other, and lasts, however papers fold and split" (
  visits: [([Version; 4], Few, [(u8, Mark); 2]); 4],
) {
  Fs.write_file("marks.json", each(first_marks))
  for (versions, deleted, toggles) in visits {
    file = file_of(versions, deleted)
    var desk = Desk(bibliography: file)
    for (choice, mark) in toggles {
      before = desk.marks()
      paper: Size = choice % desk.app.library.papers.size
      desk.app.toggle(paper, mark)
      after = desk.marks()
      expect after.difference(before).union(before.difference(after)).keys() == [(paper, mark)]
      expect Desk(bibliography: file).marks() == after
    }
  }
}
