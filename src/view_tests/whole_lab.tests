// From a generated lab's file to all that the screen shows of it.
import system { FakeDisk }
import ../marks { Mark }
import ./desk { Desk, down, key_for, last_part, right, table_on }

with Fs, Disk, FileInfo, FileControl = FakeDisk.new()

// A lab whose true citations are known. It's written out as BibTeX, and read back off the screen.
type Work = Int where 0 <= it < 5

// How a work appears in the file. All editorials have one title and one author.
type Form = article | editorial | preprint | both_by_title | both_by_eprint | only_doi | only_text

data Mention { citing: Work, cited: Work, is_in_preprint: Bool, spelling: u8 }

// These may be in a reference list too, and name no work.
table Placeholder | text: Str {
  todo            | "TODO"
  words           | "et al."
  surname         | "田中"
  year            | "2004"
  pages           | "12--19"
  signs           | "???"
}

data Lab {
  forms: [Form; 5],
  mentions: List<Mention>,
  placeholders: List<(Work, Placeholder)>,
  toggles: List<(Work, Mark)>,
}

fn Lab.has_article(self, work: Int) -> Bool { @has_entry(work) and @forms[work] != :preprint }

fn Lab.has_preprint(self, work: Int) -> Bool {
  @forms[work] is :preprint | :both_by_title | :both_by_eprint
}

fn Lab.spell(self, mention: Mention) -> Text {
  n = mention.cited
  var names = List<Text>()
  if @has_article(n) { names.append(["pub{n}", "PUB{n}", "pmid:1{n}"]) }
  if @has_preprint(n) {
    names.append(["Pre{n}", "arXiv:1901.0000{n}v2", "10.48550/arXiv.1901.0000{n}"])
  }

  if @forms[n] == :only_text {
    names.append(["ito{n}", "ITO{n}"])
  } else if @forms[n] != :preprint {
    names.append(["10.5555/w{n}", "https://doi.org/10.5555/W{n}"])
  }

  names[mention.spelling % names.size]
}

// Returns what one version of a work lists, in order.
fn Lab.listed(self, n: Int, is_preprint: Bool) -> List<Mention> {
  if not (if is_preprint { @has_preprint(n) } else { @has_article(n) }) { return [] }
  has_both = @has_article(n) and @has_preprint(n)
  @mentions.filter(
    each => each.citing == n and (not has_both or each.is_in_preprint == is_preprint)
  )
}

fn Lab.mentions_in_file(self) -> List<Mention> {
  works_where(_ => true).flat_map(n => @listed(n, true) + @listed(n, false))
}

fn Lab.entry(self, n: Int, is_preprint: Bool, fields: Str) -> Text {
  listed = @listed(n, is_preprint)
  placeholders = @placeholders.filter(each => each.0 == n).map(each => Text(each.1.text))
  cites = (placeholders + listed.map(each => @spell(each))).join(", ")
  key = if is_preprint { "pre" } else { "pub" }
  "@misc\{{key}{n}, author = \{Li}, keywords = \{find{n}}, {fields}, cites = \{{cites}}}\n"
}

// Each version of a work has all of its placeholders, and reports each of them once. A work that's
// cited by other text is reported once too.
fn Lab.problem_count(self) -> Int {
  works_where(work => @forms[work] == :only_text and @is_known(work)).size
    + Set.of(@placeholders)
      .keys()
      .sum(((work, _)) => [@has_article(work), @has_preprint(work)].count(has => has))
}

fn Lab.bibtex(self) -> Text {
  var text = ""
  for n, form in @forms {
    eprint = "eprint = \{1901.0000{n}}"
    if @has_preprint(n) {
      title = if form == :both_by_eprint { Text("Draft") } else { "STUDY {n}." }
      year = if form == :preprint { 2000 + n } else { 1999 }
      text.add(@entry(n, true, "title = \{{title}}, year = {year}, {eprint}"))
    }

    if @has_article(n) {
      title = if form == :editorial { Text("Editorial") } else { "Study {n}" }
      var fields = "title = \{{title}}, year = 200{n}, doi = \{10.5555/w{n}}, pmid = 1{n}"
      if form == :both_by_eprint { fields.add(", {eprint}") }
      text.add(@entry(n, false, fields))
    }
  }

  text
}

fn works_where(is_wanted: fn(Int) -> Bool) -> List<Int> { [0, 1, 2, 3, 4].filter(is_wanted) }

fn Lab.has_entry(self, work: Int) -> Bool { @forms[work] is not (:only_doi | :only_text) }

fn Lab.is_known(self, work: Int) -> Bool { @has_entry(work) or @times_cited(work) > 0 }

fn Lab.cites(self, a: Int, b: Int) -> Bool {
  a != b and @has_entry(a) and @mentions.any(each => each.citing == a and each.cited == b)
}

fn Lab.times_cited(self, work: Int) -> Int { works_where(other => @cites(other, work)).size }

fn Lab.has_mark(self, work: Int, mark: Mark) -> Bool {
  @is_known(work) and @toggles.count(each => each.0 == work and each.1 == mark) % 2 == 1
}

fn Lab.name(self, work: Int) -> Text {
  match @forms[work] {
    :only_doi => "doi:10.5555/w{work}"
    :only_text => @spell(@mentions_in_file().filter(each => each.cited == work)[0])
    else => "Li 200{work}"
  }
}

// Returns the rows of a table of these works, as `table_on` reads them, in alphabetical order.
fn Lab.rows(self, is_listed: fn(Int) -> Bool) -> List<Text> {
  rows = works_where(is_listed).map(work => {
    star = if @has_mark(work, :bookmarked) { "★" } else { "" }
    tick = if @has_mark(work, :read) { "✓" } else { "" }
    Text("{star}{tick} {@name(work)} ({@times_cited(work)})".trim())
  })

  rows.sorted()
}

// Returns the points and the words of each link from this work to the bookmarks.
fn Lab.links(self, work: Int) -> List<(Int, Text)> {
  var links = List<(Int, Text)>()
  for other in 0..5 {
    sharers = works_where(each => @has_mark(each, :bookmarked) and @cites(each, other))
    if @cites(work, other) and not sharers.is_empty() {
      times = @times_cited(other)
      points = [1000, 500, 334, 250, 200][times - 1]
      verb = if sharers.size == 1 { "does" } else { "do" }
      names = sharers.map(each => Text("★ {@name(each)}")).join(", ")
      links.push((points, "+{points}  Cites {@name(other)} (cited by {times}), as {verb} {names}"))
    }

    if not @has_mark(other, :bookmarked) { continue }
    if @cites(work, other) { links.push((0, "Cites ★ {@name(other)}")) }
    if @cites(other, work) { links.push((0, "Is cited by ★ {@name(other)}")) }
  }

  links
}

fn Lab.score(self, work: Int) -> Int { @links(work).sum(link => link.0) }

fn Lab.reading_list(self) -> List<Int> {
  unmarked =
    works_where(work => @has_entry(work) and Mark.all.all(mark => not @has_mark(work, mark)))
  unmarked
    .filter(work => not @links(work).is_empty())
    .sorted_by(work => (-@score(work), -@links(work).count(link => link.0 == 0), work))
}

// Returns the points and the words of each link that puts this work in Foundations.
fn Lab.foundation_links(self, work: Int) -> List<(Int, Text)> {
  citing = works_where(each => @has_mark(each, :bookmarked) and @cites(each, work))
  if citing.size < 2 or Mark.all.any(mark => @has_mark(work, mark)) { return [] }
  share = [1000, 500, 334, 250, 200][@times_cited(work) - 1]
  citing.map(bookmark => {
    points = citing.filter(other => other != bookmark).sum(_ => share)
    (points, Text("+{points.with_commas()}  ★ {@name(bookmark)} cites it"))
  })
}

fn Lab.foundation_score(self, work: Int) -> Int { @foundation_links(work).sum(link => link.0) }

fn Lab.foundations(self) -> List<Int> {
  works_where(work => not @foundation_links(work).is_empty()).sorted_by(work => {
    first_cited =
      @mentions_in_file().find_where(each => each.cited == work) else panic("it's cited")
    place = if @has_entry(work) { work } else { 5 + first_cited }
    (-@foundation_score(work), -@foundation_links(work).size, place)
  })
}

// Reads what "Why suggested" has under a list's heading: the score, and then the links in
// alphabetical order.
fn reasons_on(screen: Str, list: Str) -> List<Text> {
  lines = last_part(screen)
  start = lines.find(list) else return []
  own = lines[start + 1..].split_where(line => line is "Foundations" | "Reading list")[0]
  [Text(own[0].cut('.').0)] + own.filter(line => line.contains("★")).sorted()
}

fn reasons(links: [(Int, Text)]) -> List<Text> {
  if links.is_empty() { return [] }
  [Text("Score {links.sum(link => link.0).with_commas()}")] + links.map(link => link.1).sorted()
}

fn Desk.expect_to_show(edit self, lab: Lab) {
  (ranked, built_on) = (lab.reading_list(), lab.foundations())
  expect table_on(@press("3"))
    == ranked.map(work => Text("{lab.name(work)} ({lab.score(work).with_commas()})"))
  expect table_on(@press("5"))
    == built_on.map(work => Text("{lab.name(work)} ({lab.foundation_score(work).with_commas()})"))
  for (section, works) in [("3", ranked), ("5", built_on)] {
    for position, work in works {
      screen = @press("{section}{down.repeat(position)}\r")
      expect reasons_on(screen, "Foundations") == reasons(lab.foundation_links(work))
      expect reasons_on(screen, "Reading list")
        == if ranked.has(work) { reasons(lab.links(work)) } else { [] }
    }
  }

  expect table_on(@press("2")).sorted() == lab.rows(work => lab.has_mark(work, :bookmarked))
  expect table_on(@press("/\r")).sorted() == lab.rows(work => lab.has_entry(work))
  for work in works_where(work => lab.has_entry(work)) {
    expect table_on(@press("/find{work}\r\r")).sorted() == lab.rows(other => lab.cites(work, other))
    expect table_on(@press(right)).sorted() == lab.rows(other => lab.cites(other, work))
  }
}

// A work with no entry is reached through a paper that cites it.
fn Desk.highlight(edit self, lab: Lab, work: Int) {
  if lab.has_entry(work) {
    _ = @press("/find{work}\r")
    return
  }

  _ = @press("/find{works_where(other => lab.cites(other, work))[0]}\r\r")
  row = @listed().find(lab.name(work)) else panic("a paper lists what it cites")
  _ = @press(down.repeat(row + 1))
}

fn expect_lab(lab: Lab) {
  if works_where(work => lab.has_entry(work)).is_empty() { return }  // main refuses such a file.

  var desk = Desk((100, 50), lab.bibtex())
  for (work, mark) in lab.toggles {
    if not lab.is_known(work) { continue }
    desk.highlight(lab, work)
    _ = desk.press(key_for(mark))
  }

  // It's the same after a restart.
  if each(false, true) { desk = Desk((100, 50), lab.bibtex()) }
  desk.expect_to_show(lab)
  expect desk.press("").contains("Problems ({lab.problem_count()})")
}

test "the screen shows a lab's true citations and suggestions, however its file spells them" (
  lab: Lab,
) {
  expect_lab(lab)
}

test "it does for a lab with many citations and bookmarks, where Foundations fills up" (
  forms: [Form; 5],
  mentions: [Mention; 20],
  toggles: [(Work, Mark); 2],
) {
  bookmarks: List<(Work, Mark)> = [(0, :bookmarked), (2, :bookmarked), (4, :bookmarked)]
  expect_lab(Lab {
    forms,
    mentions: copy mentions[..],
    placeholders: [],
    toggles: bookmarks + copy toggles[..],
  })
}
