// What the Problems page says of the bibliography. Its rows about marks are tested in
// marks_after_edits.tests, and those about folds in folding.tests.
import system { FakeDisk }
import ./desk { Desk, citing, down, problems_on, start_with, table_on }
import ./samples { fox, in_nature }

with Fs, Disk, FileInfo, FileControl = FakeDisk.new()

test "the problems in the file are listed" {
  var desk = Desk(bibliography: "@book\{a}\n@book\{b, title = }")
  screen = desk.press("4")
  expect screen.contains("Problems (1)") and screen.contains("Line 2      This entry is left out")
}

test "problems of every kind go by their lines, and on one line a fold's comes first" {
  var desk = start_with([
    "@article\{j, {fox}, doi = \{10.5555/j}}",
    "@misc\{p, {fox}, eprint = \{2401.00001}, cites = \{TODO}}",
    "@article\{k, {fox}, doi = \{10.5555/k}, pmid = \{0}}",
    `year = 2020`,
    `@article{J, title = {Other}}`,
  ])
  screen = desk.press("4")
  expect screen.contains("Papers (3)")
  expect screen.lines().filter_map(line => line.strip_prefix(" Line ")?.cut(' ').0)
    == ["2", "2", "3", "4", "5"]
  expect problems_on(screen) == [
    "The preprint p isn't folded, since several papers have its title and first author. "
      + "If it was published, give both entries the same eprint or doi.",
    "p cites TODO, which is ignored: it isn't a key or an identifier, and doesn't have both a "
      + "letter and a digit.",
    "The pmid of k isn't valid, so it's ignored: 0",
    "This isn't inside an entry, so it's ignored: year = 2020",
    "This entry is left out: line 1 already has the key J.",
  ]
}

test "a placeholder in a reference list earns nothing, and is reported for each entry" {
  entries = [
    `@article{a, author = {A}, cites = {TODO, Smith, 2004, Tanaka 1975, darwin}}`,
    `@article{b, author = {B}, cites = {TODO, Jones, 2004}}`,
    `@article{c, author = {C}, cites = {Tanaka 1975}}`,
    `@article{darwin, author = {Darwin}, keywords = {origin}}`,
  ]
  var desk = start_with(entries)
  expect table_on(desk.press("{down}b3")) == ["C (500)", "Darwin (0)"]
  expect table_on(desk.press("2\r")) == ["Tanaka 1975 (2)", "Darwin (1)"]
  expect desk.press("1{down}{down}\r").contains("› B") and desk.press("").contains("Cites 0")

  why =
    "which is ignored: it isn't a key or an identifier, and doesn't have both a letter and a digit."
  expect problems_on(desk.press("4")) == [
    "a cites TODO, {why}",
    "a cites Smith, {why}",
    "a cites 2004, {why}",
    "a cites Tanaka 1975, which is neither a key nor an identifier.",
    "b cites TODO, {why}",
    "b cites Jones, {why}",
    "b cites 2004, {why}",
  ]
}

fn stop_reported(citing: Str, cited: Str) -> Text {
  "{citing} cites a DOI that ends in a full stop, and that no entry has: {cited}"
}

test "a DOI that's cited with a full stop is another work, and is reported for each entry" {
  var desk = citing([in_nature], "j, 10.5555/j.")
  expect desk.count_and_top() == (3, "Ito (1,000)")
  expect problems_on(desk.press("4")) == ["a", "b"].map(key => stop_reported(key, "10.5555/j."))
}

test "a full stop isn't reported if it's part of an entry's DOI" {
  var desk = citing([in_nature.replace("10.5555/j", "10.5555/j.")], "j, 10.5555/j.")
  expect desk.count_and_top() == (3, "Ito (500)") and desk.app.problems.is_empty()
}
