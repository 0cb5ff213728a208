fn read_text(text: Str) -> (List<Entry>, List<Problem>) {
  var problems = List<Problem>()
  entries = read_all(bibtex.parse(text).records, edit problems)
  (entries, problems)
}

pub fn entry_with(fields: Str, kind: Str = "article") -> Entry {
  read_text("@{kind}\{a, {fields}}").0[0]
}

pub fn identifiers_of(fields: Str) -> List<Text> {
  entry_with(fields).identifiers.map(id => id.text())
}

test "an entry has its fields as plain text" {
  entry = entry_with(
    `title = {On {B}ees}, author = {Bo Li}, date = {2019-03}, journaltitle = {Mind \& Hive},`
      + `cites = { b,, 10.5555/c , }`
  )
  expect (entry.title, entry.authors.short(), entry.year) == ("On Bees", "Li", 2019)
  expect entry.venue == "Mind & Hive" and entry.references == ["b", "10.5555/c"]
}

test "arXiv's number is found where each exporter puts it" {
  fields = each(
    `journal = {arXiv preprint arXiv:1706.03762}`,
    `journal = {CoRR}, eprinttype = {arXiv}, eprint = {1706.03762}`,
    `url = {http://arxiv.org/abs/1706.03762v2}`,
    `note = {arXiv:1706.03762 [cs]}`,
    `doi = {10.48550/ARXIV.1706.03762}, eprint = {1706.03762}`,
  )
  expect identifiers_of(fields) == ["arXiv:1706.03762"] and entry_with(fields).is_preprint
}

pub type Serial = Int where 0 <= it <= 99_999

test "any arXiv number is found in each field, however it's dressed" (serial: Serial) {
  number = "1901.{serial.zero_pad(5)}"
  written = "{number}{each("", "v2")}"
  label = each("arXiv", "ArXiv", `{arXiv}`)
  tail = each("", " [cs.CL]", ", 2019", ".")
  fields = [
    "journal = \{{label} preprint {label}:{written}{tail}}",
    "journal = \{{label}}, volume = \{abs/{written}}",
    "note = \{{label}: {written}{tail}}",
    "eprint = \{{written}{tail}}",
    "eprint = \{{label}: {written}{tail}}",
  ]
  for each in fields { expect identifiers_of(each) == ["arXiv:{number}"] }
}

test "another paper's identifier isn't taken for this one's" {
  expect identifiers_of(`note = {Reply to arXiv:1706.03762}`).is_empty()
  expect identifiers_of(`doi = {10.5555/a}, url = {https://doi.org/10.5555/volume}`)
    == ["doi:10.5555/a"]
  expect identifiers_of(`doi = {10.5555/a}, howpublished = {https://doi.org/10.5555/volume}`)
    == ["doi:10.5555/a"]
}

table Remark | words: Str {
  admin      | "admin note:"
  overlap    | "substantial text overlap with"
  reply      | "Reply to"
  supersedes | "supersedes"
  see        | "(see also"
}

test "a remark about another paper never changes an entry's identifiers" (
  first: Remark,
  more: List<Remark>,
) {
  field = each("note", "howpublished")
  (opening, own) = each<(Text, List<Text>)>(
    ("", []),
    ("arXiv", []),
    ("arXiv preprint,", []),
    ("arXiv:1706.03762", ["arXiv:1706.03762"]),
    ("arXiv: 1706.03762 [cs]", ["arXiv:1706.03762"]),
    ("arXiv e-print [cs.CL] 1706.03762", ["arXiv:1706.03762"]),
  )
  remark = ([first] + more).map(each => each.words).join(" ")
  other = each("arXiv:1901.00001", "1901.00001v2", "doi:10.5555/b", "pmid:7")
  expect identifiers_of("{field} = \{{opening} {remark} {other}}") == own
}

test "these are preprints" {
  expect entry_with(`journal = {bioRxiv}, doi = {10.1101/123456}, pmid = 7`).is_preprint
  expect entry_with(`publisher = {medRxiv}`, "misc").is_preprint
  expect entry_with("", "unpublished").is_preprint
}

test "these are published" {
  expect not entry_with(`journal = {arXiv}, eprint = {1706.03762}, doi = {10.5555/a}`).is_preprint
  expect not entry_with(`journal = {Hive}, eprint = {1706.03762}`).is_preprint
  expect not entry_with(`eprint = {1706.03762}`, "inproceedings").is_preprint
  expect not entry_with(`eprinttype = {pubmed}, eprint = 7`, "unpublished").is_preprint
  expect not entry_with(`isbn = {0-00-000000-0}`, "unpublished").is_preprint
  expect not entry_with("", "misc").is_preprint
}

test "a placeholder for a DOI is reported, and identifies nothing" {
  (entries, problems) = read_text(`@article{a, doi = {N/A}, pmid = {}}`)
  expect entries[0].identifiers.is_empty()
  expect problems
    == [Problem { line: 1, message: "The doi of a isn't valid, so it's ignored: N/A" }]
}

test "the first entry keeps a key that's used twice" {
  (entries, problems) = read_text([`@book{a, year = 1}`, `@book{A, year = 2}`].join("\n"))
  expect entries.map(entry => entry.year) == [1]
  expect problems
    == [Problem { line: 2, message: "This entry is left out: line 1 already has the key A." }]
}

test "any DOI in eprint identifies its entry, whatever else it has, and makes it no preprint" (
  registrant: Serial,
  serial: Serial,
) {
  doi = "10.{registrant}/x.{serial}"
  written = "{each("", "doi:", "https://doi.org/")}{doi}"
  for own in ["", "doi = \{10.5555/a},", "doi = \{10.1101/1},", "url = \{doi.org/10.5555/a},"] {
    for kind in ["", "archiveprefix = \{arXiv},", "eprinttype = \{doi},", "eprinttype = pubmed,"] {
      with_eprint = "{own} {kind} eprint = \{{written}}"
      expect Set.of(identifiers_of(with_eprint)) == Set.of(identifiers_of(own) + ["doi:{doi}"])
      if identifier.parse(doi)?.is_preprint() == false {
        expect not entry_with(with_eprint).is_preprint
      }
    }
  }
}

// What may stand around the numbers in a year or a date.
table Filler | text: Str {
  letter     | "a"
  month      | " Mar "
  words      | "in press"
  slash      | "/"
  dash       | "-"
  long_dash  | "--"
  entity     | "&#8211;"
  natbib     | `{\natexlab{b}}`
  script     | "年"
}

type Width = Int where 1 <= it <= 6
data Digits { width: Width, value: u32 }

fn Digits.number(self) -> Int { @value % 10.pow(@width) }

fn Digits.text(self) -> Text { @number().zero_pad(@width) }

// Returns the groups of digits with their fillers between them, and at least one at an end.
fn dressed(groups: [(Digits, Filler)], starts_with_filler: Bool) -> Text {
  pieces = groups.map(((digits, filler)) => if starts_with_filler {
    filler.text + digits.text()
  } else {
    digits.text() + filler.text
  })

  pieces.join("")
}

test "the year is the first group of exactly four digits in year, or else in date" (
  year: List<(Digits, Filler)>,
  date: List<(Digits, Filler)>,
  starts_with_filler: Bool,
) {
  (in_year, in_date) = (dressed(year, starts_with_filler), dressed(date, starts_with_filler))
  expect entry_with("year = \{{in_year}}, date = \{{in_date}}").year
    == (year + date).first_where(group => group.0.width == 4)?.0.number()
}

test "a year that's just a number stays as it is, whatever the date" (year: Digits) {
  date = each("", "date = \{1999-03}")
  expect entry_with("year = \{ {year.text()} }, {date}").year == year.number()
}

expect entry_with(`date = 868`).year == 868 and entry_with(`date = 20080301`).year is none
