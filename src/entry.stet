// What a BibTeX record says about one version of a paper.
import unicode
import ./authors { Authors }
import ./bibtex { Problem, Record }
import ./identifier { Identifier }
import ./servers
import ./tex

pub data Entry {
  key: Text,
  line: Int = 0,
  title: Text = "",
  authors: Authors = Authors { named: [] },
  year: Int? = none,
  venue: Text = "",
  keywords: Text = "",
  abstract: Text = "",
  identifiers: List<Identifier> = [],
  is_preprint: Bool = false,
  // Each is a key or an identifier, as it was written.
  references: List<Text> = [],
}

const journal_fields: List<Text> = ["journal", "journaltitle", "booktitle"]
const publisher_fields: List<Text> = ["school", "institution", "publisher", "howpublished"]

const arxiv_labels: List<Text> = [
  "", "arxiv", "arxiv.org", "preprint", "e-print", "e-prints", "eprint", "version", "id", "no",
]

const punctuation = ascii_set(".,:;-()")

// As in BibTeX, keys that differ only in case are the same key.
pub fn normal_key(key: Str) -> Text { unicode.lower(key) }

pub spec fn have_distinct_keys(entries: [Entry]) -> Bool {
  every i in 0..entries.size {
    every j in 0..i { normal_key(entries[i].key) != normal_key(entries[j].key) }
  }
}

pub spec fn is_published_if_it_has_doi(entry: Entry) -> Bool {
  if any id in entry.identifiers { id.is_published_doi() } { not entry.is_preprint }
}

spec fn has_key(entries: [Entry], key: Text) -> Bool {
  any each in entries { normal_key(each.key) == key }
}

// Returns an entry for each record, apart from those whose key is already taken.
pub fn read_all(records: [Record], edit problems: List<Problem>) -> List<Entry> {
  claim have_distinct_keys(result)
  claim every each in result { is_published_if_it_has_doi(each) }
  claim every record in records { has_key(result, normal_key(record.key)) }

  var entries = List<Entry>(), lines_by_key = Map<Text, Int>()
  for record in records {
    invariant every each in entries { lines_by_key.has(normal_key(each.key)) }
    invariant every key, _ in lines_by_key { has_key(entries, key) }

    if lines_by_key.get(normal_key(record.key)) is some(earlier) {
      message = "This entry is left out: line {earlier} already has the key {record.key}."
      problems.push(Problem { line: record.line, message })
    } else {
      lines_by_key[normal_key(record.key)] = record.line
      entries.push(read(record, edit problems))
    }
  }

  entries
}

fn read(record: Record, edit problems: List<Problem>) -> Entry {
  claim result.key == record.key and is_published_if_it_has_doi(result)

  identifiers = read_identifiers(record, edit problems)
  journal = first_of(record, journal_fields)
  venue = if journal.is_empty() { first_of(record, publisher_fields) } else { journal }
  references = record.field("cites").split(',').map(name => unicode.words(name).join(" "))
  Entry {
    key: record.key,
    line: record.line,
    title: tex.plain(record.field("title")),
    authors: authors.parse(
      record.field(if record.fields.has("author") { "author" } else { "editor" })
    ),
    year: read_year(record),
    venue,
    keywords: tex.plain(record.field("keywords")),
    abstract: tex.plain(record.field("abstract")),
    identifiers,
    is_preprint: is_preprint(record, identifiers, journal, venue),
    references: references.filter(name => not name.is_empty()),
  }
}

fn first_of(record: Record, names: [Text]) -> Text {
  name = names.first_where(name => not record.field(name).is_blank()) else return ""
  tex.plain(record.field(name))
}

fn read_year(record: Record) -> Int? {
  (year, date) = (tex.plain(record.field("year")), tex.plain(record.field("date")))

  // A short date such as 868 is just a year too, but 20080301 isn't.
  whole = if year.is_empty() and date.size < 4 { date } else { year }
  whole.parse_digits(10) else first_four_digits(year) else first_four_digits(date)
}

// Returns the first group of exactly four digits.
fn first_four_digits(text: Str) -> Int? {
  groups = unicode.split_where(text, char => not char.is_digit())
  groups.first_where(group => group.size == 4)?.parse_digits(10)
}

fn read_identifiers(record: Record, edit problems: List<Problem>) -> List<Identifier> {
  var found = List<Identifier>()
  for (name, label) in [("doi", ""), ("pmid", "pmid:")] {
    written = record.field(name).trim()
    if identifier.parse("{label}{written}") is some(id) {
      found.push_unique(id)
    } else if not written.is_empty() {
      message = "The {name} of {record.key} isn't valid, so it's ignored: {written}"
      problems.push(Problem { line: record.line, message })
    }
  }

  // A link may lead to the whole volume, so it doesn't overrule the paper's own DOI.
  has_doi = found.any(id => id.is_published_doi())
  for name in ["url", "howpublished"] {
    id = identifier.parse(record.field(name)) else continue
    if not (has_doi and id.is_published_doi()) { found.push_unique(id) }
  }

  if read_eprint(record) is some(id) { found.push_unique(id) }

  for name in ["journal", "note", "howpublished"] {
    text = tex.plain(record.field(name))
    if text.lower_ascii().starts_with("arxiv") and read_arxiv_phrase(text) is some(id) {
      found.push_unique(id)
    }
  }

  // DBLP and Semantic Scholar write the number as a volume.
  if record.field("volume").strip_prefix("abs/") is some(number)
      and identifier.parse(number) is some(id) {
    found.push_unique(id)
  }

  found
}

// Reads the number in a phrase such as "arXiv preprint arXiv:1706.03762". After any other words, as
// in "arXiv admin note: text overlap with arXiv:1706.03762", a number is another paper's.
fn read_arxiv_phrase(phrase: Str) -> Identifier? {
  text = phrase.lower_ascii()
  number = try text.words().first_where(word => not is_arxiv_label(word))
  identifier.parse(number.trim_chars(punctuation))
}

// These may stand before the number, and so may a subject such as [cs.CL].
fn is_arxiv_label(word: Str) -> Bool {
  word.starts_with("[") or arxiv_labels.has(word.trim_chars(punctuation))
}

fn read_eprint(record: Record) -> Identifier? {
  eprint = record.field("eprint")
  is_pubmed = first_of(record, ["eprinttype", "archiveprefix"]).lower_ascii() == "pubmed"
  if is_pubmed and identifier.parse("pmid:{eprint}") is some(id) { return id }
  identifier.parse(eprint) else read_arxiv_phrase(tex.plain(eprint))
}

// When in doubt an entry counts as published, since that can only keep it from being folded.
fn is_preprint(record: Record, identifiers: [Identifier], journal: Str, venue: Str) -> Bool {
  // A publisher's DOI always makes it a published paper, whatever its other fields say.
  claim if identifiers.any(id => id.is_published_doi()) { not result }

  if identifiers.any(id => id.is_published_doi()) { return false }
  if not record.field("isbn").is_blank() { return false }
  if not journal.is_empty() { return servers.is_server_name(journal) }
  if is_published_kind(record.kind) { return false }

  // PubMed numbers some preprints too, so its number decides only if there's no other.
  if not identifiers.is_empty() { return identifiers.any(id => id.is_preprint()) }
  record.kind == "unpublished"
    or servers.is_server_name(venue)
    or venue.lower_ascii().contains("preprint")  // An institute's own series has no identifiers.
}

table is_published_kind(kind: Str) -> Bool {
  "inproceedings" or "conference" or "incollection" or "inbook" => true
  "book" or "thesis" or "phdthesis" or "mastersthesis" => true
  else => false
}
