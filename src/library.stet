// The bibliography as its reader sees it, with one paper for all of its versions.
import ./bibtex { Problem }
import ./citations { Citations, Reference }
import ./entry { Entry, normal_key }
import ./folding
import ./identifier

// `versions` has the published ones first. It's empty for a work that's cited but has no entry,
// whose `title` is then the reference as it was written. `byline` is like "Li & Ito 2019".
pub data Paper { title: Text, byline: Text = "", versions: List<Entry> = [] }

pub fn Paper.has_entry(self) -> Bool { not @versions.is_empty() }

pub fn Paper.short_name(self) -> Text {
  if @has_entry() { @byline } else { @title }
}

// Returns the key and the identifiers of each version, in the spelling by which they're compared.
pub fn Paper.names(self) -> List<Text> { @versions.flat_map(version => names_of(version)) }

fn names_of(version: Entry) -> List<Text> {
  [key_name(version.key)] + version.identifiers.map(id => id.text())
}

fn key_name(key: Str) -> Text { "key:{normal_key(key)}" }

// A paper's number is its position in `papers`, where those that have entries come first.
pub type Library {
  pub readonly papers: List<Paper>,
  pub readonly citations: Citations,
  pub readonly problems: List<Problem>,
  papers_by_name: Map<Text, Size>,
}

pub fn read(contents: [u8]) -> Library {
  bibtex.Bibliography { records, problems: unread } = bibtex.parse(contents)
  var problems = unread
  entries = entry.read_all(records, edit problems)
  folded = folding.fold(entries.map(each => folding.clues(each)))
  for at in folded.undecided {
    message =
      "The preprint {entries[at].key} isn't folded, since several papers have its title and "
        + "first author. If it was published, give both entries the same eprint or doi."
    problems.push(Problem { line: entries[at].line, message })
  }

  (references, missing) = resolve_references(entries, edit problems)
  var paper_of = numbered_in_order(folded.labels)
  var papers = gather_versions(entries, paper_of)
  for paper in papers {
    if doubtful_fold(paper) is some(problem) { problems.push(problem) }
  }

  for title in missing {
    paper_of.push(papers.size)
    papers.push(Paper { title })
  }

  var papers_by_name = Map<Text, Size>()
  for number, paper in papers {
    for name in paper.names() { papers_by_name[name] = number }
  }

  problems.sort_by(problem => problem.line)
  citations = Citations.new(papers.size, paper_of, references)
  Library { papers, citations, problems, papers_by_name }
}

// Returns the paper that has this among its `names`.
pub fn Library.find(self, name: Str) -> Size? { @papers_by_name.get(name) }

// Returns how many of the papers have an entry.
pub fn Library.entry_count(self) -> Size { @papers.partition_point(paper => paper.has_entry()) }

pub fn Library.times_cited(self, paper: Size) -> Size { @citations.cited_by[paper].size }

// Replaces the labels by 0, 1, 2 and so on, in the order that they first appear.
fn numbered_in_order(labels: [Size]) -> List<Size> {
  var numbers = Map<Size, Size>()
  for label in labels {
    if not numbers.has(label) { numbers[label] = numbers.size }
  }

  labels.map(label => numbers[label])
}

fn gather_versions(take entries: List<Entry>, paper_of: [Size]) -> List<Paper> {
  var groups = List<List<Entry>>()
  for at, version in take entries {
    groups.grow_to(paper_of[at] + 1, [])
    groups[paper_of[at]].push(version)
  }

  var papers = List<Paper>()
  for versions in take groups { papers.push(paper_from(versions)) }
  papers
}

fn paper_from(take versions: List<Entry>) -> Paper {
  versions.sort_by(version => (version.is_preprint, version.title.is_empty()))
  main = versions[0]
  title = if main.title.is_empty() { main.key } else { main.title }
  names = main.authors.short()
  byline = if main.year is some(year) { "{names} {year}" } else { names }
  Paper { title, byline, versions }
}

// An identifier may have been pasted into the wrong entry, or a book's into each of its chapters.
fn doubtful_fold(paper: Paper) -> Problem? {
  [main, ..] = paper.versions else return none
  other = try paper.versions[1..].first_where(
    version => not version.is_preprint and folding.titles_differ(main, version)
  )
  message = "{other.key} is folded into {main.key} by an identifier, though their titles differ."
  Problem { line: other.line, message }
}

// Also returns the works that are cited but have no entry. The references number those after the
// entries, so that two papers that cite the same one still share a reference.
fn resolve_references(
  entries: [Entry],
  edit problems: List<Problem>,
) -> (List<Reference>, List<Text>) {
  var by_name = Map<Text, Size>()
  for at, each in entries {
    for name in names_of(each) { by_name[name] = at }
  }

  var references = List<Reference>(), missing = List<Text>()
  for citing, each in entries {
    for written in each.references {
      key = key_name(written)
      id = if by_name.has(key) { none } else { identifier.parse(written)?.text() }
      name = id else key
      if not by_name.has(name) {
        by_name[name] = entries.size + missing.size
        missing.push(id else written)
        if id is none {
          message = "{each.key} cites {written}, which is neither a key nor an identifier."
          problems.push(Problem { line: each.line, message })
        }
      }

      references.push(Reference { citing, cited: by_name[name] })
    }
  }

  (references, missing)
}
