// The bibliography as its reader sees it, with one paper for all of its versions.
import ./bibtex { Problem }
import ./citations { Citations, Reference }
import ./entry { Entry, have_distinct_keys, normal_key }
import ./folding { Clues, belong_together, is_clean_split, share_identifier }
import ./identifier

// `versions` has the published ones first. It's empty for a work that's cited but has no entry,
// whose `title` is then the reference as it was written. `byline` is like "Li & Ito 2019".
pub data Paper { title: Text, byline: Text = "", versions: List<Entry> = [] }

pub fn Paper.has_entry(self) -> Bool { not @versions.is_empty() }

pub fn Paper.short_name(self) -> Text {
  if @has_entry() { @byline } else { @title }
}

// Returns the key and the identifiers of each version, in the spelling by which they're compared.
pub fn Paper.names(self) -> List<Text> { @versions.flat_map(version => names_of(version)) }

fn names_of(version: Entry) -> List<Text> {
  [key_name(version.key)] + version.identifiers.map(id => id.text())
}

fn key_name(key: Str) -> Text { "key:{normal_key(key)}" }

// A paper's number is its position in `papers`, where those that have entries come first.
pub type Library {
  pub readonly papers: List<Paper>,
  pub readonly citations: Citations,
  pub readonly problems: List<Problem>,
  papers_by_name: Map<Text, Size>,
}

// Whether each entry is a version of some paper, and the papers have no other versions.
spec fn has_just_these_versions(papers: [Paper], entries: [Entry]) -> Bool {
  (every each in entries {
    any paper in papers { paper.versions.has(each) }
  })
    and every paper in papers {
      every version in paper.versions { entries.has(version) }
    }
}

spec fn are_one_paper(papers: [Paper], a: Entry, b: Entry) -> Bool {
  any paper in papers { paper.versions.has(a) and paper.versions.has(b) }
}

pub fn read(contents: [u8]) -> Library {
  spec in_file = read_entries(contents).0
  spec clues = folding.clues_of(in_file)
  spec chains = folding.group_by_identifier(clues)

  claim has_just_these_versions(result.papers, in_file)

  // The papers are folded by just the rules of `folding.fold`.
  claim every i, a in in_file {
    every j, b in in_file {
      are_one_paper(result.papers, a, b) == belong_together(clues, chains, chains[i], chains[j])
    }
  }

  // Published entries are one paper only if identifiers connect them, whatever their titles.
  claim every side: Set<Int> {
    if is_clean_split(clues, side) {
      every i, a in in_file {
        every j, b in in_file {
          if not a.is_preprint and not b.is_preprint and side.has(i) != side.has(j) {
            not are_one_paper(result.papers, a, b)
          }
        }
      }
    }
  }

  (entries, unread) = read_entries(contents)
  var problems = unread
  folded = folding.fold(folding.clues_of(entries))
  for at in folded.undecided {
    message =
      "The preprint {entries[at].key} isn't folded, since several papers have its title and "
        + "first author. If it was published, give both entries the same eprint or doi."
    problems.push(Problem { line: entries[at].line, message })
  }

  (references, missing) = resolve_references(entries, edit problems)
  var paper_of = numbered_in_order(folded.labels)
  var papers = gather_versions(entries, paper_of)
  for paper in papers {
    if doubtful_fold(paper) is some(problem) { problems.push(problem) }
  }

  add_missing(edit papers, edit paper_of, missing)
  proof versions_follow_numbers(papers, in_file, paper_of)
  papers_by_name = index_by_name(papers)
  problems.sort_by(problem => problem.line)
  citations = Citations.new(papers.size, paper_of, references)
  Library { papers, citations, problems, papers_by_name }
}

fn read_entries(contents: [u8]) -> (List<Entry>, List<Problem>) {
  claim have_distinct_keys(result.0)

  bibtex.Bibliography { records, problems: unread } = bibtex.parse(contents)
  var problems = unread
  entries = entry.read_all(records, edit problems)
  (entries, problems)
}

// Returns the paper that has this among its `names`.
pub fn Library.find(self, name: Str) -> Size? { @papers_by_name.get(name) }

// Returns how many of the papers have an entry.
pub fn Library.entry_count(self) -> Size { @papers.partition_point(paper => paper.has_entry()) }

pub fn Library.times_cited(self, paper: Size) -> Size { @citations.cited_by[paper].size }

// Replaces the labels by 0, 1, 2 and so on, in the order that they first appear.
fn numbered_in_order(labels: [Size]) -> List<Size> {
  claim result.size == labels.size
  claim every i in 0..labels.size {
    every j in 0..labels.size { (result[i] == result[j]) == (labels[i] == labels[j]) }
  }

  var numbers = Map<Size, Size>()
  for label in labels {
    invariant every _, number in numbers { number < numbers.size }
    invariant every a, first in numbers {
      every b, second in numbers { a == b or first != second }
    }

    if not numbers.has(label) { numbers[label] = numbers.size }
  }

  labels.map(label => numbers[label])
}

// Whether `versions` has just the entries that `paper_of` gives to this paper.
spec fn are_versions_of(versions: [Entry], paper: Int, entries: [Entry], paper_of: [Size]) -> Bool {
  (every at, each in entries {
    if paper_of.get(at) == paper { versions.has(each) }
  })
    and every version in versions {
      any at, each in entries { paper_of.get(at) == paper and each == version }
    }
}

fn gather_versions(take entries: List<Entry>, paper_of: [Size]) -> List<Paper> {
  require paper_of.size == entries.size

  claim every number in paper_of { number < result.size }
  claim every paper in result { paper.has_entry() }
  claim every number, paper in result {
    are_versions_of(paper.versions, number, old entries, paper_of)
  }

  var groups = List<List<Entry>>()
  for at, version in take entries {
    invariant every number in paper_of[..at] { number < groups.size }
    invariant every number, versions in groups {
      are_versions_of(versions, number, (old entries)[..at], paper_of)
    }

    groups.grow_to(paper_of[at] + 1, [])
    groups[paper_of[at]].push(version)
  }

  var papers = List<Paper>()
  for done, versions in take groups {
    invariant papers.size == done
    invariant every paper in papers { paper.has_entry() }
    invariant every number, paper in papers {
      are_versions_of(paper.versions, number, old entries, paper_of)
    }

    papers.push(paper_from(versions))
  }

  papers
}

// Adds a paper for each work that has no entry.
fn add_missing(edit papers: List<Paper>, edit paper_of: List<Size>, missing: [Text]) {
  claim papers.size == (old papers).size + missing.size
    and paper_of.size == (old paper_of).size + missing.size
  claim every number, paper in papers {
    if number < (old papers).size {
      paper == (old papers)[number]
    } else {
      paper.versions.is_empty()
    }
  }

  claim every at, number in paper_of {
    number
      == if at < (old paper_of).size {
        (old paper_of)[at]
      } else {
        (old papers).size + at - (old paper_of).size
      }
  }

  for title in missing {
    paper_of.push(papers.size)
    papers.push(Paper { title })
  }
}

fn index_by_name(papers: [Paper]) -> Map<Text, Size> {
  var by_name = Map<Text, Size>()
  for number, paper in papers {
    for name in paper.names() { by_name[name] = number }
  }

  by_name
}

proof fn versions_follow_numbers(papers: [Paper], entries: [Entry], paper_of: [Size]) {
  require have_distinct_keys(entries), entries.size <= paper_of.size
  require every number in paper_of { number < papers.size }
  require every number, paper in papers {
    are_versions_of(paper.versions, number, entries, paper_of)
  }

  claim has_just_these_versions(papers, entries)
  claim every i, a in entries {
    every j, b in entries { are_one_paper(papers, a, b) == (paper_of[i] == paper_of[j]) }
  }

  prove every at, each in entries { papers[paper_of[at]].versions.has(each) }
  prove every at, each in entries {
    every number, paper in papers {
      if paper.versions.has(each) { paper_of[at] == number }
    }
  }
}

fn paper_from(take versions: List<Entry>) -> Paper {
  claim is_permutation(result.versions, old versions) and result.has_entry()

  versions.sort_by(version => (version.is_preprint, version.title.is_empty()))
  main = versions[0]
  title = if main.title.is_empty() { main.key } else { main.title }
  names = main.authors.short()
  byline = if main.year is some(year) { "{names} {year}" } else { names }
  Paper { title, byline, versions }
}

// An identifier may have been pasted into the wrong entry, or a book's into each of its chapters.
fn doubtful_fold(paper: Paper) -> Problem? {
  [main, ..] = paper.versions else return none
  other = try paper.versions[1..].first_where(
    version => not version.is_preprint and folding.titles_differ(main, version)
  )
  message = "{other.key} is folded into {main.key} by an identifier, though their titles differ."
  Problem { line: other.line, message }
}

// Also returns the works that are cited but have no entry. The references number those after the
// entries, so that two papers that cite the same one still share a reference.
fn resolve_references(
  entries: [Entry],
  edit problems: List<Problem>,
) -> (List<Reference>, List<Text>) {
  var by_name = Map<Text, Size>()
  for at, each in entries {
    for name in names_of(each) { by_name[name] = at }
  }

  var references = List<Reference>(), missing = List<Text>()
  for citing, each in entries {
    for written in each.references {
      key = key_name(written)
      id = if by_name.has(key) { none } else { identifier.parse(written)?.text() }
      name = id else key
      if not by_name.has(name) {
        by_name[name] = entries.size + missing.size
        missing.push(id else written)
        if id is none {
          message = "{each.key} cites {written}, which is neither a key nor an identifier."
          problems.push(Problem { line: each.line, message })
        }
      }

      references.push(Reference { citing, cited: by_name[name] })
    }
  }

  (references, missing)
}
