// The bibliography as its reader sees it, with one paper for all of its versions.
import unicode
import ./bibtex { Problem }
import ./citations { Citations, Reference, is_listed }
import ./entry { Entry, have_distinct_keys, is_published_if_it_has_doi, normal_key }
import ./folding { Folding, belong_together, is_clean_split }
import ./identifier { Identifier }
import ./name { Name }

part references, problems, proofs/library

// `versions` has the one that names the paper first, and then the other published ones. It's empty
// for a work that's cited but has no entry, whose `title` is then the reference as it was written.
// `byline` is like "Li & Ito 2019".
pub data Paper {
  title: Text,
  byline: Text = "",
  versions: List<Entry> = [],
  // The name by which a work that has no entry is cited.
  cited_as: Name? = none,
}

spec fn can_name_paper(version: Entry) -> Bool {
  not version.is_preprint and not version.title.is_empty()
}

// Whether the paper has the title of its first version, and no published version with a title has a
// later year than that one, if there's any such version. No year counts as earliest.
spec fn is_named_by_latest(paper: Paper) -> Bool {
  opaque
  every version in paper.versions {
    if can_name_paper(version) {
      main = paper.versions[0]
      can_name_paper(main)
        and paper.title == main.title
        and if version.year is some(year) { main.year is some(latest) and latest >= year }
    }
  }
}

// Whether the work has either entries, or else an identifier or other text that it's cited by.
pub spec fn is_entry_or_cited(paper: Paper) -> Bool {
  paper.has_entry() == (paper.cited_as is none)
    and paper.cited_as is not some(:key(_) | :unknown(_))
}

pub fn Paper.has_entry(self) -> Bool { not @versions.is_empty() }

pub fn Paper.short_name(self) -> Text {
  if @has_entry() { @byline } else { @title }
}

// Returns the key and the identifiers of each version, or else the name by which the work is cited.
pub fn Paper.names(self) -> List<Name> {
  claim every name: Name { result.has(name) == answers_to(self, name) }
  claim result.is_empty() == (not @has_entry() and @cited_as is none)

  var names = @versions.flat_map(version => names_of(version))
  if @cited_as is some(name) { names.push(name) }
  names
}

// Returns the version whose key is this one of the paper's `names`, or none if it's an identifier.
pub fn Paper.entry_under(self, name: Name) -> read Entry? {
  claim if result is some(entry) { @versions.has(entry) and is_key_of(entry, name) }
  claim (result is none) == every version in @versions { not is_key_of(version, name) }

  @versions.first_where(version => Name.of_key(version.key) == name)
}

spec fn is_key_of(version: Entry, name: Name) -> Bool { name == :key(normal_key(version.key)) }

spec fn has_name(version: Entry, name: Name) -> Bool {
  match name {
    :key(key) => normal_key(version.key) == key
    :identifier(id) => version.identifiers.has(id)
    :other_text(_) | :unknown(_) => false
  }
}

fn names_of(version: Entry) -> List<Name> {
  claim every name: Name { result.has(name) == has_name(version, name) }
  claim result.size > 0

  [Name.of_key(version.key)] + version.identifiers.map(id => Name.identifier(id))
}

// A paper's number is its position in `papers`, where those that have entries come first.
pub type Library {
  pub readonly papers: List<Paper>,
  pub readonly citations: Citations,
  pub readonly problems: List<Problem>,
  papers_by_name: Map<Name, Size>,
}
  claim @citations.cites.size == @papers.size
  claim @papers.is_partitioned(paper => paper.has_entry())
  claim every paper in @papers { is_entry_or_cited(paper) and is_named_by_latest(paper) }
  claim is_index(@papers_by_name, @papers)

// Whether the map leads from each paper's names to that paper, and from no other name.
spec fn is_index(by_name: Map<Name, Size>, papers: [Paper]) -> Bool {
  opaque
  (every name, number in by_name { number < papers.size and answers_to(papers[number], name) })
    and every number, paper in papers {
      every name: Name {
        if answers_to(paper, name) { by_name.get(name) == number }
      }
    }
}

// Whether each entry is a version of some paper, and the papers have no other versions.
spec fn has_just_these_versions(papers: [Paper], entries: [Entry]) -> Bool {
  (every each in entries {
    any paper in papers { paper.versions.has(each) }
  })
    and every paper in papers {
      every version in paper.versions { entries.has(version) }
    }
}

spec fn are_one_paper(papers: [Paper], a: Entry, b: Entry) -> Bool {
  any paper in papers { paper.versions.has(a) and paper.versions.has(b) }
}

// Whether this item of a reference list names a work. A placeholder such as TODO doesn't, and nor
// does either half of "Smith, 2004".
spec fn is_reference(entries: [Entry], written: Text) -> Bool {
  opaque
  (any each in entries { normal_key(each.key) == normal_key(written) })
    or identifier.parse(written) is not none
    or (written.chars.any(char => unicode.is_letter(char))
      and written.chars.any(char => unicode.is_digit(char)))
}

// A reference is an entry's key if it can be, or else an identifier, or else other text.
spec fn name_meant(entries: [Entry], written: Text) -> Name {
  opaque
  key = normal_key(written)
  if any each in entries { normal_key(each.key) == key } {
    :key(key)
  } else if identifier.parse(written) is some(id) {
    :identifier(id)
  } else {
    :other_text(key)
  }
}

pub spec fn answers_to(paper: Paper, name: Name) -> Bool {
  opaque
  paper.cited_as == name or any version in paper.versions { has_name(version, name) }
}

pub spec fn has_identifier(paper: Paper, id: Identifier) -> Bool {
  answers_to(paper, :identifier(id))
}

spec fn are_named_apart(papers: [Paper]) -> Bool {
  opaque
  every a, first in papers {
    every b, second in papers {
      every name: Name {
        if answers_to(first, name) and answers_to(second, name) { a == b }
      }
    }
  }
}

// Whether any version of `citing` has any name of `cited` in its reference list.
spec fn lists(entries: [Entry], citing: Paper, cited: Paper) -> Bool {
  opaque
  any version in citing.versions {
    any written in version.references {
      is_reference(entries, written) and answers_to(cited, name_meant(entries, written))
    }
  }
}

// A paper cites another if any of its versions lists any of the other's. The claims of Citations
// add that it does so only once, and that both directions agree.
spec fn cites_what_is_listed(papers: [Paper], citations: Citations, entries: [Entry]) -> Bool {
  opaque
  citations.cites.size == papers.size and every a, citing in papers {
    every b, cited in papers {
      citations.cites[a].has(b) == (a != b and lists(entries, citing, cited))
    }
  }
}

spec fn has_every_cited_work(papers: [Paper], entries: [Entry]) -> Bool {
  opaque
  every each in entries {
    every written in each.references {
      if is_reference(entries, written) {
        any paper in papers { answers_to(paper, name_meant(entries, written)) }
      }
    }
  }
}

pub fn read(contents: [u8]) -> Library {
  spec in_file = read_entries(contents).0
  spec clues = folding.clues_of(in_file)
  spec chains = folding.group_by_identifier(clues)

  claim has_just_these_versions(result.papers, in_file)

  // The papers are folded by just the rules of `folding.fold`.
  claim every i, a in in_file {
    every j, b in in_file {
      are_one_paper(result.papers, a, b) == belong_together(clues, chains, chains[i], chains[j])
    }
  }

  // Published entries are one paper only if identifiers connect them, whatever their titles.
  claim every side: Set<Int> {
    if is_clean_split(clues, side) {
      every i, a in in_file {
        every j, b in in_file {
          if not a.is_preprint and not b.is_preprint and side.has(i) != side.has(j) {
            not are_one_paper(result.papers, a, b)
          }
        }
      }
    }
  }

  // That rule covers every entry that has a publisher's DOI, whatever its other fields say.
  claim every each in in_file { is_published_if_it_has_doi(each) }

  claim cites_what_is_listed(result.papers, result.citations, in_file)

  // Each reference leads to a paper, and no key or identifier leads to two.
  claim has_every_cited_work(result.papers, in_file) and are_named_apart(result.papers)

  (entries, unread) = read_entries(contents)
  folded = folding.fold(folding.clues_of(entries))
  problems = unread + missed_folds(entries, folded)
  assemble(entries, folded.labels, problems)
}

// Makes one paper of the entries that have the same label, and follows their references.
fn assemble(take entries: List<Entry>, labels: [Size], take problems: List<Problem>) -> Library {
  proved require labels.size == entries.size and have_distinct_keys(entries)
  proved require every i, a in entries {
    every j, b in entries {
      if any id in a.identifiers { b.identifiers.has(id) } { labels[i] == labels[j] }
    }
  }

  claim has_just_these_versions(result.papers, old entries)
  claim every i, a in old entries {
    every j, b in old entries {
      are_one_paper(result.papers, a, b) == (labels[i] == labels[j])
    }
  }

  claim cites_what_is_listed(result.papers, result.citations, old entries)
  claim has_every_cited_work(result.papers, old entries) and are_named_apart(result.papers)

  Resolved { references, missing, unmatched } = resolve_references(entries)
  problems.append(reference_problems(entries, missing, unmatched))
  var paper_of = numbered_in_order(labels)
  var papers = gather_versions(entries, paper_of)
  problems.append(papers.filter_map(paper => doubtful_fold(paper)))
  problems.sort_by(problem => problem.line)

  spec without_entries = missing
  paper_of.append(List.filled_by(missing.size, at => Size(papers.size + at)))
  papers.append(missing)
  proof references_lead_to_papers(old entries, without_entries, papers, paper_of, references)
  proof versions_follow_numbers(papers, old entries, paper_of)
  papers_by_name = index_by_name(papers)
  citations = Citations.new(papers.size, paper_of, references)
  prove every a, citing in papers {
    every b, cited in papers {
      is_listed(references, paper_of, a, b) == lists(old entries, citing, cited)
    }
  } by {
    lists_follow_references(old entries, without_entries, papers, paper_of, references, a, b)
  }

  Library { papers, citations, problems, papers_by_name }
}

fn read_entries(contents: [u8]) -> (List<Entry>, List<Problem>) {
  claim have_distinct_keys(result.0)
  claim every each in result.0 { is_published_if_it_has_doi(each) }

  bibtex.Bibliography { records, problems: unread } = bibtex.parse(contents)
  var problems = unread
  entries = entry.read_all(records, edit problems)
  (entries, problems)
}

// Returns the paper that has this among its `names`.
pub fn Library.find(self, name: Name) -> Size? {
  claim if result is some(number) { number < @papers.size }
  claim every number, paper in @papers { (result == number) == answers_to(paper, name) }

  @papers_by_name.get(name)
}

// Returns how many of the papers have entries. A folded paper counts once.
pub fn Library.count_with_entries(self) -> Size {
  claim result <= @papers.size
  claim every number, paper in @papers { (number < result) == paper.has_entry() }

  @papers.partition_point(paper => paper.has_entry())
}

pub fn Library.times_cited(self, paper: Size) -> Size { @citations.cited_by[paper].size }

// Replaces the labels by 0, 1, 2 and so on, in the order that they first appear.
fn numbered_in_order(labels: [Size]) -> List<Size> {
  claim result.size == labels.size
  claim every i in 0..labels.size {
    every j in 0..labels.size { (result[i] == result[j]) == (labels[i] == labels[j]) }
  }

  var numbers = Map<Size, Size>()
  for label in labels {
    invariant every _, number in numbers { number < numbers.size }
    invariant every a, first in numbers {
      every b, second in numbers { a == b or first != second }
    }

    if not numbers.has(label) { numbers[label] = numbers.size }
  }

  labels.map(label => numbers[label])
}

// Whether `versions` has just the entries that `paper_of` gives to this paper.
spec fn are_versions_of(versions: [Entry], paper: Int, entries: [Entry], paper_of: [Size]) -> Bool {
  (every at, each in entries {
    if paper_of.get(at) == paper { versions.has(each) }
  })
    and every version in versions {
      any at, each in entries { paper_of.get(at) == paper and each == version }
    }
}

fn gather_versions(take entries: List<Entry>, paper_of: [Size]) -> List<Paper> {
  require paper_of.size == entries.size

  claim every number in paper_of { number < result.size }
  claim every paper in result { paper.has_entry() and paper.cited_as is none }
  claim every paper in result { is_named_by_latest(paper) }
  claim every number, paper in result {
    are_versions_of(paper.versions, number, old entries, paper_of)
  }

  var groups = List<List<Entry>>()
  for at, version in take entries {
    invariant every number in paper_of[..at] { number < groups.size }
    invariant every number, versions in groups {
      are_versions_of(versions, number, (old entries)[..at], paper_of)
    }

    groups.grow_to(paper_of[at] + 1, [])
    groups[paper_of[at]].push(version)
  }

  var papers = List<Paper>()
  for versions in take groups { papers.push(paper_from(versions)) }

  papers
}

fn index_by_name(papers: [Paper]) -> Map<Name, Size> {
  proved require are_named_apart(papers)

  claim is_index(result, papers)

  var by_name = Map<Name, Size>()
  for number, paper in papers {
    invariant every name, holder in by_name {
      holder < papers.size and answers_to(papers[holder], name)
    }

    for name in paper.names() { by_name[name] = number }
  }

  by_name
}

fn paper_from(take versions: List<Entry>) -> Paper {
  claim is_permutation(result.versions, old versions)
    and result.has_entry()
    and result.cited_as is none
  claim is_named_by_latest(result)

  latest = latest_published(versions).map(at => versions.remove(at))
  versions.sort_by(version => (version.is_preprint, version.title.is_empty()))
  if take latest is some(version) { versions.insert(0, version) }
  main = versions[0]
  title = if main.title.is_empty() { main.key } else { main.title }
  names = main.authors.short()
  byline = if main.year is some(year) { "{names} {year}" } else { names }
  Paper { title, byline, versions }
}

spec fn is_latest_published(versions: [Entry], position: Size?) -> Bool {
  match position {
    none => every version in versions { not can_name_paper(version) }
    some(at) => versions.get(at) is some(main)
      and can_name_paper(main)
      and every version in versions {
        if can_name_paper(version) and version.year is some(year) {
          main.year is some(latest) and latest >= year
        }
      }
  }
}

// Returns the position of the version that names a paper: the first of the latest published ones
// that have titles. A preprint that was folded by hand may count as published, and then only its
// year tells it from the article.
fn latest_published(versions: [Entry]) -> Size? {
  claim is_latest_published(versions, result)

  var latest: Size? = none
  for at, version in versions {
    if version.is_preprint or version.title.is_empty() { continue }
    if latest is some(best) and not is_later(version.year, versions[best].year) { continue }
    latest = at
  }

  latest
}

// No year counts as earliest.
fn is_later(year: Int?, other: Int?) -> Bool {
  own = year else return false
  if other is some(theirs) { own > theirs } else { true }
}
