// Which papers the user has bookmarked or read.
//
// A mark is kept with all of a paper's identifiers, and with each of its keys and that key's title.
// So it stays with the paper when the bibliography is edited, and doesn't pass to another that gets
// the key. A work with no entry is known by the identifier or the other text that it's cited by.
// Marks that fit no paper in the bibliography are kept too.
import io
import json { Json }
import ./bibtex { Problem }
import ./folding { is_same_title }
import ./identifier { Identifier }
import ./library { Library, Paper, answers_to, has_identifier, is_entry_or_cited }
import ./name { Name }
import ./windows_1252

part marks_file, older_marks, stray_marks, undo

pub table Mark | participle: Str {
  bookmarked   | "bookmarked"
  read         | "marked as read"
}

// A key has the title that its entry had when the mark was made, unless that was before titles were
// saved.
pub data SavedName { name: Name, title: Text? = none }

// It belongs to each paper that one of its names fits.
pub data SavedMark { mark: Mark, names: List<SavedName> }

pub data Marks { marks: List<SavedMark> = [] }

pub Marks is Json {
  is_saved = true
  version = 2

  fn upgrade(take old: MarksV1) -> Marks { old.with_no_titles() }
}

// Sets or clears one mark of the library's paper with this number.
pub data Change { paper: Size, mark: Mark, is_set: Bool }

spec fn fits(saved: SavedName, paper: Paper) -> Bool {
  answers_to(paper, saved.name) and match saved.title {
    none => true
    some(title) =>
      paper.entry_under(saved.name) is some(entry) and is_same_title(entry.title, title)
  }
}

spec fn SavedMark.belongs_to(self, paper: Paper) -> Bool {
  any name in @names { fits(name, paper) }
}

pub spec fn Marks.has_on_paper(self, mark: Mark, paper: Paper) -> Bool {
  any saved in @marks { saved.mark == mark and saved.belongs_to(paper) }
}

// Returns the paper that this name fits.
fn SavedName.paper_in(self, library: Library) -> Size? {
  claim if result is some(number) { number < library.papers.size }
  claim every number, paper in library.papers { (result == number) == fits(self, paper) }

  number = try library.find(@name)
  title = @title else return number
  entry = try library.papers[number].entry_under(@name)
  if is_same_title(entry.title, title) { number } else { none }
}

fn SavedMark.papers_in(self, library: Library) -> List<Size> {
  claim every number: Size {
    result.has(number) == (library.papers.get(number) is some(paper) and @belongs_to(paper))
  }

  @names.filter_map(name => name.paper_in(library))
}

pub fn Marks.papers_with(self, mark: Mark, library: Library) -> Set<Size> {
  claim every number: Size {
    result.has(number) == (library.papers.get(number) is some(paper) and @has_on_paper(mark, paper))
  }

  var papers = Set<Size>()
  for saved in @marks {
    if saved.mark == mark { papers.extend(saved.papers_in(library)) }
  }

  papers
}

fn names_to_save(paper: Paper) -> List<SavedName> {
  claim result.is_empty() == (not paper.has_entry() and paper.cited_as is none)
  claim every each in result { fits(each, paper) }

  // Each of the paper's names is saved, and no key without its title.
  claim every name: Name {
    if answers_to(paper, name) {
      any each in result { each.name == name }
    }
  }

  claim every each in result { each.title == paper.entry_under(each.name)?.title }

  paper.names().map(name => SavedName { name, title: paper.entry_under(name)?.title })
}

// Where a mark can go if the work that got it, or one in any later bibliography, has no entry. It
// follows an identifier both ways, and otherwise stays with the same text and no entry. So it never
// passes from a key to text, or from text to a key.
pub proof fn marks_cross_only_by_identifier(marked: Paper, later: Paper) {
  require is_entry_or_cited(marked), is_entry_or_cited(later)
  require not marked.has_entry() or not later.has_entry()

  claim (any name in names_to_save(marked) { fits(name, later) })
    == (marked.cited_as == later.cited_as
      or any id: Identifier { has_identifier(marked, id) and has_identifier(later, id) })
}

fn Marks.apply(edit self, change: Change, library: Library) {
  require change.paper < library.papers.size

  claim @has_on_paper(change.mark, library.papers[change.paper]) == change.is_set

  // No other paper's marks change, and nor does this paper's other one.
  claim every mark: Mark {
    every number, paper in library.papers {
      (mark == change.mark and number == change.paper)
        or @has_on_paper(mark, paper) == (old self).has_on_paper(mark, paper)
    }
  }

  // Every other mark stays saved as it was, whether or not its paper is in this bibliography.
  claim every saved in old @marks {
    @marks.has(saved)
      or (not change.is_set
        and saved.mark == change.mark
        and saved.belongs_to(library.papers[change.paper]))
  }

  // A new mark has just this paper's names.
  claim if change.is_set {
    every saved in @marks {
      (old @marks).has(saved) or saved.names == names_to_save(library.papers[change.paper])
    }
  }

  if change.is_set {
    names = names_to_save(library.papers[change.paper])
    @marks.push_unique(SavedMark { mark: change.mark, names })
  } else {
    @marks = @marks.filter_map(saved => saved.after_removal(change, library))
  }
}

// A mark is removed with all of its names, so that an old key can't bring it back. But a paper may
// have been split since it was marked, and then the other part keeps the names that fit it.
fn SavedMark.after_removal(self, change: Change, library: Library) -> SavedMark? {
  if @mark != change.mark or not @papers_in(library).has(change.paper) { return self }
  names = @names.filter(name => name.paper_in(library) is some(other) and other != change.paper)
  if names.is_empty() { none } else { SavedMark { ..self, names } }
}
