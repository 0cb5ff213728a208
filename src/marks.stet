// Which papers the user has bookmarked or read, and the file that keeps that.
//
// A mark is kept with all of a paper's identifiers, and with each of its keys and that key's title.
// So it stays with the paper when the bibliography is edited, and doesn't pass to another that gets
// the key. A work with no entry is known by the identifier or the other text that it's cited by.
// Marks that fit no paper in the bibliography are kept too.
import io
import json { Json }
import ./bibtex { Problem }
import ./entry { normal_key }
import ./folding { is_same_title }
import ./identifier { Identifier }
import ./library { Library, Paper, has_identifier, is_called, is_entry_or_cited }
import ./windows_1252

pub table Mark | participle: Str {
  bookmarked   | "bookmarked"
  read         | "marked as read"
}

// A key, an identifier or other text, as `Paper.names` writes it. A key has the title that its
// entry had when the mark was made, unless that was before titles were saved.
pub data SavedName { name: Text, title: Text? = none }

// It belongs to each paper that one of its names fits.
pub data SavedMark { mark: Mark, names: List<SavedName> }

pub data Marks { marks: List<SavedMark> = [] }

pub Marks is Json {
  is_saved = true
  version = 2

  // Nothing says which of the old names were one paper's, so each is a mark of its own.
  fn upgrade(take old: MarksV1) -> Marks {
    Marks {
      marks: old.bookmarked.map(name => untitled(:bookmarked, name))
        + old.read.map(name => untitled(:read, name)),
    }
  }
}

data MarksV1 { bookmarked: Set<Text> = Set(), read: Set<Text> = Set() }

pub MarksV1 is Json

fn untitled(mark: Mark, name: Text) -> SavedMark {
  var names: List<SavedName> = [SavedName { name }]
  if as_windows_1252(name) is some(other) { names.push_unique(SavedName { name: other }) }
  SavedMark { mark, names }
}

// The versions that saved no titles read a line that isn't UTF-8 as Latin-1. If this name may have
// come from such a line, returns how it's read now.
fn as_windows_1252(name: Str) -> Text? {
  var bytes = List<u8>()
  for char in name.chars { bytes.push(try u8.of(Int(char))) }

  text = windows_1252.decode(bytes)
  if text.starts_with("key:") { normal_key(text) } else { text }
}

// Sets or clears one mark of the library's paper with this number.
pub data Change { paper: Size, mark: Mark, is_set: Bool }

// What the file held just before one save, and what that save wrote. It's all that undo goes by,
// since a change can reach names that the open bibliography doesn't have.
pub data Revision { before: Marks = Marks {}, after: Marks = Marks {} }

// The screen is frozen while a save waits for another copy of the program.
const longest_wait = 3s

spec fn fits(saved: SavedName, paper: Paper) -> Bool {
  is_called(paper, saved.name) and match saved.title {
    none => true
    some(title) =>
      paper.entry_under(saved.name) is some(entry) and is_same_title(entry.title, title)
  }
}

spec fn SavedMark.belongs_to(self, paper: Paper) -> Bool {
  any name in @names { fits(name, paper) }
}

pub spec fn Marks.has(self, mark: Mark, paper: Paper) -> Bool {
  any saved in @marks { saved.mark == mark and saved.belongs_to(paper) }
}

// Returns the paper that this name fits.
fn SavedName.paper_in(self, library: Library) -> Size? {
  claim if result is some(number) { number < library.papers.size }
  claim every number, paper in library.papers { (result == number) == fits(self, paper) }

  number = try library.find(@name)
  title = @title else return number
  entry = try library.papers[number].entry_under(@name)
  if is_same_title(entry.title, title) { number } else { none }
}

fn SavedMark.papers_in(self, library: Library) -> List<Size> {
  claim every number: Size {
    result.has(number) == (library.papers.get(number) is some(paper) and @belongs_to(paper))
  }

  @names.filter_map(name => name.paper_in(library))
}

pub fn Marks.papers_with(self, mark: Mark, library: Library) -> Set<Size> {
  claim every number: Size {
    result.has(number) == (library.papers.get(number) is some(paper) and @has(mark, paper))
  }

  var papers = Set<Size>()
  for saved in @marks {
    if saved.mark == mark { papers.extend(saved.papers_in(library)) }
  }

  papers
}

// Reports the marks that fit no paper though one of their names is a key in the bibliography,
// unless the paper that has the key now has the same mark anyway.
pub fn Marks.problems(self, library: Library) -> List<Problem> {
  marked = Mark.all.map(mark => @papers_with(mark, library))
  by_identifier = keys_by_identifier(library)
  var problems = List<Problem>()
  for saved in @marks {
    if not saved.papers_in(library).is_empty() { continue }
    for key in Set.of(saved.names.flat_map(name => name.as_keys(by_identifier))) {
      number = library.find(key) else continue
      if marked[Int(saved.mark)].has(number) { continue }
      entry = library.papers[number].entry_under(key) else continue
      message = "{entry.key} was {saved.stood_for(key)} when it was {saved.mark.participle}. "
        + "That mark is kept until the paper is back."
      problems.push(Problem { line: entry.line, message })
    }
  }

  problems
}

// Returns the keys that read as each identifier, with both written as `Paper.names` writes them.
fn keys_by_identifier(library: Library) -> Map<Text, List<Text>> {
  var keys = Map<Text, List<Text>>()
  for paper in library.papers {
    for version in paper.versions {
      id = identifier.parse(version.key) else continue
      keys.get_or_insert(id.text(), []).push("key:{normal_key(version.key)}")
    }
  }

  keys
}

// Returns the keys by which another paper can take this name's place.
fn SavedName.as_keys(self, by_identifier: Map<Text, List<Text>>) -> List<Text> {
  if @name.strip_prefix("text:") is some(text) { return ["key:{text}"] }
  by_identifier.get(@name) else [@name]
}

// Returns the title that the key had, or else that of an entry that passed on its identifier.
fn SavedMark.stood_for(self, key: Text) -> Text {
  titled = @names.first_where(each => each.name == key)
    else @names.first_where(each => each.title is not none)
  if titled?.title is some(title) { "\"{title}\"" } else { "a work with no entry" }
}

fn names_to_save(paper: Paper) -> List<SavedName> {
  claim result.is_empty() == (not paper.has_entry() and paper.cited_as is none)
  claim every each in result { fits(each, paper) }

  // Each of the paper's names is saved, and no key without its title.
  claim every name: Text {
    if is_called(paper, name) {
      any each in result { each.name == name }
    }
  }

  claim every each in result { each.title == paper.entry_under(each.name)?.title }

  paper.names().map(name => SavedName { name, title: paper.entry_under(name)?.title })
}

// Where a mark can go if the work that got it, or one in any later bibliography, has no entry. It
// follows an identifier both ways, and otherwise stays with the same text and no entry. So it never
// passes from a key to text, or from text to a key.
pub proof fn marks_cross_only_by_identifier(marked: Paper, later: Paper) {
  require is_entry_or_cited(marked), is_entry_or_cited(later)
  require not marked.has_entry() or not later.has_entry()

  claim (any name in names_to_save(marked) { fits(name, later) })
    == (marked.cited_as == later.cited_as
      or any id: Identifier { has_identifier(marked, id) and has_identifier(later, id) })
}

fn Marks.apply(edit self, change: Change, library: Library) {
  require change.paper < library.papers.size

  claim @has(change.mark, library.papers[change.paper]) == change.is_set

  // No other paper's marks change, and nor does this paper's other one.
  claim every mark: Mark {
    every number, paper in library.papers {
      (mark == change.mark and number == change.paper)
        or @has(mark, paper) == (old self).has(mark, paper)
    }
  }

  // Every other mark stays saved as it was, whether or not its paper is in this bibliography.
  claim every saved in old @marks {
    @marks.has(saved)
      or (not change.is_set
        and saved.mark == change.mark
        and saved.belongs_to(library.papers[change.paper]))
  }

  // A new mark has just this paper's names.
  claim if change.is_set {
    every saved in @marks {
      (old @marks).has(saved) or saved.names == names_to_save(library.papers[change.paper])
    }
  }

  if change.is_set {
    names = names_to_save(library.papers[change.paper])
    @marks.push_unique(SavedMark { mark: change.mark, names })
  } else {
    @marks = @marks.filter_map(saved => saved.after_removal(change, library))
  }
}

// A mark is removed with all of its names, so that an old key can't bring it back. But a paper may
// have been split since it was marked, and then the other part keeps the names that fit it.
fn SavedMark.after_removal(self, change: Change, library: Library) -> SavedMark? {
  if @mark != change.mark or not @papers_in(library).has(change.paper) { return self }
  names = @names.filter(name => name.paper_in(library) is some(other) and other != change.paper)
  if names.is_empty() { none } else { SavedMark { ..self, names } }
}

spec fn Marks.holds(self, mark: Mark, name: SavedName) -> Bool {
  any saved in @marks { saved.mark == mark and saved.names.has(name) }
}

fn Marks.has_name(self, mark: Mark, name: SavedName) -> Bool {
  claim result == @holds(mark, name)

  @marks.any(saved => saved.mark == mark and saved.names.has(name))
}

// Undoes a revision, to which other copies of the program may have added their own changes.
fn Marks.take_back(edit self, revision: Revision) {
  // If they haven't, any paper of any bibliography has the marks that it had before.
  claim if old self == revision.after {
    every mark: Mark {
      every paper: Paper { @has(mark, paper) == revision.before.has(mark, paper) }
    }
  }

  // Every name that the revision took is back, and no other is, whoever removed it.
  claim every mark: Mark {
    every name: SavedName {
      if not (old self).holds(mark, name) {
        @holds(mark, name)
          == (revision.before.holds(mark, name) and not revision.after.holds(mark, name))
      }
    }
  }

  // Only a mark that the revision made can go.
  claim every saved in old @marks {
    @marks.has(saved) or (revision.after.marks.has(saved) and not revision.before.marks.has(saved))
  }

  restored = revision.before.without(revision.after).to_restore(revision.after, self)
  made = revision.after.without(revision.before)
  self = @without(made)
  @add_all(restored)

  // A paper's marks go by the names alone, however those are grouped.
  prove if old self == revision.after {
    every mark: Mark {
      every name: SavedName { @holds(mark, name) == revision.before.holds(mark, name) }
    }
  }
}

fn Marks.without(self, other: Marks) -> Marks {
  claim every saved: SavedMark {
    result.marks.has(saved) == (@marks.has(saved) and not other.marks.has(saved))
  }

  unwanted = Set.of(other.marks)
  Marks { marks: @marks.filter(saved => not unwanted.has(saved)) }
}

fn Marks.add_all(edit self, other: Marks) {
  claim every saved: SavedMark {
    @marks.has(saved) == ((old @marks).has(saved) or other.marks.has(saved))
  }

  for saved in other.marks { @marks.push_unique(saved) }
}

// Returns these marks as an undo brings them back. Their removal may have `left` some of their
// names to another paper. If those are gone `now`, another copy has removed them, so they stay out.
fn Marks.to_restore(self, left: Marks, now: Marks) -> Marks {
  claim every mark: Mark {
    every name: SavedName {
      result.holds(mark, name)
        == (@holds(mark, name) and (not left.holds(mark, name) or now.holds(mark, name)))
    }
  }

  marks = @marks.map(saved => SavedMark {
    ..saved,
    names: saved.names.filter(
      name => not left.has_name(saved.mark, name) or now.has_name(saved.mark, name)
    ),
  })

  Marks { marks: marks.filter(saved => not saved.names.is_empty()) }
}

// Whether undoing the revision would leave these marks as they are.
pub fn Marks.has_undone(self, revision: Revision) -> Bool {
  var undone = copy self
  undone.take_back(revision)
  undone == self
}

// A version that knew fewer servers and links may have saved a name that's read another way now.
fn decode(contents: [u8]) -> Marks {
  var marks = json.decode_saved<Marks>(contents)
  for edit saved in marks.marks {
    for edit each in saved.names {
      if identifier_now(each.name) is some(id) { each.name = id.text() }
    }
  }

  marks
}

fn identifier_now(name: Str) -> Identifier? {
  if name.strip_prefix("text:") is some(text) { return identifier.parse(text) }
  identifier.doi(try name.strip_prefix("doi:"))
}

pub fn load(path: Path) -> Marks {
  contents = io.read(path) catch io.Error { reason: :missing, .. } { return Marks {} }
  decode(contents)
}

pub fn save_change(path: Path, change: Change, library: Library, edit made: Revision) -> Marks {
  require change.paper < library.papers.size

  claim if succeeds {
    io.update returned _ and result.has(change.mark, library.papers[change.paper]) == change.is_set
  }

  revise(path, edit made, (edit marks) => marks.apply(change, library))
}

pub fn save_undo(path: Path, undone: Revision, edit made: Revision) -> Marks {
  claim if succeeds { io.update returned _ }

  revise(path, edit made, (edit marks) => marks.take_back(undone))
}

// Alters what the file holds now, which another copy of the program may have changed, and returns
// the result. A file that can't be understood is left as it is. `made` is set even if writing then
// fails, since the file may have it all the same.
inline fn revise(path: Path, edit made: Revision, alter: readonly fn(edit Marks)) -> Marks {
  io.update(path, wait: longest_wait, contents => {
    before = if contents is some(saved) { decode(saved) } else { Marks {} }
    made = Revision { before, after: before }
    alter(edit made.after)
    concat([json.pretty(json.encode(made.after)), "\n"])
  })

  made.after
}
