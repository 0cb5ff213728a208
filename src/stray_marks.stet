// What the Problems page says about marks that have lost their papers.
part of marks

// Reports the marks that fit no paper though one of their names is a key in the bibliography,
// unless the paper that has the key now has the same mark anyway.
pub fn Marks.problems(self, library: Library) -> List<Problem> {
  marked = Mark.all.map(mark => @papers_with(mark, library))
  by_identifier = keys_by_identifier(library)
  var problems = List<Problem>()
  for saved in @marks {
    if not saved.papers_in(library).is_empty() { continue }
    for key in Set.of(saved.names.flat_map(name => name.as_keys(by_identifier))) {
      number = library.find(key) else continue
      if marked[Int(saved.mark)].has(number) { continue }
      entry = library.papers[number].entry_under(key) else continue
      message = "{entry.key} was {saved.stood_for(key)} when it was {saved.mark.participle}. "
        + "That mark is kept until the paper is back."
      problems.push(Problem { line: entry.line, message })
    }
  }

  problems
}

// Returns the keys that read as each identifier.
fn keys_by_identifier(library: Library) -> Map<Identifier, List<Name>> {
  var keys = Map<Identifier, List<Name>>()
  for paper in library.papers {
    for version in paper.versions {
      id = identifier.parse(version.key) else continue
      keys.get_or_insert(id, []).push(Name.of_key(version.key))
    }
  }

  keys
}

// Returns the keys by which another paper can take this name's place.
fn SavedName.as_keys(self, by_identifier: Map<Identifier, List<Name>>) -> List<Name> {
  match @name {
    :key(key) | :other_text(key) => [:key(key)]
    :identifier(id) => by_identifier.get(id) else []
    :unknown(_) => []
  }
}

// Returns the title that the key had, or else that of an entry that passed on its identifier.
fn SavedMark.stood_for(self, key: Name) -> Text {
  titled = @names.first_where(each => each.name == key)
    else @names.first_where(each => each.title is not none)
  if titled?.title is some(title) { "\"{title}\"" } else { "a work with no entry" }
}
