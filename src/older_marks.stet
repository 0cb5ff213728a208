// Reads the marks that earlier versions saved. The first saved no titles, and later ones knew fewer
// servers and links than this one does.
part of marks

data MarksV1 { bookmarked: Set<Text> = Set(), read: Set<Text> = Set() }

pub MarksV1 is Json

// Nothing says which of the old names were one paper's, so each is a mark of its own.
fn MarksV1.with_no_titles(self) -> Marks {
  Marks {
    marks: @bookmarked.map(name => untitled(:bookmarked, name))
      + @read.map(name => untitled(:read, name)),
  }
}

fn untitled(mark: Mark, text: Text) -> SavedMark {
  var names: List<SavedName> = [SavedName { name: Name.from_text(text) }]
  if as_windows_1252(text) is some(name) { names.push_unique(SavedName { name }) }
  SavedMark { mark, names }
}

// The versions that saved no titles read a line that isn't UTF-8 as Latin-1. If this name may have
// come from such a line, returns how it's read now.
fn as_windows_1252(text: Str) -> Name? {
  var bytes = List<u8>()
  for char in text.chars { bytes.push(try u8.of(Int(char))) }

  name = Name.from_text(windows_1252.decode(bytes))
  if name is :key(key) { Name.of_key(key) } else { name }
}

// A version that knew fewer servers and links may have saved a name that's read another way now.
fn Marks.update_identifiers(edit self) {
  for edit saved in @marks {
    for edit each in saved.names {
      if identifier_now(each.name) is some(id) { each.name = :identifier(id) }
    }
  }
}

fn identifier_now(name: Name) -> Identifier? {
  match name {
    :other_text(text) => identifier.parse(text)
    :identifier(id) if id.scheme == :doi => identifier.doi(id.value)
    else => none
  }
}
