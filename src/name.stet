// What a work is called, in a reference list and in the marks file.
import ./entry { normal_key }
import ./identifier { Identifier, Scheme }

// Each is in the spelling by which names are compared. Only an entry has a `key`, and only a work
// with no entry is cited by `other_text`. No work has an `unknown` name, but one that's in the
// marks file is kept there.
pub type Name = key(Text) | identifier(Identifier) | other_text(Text) | unknown(Text)

pub fn Name.of_key(written: Str) -> Name { :key(normal_key(written)) }

// How a name is written in the marks file.
spec fn Name.spelling(self) -> [u8] {
  match self {
    :key(key) => "key:".bytes + key.bytes
    :identifier(id) => id.scheme.prefix.bytes + id.value.bytes
    :other_text(text) => "text:".bytes + text.bytes
    :unknown(text) => text.bytes
  }
}

pub Name is Shown, FromText {
  fn text(self) -> Text {
    claim result.bytes == @spelling()

    match self {
      :key(key) => "key:{key}"
      :identifier(id) => id.text()
      :other_text(text) => "text:{text}"
      :unknown(text) => text
    }
  }

  fn read(text: Str) -> Name? { Name.from_text(text) }
}

pub fn Name.from_text(text: Str) -> Name {
  if text.strip_prefix("key:") is some(key) { return :key(key) }
  if text.strip_prefix("text:") is some(other) { return :other_text(other) }
  for scheme in Scheme.all {
    if text.strip_prefix(scheme.prefix) is some(value) {
      return :identifier(Identifier { scheme, value })
    }
  }

  :unknown(text)
}

// A work's name reads back as it was saved, so no two works' names are the same in the file.
pub proof fn names_read_back(name: Name) {
  require name is not :unknown(_)

  claim Name.from_text(name.text()) == name
}

// Whatever name the file has is written back as it was.
pub proof fn texts_are_kept(text: Text) { claim Name.from_text(text).text() == text }
