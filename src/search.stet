// Finds papers by words, or parts of words, whatever their case and accents.
import text_search
import unicode
import ./entry { Entry }
import ./greek
import ./identifier
import ./library { Library }
import ./tex

// The text of all of a paper's versions, folded once so that each key's search is quick.
type Haystack { heading: Text, abstract: Text }

pub type Index { haystacks: List<Haystack> }

// The papers that have every word. Those in `by_abstract` needed their abstracts for that.
pub data Found { by_heading: List<Size> = [], by_abstract: List<Size> = [] }

pub fn Index.new(library: Library) -> Index {
  haystacks = library.papers[..library.count_with_entries()].map(paper => Haystack {
    heading: fold(paper.versions.map(version => heading(version)).join("\n")),
    abstract: fold(paper.versions.map(version => version.abstract).join("\n")),
  })

  Index { haystacks }
}

fn fold(text: Str) -> Text { greek.spell_out(text_search.fold(text)) }

fn heading(version: Entry) -> Text {
  var parts = [version.key, version.title, version.authors.full(), version.venue, version.keywords]
    + version.identifiers.map(id => id.text())
  if version.year is some(year) { parts.push("{year}") }
  parts.join("\n")
}

// A pasted link is looked for as the identifier that it leads to, and TeX as what it shows.
fn sought(word: Str) -> Text {
  if identifier.parse(word) is some(id) { return id.value }
  if word.has('\\') { tex.plain(word) } else { word }
}

pub fn Index.find(self, query: Str) -> Found {
  words = unicode.words(query).map(word => fold(sought(word)))
  var found = Found {}
  for paper, text in @haystacks {
    if words.all(word => text.heading.contains(word)) {
      found.by_heading.push(paper)
    } else if words.all(word => text.heading.contains(word) or text.abstract.contains(word)) {
      found.by_abstract.push(paper)
    }
  }

  found
}
