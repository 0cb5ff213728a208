// Decides which entries are versions of one paper.
//
// Entries that share an identifier form a group. A group that has only preprints then joins the
// published group with its title and first author, if there's just one. Published groups never
// move, so no title can bring two of them together, even by way of a preprint.
import graph { UnionFind }
import text_search
import unicode
import ./entry { Entry }
import ./identifier { Identifier }

// All that folding goes by. `signature` stands for the title and the first author.
pub data Clues { identifiers: List<Identifier>, is_preprint: Bool, signature: Text? }

// Entries are known by their positions. Those with the same `label` are one paper. `undecided` has
// the preprints that were left alone because their titles didn't settle where they belong.
pub data Folding { labels: List<Size>, undecided: List<Size> }

pub fn clues(entry: Entry) -> Clues {
  Clues {
    identifiers: entry.identifiers,
    is_preprint: entry.is_preprint,
    signature: signature(entry),
  }
}

// Case, accents, spaces and punctuation differ from one export to the next, and so does whether
// "van" is part of a surname.
fn signature(entry: Entry) -> Text? {
  title = plain_title(entry)
  surname = plain_words((try entry.authors.named.first()).family)
  if title.is_empty() { none } else { "{title} {try surname.last()}" }
}

pub fn titles_differ(a: Entry, b: Entry) -> Bool {
  (first, second) = (plain_title(a), plain_title(b))
  not first.is_empty() and not second.is_empty() and first != second
}

fn plain_title(entry: Entry) -> Text { plain_words(entry.title).join("") }

fn plain_words(text: Str) -> List<Text> {
  folded = text_search.fold(text)
  parts =
    unicode.split_where(folded, c => not (unicode.is_letter(c) or c.is_digit() or c is '+' | '#'))
  parts.filter(part => not part.is_empty()).map(part => Text(part))
}

spec fn share_identifier(a: Clues, b: Clues) -> Bool {
  any id in a.identifiers { b.identifiers.has(id) }
}

// Whether `side` splits the entries in two without parting any that share an identifier. Two
// entries can be split like that exactly when no chain of identifiers leads from one to the other.
spec fn is_clean_split(entries: [Clues], side: Set<Int>) -> Bool {
  every i in 0..entries.size {
    every j in 0..entries.size {
      if share_identifier(entries[i], entries[j]) { side.has(i) == side.has(j) }
    }
  }
}

pub fn fold(entries: [Clues]) -> Folding {
  claim result.labels.size == entries.size

  // Entries that share an identifier are always one paper.
  claim every i in 0..entries.size {
    every j in 0..entries.size {
      if share_identifier(entries[i], entries[j]) { result.labels[i] == result.labels[j] }
    }
  }

  // Published entries are one paper only if identifiers connect them, whatever their titles.
  claim every side: Set<Int> {
    if is_clean_split(entries, side) {
      every i in 0..entries.size {
        every j in 0..entries.size {
          if not entries[i].is_preprint
              and not entries[j].is_preprint
              and side.has(i) != side.has(j) {
            result.labels[i] != result.labels[j]
          }
        }
      }
    }
  }

  groups = group_by_identifier(entries)
  var fits = fit_preprints(entries, groups)
  refuse_rivals(entries, groups, edit fits)
  Folding {
    labels: groups.map(group => if fits[group] is :one(published) { published } else { group }),
    undecided: List.filled_by(entries.size, at => Size(at)).filter(at => fits[at] is :several),
  }
}

// Returns the first entry of each entry's group.
fn group_by_identifier(entries: [Clues]) -> List<Size> {
  claim result.size == entries.size
  claim every i in 0..entries.size {
    every j in 0..entries.size {
      if share_identifier(entries[i], entries[j]) { result[i] == result[j] }
    }
  }

  claim every side: Set<Int> {
    if is_clean_split(entries, side) {
      every i in 0..entries.size { side.has(result[i]) == side.has(i) }
    }
  }

  holders = holder_of_each(entries)
  var groups = UnionFind.new()
  for at, entry in entries {
    invariant every i in 0..at { is_joined(groups, holders, i, entries[i].identifiers) }
    invariant respects_clean_splits(groups, entries)

    for done, id in entry.identifiers {
      invariant every i in 0..at { is_joined(groups, holders, i, entries[i].identifiers) }
      invariant is_joined(groups, holders, at, entry.identifiers[..done])
      invariant respects_clean_splits(groups, entries)

      prove share_identifier(entries[at], entries[holders[id]])
      _ = groups.union(holders[id], at)
    }
  }

  groups.labels(entries.size)
}

spec fn is_joined(
  groups: UnionFind,
  holders: Map<Identifier, Size>,
  at: Int,
  ids: [Identifier],
) -> Bool {
  every id in ids {
    holders.get(id) is some(holder) and groups.smallest_in_set(holder) == groups.smallest_in_set(at)
  }
}

spec fn respects_clean_splits(groups: UnionFind, entries: [Clues]) -> Bool {
  every side: Set<Int> {
    if is_clean_split(entries, side) {
      every at: Int { side.has(groups.smallest_in_set(at)) == side.has(at) }
    }
  }
}

// Returns one of the entries that have each identifier.
fn holder_of_each(entries: [Clues]) -> Map<Identifier, Size> {
  claim every entry in entries {
    every id in entry.identifiers { result.has(id) }
  }

  claim every id, at in result { at < entries.size and entries[at].identifiers.has(id) }

  var holders = Map<Identifier, Size>()
  for at, entry in entries {
    for id in entry.identifiers { holders[id] = at }
  }

  holders
}

// Which published groups have a title and a first author.
type Fit = nothing | one(Size) | several

fn Fit.with_also(self, other: Fit) -> Fit {
  if self is :nothing {
    other
  } else if other is :nothing or other == self {
    self
  } else {
    :several
  }
}

// Returns what fits each group that has only preprints. For any other group, nothing does.
fn fit_preprints(entries: [Clues], groups: [Size]) -> List<Fit> {
  require groups.size == entries.size

  claim result.size == entries.size
  claim every i in 0..entries.size {
    if not entries[i].is_preprint and groups[i] < result.size { result[groups[i]] is :nothing }
  }

  var is_published = List.filled(entries.size, false)
  for at, entry in entries {
    invariant every i in 0..at {
      entries[i].is_preprint or is_published.get(groups[i]) == true
    }

    if not entry.is_preprint { is_published[groups[at]] = true }
  }

  var by_signature = Map<Text, Fit>()
  for at, entry in entries {
    if is_published[groups[at]] and entry.signature is some(text) {
      edit fit = by_signature.get_or_insert(text, :nothing)
      fit = fit.with_also(:one(groups[at]))
    }
  }

  var fits = List.filled(entries.size, Fit.nothing)
  for at, entry in entries {
    if not is_published[groups[at]] and entry.signature is some(text) {
      fits[groups[at]] = fits[groups[at]].with_also(by_signature.get(text) else :nothing)
    }
  }

  fits
}

// Some authors post a new paper under the same title each year. So if a title would bring together
// two numbers from one preprint server, it can't be trusted for either.
fn refuse_rivals(entries: [Clues], groups: [Size], edit fits: List<Fit>) {
  claim fits.size == old fits.size
  claim every group in 0..fits.size {
    if (old fits)[group] is :nothing { fits[group] is :nothing }
  }

  var claimants = Map<(Size, Text), Fit>()
  for at, entry in entries {
    home = if fits[groups[at]] is :one(published) { published } else { groups[at] }
    for server in servers(entry) {
      edit claimant = claimants.get_or_insert((home, server), :nothing)
      claimant = claimant.with_also(:one(groups[at]))
    }
  }

  for at, entry in entries {
    :one(home) = fits[groups[at]] else continue
    if servers(entry).any(server => claimants[(home, server)] is :several) {
      fits[groups[at]] = :several
    }
  }
}

fn servers(entry: Clues) -> List<Text> { entry.identifiers.filter_map(id => id.preprint_server()) }
