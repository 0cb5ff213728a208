// Decides which entries are versions of one paper.
//
// Entries that share an identifier form a group. A group that has only preprints then joins the
// published group with its title and first author, if there's just one and it isn't much older.
// Published groups never move, so no title can bring two of them together, even by way of a
// preprint.
import graph { UnionFind }
import text_search
import unicode
import ./authors { Author }
import ./entry { Entry }
import ./greek
import ./identifier { Identifier }

// A paper is sometimes posted as a preprint after it's published, but seldom later than this.
const most_years_late = 2

// All that folding goes by. `signature` stands for the title and the first author.
pub data Clues {
  identifiers: List<Identifier>,
  is_preprint: Bool,
  signature: Text?,
  year: Int? = none,
}

// Entries are known by their positions. Those with the same `label` are one paper. `undecided` has
// the preprints that were left alone because their titles didn't settle where they belong.
// `too_late` has those that only their years keep apart, each with the published entry that its
// title leads to.
pub data Folding { labels: List<Size>, undecided: List<Size>, too_late: List<(Size, Size)> = [] }

pub fn clues_of(entries: [Entry]) -> List<Clues> {
  claim result.size == entries.size
  claim every at, entry in entries {
    result[at].identifiers == entry.identifiers
      and result[at].is_preprint == entry.is_preprint
      and result[at].signature == signature(entry)
      and result[at].year == entry.year
  }

  entries.map(entry => Clues {
    identifiers: entry.identifiers,
    is_preprint: entry.is_preprint,
    signature: signature(entry),
    year: entry.year,
  })
}

// Case, accents, spaces and punctuation differ from one export to the next.
fn signature(entry: Entry) -> Text? {
  title = plain_title(entry.title)
  name = try plain_name(try entry.authors.named.first())
  if title.is_empty() { none } else { "{title} {name}" }
}

// A person goes by the last word of the surname, since exports differ on whether "van" is part of
// it. A group needs all of its words, which may be turned around as in "Collaboration, ATLAS".
fn plain_name(author: Author) -> Text? {
  surname = plain_words(author.family)
  words = plain_words(author.given) + surname
  if not words.any(word => is_group_word(word)) { return surname.last() }
  words.filter(word => word != "the").sorted().join(" ")
}

table is_group_word(word: Str) -> Bool {
  "collaboration" or "collaborations" or "collaborators" or "investigators" => true
  "consortium" or "group" or "team" or "network" or "project" or "initiative" => true
  "organization" or "organisation" or "association" or "society" => true
  "committee" or "commission" or "institute" or "laboratory" or "agency" => true
  else => false
}

pub fn titles_differ(a: Entry, b: Entry) -> Bool {
  (first, second) = (plain_title(a.title), plain_title(b.title))
  not first.is_empty() and not second.is_empty() and first != second
}

pub fn is_same_title(a: Str, b: Str) -> Bool { a == b or plain_title(a) == plain_title(b) }

fn plain_title(title: Str) -> Text { greek.spell_out(plain_words(title).join("")) }

// A raised or lowered digit, as in CO₂, counts as that digit.
fn plain_words(text: Str) -> List<Text> {
  folded = text_search.fold(unicode.nfkc(text))
  parts =
    unicode.split_where(folded, c => not (unicode.is_letter(c) or c.is_digit() or c is '+' | '#'))
  parts.filter(part => not part.is_empty()).map(part => Text(part))
}

spec fn share_identifier(a: Clues, b: Clues) -> Bool {
  any id in a.identifiers { b.identifiers.has(id) }
}

// Whether `side` splits the entries in two without parting any that share an identifier. Two
// entries can be split like that exactly when no chain of identifiers leads from one to the other.
pub spec fn is_clean_split(entries: [Clues], side: Set<Int>) -> Bool {
  every i in 0..entries.size {
    every j in 0..entries.size {
      if share_identifier(entries[i], entries[j]) { side.has(i) == side.has(j) }
    }
  }
}

// In these rules, `groups` has the group of each entry, and a group is known by its first entry.
spec fn is_published(entries: [Clues], groups: [Size], group: Int) -> Bool {
  any at, entry in entries { groups.get(at) == group and not entry.is_preprint }
}

spec fn has_signature(entries: [Clues], groups: [Size], group: Int, text: Text) -> Bool {
  any at, entry in entries { groups.get(at) == group and entry.signature == text }
}

// Whether `group` has only preprints, and `home` is a published group with one of their signatures.
spec fn title_fits(entries: [Clues], groups: [Size], group: Int, home: Int) -> Bool {
  not is_published(entries, groups, group)
    and is_published(entries, groups, home)
    and any at, entry in entries {
      groups.get(at) == group
        and entry.signature is some(text)
        and has_signature(entries, groups, home, text)
    }
}

spec fn is_only_fit(entries: [Clues], groups: [Size], group: Size, home: Size) -> Bool {
  title_fits(entries, groups, group, home) and every other: Size {
    if title_fits(entries, groups, group, other) { other == home }
  }
}

spec fn has_server(entry: Clues, server: Text) -> Bool {
  any id in entry.identifiers { id.preprint_server() == server }
}

spec fn share_server(a: Clues, b: Clues) -> Bool {
  any server: Text { has_server(a, server) and has_server(b, server) }
}

// Whether the group has a number from the same preprint server as `home` has, or as another group
// whose title leads there.
spec fn has_rival(entries: [Clues], groups: [Size], group: Size, home: Size) -> Bool {
  any i, own in entries {
    groups.get(i) == group and any j, other in entries {
      groups.get(j) is some(rival)
        and rival != group
        and share_server(own, other)
        and (rival == home or is_only_fit(entries, groups, rival, home))
    }
  }
}

// Whether its title settles that a group of preprints belongs to the published group `home`. Years
// play no part in that choice.
spec fn title_leads(entries: [Clues], groups: [Size], group: Size, home: Size) -> Bool {
  is_only_fit(entries, groups, group, home) and not has_rival(entries, groups, group, home)
}

spec fn is_dated(entries: [Clues], groups: [Size], group: Int) -> Bool {
  any at, entry in entries { groups.get(at) == group and entry.year is not none }
}

// Whether both groups have a year, and each of `group`'s is more than two after each of `home`'s.
spec fn is_too_late(entries: [Clues], groups: [Size], group: Size, home: Size) -> Bool {
  is_dated(entries, groups, group) and is_dated(entries, groups, home) and every i, own in entries {
    every j, other in entries {
      if groups.get(i) == group
          and groups.get(j) == home
          and own.year is some(posted)
          and other.year is some(published) {
        posted > published + 2
      }
    }
  }
}

// Whether a group of preprints folds into the published group `home` by its title.
spec fn joins(entries: [Clues], groups: [Size], group: Size, home: Size) -> Bool {
  title_leads(entries, groups, group, home) and not is_too_late(entries, groups, group, home)
}

// Whether these two groups are one paper.
pub spec fn belong_together(entries: [Clues], groups: [Size], a: Size, b: Size) -> Bool {
  a == b or joins(entries, groups, a, b) or joins(entries, groups, b, a) or any home: Size {
    joins(entries, groups, a, home) and joins(entries, groups, b, home)
  }
}

pub fn fold(entries: [Clues]) -> Folding {
  spec chains = group_by_identifier(entries)

  claim result.labels.size == entries.size

  // This says exactly which entries are one paper.
  claim every i in 0..entries.size {
    every j in 0..entries.size {
      (result.labels[i] == result.labels[j])
        == belong_together(entries, chains, chains[i], chains[j])
    }
  }

  // A group is undecided if its title fits a published paper, and yet leads to none.
  claim every group: Size {
    result.undecided.has(group)
      == ((any home: Size { title_fits(entries, chains, group, home) })
        and not any home: Size { title_leads(entries, chains, group, home) })
  }

  claim every group: Size {
    every home: Size {
      result.too_late.has((group, home))
        == (title_leads(entries, chains, group, home) and is_too_late(entries, chains, group, home))
    }
  }

  // No title brings together two numbers from one preprint server.
  claim every i in 0..entries.size {
    every j in 0..entries.size {
      if share_server(entries[i], entries[j]) and chains[i] != chains[j] {
        result.labels[i] != result.labels[j]
      }
    }
  }

  // Entries that share an identifier are always one paper.
  claim every i in 0..entries.size {
    every j in 0..entries.size {
      if share_identifier(entries[i], entries[j]) { result.labels[i] == result.labels[j] }
    }
  }

  // Published entries are one paper only if identifiers connect them, whatever their titles.
  claim every side: Set<Int> {
    if is_clean_split(entries, side) {
      every i in 0..entries.size {
        every j in 0..entries.size {
          if not entries[i].is_preprint
              and not entries[j].is_preprint
              and side.has(i) != side.has(j) {
            result.labels[i] != result.labels[j]
          }
        }
      }
    }
  }

  groups = group_by_identifier(entries)
  leads = settle_preprints(entries, groups)
  is_late = late_groups(entries, groups, leads)
  positions = List.filled_by(entries.size, at => Size(at))
  Folding {
    labels: groups.map(group => if leads[group] is :to(home) and not is_late[group] {
      home
    } else {
      group
    }),
    undecided: positions.filter(at => leads[at] is :undecided),
    too_late: positions.filter_map(at => if leads[at] is :to(home) and is_late[at] {
      some((at, home))
    } else {
      none
    }),
  }
}

// Returns the first entry of each entry's group.
pub fn group_by_identifier(entries: [Clues]) -> List<Size> {
  claim result.size == entries.size
  claim every i in 0..entries.size { result[i] <= i and result[result[i]] == result[i] }
  claim every i in 0..entries.size {
    every j in 0..entries.size {
      if share_identifier(entries[i], entries[j]) { result[i] == result[j] }
    }
  }

  claim every side: Set<Int> {
    if is_clean_split(entries, side) {
      every i in 0..entries.size { side.has(result[i]) == side.has(i) }
    }
  }

  holders = holder_of_each(entries)
  var groups = UnionFind.new()
  for at, entry in entries {
    invariant every i in 0..at { is_joined(groups, holders, i, entries[i].identifiers) }
    invariant respects_clean_splits(groups, entries)

    for done, id in entry.identifiers {
      invariant every i in 0..at { is_joined(groups, holders, i, entries[i].identifiers) }
      invariant is_joined(groups, holders, at, entry.identifiers[..done])
      invariant respects_clean_splits(groups, entries)

      prove share_identifier(entries[at], entries[holders[id]])
      _ = groups.union(holders[id], at)
    }
  }

  groups.labels(entries.size)
}

spec fn is_joined(
  groups: UnionFind,
  holders: Map<Identifier, Size>,
  at: Int,
  ids: [Identifier],
) -> Bool {
  every id in ids {
    holders.get(id) is some(holder) and groups.smallest_in_set(holder) == groups.smallest_in_set(at)
  }
}

spec fn respects_clean_splits(groups: UnionFind, entries: [Clues]) -> Bool {
  every side: Set<Int> {
    if is_clean_split(entries, side) {
      every at: Int { side.has(groups.smallest_in_set(at)) == side.has(at) }
    }
  }
}

// Returns one of the entries that have each identifier.
fn holder_of_each(entries: [Clues]) -> Map<Identifier, Size> {
  claim every entry in entries {
    every id in entry.identifiers { result.has(id) }
  }

  claim every id, at in result { at < entries.size and entries[at].identifiers.has(id) }

  var holders = Map<Identifier, Size>()
  for at, entry in entries {
    for id in entry.identifiers { holders[id] = at }
  }

  holders
}

// The groups that pass some test, such as having a title or a number from a server. If there are
// several, it doesn't matter which.
type Found = nothing | one(Size) | several

fn Found.with_also(self, other: Found) -> Found {
  if self is :nothing {
    other
  } else if other is :nothing or other == self {
    self
  } else {
    :several
  }
}

// Whether it tells of just the groups that `is_found` is true of.
spec fn Found.tells_of(self, is_found: fn(Size) -> Bool) -> Bool {
  match self {
    :nothing => every group: Size { not is_found(group) }
    :one(only) => is_found(only) and every group: Size {
      if is_found(group) { group == only }
    }
    :several => any a: Size {
      is_found(a) and any b: Size { is_found(b) and a != b }
    }
  }
}

// Where a group's title leads. It's `undecided` if several published groups fit, or if one does and
// the group has a rival there.
type Lead = nowhere | to(home: Size) | undecided

fn settle_preprints(entries: [Clues], groups: [Size]) -> List<Lead> {
  proved require groups.size == entries.size
  proved require every group in groups { group < entries.size }

  claim result.size == entries.size
  claim every group in 0..result.size {
    every home: Size {
      (result[group] == :to(home)) == title_leads(entries, groups, group, home)
    }
  }

  claim every group in 0..result.size {
    (result[group] is :nowhere) == every home: Size { not title_fits(entries, groups, group, home) }
  }

  fits = fit_preprints(entries, groups)

  // What `contested_groups` looks for is just what the rule calls a rival.
  prove every group in 0..fits.size {
    if fits[group] is :one(home) {
      is_contested(entries, groups, fits, entries.size, group)
        == has_rival(entries, groups, group, home)
    }
  }

  contested = contested_groups(entries, groups, fits)
  List.filled_by(fits.size, group => match fits[group] {
    :nothing => Lead.nowhere
    :one(home) if not contested[group] => :to(home)
    :one(_) | :several => :undecided
  })
}

// Returns what fits each group that has only preprints. For any other group, nothing does.
fn fit_preprints(entries: [Clues], groups: [Size]) -> List<Found> {
  require groups.size == entries.size
  proved require every group in groups { group < entries.size }

  claim result.size == entries.size
  claim every group in 0..result.size {
    result[group].tells_of(home => title_fits(entries, groups, group, home))
  }

  has_published = published_groups(entries, groups)
  by_signature = fits_by_signature(entries, groups, has_published)
  var fits = List.filled(entries.size, Found.nothing)
  for at, entry in entries {
    invariant every group in 0..fits.size {
      fits[group].tells_of(home => title_fits_among(entries, groups, at, group, home))
    }

    if not has_published[groups[at]] and entry.signature is some(text) {
      fit = by_signature.get(text) else :nothing
      prove fit.tells_of(
        home => is_published(entries, groups, home) and has_signature(entries, groups, home, text)
      )
      fits[groups[at]] = fits[groups[at]].with_also(fit)
    }
  }

  fits
}

// As `title_fits`, but going by the group's titles among the first `count` entries.
spec fn title_fits_among(
  entries: [Clues],
  groups: [Size],
  count: Int,
  group: Int,
  home: Int,
) -> Bool {
  not is_published(entries, groups, group)
    and is_published(entries, groups, home)
    and any at in 0..count {
      groups.get(at) == group
        and entries.get(at)?.signature is some(text)
        and has_signature(entries, groups, home, text)
    }
}

fn published_groups(entries: [Clues], groups: [Size]) -> List<Bool> {
  require groups.size == entries.size

  claim result.size == entries.size
  claim every group in 0..result.size { result[group] == is_published(entries, groups, group) }

  var has_published = List.filled(entries.size, false)
  for at, entry in entries {
    if not entry.is_preprint { has_published[groups[at]] = true }
  }

  has_published
}

fn fits_by_signature(entries: [Clues], groups: [Size], has_published: [Bool]) -> Map<Text, Found> {
  require groups.size == entries.size

  claim every text: Text {
    (result.get(text) else :nothing).tells_of(
      home => has_published.get(home) == true and has_signature(entries, groups, home, text)
    )
  }

  var by_signature = Map<Text, Found>()
  for at, entry in entries {
    invariant every text: Text {
      (by_signature.get(text) else :nothing).tells_of(
        home => has_published.get(home) == true and has_signature(entries[..at], groups, home, text)
      )
    }

    if has_published[groups[at]] and entry.signature is some(text) {
      edit fit = by_signature.get_or_insert(text, :nothing)
      fit = fit.with_also(:one(groups[at]))
    }
  }

  by_signature
}

// Some authors post a new paper under the same title each year. So if a title would bring together
// two numbers from one preprint server, it can't be trusted for either.
fn contested_groups(entries: [Clues], groups: [Size], fits: [Found]) -> List<Bool> {
  proved require groups.size == entries.size and fits.size == entries.size
  proved require every group in groups { group < entries.size }

  claim result.size == fits.size
  claim every group in 0..fits.size {
    result[group] == is_contested(entries, groups, fits, entries.size, group)
  }

  claimants = claimants_of(entries, groups, fits)
  var contested = List.filled(fits.size, false)
  for at, entry in entries {
    invariant every group in 0..fits.size {
      contested[group] == is_contested(entries, groups, fits, at, group)
    }

    :one(home) = fits[groups[at]] else continue
    if servers(entry).any(server => claimants[(home, server)] is :several) {
      contested[groups[at]] = true
    }
  }

  contested
}

// Whether another group would bring `home` a number from the same server as this group would, going
// by its numbers among the first `count` entries.
spec fn is_contested(
  entries: [Clues],
  groups: [Size],
  fits: [Found],
  count: Int,
  group: Int,
) -> Bool {
  fits.get(group) is some(:one(home)) and any at, entry in entries {
    at < count and groups.get(at) == group and any server: Text {
      has_server(entry, server) and any other: Size {
        other != group and brings(entries, groups, fits, other, home, server)
      }
    }
  }
}

// Whether the group has a number from the server, and is `home` or is about to join it.
spec fn brings(
  entries: [Clues],
  groups: [Size],
  fits: [Found],
  group: Size,
  home: Size,
  server: Text,
) -> Bool {
  fits.get(group) is some(fit)
    and home == (if fit is :one(published) { published } else { group })
    and any at, entry in entries { groups.get(at) == group and has_server(entry, server) }
}

// Returns the groups that would bring each paper a number from each server.
fn claimants_of(entries: [Clues], groups: [Size], fits: [Found]) -> Map<(Size, Text), Found> {
  claim every home: Size {
    every server: Text {
      (result.get((home, server)) else :nothing).tells_of(
        group => brings(entries, groups, fits, group, home, server)
      )
    }
  }

  var claimants = Map<(Size, Text), Found>()
  for at, entry in entries {
    invariant every home: Size {
      every server: Text {
        (claimants.get((home, server)) else :nothing).tells_of(
          group => brings(entries[..at], groups, fits, group, home, server)
        )
      }
    }

    bound_for = if fits[groups[at]] is :one(published) { published } else { groups[at] }
    names = servers(entry)
    for done, name in names {
      invariant every home: Size {
        every server: Text {
          (claimants.get((home, server)) else :nothing).tells_of(
            group => brings(entries[..at], groups, fits, group, home, server)
              or (group == groups[at] and home == bound_for and names[..done].has(server))
          )
        }
      }

      edit claimant = claimants.get_or_insert((bound_for, name), :nothing)
      claimant = claimant.with_also(:one(groups[at]))
    }
  }

  claimants
}

fn servers(entry: Clues) -> List<Text> {
  claim every server: Text { result.has(server) == has_server(entry, server) }

  entry.identifiers.filter_map(id => id.preprint_server())
}

// Returns whether each group is too late for the one that its title leads to.
fn late_groups(entries: [Clues], groups: [Size], leads: [Lead]) -> List<Bool> {
  claim result.size == leads.size
  claim every group, lead in leads {
    result[group] == (lead is :to(home) and is_too_late(entries, groups, group, home))
  }

  spans = spans_of(entries, groups)
  List.filled_by(
    leads.size,
    group => leads[group] is :to(home)
      and spans.get(group) is some(own)
      and spans.get(home) is some(published)
      and own.earliest - most_years_late > published.latest,
  )
}

type Span { earliest: Int, latest: Int }

// Whether `spans` has each group's first and last year, going by the first `count` entries.
spec fn are_spans(spans: Map<Size, Span>, entries: [Clues], groups: [Size], count: Int) -> Bool {
  (every at, entry in entries {
    if at < count and groups.get(at) is some(group) and entry.year is some(year) {
      spans.get(group) is some(span) and span.earliest <= year <= span.latest
    }
  })
    and every group, span in spans {
      has_year(entries, groups, group, span.earliest)
        and has_year(entries, groups, group, span.latest)
    }
}

spec fn has_year(entries: [Clues], groups: [Size], group: Size, year: Int) -> Bool {
  any at, entry in entries { groups.get(at) == group and entry.year == year }
}

// Returns the years of each group that has any.
fn spans_of(entries: [Clues], groups: [Size]) -> Map<Size, Span> {
  claim are_spans(result, entries, groups, entries.size)

  var spans = Map<Size, Span>()
  for at, entry in entries {
    invariant are_spans(spans, entries, groups, at)

    year = entry.year else continue
    edit span = spans.get_or_insert(groups[at], Span { earliest: year, latest: year })
    span = Span { earliest: min(span.earliest, year), latest: max(span.latest, year) }
  }

  spans
}
