// Reads BibTeX's lists of names, such as "van Dijk, Anna and Bo Li and {The Bee Consortium}".
import ./tex

// `family` is the surname, with any particle such as "van".
pub data Author { given: Text, family: Text }

// `has_others` means that the list ended in "and others".
pub data Authors { named: List<Author>, has_others: Bool = false }

pub fn parse(markup: Str) -> Authors {
  var authors = Authors { named: [] }
  for name in words(markup).split_where(word => word.equals_no_case_ascii("and")) {
    match name {
      [] => {}
      ["others"] => authors.has_others = true
      else => authors.named.push(parse_name(name))
    }
  }

  authors
}

fn parse_name(name: [Text]) -> Author {
  require not name.is_empty()

  if name.find_where(word => word == ",") is some(comma) {
    given = name[comma + 1..].filter(word => word != ",")
    return Author { given: joined(given), family: joined(name[..comma]) }
  }

  start = name.find_where(word => word[0] is 'a'..='z') else name.size - 1
  Author { given: joined(name[..start]), family: joined(name[start..]) }
}

fn joined(name: [Text]) -> Text { tex.plain(name.join(" ")) }

// Splits at the spaces and ties that are outside braces. A comma there is a word of its own.
fn words(markup: Str) -> List<Text> {
  var found = List<Text>(), word = "", depth = 0
  for char in markup.chars {
    if char == '{' { depth += 1 }
    if char == '}' { depth -= 1 }
    is_tie = char == '~' and not word.ends_with(`\`)
    if depth == 0 and (char.is_space() or is_tie or char == ',') {
      found.push(replace(edit word, ""))
      if char == ',' { found.push(",") }
    } else {
      word.push_char(char)
    }
  }

  found.push(word)
  found.filter(each => not each.is_empty())
}

// Returns the names as a citation would give them.
pub fn Authors.short(self) -> Text {
  match @named {
    [] => "Anon."
    [only] if not @has_others => only.family
    [first, second] if not @has_others => "{first.family} & {second.family}"
    [first, ..] => "{first.family} et al."
  }
}

pub fn Authors.full(self) -> Text {
  names = @named.map(author => Text("{author.given} {author.family}".trim())).join(", ")
  if @has_others { "{names} et al." } else { names }
}

expect parse(`van Dijk, Anna AND Bo Li and {Barnes and Noble, Inc.}`).named == [
  Author { given: "Anna", family: "van Dijk" },
  Author { given: "Bo", family: "Li" },
  Author { given: "", family: "Barnes and Noble, Inc." },
]

expect parse(`Karl von Frisch`).short() == "von Frisch"
expect parse(`M{\"u}ller, J. and Bo Li`).short() == "Müller & Li"
expect parse(`J.~R. Fox and A.~Mu\~noz`).short() == "Fox & Muñoz"
expect parse(`Li, Bo and others`).short() == "Li et al."
expect parse(`Li, Bo and Ito, Ken and others`).full() == "Bo Li, Ken Ito et al."
expect parse(" and ").short() == "Anon."

test "a tie separates the words of a name as a space does" (is_tied: [Bool; 3]) {
  words = each(["J.", "R.", "van", "Dijk"], ["van", "Dijk,", `Jo\~ao`, `{de~la}`])
  var name = Text(words[0])
  for at, word in words[1..] { name.add("{if is_tied[at] { "~" } else { " " }}{word}") }
  expect parse(name) == parse(words.join(" "))
}
