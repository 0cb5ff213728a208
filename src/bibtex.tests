fn keys(text: Str) -> List<Text> { parse(text).records.map(record => record.key) }

fn title(text: Str) -> Text { parse(text).records[0].field("title") }

test "a record has its kind, key, line and fields" {
  found = parse("\n@Article\{Ito2019,\n  TITLE = \{On \{DNA}},\n  year = 2019,\n}\n")
  fields = Map<Text, Text>.of_pairs([("title", `On {DNA}`), ("year", "2019")])
  expect found.records == [Record { kind: "article", key: "Ito2019", line: 2, fields }]
  expect found.problems.is_empty()
}

test "a value can be quoted, abbreviated or joined" {
  expect title(`@book(a, title = "G\"odel {"}and{"} 5% more")`) == `G\"odel {"}and{"} 5% more`
  expect title(`@string{JEB = "J. Exp."} @book{a, title = jeb # { Biol. } # 12}`)
    == "J. Exp. Biol. 12"
}

test "comments and preambles are skipped" {
  text = [
    "Kept by ann@lab.example",
    `% @book{old, title = {Gone}}`,
    `@comment{jabref-meta: grouping={x};}`,
    `@preamble{"\newcommand{\x}{y}"}`,
    `@book{a, % checked`,
    `  title = {A}} @book{b}`,
  ].join("\r\n")
  expect keys(text) == ["a", "b"] and parse(text).problems.is_empty()
}

test "an unclosed brace costs only its own entry" {
  text = [`@book{a}`, `@book{b,`, `  title = {B {,`, `}`, `@book{c}`].join("\n")
  expect keys(text) == ["a", "c"]
  expect parse(text).problems == [
    Problem {
      line: 2,
      message: "This entry is left out: a brace or a quote is never closed on line 3.",
    },
  ]
}

test "a line inside a field that begins like an entry ends the entry that it's in" {
  lines = [`@book{a, note = {Cite it as`, `  @book{quoted, year = 1}}}`]
  expect keys(lines.join("\n")) == ["quoted"]
  expect parse(lines.join("\n")).problems.map(problem => problem.line) == [1]
  expect keys(lines.join("")) == ["a"]
}

test "each kind of broken entry is reported" {
  text = each(`@book{, a = 1}`, `@book{a, b = }`, `@book{a, b = 1 c = 2}`, `@book a, b = 1}`)
  expect keys(text).is_empty() and parse(text).problems.size == 1
}

test "fields that a spare brace has cut off are reported" {
  found = parse([`@book{a, title = {A}},`, `  cites = {b}`, `}`].join("\n"))
  expect found.problems.map(problem => problem.line) == [2]
}

test "of a repeated field the first is kept, but reference lists are joined" {
  record = parse(`@book{a, year = 1, cites = {b}, year = 2, cites = {c}}`).records[0]
  expect record.field("year") == "1" and record.field("cites") == "b,c"
}

test "a byte-order mark is skipped, and a line in Windows-1252 is converted" {
  contents = concat(["\u{feff}@book\{a, title = \{é\n", [u8(0xfc)], "}}"])
  expect parse(contents).records[0].field("title") == "é\nü"
}

test "an entry isn't lost for what stands before it on its line" {
  text = each(
    "@book\{a}\r% Old Macs end their lines this way.\r@book\{b, year = 1}\r",
    "@book\{a}\n\u{feff}@book\{b,\n  year = 1}",  // Two exports were joined by cat.
    `@book{a}, @book{b}`,
    `@book{a} @book{broken, year = 1 2} @book{b, year = 1}`,
  )
  expect keys(text) == ["a", "b"]
}

// Something that can stand between two entries. A ¶ is the end of a line.
table Filler | markup: Str                          | problems: Int {
  space      | " "                                  | 0
  line_end   | "¶"                                  | 0
  comma      | ","                                  | 0
  mark       | "\u{feff}"                           | 0
  no_break   | "\u{a0}"                             | 0
  words      | " Kept by ann@lab.example (Ann). "   | 0
  comment    | `% @book{old, title = {Gone}}¶`      | 0
  broken     | `@book{x, year = 1 2, note = {5\%}}` | 1
  truncated  | `@book{x, title = {Cut short¶`       | 1
}

test "every good entry is read, and every broken one reported, whatever is between them" (
  gaps: List<List<Filler>>,
) {
  opening = each("", "¶")
  var text = ""
  for n, gap in gaps {
    for filler in gap { text.add(filler.markup) }
    text.add("@book{opening}\{k{n},¶  year = {n}}")
  }

  found = parse(text.replace("¶", each("\n", "\r\n", "\r")))
  expect found.records.map(record => "{record.key} {record.field("year")}")
    == List.filled_by(gaps.size, n => "k{n} {n}")
  expect found.problems.size == gaps.sum(gap => gap.sum(filler => filler.problems))
}

test "whatever comes before an entry, that entry is read" (before: List<u8>) {
  expect parse(concat([before, "\n@book\{last}"])).records.last()?.key == "last"
}
