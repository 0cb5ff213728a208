const lab = [
  `@article{a, title = {Counting bees}, author = {M{\"u}ller, Jo}, year = 2019, doi = {10.5555/A1}}`,
  `@article{b, title = {Ants}, abstract = {Unlike bees, they walk.}, cites = {bees1967}}`,
  `@misc{c, title = {An early title}, doi = {10.5555/a1}}`,
].join("\n")

fn found_by(query: Str) -> Found { Index.new(library.read(lab)).find(query) }

test "a paper is found by any words of any of its versions" {
  query = each("COUNT", "muller 2019", "müller", "early bees", "https://doi.org/10.5555/a1")
  expect found_by(query) == Found { by_heading: [0] }
}

expect found_by("bees") == Found { by_heading: [0], by_abstract: [1] }
expect found_by("ants walk") == Found { by_abstract: [1] }
expect found_by("ants 2019") == Found {}
expect found_by(" ") == Found { by_heading: [0, 1] }

// Each letter's name, and then the ways to type it.
const greek_alphabet: List<Text> = [
  "alpha α Α ά 𝛼",
  "beta β Β ϐ ᵝ",
  "gamma γ Γ",
  "delta δ Δ 𝚫",
  "epsilon ε Ε ϵ",
  "zeta ζ Ζ",
  "eta η Η",
  "theta θ Θ ϑ",
  "iota ι Ι",
  "kappa κ Κ ϰ",
  "lambda λ Λ",
  "mu μ Μ µ",
  "nu ν Ν",
  "xi ξ Ξ",
  "omicron ο Ο",
  "pi π Π ϖ",
  "rho ρ Ρ ϱ",
  "sigma σ Σ ς",
  "tau τ Τ",
  "upsilon υ Υ ϒ",
  "phi φ Φ ϕ",
  "chi χ Χ",
  "psi ψ Ψ",
  "omega ω Ω \u{2126}",
  "digamma ϝ Ϝ",
]

// Returns the letter's name, and the letter as it's typed and as TeX writes it.
fn ways_to_write(letter: Str) -> List<Text> {
  typed = letter.words().map(word => Text(word))
  name = typed[0]
  capitalized = "{name[..1].upper_ascii()}{name[1..]}"
  var commands: List<Text> = [name, "up{name}", "text{name}"]
  if name is "epsilon" | "theta" | "kappa" | "pi" | "rho" | "sigma" | "phi" {
    commands.push("var{name}")
  }

  if name is "gamma" | "delta" | "theta" | "lambda" | "xi" | "pi" | "sigma" | "upsilon" | "phi"
      | "psi" | "omega" {
    commands.append([capitalized, "var{capitalized}", "Up{name}"])
  }

  typed + [capitalized] + commands.map(command => Text("$\\{command}$"))
}

test "every way to write a Greek letter finds every other, and no other letter" {
  (letter, field) = (each(greek_alphabet), each("title", "abstract"))
  var text = "", holders = List<Size>(), count = 0
  for other in greek_alphabet {
    for written in ways_to_write(other) {
      if other == letter { holders.push(count) }
      text.add("@article\{k{count}, {field} = \{On NF-{written}B}}\n")
      count += 1
    }
  }

  index = Index.new(library.read(text))
  for written in ways_to_write(letter) {
    found = index.find("nf-{written}b")
    expect found.by_heading + found.by_abstract == holders
  }
}

test "a preprint folds however a Greek letter is written, but not if it's another letter" {
  (letter, other) = (each(greek_alphabet), each(greek_alphabet))
  var text = "@article\{a, author = \{Li}, title = \{On {letter.cut(' ').0} waves}}\n"
  preprints = ways_to_write(other)
  for at, written in preprints {
    text.add("@unpublished\{p{at}, author = \{Li}, title = \{On {written}-waves}}\n")
  }

  expect library.read(text).papers.size == if other == letter { 1 } else { 1 + preprints.size }
}
