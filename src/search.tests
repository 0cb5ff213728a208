const lab = [
  `@article{a, title = {Counting bees}, author = {M{\"u}ller, Jo}, year = 2019, doi = {10.5555/A1}}`,
  `@article{b, title = {Ants}, abstract = {Unlike bees, they walk.}, cites = {bees1967}}`,
  `@misc{c, title = {An early title}, doi = {10.5555/a1}}`,
].join("\n")

fn found_by(query: Str) -> Found { Index.new(library.read(lab)).find(query) }

test "a paper is found by any words of any of its versions" {
  query = each("COUNT", "muller 2019", "müller", "early bees", "https://doi.org/10.5555/a1")
  expect found_by(query) == Found { by_heading: [0] }
}

expect found_by("bees") == Found { by_heading: [0], by_abstract: [1] }
expect found_by("ants walk") == Found { by_abstract: [1] }
expect found_by("ants 2019") == Found {}
expect found_by(" ") == Found { by_heading: [0, 1] }
