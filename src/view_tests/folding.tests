// Which entries are one paper, and which references are one citation.
import system { FakeDisk }
import ./desk { Desk, citing, escape, problems_on, start_with, table_on }
import ./samples { fox, in_nature }

with Fs, Disk, FileInfo, FileControl = FakeDisk.new()

test "a preprint and its published version count once, however an export names the server" {
  fields = each(
    `journal = {Res Sq}, doi = {10.21203/rs.3.rs-123456/v1}`,
    `journal = {Available at SSRN 3456789}`,
    `journal = {Computing Research Repository}, url = {https://arxiv.org/abs/2401.00001}`,
    `journal = {JMIR Preprints}, doi = {10.2196/preprints.12345}`,
    `journal = {SciELO Preprints}, doi = {10.1590/SciELOPreprints.1234}`,
    `journal = {engrXiv}, doi = {10.31224/osf.io/abcde}`,
  )
  var desk = citing([in_nature, "@article\{p, {fox}, year = 2024, {fields}}"], "p, j")
  expect desk.count_and_top() == (3, "Ito (500)")
}

test "a journal's paper stays apart, though a server has its prefix or its DOI is its eprint" {
  fields = each(
    `journal = {J Med Internet Res}, doi = {10.2196/12345}`,
    `journal = {Scientia Agricola}, doi = {10.1590/1678-992X-2024-0001}`,
    `journal = {Langmuir}, doi = {10.5555/k}, eprint = {https://doi.org/10.5555/k}`,
  )
  var desk = citing([in_nature, "@article\{p, {fox}, year = 2024, {fields}}"], "p, j")
  expect desk.count_and_top() == (4, "Ito (1,000)")
}

// Ann Fox has a 2008 article and a preprint with one title. Each gets these further fields.
fn recent_advances(article: Str, preprint: Str) -> Desk {
  same = `author = {Ann Fox}, title = {Recent advances}`
  entries = [
    "@article\{old, {same}, year = 2008, doi = \{10.5555/old}, {article}}",
    "@misc\{new, {same}, eprint = \{2601.00001}, {preprint}}",
  ]
  Desk(bibliography: entries.join("\n"))
}

test "a preprint from more than two years after the article stays apart, and is listed" {
  var desk = recent_advances("", each("year = 2026", "year = 2011"))
  screen = desk.press("4")
  expect screen.contains("Papers (2)") and screen.contains("Problems (1)")
  expect screen.contains("Line 2      The preprint new isn't folded into old")
}

test "a preprint that isn't that late, has no year or shares an identifier still folds" {
  (article, preprint) =
    each(("", "year = 2010"), ("", "year = 1999"), ("", ""), ("eprint = 2601.00001", "year = 2026"))
  var desk = recent_advances(article, preprint)
  expect desk.press("").contains("Papers (1)") and desk.press("").contains("Problems (0)")
}

// The article has these fields in place of its year, and its author has a preprint from 2026.
fn dated(fields: Str) -> Desk {
  start_with([
    "@misc\{p, {fox}, year = 2026, eprint = \{2601.00001}}",
    in_nature.replace("year = 2025", fields),
  ])
}

test "a year such as 2008a is shown, is searched and keeps a much newer preprint apart" {
  var desk = dated(
    each(
      `year = {2008a}`,
      `year = {2008 Mar}`,
      `year = {Spring 2008}`,
      `date = {2008/2009}`,
      `year = {in press}, date = {2008-03-01}`,
    )
  )
  expect table_on(desk.press("")) == ["Fox 2026 (0)", "Fox 2008 (0)"]
  expect desk.press("4").contains("p isn't folded into j, since it's more than two years newer")
  expect table_on(desk.press("/2008\r")) == ["Fox 2008 (0)"]
}

test "an entry that's in press has no year, and a year that's just a number stays" {
  expect table_on(dated(`year = {in press}`).press("")) == ["Fox (0)"]
  expect table_on(dated(`year = 868`).press("")) == ["Fox 2026 (0)", "Fox 868 (0)"]
}

const at_zenodo = `eprint = {10.5281/zenodo.123456}`

// A preprint from a server that isn't known, and its article with another title.
const folded_by_hand = [
  "@misc\{p, author = \{Fox, Ann}, title = \{Maps of bees}, year = 2024, "
    + "doi = \{10.5281/zenodo.123456}, {at_zenodo}}",
  "@article\{j, {fox}, year = 2025, journal = \{Nature}, doi = \{10.5555/j}, {at_zenodo}}",
]

test "a DOI in the eprint of both entries folds them, whoever issued it" {
  first = each(0, 1)
  var desk = citing([folded_by_hand[first], folded_by_hand[1 - first]], "p, j")
  expect desk.count_and_top() == (3, "Ito (500)")
  screen = desk.press("1{escape}")
  expect table_on(screen)[0] == "Fox 2025 (2)" and screen.contains("Bee maps")
  expect problems_on(desk.press("4"))
    == ["p is folded into j by an identifier, though their titles differ."]
}

test "a paper that's folded by its doi shows under its latest title and year" {
  earlier = `@misc{p, author = {Fox, Ann}, title = {Maps of bees}, year = 2020, doi = {10.5555/j}}`
  screen = start_with([earlier, in_nature]).press("")
  expect table_on(screen) == ["Fox 2025 (0)"]
  expect screen.contains("Bee maps") and not screen.contains("Maps of bees")
}

test "an ordinary link and its identifier are one citation, whichever of them the entry has" {
  (link, id) = each(
    (
      "https://www.biorxiv.org/content/biorxiv/early/2024/03/02/2024.03.01.111111.full.pdf",
      "10.1101/2024.03.01.111111",
    ),
    (
      "https://www.medrxiv.org/content/medrxiv/early/2024/03/02/2024.03.01.24301111.full.pdf",
      "10.1101/2024.03.01.24301111",
    ),
    ("http://biorxiv.org/lookup/doi/10.1101/2024.03.01.111111", "10.1101/2024.03.01.111111"),
    ("https://arxiv.org/html/2401.00001v1", "arXiv:2401.00001"),
    ("https://export.arxiv.org/abs/2401.00001", "arXiv:2401.00001"),
  )
  (field, own, cited) = each(("url", link, id), ("eprint", id, link))
  var desk = citing(["@misc\{p, {fox}, {field} = \{{own}}}"], "p, {cited}")
  expect desk.count_and_top() == (3, "Ito (500)")
}
