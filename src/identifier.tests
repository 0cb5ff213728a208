fn spelling(written: Str) -> Text? { parse(written)?.text() }

test "every spelling of a DOI is the same" {
  written = each(
    "10.5555/AB_1",
    ` doi: 10.5555/ab\_1 `,
    `10.5555/ab{\_}1`,
    "https://doi.org/10.5555%2Fab_1",
    "http://dx.doi.org/10.5555/ab_1",
  )
  expect spelling(written) == "doi:10.5555/ab_1"
}

test "every spelling of an arXiv number is the same" {
  written = each(
    "1706.03762",
    "arXiv:1706.03762v5",
    "https://arxiv.org/abs/1706.03762v1",
    "https://www.arxiv.org/pdf/1706.03762.pdf",
    "https://doi.org/10.48550/arXiv.1706.03762",
  )
  expect spelling(written) == "arXiv:1706.03762"
}

expect spelling("math.GT/0309136v2") == "arXiv:math/0309136"
expect spelling("solv-int/9901001") == "arXiv:solv-int/9901001"
expect spelling("PMID: 0123") == "pmid:123"

expect spelling("https://www.biorxiv.org/content/early/2020/recent") is none

test "only a preprint's DOI loses its version" {
  expect spelling("10.1101/2020.01.02.123456v2") == "doi:10.1101/2020.01.02.123456"
  expect spelling("10.21203/rs.3.rs-12/v2") == "doi:10.21203/rs.3.rs-12"
  expect spelling("10.31219/osf.io/abcv2") == "doi:10.31219/osf.io/abcv2"
  expect spelling("10.5555/jb.v2") == "doi:10.5555/jb.v2"
  expect spelling("10.5555/jbv2") == "doi:10.5555/jbv2"
  expect spelling("10.1101/1v1v2") == "doi:10.1101/1"
}

test "a key or a placeholder isn't an identifier" {
  written = each("", "ito2019", "N/A", "10.5555/", "10.x/y", "10.1/a b", "2019.1", "123", "pmid:0")
  expect parse(written) is none
}

test "bioRxiv is told from the journals that share its prefix" {
  expect parse("10.1101/123456")?.is_preprint() == true
  expect parse("10.1101/gr.123456")?.is_preprint() == false
}

test "an identifier reads back from its own text" (suffix: Text) {
  if parse(each("10.5555/", "10.1101/1", "1706.0376", "pmid:1") + suffix) is some(found) {
    expect parse(found.text()) == found
  }
}

// These few make codes that look like revisions, in whole or in part.
table CodeChar | text: Str {
  vee          | "v"
  letter       | "a"
  two          | "2"
  nine         | "9"
}

test "a DOI keeps all of its OSF code, and loses just the revision after it" (
  chars: [CodeChar; 4],
) {
  code = "{each("v", "a", "2")}{chars.map(char => Text(char.text)).join("")}"
  base = "{each("10.31219", "10.31234", "10.31235")}/osf.io/{code}"
  expect spelling("{base}{each("", "_v1", "_v12")}") == "doi:{base}"
}
