// DOIs, arXiv numbers and PubMed numbers, each reduced to one spelling so that they can be
// compared.

pub table Scheme | prefix: Str {
  doi            | "doi:"
  arxiv          | "arXiv:"
  pubmed         | "pmid:"
}

pub data Identifier { scheme: Scheme, value: Text }

// The DOIs of preprint servers other than bioRxiv and medRxiv begin with these.
const preprint_prefixes: List<Text> = [
  "10.21203/rs.",  // Research Square
  "10.26434/",     // ChemRxiv
  "10.2139/ssrn.",
  "10.20944/preprints",
  "10.31219/",  // OSF
  "10.31223/",  // EarthArXiv
  "10.31224/",  // engrXiv
  "10.31234/",  // PsyArXiv
  "10.31235/",  // SocArXiv
  "10.32942/",  // EcoEvoRxiv
  "10.36227/",  // TechRxiv
  "10.22541/",  // Authorea
  "10.7287/peerj.preprints",
  "10.2196/preprints.",  // JMIR
  "10.1590/scielopreprints.",
]

pub fn Identifier.text(self) -> Text { "{@scheme.prefix}{@value}" }

pub fn Identifier.is_preprint(self) -> Bool {
  match @scheme {
    :arxiv => true
    :pubmed => false
    :doi => is_biorxiv(@value) or preprint_prefixes.any(prefix => @value.starts_with(prefix))
  }
}

// Tells the preprint servers apart, by the DOI's prefix for those other than arXiv.
pub fn Identifier.preprint_server(self) -> Text? {
  if not @is_preprint() { return none }
  if @scheme == :arxiv { "arXiv" } else { @value.cut('/').0 }
}

pub fn Identifier.is_published_doi(self) -> Bool { @scheme == :doi and not @is_preprint() }

// This covers medRxiv too. Their older prefix is shared with journals, whose DOIs go on with a
// letter, as in 10.1101/gr.1234.
fn is_biorxiv(doi: Str) -> Bool {
  doi.starts_with("10.64898/") or doi.strip_prefix("10.1101/")?.get(0) is some('0'..='9')
}

// Reads an identifier in any of its usual forms: bare, with a label such as "doi:", or as a link.
pub fn parse(written: Str) -> Identifier? {
  lower = written.trim().lower_ascii()
  bare = lower.trim_prefix(`\url`).replace(`\`, "").replace(`{`, "").replace(`}`, "")
  text = bare.trim().trim_prefix("https://").trim_prefix("http://").trim_prefix("www.")
  if text.trim_prefix("dx.").strip_prefix("doi.org/") is some(path) {
    return doi(path.percent_decode()?.utf8() else path)
  }

  page = text.cut('?').0.cut('#').0.trim_suffix("/")
  if page.trim_prefix("export.").strip_prefix("arxiv.org/") is some(path) {
    number = path.trim_prefix("abs/").trim_prefix("pdf/").trim_prefix("html/")
    return arxiv(number.trim_suffix(".pdf"))
  }

  if (page.strip_prefix("biorxiv.org/") else page.strip_prefix("medrxiv.org/")) is some(path) {
    for folder in ["content/biorxiv/", "content/medrxiv/", "content/", "lookup/doi/"] {
      if path.strip_prefix(folder) is some(rest) { return biorxiv_page(rest) }
    }
  }

  match text.cut(':') {
    ("doi", some(value)) => doi(value.trim())
    ("arxiv", some(value)) => arxiv(value.trim())
    ("pmid", some(value)) => pubmed(value.trim())
    else => doi(text) else arxiv(text)
  }
}

// Reads a bare DOI that's in lower case and has no markup.
pub fn doi(text: Str) -> Identifier? {
  // arXiv gives each paper a DOI that's made from its number.
  if text.strip_prefix("10.48550/arxiv.") is some(number) { return arxiv(number) }
  (registrant, some(suffix)) = (try text.strip_prefix("10.")).cut('/') else return none
  if not registrant.split('.').all(is_number) or suffix.is_empty() { return none }
  if suffix.bytes.any(byte => byte.is_space()) { return none }
  found = Identifier { scheme: :doi, value: text }
  if found.is_preprint() { Identifier { ..found, value: without_revision(text) } } else { found }
}

// The path is like 10.1101/123456v2.full, or like early/2020/01/03/2020.01.02.123456.full.pdf.
fn biorxiv_page(path: Str) -> Identifier? {
  (folder, some(page)) = path.cut_last('/') else return none
  if page.get(0) is not some('0'..='9') { return none }
  parts = page.split('.').list()
  is_dated = parts[0].size == 4
  suffix = parts.first_items(if is_dated { 4 } else { 1 }).join(".")
  if not folder.starts_with("early/") { return doi("{folder}/{suffix}") }

  // This kind of link leaves out the DOI's prefix, which changed in December 2025.
  doi("{if is_dated and suffix >= "2025.12" { "10.64898" } else { "10.1101" }}/{suffix}")
}

// A preprint's revisions end in v2 at bioRxiv, and in /v2, .v2, -v2 or _v2 elsewhere.
fn without_revision(doi: Str) -> Str {
  var rest = doi
  loop {
    base = without_version(rest)
    trimmed = if base.bytes.last() is some('/' | '.' | '-' | '_') {
      base[..base.size - 1]
    } else {
      base
    }

    is_revision = base != rest and (trimmed != base or is_biorxiv(doi))
    is_osf_code = base.ends_with("/osf.io/")  // as in osf.io/v2345
    if not is_revision or is_osf_code { return rest }
    rest = trimmed
  }
}

// The number is either like 1706.03762, or like hep-th/9901001 from before 2007.
fn arxiv(text: Str) -> Identifier? {
  number = without_version(text)
  if number.cut('/') is (subject, some(serial)) {
    (archive, _) = subject.cut('.')  // math.GT/0309136 is the same as math/0309136.
    if archive.is_empty() or not archive.bytes.all(c => c is 'a'..='z' | '-') { return none }
    if serial.size != 7 or not is_number(serial) { return none }
    return Identifier { scheme: :arxiv, value: "{archive}/{serial}" }
  }

  (month, some(serial)) = number.cut('.') else return none
  if month.size != 4 or serial.size is not 4..=5 { return none }
  if not is_number(month) or not is_number(serial) { return none }
  Identifier { scheme: :arxiv, value: number }
}

fn pubmed(text: Str) -> Identifier? {
  // Some exports write 0 for a paper that has no number.
  number = text.parse_digits(10) else return none
  if number == 0 { none } else { Identifier { scheme: :pubmed, value: "{number}" } }
}

fn without_version(text: Str) -> Str {
  if text.cut_last('v') is (number, some(version)) and is_number(version) { number } else { text }
}

fn is_number(text: Str) -> Bool {
  not text.is_empty() and text.bytes.all(byte => byte.is_digit())
}
