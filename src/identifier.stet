// DOIs, arXiv numbers and PubMed numbers, each reduced to one spelling so that they can be
// compared.

pub table Scheme | prefix: Str {
  doi            | "doi:"
  arxiv          | "arXiv:"
  pubmed         | "pmid:"
}

pub data Identifier { scheme: Scheme, value: Text }

// The DOIs of preprint servers begin with these. bioRxiv's older ones need a closer look.
const preprint_prefixes: List<Text> = [
  "10.64898/",     // bioRxiv and medRxiv
  "10.21203/rs.",  // Research Square
  "10.26434/",     // ChemRxiv
  "10.2139/ssrn.",
  "10.20944/preprints",
  "10.31219/",  // OSF
  "10.31223/",  // EarthArXiv
  "10.31234/",  // PsyArXiv
  "10.31235/",  // SocArXiv
  "10.32942/",  // EcoEvoRxiv
  "10.36227/",  // TechRxiv
  "10.22541/",  // Authorea
  "10.7287/peerj.preprints",
]

pub fn Identifier.text(self) -> Text { "{@scheme.prefix}{@value}" }

pub fn Identifier.is_preprint(self) -> Bool {
  match @scheme {
    :arxiv => true
    :pubmed => false
    :doi => is_biorxiv(@value) or preprint_prefixes.any(prefix => @value.starts_with(prefix))
  }
}

// Tells the preprint servers apart, by the DOI's prefix for those other than arXiv.
pub fn Identifier.preprint_server(self) -> Text? {
  if not @is_preprint() { return none }
  if @scheme == :arxiv { "arXiv" } else { @value.cut('/').0 }
}

pub fn Identifier.is_published_doi(self) -> Bool { @scheme == :doi and not @is_preprint() }

// bioRxiv shares its prefix with journals, whose DOIs go on with a letter, as in 10.1101/gr.1234.
fn is_biorxiv(doi: Str) -> Bool { doi.strip_prefix("10.1101/")?.get(0) is some('0'..='9') }

// Reads an identifier in any of its usual forms: bare, with a label such as "doi:", or as a link.
pub fn parse(written: Str) -> Identifier? {
  lower = written.replace(`\`, "").replace(`{`, "").replace(`}`, "").trim().lower_ascii()
  text = lower.trim_prefix("https://").trim_prefix("http://").trim_prefix("www.")
  if text.trim_prefix("dx.").strip_prefix("doi.org/") is some(path) {
    return doi(path.percent_decode()?.utf8() else path)
  }

  if text.strip_prefix("arxiv.org/") is some(path) {
    return arxiv(path.trim_prefix("abs/").trim_prefix("pdf/").trim_suffix(".pdf"))
  }

  match text.cut(':') {
    ("doi", some(value)) => doi(value.trim())
    ("arxiv", some(value)) => arxiv(value.trim())
    ("pmid", some(value)) => pubmed(value.trim())
    else => doi(text) else arxiv(text)
  }
}

fn doi(text: Str) -> Identifier? {
  // arXiv gives each paper a DOI that's made from its number.
  if text.strip_prefix("10.48550/arxiv.") is some(number) { return arxiv(number) }
  (registrant, some(suffix)) = (try text.strip_prefix("10.")).cut('/') else return none
  if not registrant.split('.').all(is_number) or suffix.is_empty() { return none }
  if suffix.bytes.any(byte => byte.is_space()) { return none }
  found = Identifier { scheme: :doi, value: text }
  if found.is_preprint() { Identifier { ..found, value: without_revision(text) } } else { found }
}

// A preprint's revisions end in v2 at bioRxiv, and in /v2, .v2, -v2 or _v2 elsewhere.
fn without_revision(doi: Str) -> Str {
  var rest = doi
  loop {
    base = without_version(rest)
    trimmed = if base.bytes.last() is some('/' | '.' | '-' | '_') {
      base[..base.size - 1]
    } else {
      base
    }

    is_revision = base != rest and (trimmed != base or is_biorxiv(doi))
    if not is_revision { return rest }
    rest = trimmed
  }
}

// The number is either like 1706.03762, or like hep-th/9901001 from before 2007.
fn arxiv(text: Str) -> Identifier? {
  number = without_version(text)
  if number.cut('/') is (subject, some(serial)) {
    (archive, _) = subject.cut('.')  // math.GT/0309136 is the same as math/0309136.
    if archive.is_empty() or not archive.bytes.all(c => c is 'a'..='z' | '-') { return none }
    if serial.size != 7 or not is_number(serial) { return none }
    return Identifier { scheme: :arxiv, value: "{archive}/{serial}" }
  }

  (month, some(serial)) = number.cut('.') else return none
  if month.size != 4 or serial.size is not 4..=5 { return none }
  if not is_number(month) or not is_number(serial) { return none }
  Identifier { scheme: :arxiv, value: number }
}

fn pubmed(text: Str) -> Identifier? {
  // Some exports write 0 for a paper that has no number.
  number = text.parse_digits(10) else return none
  if number == 0 { none } else { Identifier { scheme: :pubmed, value: "{number}" } }
}

fn without_version(text: Str) -> Str {
  if text.cut_last('v') is (number, some(version)) and is_number(version) { number } else { text }
}

fn is_number(text: Str) -> Bool {
  not text.is_empty() and text.bytes.all(byte => byte.is_digit())
}
