// DOIs, arXiv numbers and PubMed numbers, each reduced to one spelling so that they can be
// compared.
import ./servers

pub table Scheme | prefix: Str {
  doi            | "doi:"
  arxiv          | "arXiv:"
  pubmed         | "pmid:"
}

pub data Identifier { scheme: Scheme, value: Text }

pub fn Identifier.text(self) -> Text { "{@scheme.prefix}{@value}" }

pub fn Identifier.is_preprint(self) -> Bool {
  match @scheme {
    :arxiv => true
    :pubmed => false
    :doi => servers.is_server_doi(@value)
  }
}

// Tells the preprint servers apart, by the DOI's prefix for those other than arXiv.
pub fn Identifier.preprint_server(self) -> Text? {
  if not @is_preprint() { return none }
  if @scheme == :arxiv { "arXiv" } else { @value.cut('/').0 }
}

pub fn Identifier.is_published_doi(self) -> Bool { @scheme == :doi and not @is_preprint() }

// Reads an identifier in any of its usual forms: bare, with a label such as "doi:", or as a link.
pub fn parse(written: Str) -> Identifier? {
  plain = without_markup(written.trim().lower_ascii())
  text = plain.trim().trim_prefix("https://").trim_prefix("http://").trim_prefix("www.")
  match link_in(text) {
    some(:doi_org(path)) => doi(path.percent_decode()?.utf8() else path)
    some(:arxiv(path)) => arxiv_page(path)
    some(:biorxiv(path)) => biorxiv_page(path)
    none => bare_or_labeled(text)
  }
}

fn without_markup(text: Str) -> Text {
  text.trim_prefix(`\url`).replace(`\`, "").replace(`{`, "").replace(`}`, "")
}

// A link to a site whose paths name works, with the part of its path that does. medRxiv's are like
// bioRxiv's.
type Link = doi_org(Str) | arxiv(Str) | biorxiv(Str)

const biorxiv_folders: List<Text> = [
  "content/biorxiv/", "content/medrxiv/", "content/", "lookup/doi/",
]

// The address begins with its host.
fn link_in(address: Str) -> Link? {
  if address.trim_prefix("dx.").strip_prefix("doi.org/") is some(path) { return :doi_org(path) }
  page = address.cut('?').0.cut('#').0.trim_suffix("/")
  if page.trim_prefix("export.").strip_prefix("arxiv.org/") is some(path) { return :arxiv(path) }
  path = try (page.strip_prefix("biorxiv.org/") else page.strip_prefix("medrxiv.org/"))
  folder = try biorxiv_folders.first_where(folder => path.starts_with(folder))
  :biorxiv(path.trim_prefix(folder))
}

fn bare_or_labeled(text: Str) -> Identifier? {
  match text.cut(':') {
    ("doi", some(value)) => doi(value.trim())
    ("arxiv", some(value)) => arxiv(value.trim())
    ("pmid", some(value)) => pubmed(value.trim())
    else => doi(text) else arxiv(text)
  }
}

// Reads a bare DOI that's in lower case and has no markup.
pub fn doi(text: Str) -> Identifier? {
  if text.strip_prefix(servers.arxiv_doi_prefix) is some(number) { return arxiv(number) }
  (registrant, some(suffix)) = (try text.strip_prefix("10.")).cut('/') else return none
  if not registrant.split('.').all(is_number) or suffix.is_empty() { return none }
  if suffix.bytes.any(byte => byte.is_space()) { return none }
  Identifier { scheme: :doi, value: servers.without_revisions(text) }
}

fn arxiv_page(path: Str) -> Identifier? {
  arxiv(path.trim_prefix("abs/").trim_prefix("pdf/").trim_prefix("html/").trim_suffix(".pdf"))
}

// The path is like 10.1101/123456v2.full, or like early/2020/01/03/2020.01.02.123456.full.pdf.
fn biorxiv_page(path: Str) -> Identifier? {
  (folder, some(page)) = path.cut_last('/') else return none
  if page.get(0) is not some('0'..='9') { return none }
  parts = page.split('.').list()
  is_dated = parts[0].size == 4
  suffix = parts.first_items(if is_dated { 4 } else { 1 }).join(".")
  if not folder.starts_with("early/") { return doi("{folder}/{suffix}") }

  // This kind of link leaves out the DOI's prefix, which changed in December 2025.
  doi("{if is_dated and suffix >= "2025.12" { "10.64898" } else { "10.1101" }}/{suffix}")
}

// The number is either like 1706.03762, or like hep-th/9901001 from before 2007.
fn arxiv(text: Str) -> Identifier? {
  number = without_version(text)
  if number.cut('/') is (subject, some(serial)) {
    (archive, _) = subject.cut('.')  // math.GT/0309136 is the same as math/0309136.
    if archive.is_empty() or not archive.bytes.all(c => c is 'a'..='z' | '-') { return none }
    if serial.size != 7 or not is_number(serial) { return none }
    return Identifier { scheme: :arxiv, value: "{archive}/{serial}" }
  }

  (month, some(serial)) = number.cut('.') else return none
  if month.size != 4 or serial.size is not 4..=5 { return none }
  if not is_number(month) or not is_number(serial) { return none }
  Identifier { scheme: :arxiv, value: number }
}

fn pubmed(text: Str) -> Identifier? {
  // Some exports write 0 for a paper that has no number.
  number = text.parse_digits(10) else return none
  if number == 0 { none } else { Identifier { scheme: :pubmed, value: "{number}" } }
}

// Removes an ending such as v2.
pub fn without_version(text: Str) -> Str {
  if text.cut_last('v') is (number, some(version)) and is_number(version) { number } else { text }
}

fn is_number(text: Str) -> Bool {
  not text.is_empty() and text.bytes.all(byte => byte.is_digit())
}
