// The preprint servers that the program knows. To add one, list it in `known` and in README.md.
import unicode
import ./identifier { without_version }

// Names are compared without case. DOIs are in lower case.
data Server {
  names: List<Text>,
  // It's also called by one of these with a paper's number after it.
  names_before_number: List<Text> = [],
  // Each of these is one of its names, but a journal's when it has just this case.
  journal_namesakes: List<Text> = [],
  doi_prefixes: List<Text> = [],
  // It shares these with journals, whose DOIs go on with a letter, as in 10.1101/gr.1234.
  doi_prefixes_before_digit: List<Text> = [],
  // Whether a revision ends in a bare v2, as well as in /v2, .v2, -v2 or _v2.
  has_bare_revisions: Bool = false,
}

// arXiv gives each paper a DOI that's made from its number.
pub const arxiv_doi_prefix = "10.48550/arxiv."

const known: List<Server> = [
  Server {
    names: ["arXiv", "CoRR", "Computing Research Repository"],
    journal_namesakes: ["CORR"],  // Clinical Orthopaedics and Related Research
    doi_prefixes: [arxiv_doi_prefix],
  },
  Server { names: ["Authorea Preprints"], doi_prefixes: ["10.22541/"] },
  Server {
    names: ["bioRxiv", "medRxiv"],
    doi_prefixes: ["10.64898/"],
    doi_prefixes_before_digit: ["10.1101/"],
    has_bare_revisions: true,
  },
  Server { names: ["ChemRxiv"], doi_prefixes: ["10.26434/"] },
  Server { names: ["EarthArXiv"], doi_prefixes: ["10.31223/"] },
  Server { names: ["EcoEvoRxiv"], doi_prefixes: ["10.32942/"] },
  Server { names: ["engrXiv"], doi_prefixes: ["10.31224/"] },
  Server { names: ["JMIR Preprints"], doi_prefixes: ["10.2196/preprints."] },
  Server { names: ["OSF Preprints"], doi_prefixes: ["10.31219/"] },
  Server { names: ["PeerJ Preprints"], doi_prefixes: ["10.7287/peerj.preprints"] },
  Server { names: ["Preprints", "Preprints.org"], doi_prefixes: ["10.20944/preprints"] },
  Server { names: ["PsyArXiv"], doi_prefixes: ["10.31234/"] },
  Server { names: ["Research Square", "Res Sq"], doi_prefixes: ["10.21203/rs."] },
  Server { names: ["SciELO Preprints"], doi_prefixes: ["10.1590/scielopreprints."] },
  Server { names: ["SocArXiv"], doi_prefixes: ["10.31235/"] },
  Server {
    names: ["SSRN", "SSRN Electronic Journal"],
    names_before_number: ["Available at SSRN"],
    doi_prefixes: ["10.2139/ssrn."],
  },
  Server { names: ["TechRxiv"], doi_prefixes: ["10.36227/"] },
]

// OSF hosts several of the servers. Its code for a paper comes after this in a DOI, and may look
// like a revision, as in osf.io/v2345.
const before_code = "/osf.io/"

// These may stand around the number in a name.
const punctuation = ascii_set(".,:;-()")

// Whether this is the name of a server, known or not. The plural "preprints" isn't enough, since
// Polymer Preprints is a journal and many conferences publish their "Preprints".
pub fn is_server_name(venue: Str) -> Bool {
  lower = venue.lower_ascii()
  lower.contains("rxiv")
    or unicode.split_where(lower, c => not unicode.is_letter(c)).has("preprint")
    or known.any(server => server.is_called(venue))
}

fn Server.is_called(self, venue: Str) -> Bool {
  if @journal_namesakes.has(venue) { return false }
  @names.any(name => venue.equals_no_case_ascii(name))
    or @names_before_number.any(name => is_name_and_number(venue, name))
}

fn is_name_and_number(venue: Str, name: Str) -> Bool {
  start = venue.first_bytes(name.size)
  start.equals_no_case_ascii(name)
    and venue.trim_prefix(start).trim_chars(punctuation).trim().to_u64() is not none
}

pub fn is_server_doi(doi: Str) -> Bool { issuer_of(doi) is not none }

// Every DOI in every reference list is looked up, so the servers are found by what comes before its
// slash.
const by_registrant: Map<Text, List<Server>> = index_by_registrant()

fn index_by_registrant() -> Map<Text, List<Server>> {
  var servers = Map<Text, List<Server>>()
  for server in known {
    for prefix in server.doi_prefixes + server.doi_prefixes_before_digit {
      servers.get_or_insert(prefix.cut('/').0, []).push(server)
    }
  }

  servers
}

fn issuer_of(doi: Str) -> read Server? {
  (try by_registrant.get(doi.cut('/').0)).first_where(server => server.has_issued(doi))
}

fn Server.has_issued(self, doi: Str) -> Bool {
  @doi_prefixes.any(prefix => doi.starts_with(prefix))
    or @doi_prefixes_before_digit.any(prefix => doi.strip_prefix(prefix)?.get(0) is some('0'..='9'))
}

// Returns the DOI that all of a preprint's revisions share. Any other DOI stays as it is.
pub fn without_revisions(doi: Str) -> Str {
  if without_version(doi) == doi { return doi }
  server = issuer_of(doi) else return doi
  var rest = doi
  while server.before_revision(rest) is some(base) { rest = base }
  rest
}

// Returns what comes before the revision, if the DOI ends in one.
fn Server.before_revision(self, doi: Str) -> Str? {
  base = without_version(doi)
  if base == doi or base.ends_with(before_code) { return none }
  if base.bytes.last() is some('/' | '.' | '-' | '_') { return base[..base.size - 1] }
  if @has_bare_revisions { base } else { none }
}
