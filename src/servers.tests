import ./entry { Serial, entry_with }
import ./library { citations_with }

// The names that exports give each server, and what comes before the number in its DOIs. A # in a
// name stands for the number. These are written out here, so that a slip in the program's own list
// fails a test.
const exported: List<(List<Text>, List<Text>)> = [
  (
    ["arXiv", "ArXiv e-prints", "CoRR", "Corr", "Computing Research Repository"],
    ["10.48550/arXiv.2401."],
  ),
  (["Authorea Preprints"], ["10.22541/au."]),
  (
    ["bioRxiv", "medRxiv", "bioRxiv : the preprint server for biology"],
    ["10.1101/", "10.1101/2024.03.01.", "10.64898/2026.03.01."],
  ),
  (["ChemRxiv"], ["10.26434/chemrxiv-2024-"]),
  (["EarthArXiv"], ["10.31223/X"]),
  (["EcoEvoRxiv"], ["10.32942/X"]),
  (["engrXiv"], ["10.31224/", "10.31224/osf.io/"]),
  (["JMIR Preprints"], ["10.2196/preprints."]),
  (["OSF Preprints"], ["10.31219/osf.io/"]),
  (["PeerJ Preprints", "PeerJ PrePrints"], ["10.7287/peerj.preprints."]),
  (["Preprints", "Preprints.org"], ["10.20944/preprints202401."]),
  (["PsyArXiv"], ["10.31234/osf.io/"]),
  (["Research Square", "Res Sq", "Res Sq [Preprint]"], ["10.21203/rs.3.rs-"]),
  (["SciELO Preprints"], ["10.1590/SciELOPreprints."]),
  (["SocArXiv"], ["10.31235/osf.io/"]),
  (["SSRN", "SSRN Electronic Journal", "Available at SSRN #"], ["10.2139/ssrn."]),
  (["TechRxiv"], ["10.36227/techrxiv."]),
  (["Preprint", "Preprint, submitted to Hive"], []),
]

test "each preprint server is known by the names that exports give it" {
  name = each(exported.flat_map(server => server.0)).replace("#", "3456789")
  expect entry_with("journal = \{{name}}, pmid = 7").is_preprint
}

test "a known server's preprint counts once, by any of its names, any of its DOIs or both" (
  serial: Serial,
  is_in_lower_case: Bool,
) {
  (names, doi_starts) = each(exported)
  number = serial.zero_pad(5)
  venues = names
    .map(name => name.replace("#", number))
    .flat_map(
      name => ["journal", "journaltitle", "publisher"].map(field => Text("{field} = \{{name}},"))
    )
  dois = doi_starts.map(start => Text("doi = \{{start}{number}}"))
  for fields in venues + dois + venues.flat_map(venue => dois.map(doi => venue + doi)) {
    expect citations_with(if is_in_lower_case { fields.lower_ascii() } else { fields }) == 1
  }
}

test "a journal's paper isn't folded, however like a server's its DOI or its name is" (
  serial: Serial,
) {
  fields = each<Text>(
    "doi = \{10.2196/{each("", "jmir.", "preprints")}{serial}}",
    "doi = \{10.1590/{each("S0103-", "scielo.", "SciELOPreprints")}{serial}}",
    "doi = \{10.31224{serial}/1}",
    "journal = \{Available at {each("SSRN and", "Hive")} {serial}}",
    "journal = \{{each("Res Sq", "Computing Research Repository")} Letters {serial}}",
  )
  expect citations_with("{fields}, {each("", "eprint = 1706.03762")}") == 2
}

table NamePart | words: Str {
  polymer      | "Polymer"
  division     | "ACS Division of Fuel Chemistry,"
  congress     | "of the 19th World Congress"
  proceedings  | "Proceedings"
  research     | "Research"
  square       | "Square"
}

test "an entry is published though its journal's name has a preprint server's in it" (
  before: List<NamePart>,
  part: NamePart,
  after: List<NamePart>,
) {
  likeness = each("Preprints", "preprints,", "Preprinted", "CoRR", "SSRN")
  (head, tail) = each((before + [part], after), (before, [part] + after))
  name =
    "{head.map(each => each.words).join(" ")} {likeness} {tail.map(each => each.words).join(" ")}"
  field = each("journal", "journaltitle", "booktitle")
  id = each("", "pmid = 7", "eprint = 1706.03762")
  expect not entry_with("{field} = \{{name}}, {id}").is_preprint
}

const readme: Str = embed "../README.md"

test "README.md has a row with each server's names and DOIs" {
  server = each(known)
  row = try readme.lines().first_where(line => line.starts_with("| {server.names.join(", ")}"))
  expect server.names_before_number.all(name => row.contains(name))
  for prefix in server.doi_prefixes + server.doi_prefixes_before_digit {
    expect row.lower_ascii().contains("`{prefix}`")
  }
}
