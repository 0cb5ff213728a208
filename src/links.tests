// Links to preprints, in each place that takes one.
import ./entry { Serial, identifiers_of }
import ./library
import ./name { Name }
import ./search

// Returns the links to one preprint that differ only in their endings, and its identifier.
fn each_preprint(serial: Serial) -> (List<Text>, Text) {
  digits = serial.zero_pad(5)
  version = each("", "v2")
  var endings: List<Text> = ["", ".pdf", "/", "?rss=1", "?context=cs", "#S1", "#sec-1"]
  if each(false, true) {
    host = each("arxiv.org", "www.arxiv.org", "export.arxiv.org")
    number = each<Text>("1901.{digits}", "2401.{digits}", "hep-th/99{digits}")
    page = "https://{host}/{each("abs", "pdf", "html")}/{number}{version}"
    return (endings.map(ending => page + ending), "arXiv:{number}")
  }

  site = each("biorxiv", "medrxiv")
  (prefix, start) = each(
    ("10.1101", "9"),
    ("10.1101", "2020.01.02.2"),
    ("10.1101", "2024.03.01.1"),
    ("10.64898", "2026.01.02.7"),
  )
  folder = each<Text>(
    "content/{prefix}",
    "content/early/2026/01/03",
    "content/{site}/{prefix}",
    "content/{site}/early/2024/03/02",
    "lookup/doi/{prefix}",
  )
  page = "https://{each("", "www.")}{site}.org/{folder}/{start}{digits}{version}"
  endings.append([".abstract", ".full", ".full.pdf", ".full.pdf+html"])
  (endings.map(ending => page + ending), "doi:{prefix}/{start}{digits}")
}

test "a link gives an entry its preprint's identifier and no other, however it ends" (
  serial: Serial,
) {
  (links, id) = each_preprint(serial)
  for link in links {
    wrapped = "\\url\{{link}}"
    places = [("url", link), ("eprint", link), ("url", wrapped), ("howpublished", wrapped)]
    for (field, written) in places { expect identifiers_of("{field} = \{{written}}") == [id] }
  }
}

test "each kind of link names its preprint in an entry, a reference list and a search" (
  serial: Serial,
  ending: u8,
) {
  (links, id) = each_preprint(serial)
  link = links[ending % links.size]
  for field in ["url", "howpublished", "eprint", "doi"] {
    found = library.read("@misc\{p, {field} = \{{link}}} @book\{fan, cites = \{{link}}}")
    expect found.find(Name.from_text(id)) == 0 and found.papers[0].versions[0].is_preprint
    expect found.citations.cites == [[], [0]] and found.problems.is_empty()
    expect search.Index.new(found).find(link).by_heading == [0]
  }
}
