// What the Problems page says about folds and references.
part of library

fn missed_folds(entries: [Entry], folded: Folding) -> List<Problem> {
  folded.undecided.map(at => undecided_fold(entries[at]))
    + folded.too_late.map(((at, home)) => late_preprint(entries[at], entries[home]))
}

fn undecided_fold(preprint: Entry) -> Problem {
  message = "The preprint {preprint.key} isn't folded, since several papers have its title and "
    + "first author. If it was published, give both entries the same eprint or doi."
  Problem { line: preprint.line, message }
}

fn late_preprint(preprint: Entry, published: Entry) -> Problem {
  message = "The preprint {preprint.key} isn't folded into {published.key}, since it's more than "
    + "two years newer. If they're one paper, give both entries the same eprint or doi."
  Problem { line: preprint.line, message }
}

// An identifier may have been pasted into the wrong entry, or a book's into each of its chapters.
fn doubtful_fold(paper: Paper) -> Problem? {
  [main, ..] = paper.versions else return none
  other = try paper.versions[1..].first_where(
    version => not version.is_preprint and folding.titles_differ(main, version)
  )
  message = "{other.key} is folded into {main.key} by an identifier, though their titles differ."
  Problem { line: other.line, message }
}

// What's wrong with an item of a reference list. Equal flaws are reported once, so those that have
// the `citing` entry are reported once for each entry, and the other once in the whole file.
type Flaw =
  | ignored(citing: Size, text: Text)
  | stopped_doi(citing: Size, doi: Text)
  | other_text(work: Size)

fn reference_problems(entries: [Entry], missing: [Paper], unmatched: [Unmatched]) -> List<Problem> {
  var problems = List<Problem>(), reported = Set<Flaw>()
  for item in unmatched {
    citing = entries[item.citing]
    written = citing.references[item.position]
    flaw = flaw_in(item, written, missing) else continue
    if reported.has(flaw) { continue }
    problems.push(Problem { line: citing.line, message: flaw.message(citing.key, written) })
    reported.add(flaw)
  }

  problems
}

fn flaw_in(item: Unmatched, written: Str, missing: [Paper]) -> Flaw? {
  work = item.work else return :ignored(item.citing, normal_key(written))
  name = missing[work].cited_as else panic("a work with no entry has a name")
  if doi_with_stop(name) is some(doi) { return :stopped_doi(item.citing, doi) }
  if name is :other_text(_) { :other_text(work) } else { none }
}

// Returns the DOI that this name is, if that ends in a full stop.
fn doi_with_stop(name: Name) -> Text? {
  match name {
    :identifier(id) if id.scheme == :doi and id.value.ends_with(".") => id.value

    // One of arXiv's DOIs is read as its number, and so is no identifier with a stop after it.
    :other_text(text) if text.ends_with(".") and text.contains("10.48550/") =>
      identifier.parse(text.trim_suffix("."))?.text()
    else => none
  }
}

fn Flaw.message(self, key: Str, item: Str) -> Text {
  match self {
    :ignored(_, _) => "{key} cites {item}, which is ignored: it isn't a key or an identifier, and "
      + "doesn't have both a letter and a digit."
    :stopped_doi(_, _) =>
      "{key} cites a DOI that ends in a full stop, and that no entry has: {item}"
    :other_text(_) => "{key} cites {item}, which is neither a key nor an identifier."
  }
}
