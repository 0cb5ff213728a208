// The lemmas that lead from the numbers of entries to the library's papers.
part of library

proof fn versions_follow_numbers(papers: [Paper], entries: [Entry], paper_of: [Size]) {
  require have_distinct_keys(entries), entries.size <= paper_of.size
  require every number in paper_of { number < papers.size }
  require every number, paper in papers {
    are_versions_of(paper.versions, number, entries, paper_of)
  }

  claim has_just_these_versions(papers, entries)
  claim every i, a in entries {
    every j, b in entries { are_one_paper(papers, a, b) == (paper_of[i] == paper_of[j]) }
  }

  prove every at, each in entries { papers[paper_of[at]].versions.has(each) }
}

// Whether `paper_of` leads from each entry and each missing work to its paper, and works that have
// the same name to the same one.
spec fn is_numbering(
  entries: [Entry],
  missing: [Paper],
  papers: [Paper],
  paper_of: [Size],
) -> Bool {
  first_missing = papers.size - missing.size
  paper_of.size == entries.size + missing.size
    and first_missing >= 0
    and (every number in paper_of { number < papers.size })
    and (every number, paper in papers {
      are_versions_of(paper.versions, number, entries, paper_of)
    })
    and (every number in 0..first_missing { papers[number].cited_as is none })
    and (every at, work in missing {
      paper_of[entries.size + at] == first_missing + at and papers[first_missing + at] == work
    })
    and every i, a in entries {
      every j, b in entries {
        every name: Name {
          if has_name(a, name) and has_name(b, name) { paper_of[i] == paper_of[j] }
        }
      }
    }
}

proof fn names_follow_numbers(
  entries: [Entry],
  missing: [Paper],
  papers: [Paper],
  paper_of: [Size],
) {
  require is_numbering(entries, missing, papers, paper_of), are_missing(entries, missing)

  claim every at, number in paper_of {
    every name: Name {
      if is_named(entries, missing, at, name) {
        every other, paper in papers { answers_to(paper, name) == (other == number) }
      }
    }
  }

  claim are_named_apart(papers)
}

proof fn lists_follow_references(
  entries: [Entry],
  missing: [Paper],
  papers: [Paper],
  paper_of: [Size],
  references: [Reference],
  a: Int,
  b: Int,
) {
  require is_numbering(entries, missing, papers, paper_of), are_missing(entries, missing)
  require are_real(entries, missing, references)
  require every citing, each in entries {
    has_all(entries, missing, references, citing, each.references)
  }

  require 0 <= a < papers.size, 0 <= b < papers.size

  claim is_listed(references, paper_of, a, b) == lists(entries, papers[a], papers[b])

  names_follow_numbers(entries, missing, papers, paper_of)
  unfold lists(entries, papers[a], papers[b])
  prove if is_listed(references, paper_of, a, b) { lists(entries, papers[a], papers[b]) }
}

proof fn references_lead_to_papers(
  entries: [Entry],
  missing: [Paper],
  papers: [Paper],
  paper_of: [Size],
  references: [Reference],
) {
  require is_numbering(entries, missing, papers, paper_of), are_missing(entries, missing)
  require every citing, each in entries {
    has_all(entries, missing, references, citing, each.references)
  }

  claim has_every_cited_work(papers, entries)

  names_follow_numbers(entries, missing, papers, paper_of)
  prove every reference in references {
    every written: Text {
      if stands_for(entries, missing, reference, reference.citing, written) {
        reference.cited < paper_of.size
          and answers_to(papers[paper_of[reference.cited]], name_meant(entries, written))
      }
    }
  }
}
