// Who cites whom. Papers are known here only by their numbers.

pub type Citations { pub readonly cites: List<List<Size>>, pub readonly cited_by: List<List<Size>> }
  claim @cites.size == @cited_by.size
  // No list has a paper twice.
  claim every papers in @cites { is_paper_list(papers, @cites.size) }
  claim every papers in @cited_by { is_paper_list(papers, @cites.size) }
  // The two directions agree.
  claim are_mirrored(@cites, @cited_by)

spec fn is_paper_list(papers: [Size], count: Int) -> Bool {
  is_rising(papers) and every paper in papers { paper < count }
}

pub spec fn is_rising(papers: [Size]) -> Bool {
  every i in 0..papers.size {
    every j in i + 1..papers.size { papers[i] < papers[j] }
  }
}

spec fn are_mirrored(cites: [List<Size>], cited_by: [List<Size>]) -> Bool {
  every a in 0..cites.size {
    every b in 0..cited_by.size { cites[a].has(b) == cited_by[b].has(a) }
  }
}

// One item of a reference list, which leads from one entry to another.
pub data Reference { citing: Size, cited: Size }

pub spec fn is_listed(references: [Reference], paper_of: [Size], citing: Int, cited: Int) -> Bool {
  any each in references {
    paper_of.get(each.citing) == citing and paper_of.get(each.cited) == cited
  }
}

// `paper_of` says which of the `count` papers each entry is a version of.
pub fn Citations.new(count: Size, paper_of: [Size], references: [Reference]) -> Citations {
  require every paper in paper_of { paper < count }

  claim result.cites.size == count

  // A paper cites another if any of its versions cites any of the other's. It never cites itself,
  // though a published version may well cite its own preprint.
  claim every a in 0..count {
    every b in 0..count {
      result.cites[a].has(b) == (a != b and is_listed(references, paper_of, a, b))
    }
  }

  var listed = List.filled(count, List<Size>())
  for done, each in references {
    invariant every papers in listed {
      every paper in papers { paper < count }
    }

    invariant every a in 0..count {
      every b in 0..count {
        listed[a].has(b) == (a != b and is_listed(references[..done], paper_of, a, b))
      }
    }

    (citing, cited) = (paper_of[each.citing], paper_of[each.cited])
    if citing != cited { listed[citing].push(cited) }
  }

  cites = listed.map(papers => without_repeats(papers))
  Citations { cites, cited_by: mirrored(cites) }
}

fn without_repeats(papers: [Size]) -> List<Size> {
  claim is_rising(result)
  claim every paper: Size { result.has(paper) == papers.has(paper) }

  var sorted = papers.sorted()
  sorted.dedup()
  sorted
}

fn mirrored(cites: [List<Size>]) -> List<List<Size>> {
  proved require every papers in cites { is_rising(papers) }

  claim result.size == cites.size
  claim every papers in result { is_paper_list(papers, cites.size) }
  claim are_mirrored(cites, result)

  var cited_by = List.filled(cites.size, List<Size>())
  for citing, papers in cites {
    invariant every b in 0..cites.size { is_paper_list(cited_by[b], citing) }

    spec before = cited_by
    for done, cited in papers {
      invariant every b in 0..cites.size {
        cited_by[b] == if papers[..done].has(b) { before[b] + [citing] } else { before[b] }
      }

      cited_by[cited].push(citing)
    }
  }

  cited_by
}

// `times` is the number of papers that cite both this one and the one that was asked about.
pub data Companion { paper: Size, times: Size }

// Returns the papers that are cited beside this one, the most often first. Of two that are level,
// the one that's cited less elsewhere is the closer.
pub fn Citations.cited_beside(self, paper: Size) -> List<Companion> {
  var times = Map<Size, Int>()
  for citing in @cited_by[paper] {
    for other in @cites[citing] {
      if other != paper { times.increment(other) }
    }
  }

  times
    .map((other, count) => Companion { paper: other, times: count })
    .sorted_by(each => (-each.times, @cited_by[each.paper].size, each.paper))
}
