// Undoes a change of marks, and keeps what other copies of the program have changed since.
part of marks

// What the file held just before one save, and what that save wrote. It's all that undo goes by,
// since a change can reach names that the open bibliography doesn't have.
pub data Revision { before: Marks = Marks {}, after: Marks = Marks {} }

// Whether the mark is saved with this name, whichever paper that fits.
spec fn Marks.has_under_name(self, mark: Mark, name: SavedName) -> Bool {
  any saved in @marks { saved.mark == mark and saved.names.has(name) }
}

fn Marks.scan_for_name(self, mark: Mark, name: SavedName) -> Bool {
  claim result == @has_under_name(mark, name)

  @marks.any(saved => saved.mark == mark and saved.names.has(name))
}

// Undoes a revision, to which other copies of the program may have added their own changes.
fn Marks.revert(edit self, revision: Revision) {
  // If they haven't, any paper of any bibliography has the marks that it had before.
  claim if old self == revision.after {
    every mark: Mark {
      every paper: Paper {
        @has_on_paper(mark, paper) == revision.before.has_on_paper(mark, paper)
      }
    }
  }

  // Every name that the revision took is back, and no other is, whoever removed it.
  claim every mark: Mark {
    every name: SavedName {
      if not (old self).has_under_name(mark, name) {
        @has_under_name(mark, name)
          == (revision.before.has_under_name(mark, name)
            and not revision.after.has_under_name(mark, name))
      }
    }
  }

  // Only a mark that the revision made can go.
  claim every saved in old @marks {
    @marks.has(saved) or (revision.after.marks.has(saved) and not revision.before.marks.has(saved))
  }

  restored = revision.before.without(revision.after).to_restore(revision.after, self)
  made = revision.after.without(revision.before)
  self = @without(made)
  @add_all(restored)

  // A paper's marks go by the names alone, however those are grouped.
  prove if old self == revision.after {
    every mark: Mark {
      every name: SavedName {
        @has_under_name(mark, name) == revision.before.has_under_name(mark, name)
      }
    }
  }
}

fn Marks.without(self, other: Marks) -> Marks {
  claim every saved: SavedMark {
    result.marks.has(saved) == (@marks.has(saved) and not other.marks.has(saved))
  }

  unwanted = Set.of(other.marks)
  Marks { marks: @marks.filter(saved => not unwanted.has(saved)) }
}

fn Marks.add_all(edit self, other: Marks) {
  claim every saved: SavedMark {
    @marks.has(saved) == ((old @marks).has(saved) or other.marks.has(saved))
  }

  for saved in other.marks { @marks.push_unique(saved) }
}

// Returns these marks as an undo brings them back. Their removal may have `left` some of their
// names to another paper. If those are gone `now`, another copy has removed them, so they stay out.
fn Marks.to_restore(self, left: Marks, now: Marks) -> Marks {
  claim every mark: Mark {
    every name: SavedName {
      result.has_under_name(mark, name)
        == (@has_under_name(mark, name)
          and (not left.has_under_name(mark, name) or now.has_under_name(mark, name)))
    }
  }

  marks = @marks.map(saved => SavedMark {
    ..saved,
    names: saved.names.filter(
      name => not left.scan_for_name(saved.mark, name) or now.scan_for_name(saved.mark, name)
    ),
  })

  Marks { marks: marks.filter(saved => not saved.names.is_empty()) }
}

// Whether undoing the revision would leave these marks as they are.
pub fn Marks.has_undone(self, revision: Revision) -> Bool {
  var undone = copy self
  undone.revert(revision)
  undone == self
}
