// Which papers the user has bookmarked or read, and the file that keeps that.
//
// A mark is kept under all of a paper's keys and identifiers, so that it stays with the paper when
// the bibliography is edited. Names that the bibliography no longer has are kept too.
import io
import json { Json }

pub type Mark = bookmarked | read

pub data Marks { bookmarked: Set<Text> = Set(), read: Set<Text> = Set() }

pub Marks is Json { is_saved = true }

// Sets or clears one mark of the paper that has these names.
pub data Change { mark: Mark, names: List<Text>, is_set: Bool }

// The screen is frozen while a save waits for another copy of the program.
const longest_wait = 3s

pub fn Marks.has(self, mark: Mark, name: Str) -> Bool {
  match mark {
    :bookmarked => @bookmarked.has(name)
    :read => @read.has(name)
  }
}

fn Marks.apply(edit self, change: Change) {
  claim every name in change.names { @has(change.mark, name) == change.is_set }

  // No other mark is lost, and none appears by itself.
  claim every mark: Mark {
    every name: Text {
      (mark == change.mark and change.names.has(name))
        or @has(mark, name) == (old self).has(mark, name)
    }
  }

  edit names = match change.mark {
    :bookmarked => @bookmarked
    :read => @read
  }

  if change.is_set {
    names.extend(change.names)
  } else {
    names.retain(name => not change.names.has(name))
  }
}

pub fn load(path: Path) -> Marks {
  contents = io.read(path) catch io.Error { reason: :missing, .. } { return Marks {} }
  json.decode_saved<Marks>(contents)
}

// Makes the change to what the file holds now, which another copy of the program may have added to,
// and returns the result. A file that can't be understood is left as it is.
pub fn save_change(path: Path, change: Change) -> Marks {
  claim if succeeds {
    io.update returned _
      and every name in change.names { result.has(change.mark, name) == change.is_set }
  }

  var marks = Marks {}
  io.update(path, wait: longest_wait, contents => {
    marks = if contents is some(saved) { json.decode_saved<Marks>(saved) } else { Marks {} }
    marks.apply(change)
    concat([json.pretty(json.encode(marks)), "\n"])
  })

  marks
}
