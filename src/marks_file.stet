// Reads and changes the file that keeps the marks, which several copies of the program may share.
part of marks

// The screen is frozen while a save waits for another copy of the program.
const longest_wait = 3s

pub fn load(path: Path) -> Marks {
  contents = io.read(path) catch io.Error { reason: :missing, .. } { return Marks {} }
  decode(contents)
}

fn decode(contents: [u8]) -> Marks {
  var marks = json.decode_saved<Marks>(contents)
  marks.update_identifiers()
  marks
}

// What a save is asked to do.
pub type Request = change(Change) | undo(Frozen<Revision>)

// Alters what the file holds now, which another copy of the program may have changed, and returns
// the result. A file that can't be understood is left as it is. `made` is set even if writing then
// fails, since the file may have it all the same.
pub fn save(path: Path, request: Request, library: Library, edit made: Revision) -> Marks {
  require if request is :change(change) { change.paper < library.papers.size }

  claim if succeeds { io.update returned _ }
  claim if succeeds and request is :change(change) {
    result.has_on_paper(change.mark, library.papers[change.paper]) == change.is_set
  }

  io.update(path, wait: longest_wait, contents => {
    before = if contents is some(saved) { decode(saved) } else { Marks {} }
    made = Revision { before, after: before }
    match request {
      :change(change) => made.after.apply(change, library)
      :undo(revision) => made.after.revert(revision)
    }

    concat([json.pretty(json.encode(made.after)), "\n"])
  })

  made.after
}
