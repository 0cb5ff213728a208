import sim
import system { FakeDisk }
import tasks

with Fs, Disk, FileInfo, FileControl = FakeDisk.new()

fn bookmark(name: Str) -> Change { Change { mark: :bookmarked, names: [name], is_set: true } }

test "marks are saved, and one is cleared without the others" {
  expect load("marks.json") == Marks {}
  _ = save_change("marks.json", Change { mark: :read, names: ["a", "b"], is_set: true })
  _ = save_change("marks.json", bookmark("a"))
  marks = save_change("marks.json", Change { mark: :read, names: ["a"], is_set: false })
  expect marks == Marks { bookmarked: Set.of(["a"]), read: Set.of(["b"]) }
  expect load("marks.json") == marks
}

test "a file that isn't understood is never overwritten" {
  contents = each(`{"bookmarked": ["a"`, `{"from_a_later_version": 1}`)
  Fs.write_file("marks.json", contents)
  expect load("marks.json") fails json.Error { .. }
  expect save_change("marks.json", bookmark("b")) fails json.Error { .. }
  expect Fs.files["marks.json"] == contents
}

test "a save that succeeded outlasts others at the same time, disk faults and a power cut" {
  _ = save_change("marks.json", bookmark("earlier"))
  var confirmed = List<Text?>()
  simulate(() => {
    confirmed = tasks.map(["a", "b", "c"], name => {
      _ = save_change("marks.json", bookmark(name)) catch _ { return none }
      some(Text(name))
    })
  })

  Disk.restart(Sim.below(9))
  marks = load("marks.json")
  expect marks.bookmarked.has("earlier")
  for name in confirmed.filter_map(each => each) { expect marks.bookmarked.has(name) }
}
