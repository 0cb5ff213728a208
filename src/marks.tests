import sim
import system { FakeDisk }
import tasks

with Fs, Disk, FileInfo, FileControl = FakeDisk.new()

fn bookmark(name: Str) -> Change { Change { mark: :bookmarked, names: [name], is_set: true } }

test "marks are saved, and one is cleared without the others" {
  expect load("marks.json") == Marks {}
  _ = save_change("marks.json", Change { mark: :read, names: ["a", "b"], is_set: true })
  _ = save_change("marks.json", bookmark("a"))
  marks = save_change("marks.json", Change { mark: :read, names: ["a"], is_set: false })
  expect marks == Marks { bookmarked: Set.of(["a"]), read: Set.of(["b"]) }
  expect load("marks.json") == marks
}

test "a file that isn't understood is never overwritten" {
  contents = each(`{"bookmarked": ["a"`, `{"from_a_later_version": 1}`)
  Fs.write_file("marks.json", contents)
  expect load("marks.json") fails json.Error { .. }
  expect save_change("marks.json", bookmark("b")) fails json.Error { .. }
  expect Fs.files["marks.json"] == contents
}

// Returns what the file would hold after each of nine power cuts, which keep different parts of
// what wasn't synced. The first keeps none. They strike at the disk's snapshot, or now if it has
// none.
fn after_power_cuts() -> List<Marks> {
  List.filled_by(9, seed => {
    var disk = Disk.at_snapshot()
    disk.restart(seed)
    with Fs, Disk, FileInfo, FileControl = take disk { load("marks.json") }
  })
}

const savers: List<Text> = ["a", "b", "c"]

// Saves three bookmarks at once, and returns those whose saves succeeded.
fn save_at_once() -> List<Text> {
  outcomes = tasks.map(savers, name => {
    _ = save_change("marks.json", bookmark(name)) catch _ { return none }
    some(Text(name))
  })

  outcomes.filter_map(each => each)
}

test "with no faults, saves at the same time all succeed" {
  expect save_at_once() == savers and load("marks.json") == Marks { bookmarked: Set.of(savers) }
}

// A simulation of every kind at once would only try a sample of the faults. These are all the kinds
// that a disk offers.
const disk_faults: List<sim.FaultKind> = [
  :lost_request,
  :lost_reply,
  :late_request,
  :slow,
  :outage,
  :error,
  :cut_short,
]

test "a save that succeeded outlasts others at the same time, disk faults and a power cut" {
  _ = save_change("marks.json", bookmark("earlier"))
  confirmed = simulate(only: [each(disk_faults)], () => save_at_once())
  for marks in after_power_cuts() {
    expect marks.bookmarked.has("earlier") and marks.bookmarked.has_all(Set.of(confirmed))
    expect marks.bookmarked.all(name => name == "earlier" or savers.has(name))
      and marks.read.is_empty()
  }
}

// Returns a change, and the marks before and after it, with those before already saved.
fn each_change() -> (Change, Marks, Marks) {
  both = Change { mark: :read, names: ["a", "b"], is_set: true }
  if each(false, true) { return (both, Marks {}, Marks { read: Set.of(["a", "b"]) }) }

  _ = save_change("marks.json", bookmark("a"))
  (
    Change { ..both, is_set: false },
    save_change("marks.json", both),
    Marks { bookmarked: Set.of(["a"]) },
  )
}

test "whatever fails, a first save or a removal happens whole or not at all" {
  (change, before, after) = each_change()
  saved = simulate(() => some(save_change("marks.json", change)) catch _ { none })
  expect saved is none or saved == after
  for marks in after_power_cuts() { expect marks == after or (saved is none and marks == before) }
}

test "a power cut at any point of a save leaves the old marks or the new" {
  (change, before, after) = each_change()
  most_steps = 20
  steps = each(0..=most_steps)
  Disk.snapshot_at = steps
  _ = save_change("marks.json", change)
  if steps == 0 { expect Disk.has_snapshot() }
  if steps == most_steps { expect not Disk.has_snapshot() }
  for marks in after_power_cuts() {
    expect marks == after or (Disk.has_snapshot() and marks == before)
  }
}
