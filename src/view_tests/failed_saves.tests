// What the screen shows and says when a change of marks can't be saved.
import system { FakeDisk }
import tasks
import ./desk { Desk, down, start_with }
import ./samples { two_papers }

with Fs, Disk, FileInfo, FileControl = FakeDisk.new()

test "a mark that can't be saved isn't shown" {
  var desk = Desk()
  Fs.free_bytes = 0
  screen = desk.press("b")
  expect screen.contains("couldn't be saved") and not screen.contains("★")
  expect not desk.press(down).contains("couldn't be saved")
}

// A save syncs the new file, puts it in the old one's place, and then syncs the folder.
test "when only a save's last step fails, the screen shows what the file holds" {
  var desk = start_with([two_papers])
  expect desk.press("b").contains("Reading list (1)")
  Fs.syncs_before_failure = 1
  screen = desk.press("b")
  expect start_with([two_papers]).press("").contains("Bookmarks (0)")
  expect screen.contains("Bookmarks (0)") and screen.contains("Reading list (0)")
  expect screen.contains("may not have been saved")
}

test "when the disk fails before the file is replaced, the bookmark stays" {
  var desk = start_with([two_papers])
  _ = desk.press("b")
  Fs.syncs_before_failure = 0
  screen = desk.press("b")
  expect screen.contains("Bookmarks (1)") and screen.contains("couldn't be saved")
  expect start_with([two_papers]).press("").contains("Bookmarks (1)")
}

// Returns a desk where b will set or clear a bookmark, after another copy has made a mark. Its
// screen is small, since a simulation tries more faults if each run is cheap.
fn before_a_save() -> Desk {
  var desk = Desk(bibliography: two_papers)
  _ = desk.press(each("", "b"))
  _ = Desk(bibliography: two_papers).press("{down}r")
  desk
}

test "whichever call of a save fails, the screen has the file's marks, or if need be the old ones" {
  var desk = before_a_save()
  (before, had_bookmark) = (desk.marks(), desk.has_bookmark())
  most_calls = 40
  (calls, stays_broken) = (each(0..=most_calls), each(false, true))
  Fs.failing_calls = [calls] + List.filled(if stays_broken { 99 } else { 0 }, 0)
  screen = desk.press("b")
  Fs.failing_calls = []

  later = start_with([two_papers])
  is_confirmed = screen.contains("Press u to undo")
  is_changed = later.has_bookmark() != had_bookmark
  is_unread = stays_broken and not is_confirmed
  if calls == most_calls { expect is_confirmed }
  if is_confirmed { expect is_changed }
  expect desk.marks() == if is_unread { before } else { later.marks() }
  if not is_confirmed {
    expect screen.contains(
      if is_changed or is_unread { "may not have been saved" } else { "couldn't be saved" }
    )
  }
}

test "whatever the disk does, a change that's said to be saved or not saved stays that way" {
  var desk = before_a_save()
  had_bookmark = desk.has_bookmark()
  screen = simulate(() => desk.press("b"))

  // A call that was given up on may still happen.
  _ = tasks.sleep(1h)
  if each(false, true) { Disk.restart(each(0..3)) }
  is_changed = start_with([two_papers]).has_bookmark() != had_bookmark
  if not screen.contains("may not have been saved") {
    expect screen.contains(if is_changed { "Press u to undo" } else { "couldn't be saved" })
    expect desk.has_bookmark() == (had_bookmark != is_changed)
  }
}
