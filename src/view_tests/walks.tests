// Generated walks through the program, which look for a key or a click that goes wrong.
import system { FakeDisk }
import extra/tui
import ../app { Section, Tab }
import ../marks { Mark }
import ./desk { Desk, left, right }

with Fs, Disk, FileInfo, FileControl = FakeDisk.new()

test "no keys or clicks, on a screen of any size, select a row that isn't there" (
  columns: u8,
  rows: u8,
  choices: List<u8>,
) {
  var desk = Desk((Int(columns), Int(rows % 64)))
  _ = desk.render()
  for choice in choices.first_items(40) {
    events = desk.session.active_events()
    desk.session.send_event(events[choice % events.size])
    _ = desk.render()
    expect desk.app.rows.is_empty() or desk.app.selected_paper() is not none
  }
}

// Where a walk begins. The tabs are deep enough that a walk from the first page seldom gets there.
type Start = section(Section) | typing | tab(u8, Tab)

// `listened_for` is one of the events that the screen is waiting for.
type Step =
  | listened_for(u8)
  | key(tui.Key, tui.Mods)
  | mouse(tui.MouseAction, u8, u8)
  | paste(Text)
  | resize(u8, u8)

type Walk = List<Step> where it.size <= 30

fn Desk.go_to(edit self, start: Start) {
  match start {
    :section(section) => @app.show_section(section)
    :typing => @app.start_search()
    :tab(paper, tab) => @open_at(paper % @app.library.papers.size, Int(tab))
  }

  _ = @render()
}

fn Desk.take_step(edit self, step: Step) {
  match step {
    :listened_for(choice) => {
      events = @session.active_events()
      @session.send_event(events[choice % events.size])
    }
    :key(key, mods) => @session.send_event(:key(key, mods))
    :mouse(act, column, row) => @session.send_event(:mouse(tui.MouseEvent {
      act,
      column: column % 80,
      row: row % 24,
      mods: :plain,
    }))
    :paste(text) => @session.send_event(:paste(text))
    :resize(columns, rows) => @session.resize((Int(columns), Int(rows % 64)))
  }

  _ = @render()
}

// Each mark is toggled on the paper that its number picks.
fn desk_after(marked: [(u8, Mark)], start: Start, walk: Walk) -> Desk {
  var desk = Desk()
  for (paper, mark) in marked.first_items(6) {
    desk.app.toggle(paper % desk.app.library.papers.size, mark)
  }

  desk.go_to(start)
  for step in walk {
    var next = copy desk
    next.take_step(step)

    // A session takes no more keys once it has quit or been suspended, so the walk goes on from
    // just before that.
    if not next.session.has_quit() and step is not :key(:char('z'), :ctrl) { desk = next }
  }

  desk
}

// A panic is what the user sees as "A bug stopped the last change", and it fails the test.
test "no key or click stops with a bug, on any page after any walk" (
  marked: List<(u8, Mark)>,
  start: Start,
  walk: Walk,
) {
  desk = desk_after(marked, start, walk)
  for event in desk.session.active_events() {
    var next = copy desk
    next.session.send_event(event)
    _ = next.render()
    expect next.app.rows.is_empty() or next.app.selected_paper() is not none
  }
}

test "the arrows go round the tabs of whichever paper a walk has led to" (
  marked: List<(u8, Mark)>,
  opened: u8,
  first: Tab,
  walk: Walk,
) {
  var desk = desk_after(marked, :tab(opened, first), walk)
  :paper(paper, tab) = desk.app.place.page else return
  (arrow, stride) = each((right, 1), (left, 4))
  for presses in 1..=5 {
    _ = desk.press(arrow)
    expect desk.app.place.page == :paper(paper, Tab.all[(Int(tab) + presses * stride) % 5])
  }
}
