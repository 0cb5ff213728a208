// papers FILE [--marks FILE]
//
// Reads a lab's bibliography, and shows it on the terminal until the user quits.
import cli
import io
import screen_io { ScreenIo }
import settings
import terminal
import extra/term_ui as ui
import ./app { App }
import ./library
import ./marks
import ./view

// Follows the citations in a BibTeX file, and suggests what to read next.
data Options {
  bibliography: cli.File,
  marks: cli.File?,  // keep bookmarks and read marks here, and not under ~/.local/state/papers
}

Options is cli.Cli { bibliography as "FILE", marks as "--marks FILE" }

// How long the program has to finish after a signal such as SIGTERM.
const time_to_stop = 5s

type Failure { message: LogLine }

// The bibliography is the whole lab's and the marks are one person's, so they're kept apart.
fn marks_path(options: Options) -> Path {
  if options.marks is some(file) { return file.path() }
  folder = settings.path("XDG_STATE_HOME/papers")
    else settings.path("HOME/.local/state/papers")
    else fail settings.invalid("HOME", "it isn't set, so name a file with --marks")
  io.make_private_folders(folder)
  name = options.bibliography.text().split('/').last() else panic("a split has at least one part")
  "{folder}/{name}.json"
}

fn load(options: Options) -> App {
  contents = io.read(options.bibliography.path()) catch e {
    fail Failure { message: "can't read the bibliography: {e}" }
  }

  found = library.read(contents)
  if found.papers.is_empty() {
    fail Failure { message: "{options.bibliography} has no BibTeX entries" }
  }

  path = marks_path(options) catch e { fail Failure { message: "can't keep your marks: {e}" } }
  saved = marks.load(path) catch e {
    fail Failure { message: "can't read your marks in {path.display()}: {e}" }
  }

  App.new(found, saved, path)
}

// Takes over the terminal, runs the view until it ends, and then puts the terminal back.
fn run(options: Options) -> ui.Ending {
  var app = load(options)
  (ending, received) = terminal.full_screen(time_to_stop, screen => with ScreenIo = screen.io() {
    ui.run(
      edit app,
      ui.Options { theme: view.theme },
      (edit draft, edit provider) => with ui.View = edit provider { view.show(edit draft) },
    )
  }) catch e {
    fail Failure { message: "can't use the terminal: {e}" }
  }

  // If a signal stopped the program, it exits by that signal once main has returned.
  if received is some(signal) { Signals.exit_with_signal(signal) }
  ending
}

fn main() -> u8 {
  options = cli.read<Options>("papers") catch e { return cli.report(e) }
  ending = run(options) catch failure { return io.report(1, "papers: {failure.message}") }
  match ending {
    :quit => 0
    :interrupted => 130  // as a shell reports Ctrl-C
  }
}
