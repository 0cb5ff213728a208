// papers FILE
//
// Reads a lab's bibliography, and shows it on the terminal until the user quits.
import cli
import io
import screen_io { ScreenIo }
import terminal
import extra/term_ui as ui
import ./app { App }
import ./library
import ./view

// Follows the citations in a BibTeX file, and suggests what to read next.
data Options { bibliography: cli.File }

Options is cli.Cli { bibliography as "FILE" }

// How long the program has to finish after a signal such as SIGTERM.
const time_to_stop = 5s

type Failure { message: LogLine }

fn load(options: Options) -> App {
  contents = io.read(options.bibliography.path()) catch e {
    fail Failure { message: "can't read the bibliography: {e}" }
  }

  found = library.read(contents)
  if found.papers.is_empty() {
    fail Failure { message: "{options.bibliography} has no BibTeX entries" }
  }

  App.new(found)
}

// Takes over the terminal, runs the view until it ends, and then puts the terminal back.
fn run(options: Options) -> ui.Ending {
  var app = load(options)
  (ending, received) = terminal.full_screen(time_to_stop, screen => with ScreenIo = screen.io() {
    ui.run(
      edit app,
      ui.Options { theme: view.theme },
      (edit draft, edit provider) => with ui.View = edit provider { view.show(edit draft) },
    )
  }) catch e {
    fail Failure { message: "can't use the terminal: {e}" }
  }

  // If a signal stopped the program, it exits by that signal once main has returned.
  if received is some(signal) { Signals.exit_with_signal(signal) }
  ending
}

fn main() -> u8 {
  options = cli.read<Options>("papers") catch e { return cli.report(e) }
  ending = run(options) catch failure { return io.report(1, "papers: {failure.message}") }
  match ending {
    :quit => 0
    :interrupted => 130  // as a shell reports Ctrl-C
  }
}
