// These tests run the real main on a simulated machine.
import extra/tui
import server/scenarios { CommandResult, HostProcess, becomes_true, run_command, start_command }

const lab = """
  @article\{a, title = \{Alpha}, cites = \{c}}
  @article\{b, title = \{Beta}, cites = \{c}}
  @article\{c, title = \{Gamma}}
  """

fn with_lab(scene: fn()) {
  scenarios.run(
    main,
    autostart: false,
    settings: ["HOME=/home/ann"],
    files: [("lab.bib", lab), ("notes.txt", "milk")],
    scene,
  )
}

fn screen(program: HostProcess) -> Text {
  var pane = tui.Pane.new(80, 24, 0)
  _ = pane.push(program.terminal_output().bytes)
  pane.frame(0).text()
}

// Types the keys, and waits for the screen to show the text.
fn press(program: HostProcess, keys: Str, expected: Str) {
  program.type_text(keys)
  expect becomes_true(5s, () => screen(program).contains(expected))
}

fn start(arguments: Str) -> HostProcess {
  program = start_command(arguments, has_terminal: true)
  press(program, "", "quit")
  program
}

test "the papers are listed until q or Ctrl-C" with scenarios {
  (key, exit_code) = each(("q", 0), ("\x03", 130))
  with_lab(() => {
    program = start("lab.bib")
    expect screen(program).contains("Alpha")
    program.type_text(key)
    expect program.wait_for_exit(1s) == exit_code
  })
}

test "a suggestion's tabs can be changed, with no report of a bug then or after q" with scenarios {
  with_lab(() => {
    program = start("lab.bib")
    press(program, "/alpha\rb3\r", "Score 500")
    press(program, "\x1b[C", "Paper  ")
    expect screen(program).contains("Gamma")
    program.type_text("q")
    expect program.wait_for_exit(1s) == 0
    output = program.terminal_output()
    expect not output.contains("bug") and not output.contains("panic")
  })
}

test "two copies keep each other's marks, through a power cut" with scenarios {
  with_lab(() => {
    (first, second) = (start("lab.bib"), start("lab.bib"))
    first.type_text("/alpha\rb")
    press(second, "/beta\rb", "is bookmarked")
    press(first, "", "is bookmarked")
    scenarios.power_loss()
    expect screen(start("lab.bib")).contains("Bookmarks (2)")
    expect scenarios.read_file("/home/ann/.local/state/papers/lab.bib.json") is not none
    expect screen(start("lab.bib --marks other.json")).contains("Bookmarks (0)")
  })
}

test "it says why it can't start" with scenarios {
  with_lab(() => {
    expect run_command("gone.bib") == CommandResult {
      exit_code: 1,
      stderr: "papers: can't read the bibliography: \"gone.bib\": no such file or folder\n",
    }

    expect run_command("notes.txt")
      == CommandResult { exit_code: 1, stderr: "papers: notes.txt has no BibTeX entries\n" }
    expect run_command("lab.bib").stderr.starts_with("papers: can't use the terminal")
    expect run_command("lab.bib --marks notes.txt").stderr
      .starts_with("papers: can't read your marks in notes.txt")
    expect run_command("").exit_code == 2
  })
}

test "it doesn't start if it has nowhere to keep marks" with scenarios {
  scenarios.run(main, autostart: false, files: [("lab.bib", lab)], () => {
    expect run_command("lab.bib") == CommandResult {
      exit_code: 1,
      stderr: "papers: can't keep your marks: HOME: it isn't set, so name a file with --marks\n",
    }
  })
}
