// What the screen shows, and what each key does.
import extra/term_ui as ui
import ./app { App }

// This runs again after every key, so the state may change only inside a handler.
pub fn show(edit app: App) {
  app.selected = ui.list("papers", app.library.papers.size, app.selected, row => {
    ui.label("{app.library.papers[row].byline}: {app.library.papers[row].title}")
  })

  if ui.is_pressed(:char('q'), help: "quit") { ui.quit() }
  ui.key_help()
}
