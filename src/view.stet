// What the screen shows, and what each key does.
import extra/term_ui as ui
import ./app { App }

// This runs again after every key, so the state may change only inside a handler.
pub fn show(edit app: App) {
  app.selected = ui.list("papers", app.entries.size, app.selected, row => {
    ui.label("{app.entries[row].authors.short()}: {app.entries[row].title}")
  })

  if ui.is_pressed(:char('q'), help: "quit") { ui.quit() }
  ui.key_help()
}
