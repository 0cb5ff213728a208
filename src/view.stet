// What the screen shows, and what each key does.
import extra/term_ui as ui
import ./app { App }
import ./authors
import ./tex

// This runs again after every key, so the state may change only inside a handler.
pub fn show(edit app: App) {
  app.selected = ui.list("papers", app.records.size, app.selected, row => {
    record = app.records[row]
    ui.label("{authors.parse(record.field("author")).short()}: {tex.plain(record.field("title"))}")
  })

  if ui.is_pressed(:char('q'), help: "quit") { ui.quit() }
  ui.key_help()
}
