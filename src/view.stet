// What the screen shows, and what each key does.
import extra/term_ui as ui
import ./app { App }
import ./text_pane

// This runs again after every key or timer, so the state is only changed inside a handler.
pub fn show(edit app: App) {
  if ui.is_pressed(:char('q'), mods: :ctrl, help: "quit") { ui.quit() }
  ui.on_event(event => app.handle(event))

  ui.canvas((edit frame) => text_pane.draw(edit frame, app))
  ui.key_help()
}
