// What the screen shows, and what each key does.
import extra/term_ui as ui
import extra/tui { Style }
import ./app { App }
import ./messages
import ./review { Verdict }
import ./text_pane

const note_rows = 3

table color_of(verdict: Verdict) -> tui.Color {
  :needs_lists or :unconfirmed => :yellow
  :conflicting(_)              => :red
  :too_weak(..)                => :cyan
  :finished(_)                 => :green
}

// This runs again after every key or timer, so the state is only changed inside a handler.
pub fn show(edit app: App) {
  if ui.is_pressed(:char('q'), mods: :ctrl, help: "quit") { ui.quit() }
  ui.on_event(event => app.handle(event))

  verdict_bar(app)
  text_and_note(app)
  ui.key_help()
}

fn verdict_bar(app: App) {
  style = Style { color: color_of(app.review.verdict), reverse: true, bold: true }
  ui.row(
    height: :fixed(1),
    style: style,
    () => ui.label(" {messages.verdict(app.review)}", style: style, width: :fill),
  )
}

fn text_and_note(app: App) {
  ui.column(width: :fill, height: :fill, () => {
    ui.canvas((edit frame) => text_pane.draw(edit frame, app))
    ui.separator()
    ui.column(height: :fixed(note_rows), () => ui.text(messages.note(app)))
  })
}
