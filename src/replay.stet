// Makes the edits that were still waiting behind an export when a signal came.
import tasks
import extra/term_ui as ui
import ./app { App }
import ./exporting
import ./view

// Runs the view with no terminal, and exports nothing. A panic only loses these keys, and the text
// from before them is still saved.
pub fn type_in(edit app: App, keys: Str) {
  if keys.is_empty() { return }
  app = tasks.isolated(() => {
    var edited = app, session = ui.Session.new((80, 24))
    session.send_keys(keys)
    _ = session.render((edit provider) => with ui.View = edit provider {
      _ = exporting.take_key()
      view.show(edit edited)
    })

    edited
  }) catch _ {
    return
  }
}
