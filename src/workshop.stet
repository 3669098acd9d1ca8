// Runs the editor on the terminal, and hands each event to saving, exporting or the view.
import screen_io { ScreenIo }
import terminal
import extra/term_ui as ui
import extra/tui { Event }
import ./app { App }
import ./exporter { Exporter }
import ./exporting
import ./keyboard { Keyboard }
import ./notice
import ./replay
import ./saving
import ./storage { Saved }
import ./view

// How long the program has to finish after a signal such as SIGTERM. After that it ends without
// saving, so this has to outlast solving, which can't be interrupted.
const time_to_stop = 5m

pub data State { app: App, saved: Saved, exporter: Exporter = Exporter() }

// Takes over the terminal, runs the view until it ends, and then puts the terminal back.
pub fn run(path: Path, export_path: Path, edit state: State) -> ui.Ending {
  with Keyboard = keyboard.Record() {
    (ending, received) = terminal.full_screen(time_to_stop, screen => with ScreenIo = screen.io() {
      options = ui.Options { uses_mouse: false }
      with ScreenIo = keyboard.Watcher {} {
        ui.run(edit state, options, (edit draft, edit provider) => with ui.View = edit provider {
          handle_and_draw(path, export_path, edit draft)
        })
      }
    })

    // If a signal stopped the program, it exits by that signal once main has returned.
    if received is some(signal) {
      Signals.exit_with_signal(signal)
      replay.type_in(edit state.app, Keyboard.take_typed(Size.largest()).utf8_lossy())
    }

    ending
  }
}

// The view has to come last, since its editor would otherwise take the export key. The rest can go
// in any order: an interceptor always gets a key first, and no two of the others share an event.
fn handle_and_draw(path: Path, export_path: Path, edit state: State) {
  ui.intercept_keys(event => {
    before_key(event, path, edit state.saved, edit state.app)
    false
  })

  saving.on_timer(path, edit state.saved, edit state.app)
  saving.on_key(path, edit state.saved, edit state.app)
  exporting.on_key(path, export_path, edit state.exporter, edit state.app)
  view.show(edit state.app)
}

// This sees every key and paste, even while the help is open.
fn before_key(event: Event, path: Path, edit saved: Saved, edit app: App) {
  if exporting.is_key(event) {
    // The timer can't save during an export.
    saving.now(path, edit saved, edit app)
  } else if app.notice is some(:warning(..)) {
    // Any other key turns down the offer to replace an export.
    app.notice = none
  }

  // The help covers a warning, so the time to read that starts again at the key that closes it.
  if app.shows_help and app.save_problem is some(:warning(risk, _)) {
    app.save_problem = notice.warn_of(risk)
  }
}
