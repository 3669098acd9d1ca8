// clue-workshop FILE
//
// An editor for who-owns-what puzzles, which solves the clues as they're written.
import cli
import io
import screen_io { ScreenIo }
import tasks
import terminal
import extra/term_ui as ui
import ./app { App }
import ./exporter { Exporter }
import ./exporting
import ./keyboard { Keyboard }
import ./notice
import ./saving
import ./storage { Saved }
import ./view

// Edits the logic puzzle in FILE, and saves it as it changes. A new FILE starts with sample lists.
data Options { file: cli.File }

Options is cli.Cli { file as "FILE" }

// These are the only ways that a file is touched.
claim never uses files except [
  storage.load,
  Saved.keep_up,
  Saved.overwrite,
  storage.rescue,
  exporting.on_key,
]

claim never uses Saved.overwrite except [saving.on_key]

// How long the program has to finish after a signal such as SIGTERM. After that it ends without
// saving, so this has to outlast solving, which can't be interrupted.
const time_to_stop = 5m

type State { app: App, saved: Saved, exporter: Exporter = Exporter() }

// The timer can't run during an export.
fn save_before_export(path: Path, edit state: State) {
  ui.intercept_keys(event => {
    if exporting.is_key(event) { saving.now(path, edit state.saved, edit state.app) }
    false
  })
}

// The offer to replace an export only stands until the next key or paste, wherever that goes.
fn withdraw_offer(edit app: App) {
  ui.intercept_keys(event => {
    if app.notice is some(:warning(..)) and not exporting.is_key(event) { app.notice = none }

    false
  })
}

// The help covers the warning, so the time to read that starts again at the key that closes it.
fn restart_covered_warning(edit state: State) {
  ui.intercept_keys(_ => {
    if state.app.shows_help and state.app.save_problem is some(:warning(risk, _)) {
      state.app.save_problem = notice.warn_of(risk)
    }

    false
  })
}

// Takes over the terminal, runs the view until it ends, and then puts the terminal back.
fn run_on_screen(path: Path, export_path: Path, edit state: State) -> ui.Ending {
  with Keyboard = keyboard.Record() {
    (ending, received) = terminal.full_screen(time_to_stop, screen => with ScreenIo = screen.io() {
      options = ui.Options { uses_mouse: false }
      with ScreenIo = keyboard.Watcher {} {
        ui.run(edit state, options, (edit draft, edit provider) => with ui.View = edit provider {
          saving.on_timer(path, edit draft.saved, edit draft.app)
          save_before_export(path, edit draft)
          saving.on_key(path, edit draft.saved, edit draft.app)
          restart_covered_warning(edit draft)
          withdraw_offer(edit draft.app)
          exporting.on_key(path, export_path, edit draft.exporter, edit draft.app)
          view.show(edit draft.app)
        })
      }
    })

    // If a signal stopped the program, it exits by that signal once main has returned.
    if received is some(signal) {
      Signals.exit_with_signal(signal)
      type_in(edit state.app, Keyboard.take_typed(Size.largest()).utf8_lossy())
    }

    ending
  }
}

// Makes the edits that were still waiting behind an export when a signal came. A panic only loses
// those, and the text from before them is still saved.
fn type_in(edit app: App, keys: Str) {
  if keys.is_empty() { return }
  app = tasks.isolated(() => {
    var edited = app, session = ui.Session.new((80, 24))
    session.send_keys(keys)
    _ = session.render((edit provider) => with ui.View = edit provider {
      _ = exporting.take_key()
      view.show(edit edited)
    })

    edited
  }) catch _ {
    return
  }
}

fn main() -> u8 {
  // Once there's been a screen, it ends by saving, and exits with 1 if that didn't reach the file.
  claim after run_on_screen(_, _, _) returned _ { saving.at_end called }
  claim after run_on_screen(_, _, _) failed _ { saving.at_end called }
  claim if saving.at_end returned false { result == 1 }

  options = cli.read<Options>("clue-workshop") catch e { return cli.report(e) }
  path = options.file.path()
  export_name = options.file.setting().with_extension("export.txt")
    else return io.report(1, "clue-workshop: FILE has to name a file")
  export_path: Path = "{export_name}"
  saved = storage.load(path) catch e { return io.report(1, "clue-workshop: {e}") }
  var state = State { app: App(saved.text), saved }
  code: u8 = match run_on_screen(path, export_path, edit state) {
    :quit => 0
    :interrupted => 130  // as a shell reports Ctrl-C
  } catch e {
    io.report(1, "clue-workshop: can't use the terminal: {e}")
  }

  if saving.at_end(path, edit state.saved, state.app) { code } else { 1 }
}
