// clue-workshop FILE
//
// An editor for who-owns-what puzzles, which solves the clues as they're written.
import cli
import cores
import io
import screen_io { ScreenIo }
import tasks
import terminal
import extra/term_ui as ui
import ./app { App }
import ./exporter { Exporter, Refusal }
import ./handout { Handout }
import ./keyboard { Keyboard }
import ./notice { Notice }
import ./storage { ChangedElsewhere, Saved }
import ./view

// Edits the logic puzzle in FILE, and saves it as it changes. A new FILE starts with sample lists.
data Options { file: cli.File }

Options is cli.Cli { file as "FILE" }

// These are the only ways that a file is touched.
claim never uses files except [
  storage.load,
  Saved.keep_up,
  Saved.overwrite,
  storage.rescue,
  export_key,
]

claim never uses Saved.overwrite except [autosave]

const save_interval = 1s

// How long the program has to finish after a signal such as SIGTERM. After that it ends without
// saving, so this has to outlast solving, which can't be interrupted.
const time_to_stop = 5m

type State { app: App, saved: Saved, exporter: Exporter = Exporter() }

// Editing goes on after a save fails, and the save is tried again.
fn save(path: Path, edit state: State, overwrites: Bool) {
  text = state.app.editor.text()
  earlier = state.app.save_problem.take()
  (if overwrites {
    state.saved.overwrite(path, text)
  } else {
    state.saved.keep_up(path, text)
  }) catch e {
    if state.app.notice is some(:saved) { state.app.notice = none }
    state.app.save_problem = match e {
      // A warning that's already up keeps the time that it has had.
      ChangedElsewhere(_) if earlier is some(:warning(..)) => earlier
      ChangedElsewhere(_) => notice.warn_of(:changed_puzzle)
      io.Error(problem) => Notice.report("Not saved: {problem}")
    }
  }
}

fn autosave(path: Path, edit state: State) {
  // Someone else's change is only overwritten at a key press, after time to read a warning.
  claim before Saved.overwrite(_, _, _) {
    last ui.is_pressed returned true
      and last Keyboard.is_read returned true
      and (old state.app.save_problem is some(:warning(:changed_puzzle, _))
        or Saved.keep_up failed ChangedElsewhere)
  }

  if ui.every("save", save_interval) { save(path, edit state, overwrites: false) }

  // That timer can't run during an export.
  ui.intercept_keys(event => {
    if event is :key(:char('e'), :ctrl) { save(path, edit state, overwrites: false) }
    false
  })

  // Someone who presses Ctrl-S out of habit hasn't agreed to overwrite anything.
  if ui.is_pressed(:char('s'), mods: :ctrl) {
    state.saved.keep()
    is_agreed = notice.is_read_warning(state.app.save_problem, :changed_puzzle)
    save(path, edit state, overwrites: is_agreed)
    if state.app.save_problem is none { state.app.notice = :saved }
  }
}

fn export_key(path: Path, export_path: Path, edit state: State) {
  // Nothing is exported but the handout of the text as it stands.
  claim before Exporter.write(_, puzzle, to, text, _) {
    handout.of(old state.app)?.text == text and puzzle == path and to == export_path
  }

  // Other text is only replaced at a key press, while the screen is offering that, and after time
  // to read the offer.
  claim before Exporter.write(_, _, _, _, replaces) {
    last ui.is_pressed returned true
      and if replaces {
        old state.app.notice is some(:warning(:other_export, timer))
          and Keyboard.is_read(timer) returned true
      }
  }

  claim never uses files except [Exporter.write]

  if not ui.is_pressed(:char('e'), mods: :ctrl, help: "export") { return }

  // A press that came too early leaves the offer as it is.
  replaces = notice.is_read_warning(state.app.notice, :other_export)
  if state.app.notice is some(:warning(..)) and not replaces { return }

  // This can take minutes, so a signal or a closed terminal abandons it.
  made = tasks.cancel_when(() => cores.compute(() => handout.of(state.app)), keyboard.collect)
    else return
  Handout { text, left_out_count } = made else {
    state.app.notice = :report("Only a finished puzzle can be exported.")
    return
  }

  state.app.notice = {
    state.exporter.write(path, export_path, text, replaces)
    Notice.report(exported_words(export_path, left_out_count))
  } catch e {
    match e {
      Refusal(:own_file) =>
        :report("Not exported: {export_path.display()} is the puzzle's own file.")
      Refusal(:other_text) => notice.warn_of(:other_export)
      io.Error(problem) => :report("Not exported: {problem}")
    }
  }
}

fn exported_words(export_path: Path, left_out_count: Size) -> Text {
  words = "Exported to {export_path.display()}"
  if left_out_count == 0 { return words }
  "{words}, leaving out {left_out_count.with_noun("clue", "clues")}"
}

// The offer to replace an export only stands until the next key or paste, wherever that goes.
fn withdraw_offer(edit app: App) {
  ui.intercept_keys(event => {
    if app.notice is some(:warning(..)) and event is not :key(:char('e'), :ctrl) {
      app.notice = none
    }

    false
  })
}

// The help covers the warning, so the time to read that starts again at the key that closes it.
fn restart_covered_warning(edit state: State) {
  ui.intercept_keys(_ => {
    if state.app.shows_help and state.app.save_problem is some(:warning(risk, _)) {
      state.app.save_problem = notice.warn_of(risk)
    }

    false
  })
}

// Takes over the terminal, runs the view until it ends, and then puts the terminal back.
fn run_on_screen(path: Path, export_path: Path, edit state: State) -> ui.Ending {
  with Keyboard = keyboard.Record() {
    (ending, received) = terminal.full_screen(time_to_stop, screen => with ScreenIo = screen.io() {
      options = ui.Options { uses_mouse: false }
      with ScreenIo = keyboard.Watcher {} {
        ui.run(edit state, options, (edit draft, edit provider) => with ui.View = edit provider {
          autosave(path, edit draft)
          restart_covered_warning(edit draft)
          withdraw_offer(edit draft.app)
          export_key(path, export_path, edit draft)
          view.show(edit draft.app)
        })
      }
    })

    // If a signal stopped the program, it exits by that signal once main has returned.
    if received is some(signal) {
      Signals.exit_with_signal(signal)
      type_in(edit state.app, Keyboard.take_typed(Size.largest()).utf8_lossy())
    }

    ending
  }
}

// Makes the edits that were still waiting behind an export when a signal came. A panic only loses
// those, and the text from before them is still saved.
fn type_in(edit app: App, keys: Str) {
  if keys.is_empty() { return }
  app = tasks.isolated(() => {
    var edited = app, session = ui.Session.new((80, 24))
    session.send_keys(keys)
    _ = session.render((edit provider) => with ui.View = edit provider {
      // The editor would take this for a move.
      _ = ui.is_pressed(:char('e'), mods: :ctrl)
      view.show(edit edited)
    })

    edited
  }) catch _ {
    return
  }
}

// Returns false if the text had to go somewhere other than its file.
fn save_at_end(path: Path, edit state: State) -> Bool {
  // The text is always put somewhere.
  claim if result {
    any Saved.keep_up(_, to, text) returned _ { to == path and text == old state.app.editor.text() }
  } else {
    storage.rescue(_, old state.app.editor.text()) returned _
      or Console.print(old state.app.editor.text()) called
  }

  text = state.app.editor.text()
  state.saved.keep_up(path, text) catch _ {
    spare = storage.rescue(path, text) catch e {
      Console.print(text)
      Log.line("clue-workshop: can't save the puzzle, so it's printed above: {e}")
      return false
    }

    Log.line("clue-workshop: can't save the puzzle in its file, so it's in {spare}")
    return false
  }

  true
}

fn main() -> u8 {
  // Once there's been a screen, it ends by saving, and exits with 1 if that didn't reach the file.
  claim after run_on_screen(_, _, _) returned _ { save_at_end called }
  claim after run_on_screen(_, _, _) failed _ { save_at_end called }
  claim if save_at_end returned false { result == 1 }

  options = cli.read<Options>("clue-workshop") catch e { return cli.report(e) }
  path = options.file.path()
  export_name = options.file.setting().with_extension("export.txt")
    else return io.report(1, "clue-workshop: FILE has to name a file")
  export_path: Path = "{export_name}"
  saved = storage.load(path) catch e { return io.report(1, "clue-workshop: {e}") }
  var state = State { app: App(saved.text), saved }
  code: u8 = match run_on_screen(path, export_path, edit state) {
    :quit => 0
    :interrupted => 130  // as a shell reports Ctrl-C
  } catch e {
    io.report(1, "clue-workshop: can't use the terminal: {e}")
  }

  if save_at_end(path, edit state) { code } else { 1 }
}
