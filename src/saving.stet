// When the puzzle is saved, and what the designer is told about it. storage does the writing.
import io
import extra/term_ui as ui
import ./app { App }
import ./keyboard { Keyboard }
import ./notice { Notice }
import ./storage { ChangedElsewhere, Saved }

const interval = 1s

pub fn now(path: Path, edit saved: Saved, edit app: App) {
  attempt(edit app, text => saved.keep_up(path, text))
}

pub fn on_timer(path: Path, edit saved: Saved, edit app: App) {
  if ui.every("save", interval) { now(path, edit saved, edit app) }
}

pub fn on_key(path: Path, edit saved: Saved, edit app: App) {
  // Someone else's change is only overwritten at a key press, after time to read the warning.
  claim before Saved.overwrite(_, _, _) {
    last ui.is_pressed returned true
      and old app.save_problem is some(:warning(:changed_puzzle, timer))
      and last Keyboard.is_read(timer) returned true
  }

  if not ui.is_pressed(:char('s'), mods: :ctrl) { return }
  saved.keep()

  // Someone who presses Ctrl-S out of habit hasn't agreed to overwrite anything.
  if notice.is_read_warning(app.save_problem, :changed_puzzle) {
    attempt(edit app, text => saved.overwrite(path, text))
  } else {
    now(path, edit saved, edit app)
  }

  if app.save_problem is none { app.notice = :saved }
}

// Shows any problem with saving the text. Editing goes on after one, and the timer tries again.
fn attempt(edit app: App, save: fn(Str) fails ChangedElsewhere | io.Error) {
  earlier = app.save_problem.take()
  save(app.editor.text()) catch e {
    if app.notice is some(:saved) { app.notice = none }
    app.save_problem = match e {
      // A warning that's already up keeps the time that it has had.
      ChangedElsewhere(_) if earlier is some(:warning(..)) => earlier
      ChangedElsewhere(_) => notice.warn_of(:changed_puzzle)
      io.Error(problem) => Notice.report("Not saved: {problem}")
    }
  }
}

// Returns false if the text had to go somewhere other than its file.
pub fn at_end(path: Path, edit saved: Saved, app: App) -> Bool {
  // The text is always put somewhere.
  claim if result {
    any Saved.keep_up(_, to, text) returned _ { to == path and text == app.editor.text() }
  } else {
    storage.rescue(_, app.editor.text()) returned _ or Console.print(app.editor.text()) called
  }

  text = app.editor.text()
  saved.keep_up(path, text) catch _ {
    spare = storage.rescue(path, text) catch e {
      Console.print(text)
      Log.line("clue-workshop: can't save the puzzle, so it's printed above: {e}")
      return false
    }

    Log.line("clue-workshop: can't save the puzzle in its file, so it's in {spare}")
    return false
  }

  true
}
