// clue-workshop FILE
//
// An editor for who-owns-what puzzles, which solves the clues as they're written.
import cli
import io
import ./app { App }
import ./exporting
import ./saving
import ./storage { Saved }
import ./workshop { State }

// Edits the logic puzzle in FILE, and saves it as it changes. A new FILE starts with sample lists.
data Options { file: cli.File }

Options is cli.Cli { file as "FILE" }

// These are the only ways that a file is touched.
claim never uses files except [
  storage.load,
  Saved.keep_up,
  Saved.overwrite,
  storage.rescue,
  exporting.on_key,
]

claim never uses Saved.overwrite except [saving.on_key]

fn main() -> u8 {
  // Once there's been a screen, it ends by saving, and exits with 1 if that didn't reach the file.
  claim after workshop.run(_, _, _) returned _ { saving.at_end called }
  claim after workshop.run(_, _, _) failed _ { saving.at_end called }
  claim if saving.at_end returned false { result == 1 }

  options = cli.read<Options>("clue-workshop") catch e { return cli.report(e) }
  path = options.file.path()
  export_name = options.file.setting().with_extension("export.txt")
    else return io.report(1, "clue-workshop: FILE has to name a file")
  export_path: Path = "{export_name}"
  saved = storage.load(path) catch e { return io.report(1, "clue-workshop: {e}") }
  var state = State { app: App(saved.text), saved }
  code: u8 = match workshop.run(path, export_path, edit state) {
    :quit => 0
    :interrupted => 130  // as a shell reports Ctrl-C
  } catch e {
    io.report(1, "clue-workshop: can't use the terminal: {e}")
  }

  if saving.at_end(path, edit state.saved, state.app) { code } else { 1 }
}
