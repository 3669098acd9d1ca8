// What the export key does, and what the designer is told about it. exporter does the writing.
import cores
import io
import tasks
import extra/term_ui as ui
import extra/tui { Event }
import ./app { App }
import ./exporter { Exporter, Refusal }
import ./handout { Handout }
import ./keyboard { Keyboard }
import ./notice { Notice }

const key = tui.Key.char('e')

pub fn is_key(event: Event) -> Bool { event == :key(key, :ctrl) }

// Takes the key, unless the help is open. This has to come before the view, whose editor would take
// it for a move.
pub fn take_key() -> Bool { ui.is_pressed(key, mods: :ctrl, help: "export") }

pub fn on_key(path: Path, export_path: Path, edit writer: Exporter, edit app: App) {
  // Nothing is exported but the handout of the text as it stands.
  claim before Exporter.write(_, puzzle, to, text, _) {
    handout.of(old app)?.text == text and puzzle == path and to == export_path
  }

  // Other text is only replaced at a key press, while the screen is offering that, and after time
  // to read the offer.
  claim before Exporter.write(_, _, _, _, replaces) {
    last ui.is_pressed returned true
      and if replaces {
        old app.notice is some(:warning(:other_export, timer))
          and Keyboard.is_read(timer) returned true
      }
  }

  claim never uses files except [Exporter.write]

  if not take_key() { return }

  // A press that came too early leaves the warning as it is.
  replaces = notice.is_read_warning(app.notice, :other_export)
  if app.notice is some(:warning(..)) and not replaces { return }

  // This can take minutes, so a signal or a closed terminal abandons it.
  made = tasks.cancel_when(() => cores.compute(() => handout.of(app)), keyboard.collect) else return
  Handout { text, left_out_count } = made else {
    app.notice = :report("Only a finished puzzle can be exported.")
    return
  }

  app.notice = {
    writer.write(path, export_path, text, replaces)
    exported_notice(export_path, left_out_count)
  } catch e {
    match e {
      Refusal(:own_file) =>
        :report("Not exported: {export_path.display()} is the puzzle's own file.")
      Refusal(:other_text) => notice.warn_of(:other_export)
      io.Error(problem) => :report("Not exported: {problem}")
    }
  }
}

fn exported_notice(export_path: Path, left_out_count: Size) -> Notice {
  words = "Exported to {export_path.display()}"
  if left_out_count == 0 { return :report(words) }
  :report("{words}, leaving out {left_out_count.with_noun("clue", "clues")}")
}
