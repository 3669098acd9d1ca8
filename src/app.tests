// Editing, and keeping the findings up to date.
import extra/term_ui as ui
import extra/tui
import ./insight
import ./key_codes { redo, undo }
import ./samples
import ./sessions { render, screen_after }

type Step = key(tui.Key, tui.Mods) | paste(Text) | clue(u8) | take_back | arrow(Bool)

test "any text is opened as it is, so that saving it loses nothing" (text: Text) {
  expect App(text).editor.text() == text
}

test "an edit can be undone and redone" {
  expect not screen_after("cat", "fish{undo}").contains("catfish")
  expect screen_after("cat", "fish{undo}{redo}").contains("catfish")
}

test "after any keys, the findings are those of the text as it stands" (steps: List<Step>) {
  var app = App(samples.finished), session = ui.Session.new((80, 24))
  clues = samples.clues.lines() + ["Ann is the pilot", "Dev lives at one end"]
  for step in steps.first_items(40) {
    match step {
      :key(key, mods) => session.send_event(:key(key, mods))
      :paste(text) => session.send_event(:paste(text))
      :clue(choice) => session.send_event(:paste("\n{clues[choice % clues.size]}\n"))
      :take_back => session.send_keys(undo)
      :arrow(is_up) => session.send_event(:key(if is_up { :up } else { :down }, :plain))
    }

    _ = render(edit session, edit app)
    fresh = App(app.editor.text()).review
    expect app.review.verdict == fresh.verdict and app.review.marks == fresh.marks
    expect app.insight == insight.at_line(fresh, app.caret_line())
  }
}
