// Cutting and pasting. exporting.tests tries the keys that never reach the view.
import extra/term_ui as ui
import extra/tui
import ./app { App }
import ./key_codes {
  backspace, ctrl_g, cut, down, f5, help_key, left, paste_cut, pasted, redo, right, tab, to_end,
  to_top,
}
import ./samples
import ./sessions { app_after, render }

// Some of these join into one character when a line break between them is cut.
const pieces: List<Text> = ["\n", "\n", "e", "a b", "\u{301}", "🇫", "👩\u{200d}", "👧", "\t"]

fn with_ctrl(letters: Str) -> List<(tui.Key, tui.Mods)> {
  letters.char_list().map(letter => (tui.Key.char(letter), tui.Mods.ctrl))
}

// Checks the text and the caret after each key against those of the library's editor.
fn expect_same_as_library(keys: [(tui.Key, tui.Mods)]) {
  text = "one two\nthree four\n\nfive"
  var app = App(text), session = ui.Session.new((20, 5)), plain = tui.Editor.with_text(text, [])
  for (key, mods) in keys {
    if not plain.handle_event(:key(key, mods)) { continue }
    session.send_event(:key(key, mods))
    _ = render(edit session, edit app)
    expect app.editor.before_cursor == plain.before_cursor
    expect app.editor.after_cursor == plain.after_cursor
  }
}

test "cuts in a row are pasted together, in order" {
  app = app_after(samples.harbor(), "{to_top}{down.repeat(6)}{cut.repeat(4)}{to_end}{paste_cut}")
  expect app.editor.text().lines()[14..] == [
    "The pilot lives directly right of the dog owner.",
    "The fish owner lives directly right of Emil.",
  ]
  expect app.review.verdict is :finished(_)
}

test "Ctrl-Y straight after any cuts in a row gives the text back" (choices: List<u8>, lefts: u8) {
  text = choices.first_items(12).map(choice => pieces[choice % pieces.size]).join("")
  to_start = left.repeat(lefts % 12 + 1)
  cuts = cut.repeat(each(1..6))
  expect app_after(text, "{to_start}{cuts}{paste_cut}").editor.text() == text

  // Pasted anywhere else, it's all that went missing.
  kept = app_after(text, to_start).editor.before_cursor
  rest = app_after(text, "{to_start}{cuts}").editor.text()
  moved = app_after(text, "{to_start}{cuts}{to_end}{paste_cut}").editor.text()[rest.size..]
  expect "{kept}{moved}{rest[kept.size..]}" == text
}

test "a line that starts with an accent is put back as it was" {
  expect app_after("e\n\u{301}x", "{to_top}{right}{cut.repeat(each(1..4))}{paste_cut}").editor
      .text()
    == "e\n\u{301}x"
}

test "a cut after another key starts afresh, and one of nothing changes nothing" {
  app = app_after(
    samples.harbor(),
    "{to_top}{down.repeat(6)}{cut}{down}{cut}{to_end}{cut}{paste_cut}",
  )
  lines = app.editor.text().lines()
  expect lines[6..8] == ["", ""] and lines[16..] == ["The fish owner lives directly right of Emil."]
}

test "any other key or paste ends a run of cuts, wherever it goes" {
  other = each(
    tab,
    "{help_key}{help_key}",
    "{help_key}{cut}{help_key}",
    ctrl_g,
    f5,
    redo,
    "{right}{left}",
    pasted(""),
    "x{backspace}",
  )
  app = app_after("one\ntwo\n", "{to_top}{cut}{cut}{other}{cut}{to_end}{paste_cut}")
  expect app.editor.text() == "\ntwo"
}

test "Ctrl-Y pastes the latest cut, whichever key made it" {
  letters = "abcdefghijklmnopqrstuvwxyz".char_list().map(letter => tui.Key.char(letter))
  key = each(letters + [:backspace, :delete])
  for mods in tui.Mods.all {
    expect_same_as_library(with_ctrl("akpp") + [(:right, :ctrl), (key, mods)] + with_ctrl("y"))
  }
}

test "cuts that aren't in a row are pasted and undone as the library does it" (choices: List<u8>) {
  // These move, cut, paste, type, undo and redo.
  keys = with_ctrl("apnbkkuwyyj_?") + [(:char('x'), :plain), (:char('d'), :alt)]
  var picked = choices.first_items(30).map(choice => keys[choice % keys.size])
  picked.dedup()
  expect_same_as_library(picked)
}
