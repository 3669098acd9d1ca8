// What the screen shows, and what each key does.
import extra/term_ui as ui
import extra/tui { Style }
import ./answer_pane
import ./app { App, Page }
import ./cast { Cast }
import ./grid_pane
import ./help
import ./messages
import ./puzzle { Arrangement }
import ./review { Verdict }
import ./text_pane

const note_rows = 3
const min_findings_columns = 38
const max_findings_columns = 60

table color_of(verdict: Verdict) -> tui.Color {
  :needs_lists or :unconfirmed => :yellow
  :conflicting(_)              => :red
  :too_weak(..)                => :cyan
  :finished(_)                 => :green
}

// Where Tab goes, and what the bottom line calls that.
table next_page(page: Page, is_order_hidden: Bool) -> (Page, Str) {
  :answers | false => (:grid, "whole grid")
  :answers | true  => (:grid, "more grid")
  :grid    | true  => (:positions, "positions")
  _        | _     => (:answers, "answers")
}

// This runs again after every key or timer, so the state is only changed inside a handler.
pub fn show(edit app: App) {
  ui.intercept_keys(event => {
    app.watch(event)
    false
  })

  if ui.is_pressed(:function(1), help: "help") { app.shows_help = true }
  (next, label) = next_page(app.page, app.is_order_hidden())
  if ui.is_pressed(:tab, help: label) { app.page = next }

  if ui.is_pressed(:char('q'), mods: :ctrl, help: "quit") { ui.quit() }
  ui.on_event(event => app.handle(event))

  verdict_bar(app)
  ui.with_size((columns, _) => ui.row(height: :fill, gap: 2, () => {
    text_and_note(app)
    width = min((columns * 2 / 5).clamp(min_findings_columns, max_findings_columns), columns / 2)
    ui.column(width: :fixed(width), height: :fill, () => findings(app))
  }))

  if app.save_problem is some(problem) {
    ui.text(problem.words(), style: Style { color: :red, bold: true })
  }

  ui.key_help()
  if app.shows_help and help.show() { app.shows_help = false }
}

fn verdict_bar(app: App) {
  style = Style { color: color_of(app.review.verdict), reverse: true, bold: true }
  ui.row(
    height: :fixed(1),
    style: style,
    () => ui.label(" {messages.verdict(app.review)}", style: style, width: :fill),
  )
}

fn text_and_note(app: App) {
  ui.column(width: :fill, height: :fill, () => {
    ui.canvas((edit frame) => text_pane.draw(edit frame, app))
    ui.separator()
    ui.column(height: :fixed(note_rows), () => ui.text(messages.note(app)))
  })
}

fn findings(app: App) {
  names = app.review.draft.cast else return
  ui.column(height: :fill, () => known(app, names))
  if app.page is not :answers { return }
  match app.review.verdict {
    :too_weak(first, second) => {
      answer_table("One answer", names, first, second)
      answer_table("Another answer", names, second, first)
    }
    :finished(answer) => answer_table("The answer", names, answer, answer)
    :needs_lists | :conflicting(_) | :unconfirmed => {}
  }
}

fn known(app: App, names: Cast) {
  line = app.caret_line() + 1
  facts = app.insight.known else return ui.text("Nothing fits the clues up to line {line}.")
  squares = puzzle.pairings(names.row).size
  ui.label("Known by line {line}: {facts.size} of {squares} squares", style: Style { bold: true })
  if app.page is :positions and app.is_order_hidden() {
    ui.canvas((edit frame) => grid_pane.draw_positions(edit frame, names, app.insight))
  } else {
    ui.canvas((edit frame) => grid_pane.draw(edit frame, names, app.insight))
  }
}

fn answer_table(title: Str, names: Cast, answer: Arrangement, other: Arrangement) {
  rows = answer_pane.rows_needed(names.row.house_count)
  ui.canvas(
    height: :fixed(rows),
    (edit frame) => answer_pane.draw(edit frame, title, names, answer, other),
  )
}
