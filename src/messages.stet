// The verdict at the top of the screen, and the note about the caret's line.
import ./app { App }
import ./review { Review }
import ./wording { numbered }

pub fn verdict(reviewed: Review) -> Text {
  unread = reviewed.lines_marked(:unrecognized)
  cannot_read = "can't read {numbered("line", unread)}"
  also = if unread.is_empty() { "" } else { "; {cannot_read}" }
  match reviewed.verdict {
    :needs_lists => "Not started: list four or five each of People, Houses, Pets and Jobs"
    :conflicting(_) =>
      "Conflict: nothing fits {numbered("line", reviewed.lines_marked(:conflicting))}{also}"
    :too_weak(..) => "Too weak: more than one answer fits{also}"
    :unconfirmed => "Not finished: {cannot_read}, though the rest have one answer"
    :finished(_) => "Finished: exactly one answer fits"
  }
}

pub fn note(state: App) -> Text {
  if state.notice is some(notice) { return notice.words() }
  line = state.caret_line()
  if state.review.draft.lines[line] is :unrecognized(problem) { return problem.message() }
  match state.review.marks[line] {
    :redundant if state.insight.reasons.is_empty() =>
      "Adds nothing: it's true of every arrangement."
    :redundant => "Adds nothing: it follows from {numbered("line", state.insight.reasons)}."
    :conflicting =>
      conflict_note(state.review.lines_marked(:conflicting).filter(other => other != line))
    :unmarked if state.review.draft.lines[line] is :clue(_) => gains_note(state)
    :unmarked | :unrecognized => ""
  }
}

fn conflict_note(others: [Size]) -> Text {
  if others.is_empty() { return "This isn't true of any arrangement." }
  "This can't be true along with {numbered("line", others)}."
}

// Matches say the most, so what's ruled out is only named when there are none.
fn gains_note(state: App) -> Text {
  names = state.review.draft.cast else return ""
  if state.insight.known is none { return "The clues above already conflict." }
  gained = state.insight.gained
  if gained.is_empty() { return "Settles no square yet." }

  matches = gained.filter(fact => not fact.is_denied)
  named = if matches.is_empty() { gained } else { matches }
  sentences = named.map(fact => wording.fact(names, fact)).join(" ")
  "Settles {gained.size.with_noun("square", "squares")}. {sentences}"
}
