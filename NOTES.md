# Notes

## Open questions
- Should "Ann lives next to the baker or pilot" be marked if pilot is a job and a house, but nobody's
  name? It's read as the house, since only a person and a job were asked for, and other sentences
  were to be read as before. But a solver could take it for the job, against rule 13.
- Does rule 7 cover keys that I press while the editor is still solving, and that it hasn't shown yet?
  They're lost if the terminal is closed, or a signal comes, before that solve ends. To keep them, it
  would have to solve in the background.

## Rules that must always hold
1. My puzzle is called finished only when exactly one arrangement of the names that I listed fits
   every clue. With a hidden order, where the houses stand is part of the arrangement.
2. A sentence that wasn't understood is marked, and keeps my puzzle from being called finished.
3. A clue is dimmed only if removing it leaves the same answers.
4. Clues that are marked as conflicting really can't all be true.
5. What's shown as known really follows from my clues, and the two answers that show that I need
   more clues both fit, and differ.
6. Only a finished puzzle is exported, with its true answer, and every hint follows from what it
   cites.
7. What I typed is never lost unless I say so, even if the terminal is closed during an export.
8. An export never destroys text that this run didn't export, and a save never destroys another
   program's change, unless I pressed Ctrl-E or Ctrl-S when its warning had been on the screen for
   half a second.
9. If presses of Ctrl-K in a row cut anything, Ctrl-Y straight afterwards gives back the text that I
   had.
10. With a hidden order, rearranging my Houses list changes no verdict, mark or known fact, and
    nothing in the export above its hints.
11. Exporting never changes my text.
12. A clue that isn't dimmed is always in the export, and a puzzle with nothing dimmed is exported
    whole.
13. A sentence that a shared name could make mean two things is marked, and keeps my puzzle from
    being called finished.
14. A name on the screen never passes for another. At 80 by 24 or larger, no two names of a list look
    alike, and none reads as another's whole name. If a list has a digit, none of its names is shown
    with a digit that isn't its own.

## Other rules
- What's "known by the caret's line" is what follows from the clues on that line and above it. The
  verdict and the marks always come from the whole text.
- Two clues that say the same thing are both dimmed, since removing either one leaves the same
  answers. So dimmed clues have to be deleted one at a time.
- While no answer fits, nothing is dimmed.
- The houses stand in a row, as listed from left to right unless the order is hidden. Then even
  mirror images are different answers.
- An Order line that says neither hidden nor listed is marked, and the clues are solved as listed.
  It still counts as the one Order line, and so does a sentence about someone whose name starts with
  "Order:".
- A position can drop "the" or "house", as in "the first or second house". In a puzzle of four, fifth
  and middle are unrecognized.
- With a listed order, a house named first, the first or first house takes that word from the
  position, in every clue. A sentence that can be read with no position and no house as its subject
  is read that way, unless README.md's table of shared names has it marked.
- With a hidden order, a Houses list is marked if it has such a name, even fifth or middle in a
  puzzle of four. Names such as 1, 1st and first aid are allowed.
- Notes and hints word a position as a clue, using first to fifth, and only with a hidden order.
- Case, spacing and periods don't matter in a clue, and no other word or mark is ignored.
- A name may be several words, but has no comma. Names in one list must differ.
- In a list, "and" is only a word between spaces or commas, so rock-and-roll is one name. A lowercase
  "and" at the start of an earlier name is dropped.
- A name that has its own article, such as The Oaks or a cat, needs no other in a clue or a hint.
- A person called Cook shares a name with a job that's listed as "the cook" or "a cook".
- A line that starts with a listed name is never a comment, even if the name is #1.
- Each heading may appear once, anywhere in the text. No clue is read until all four lists are right.
- "Or" means at least one of the two, and a denied "or" means neither. Every export says so.
- While a line is unrecognized, the other clues are still solved and marked.
- One conflict is marked at a time: the one whose last line comes first.
- Only Ctrl-K's cuts add up, and each press is undone on its own. Ctrl-U, Ctrl-W and the keys that
  cut a word replace what Ctrl-Y would paste. A key that has nothing to cut leaves that as it is.
- A file that's only looked at is left alone. After the first edit or Ctrl-S, the file is checked
  each second and at the end, and saved if it doesn't hold the text, so one that's removed comes back.
- Every kind of line break in a file or a paste, even a word processor's, ends a line. The text is
  saved with LF line endings and no byte-order mark. A file that isn't UTF-8 is refused.
- A save that fails is tried again each second, even if the edit has since been undone, in case the
  failed save reached the file.
- A warning's half second only runs while the editor is waiting for a key, so a press during slow work
  may have to be repeated. An early press doesn't start it again, but closing the help does.
- If the last save fails, the text goes to FILE.unsaved-1, or the next free number, or failing that
  is printed. The exit code is then 1. Otherwise it's 0 after Ctrl-Q and 130 after Ctrl-C.
- Ctrl-E first saves any edit. Keys that are pressed during the export, even Ctrl-C, wait for it.
- A signal abandons an export, whose file is then as it was. It waits for a solve, or a terminal that
  has stopped taking output, for up to five minutes, so that the text can be saved.
- An export is refused if a link makes its file the puzzle's own, however often Ctrl-E is pressed.
- The offer to replace an export's file stands for as long as it's on the screen, even if the file
  changes again. Any other key or paste takes it away, and so does a second Ctrl-E that fails.
- An export leaves out the dimmed clues one at a time, from the last to the first, and keeps any that
  has become needed by its turn. So it needs every clue that it has, though another choice might
  have fewer. The file is what I'd get by deleting the left-out lines and exporting.
- An export has its clues as they were written, in order and numbered from 1, and no comments.
- With a hidden order, an export lists the houses alphabetically, ignoring case, accents and periods.
  Its answer runs from left to right, with the positions numbered from 1.
- Each hint is the new match that was found to need the fewest clues, and then the fewest earlier
  hints. None of what it cites can be left out, though a shorter argument may exist.
