# Notes

## Rules that must always hold
1. My puzzle is called finished only when exactly one arrangement of the names that I listed fits
   every clue. With a hidden order, where the houses stand is part of the arrangement.
2. A sentence is marked, and keeps my puzzle from being called finished, if it wasn't understood, if
   the patterns give it two meanings, or if README.md's table of shared names says so.
3. A clue is dimmed only if removing it leaves the same answers.
4. Clues that are marked as conflicting really can't all be true.
5. What's shown as known really follows from my clues, and the two answers that show that I need
   more clues both fit, and differ.
6. Only a finished puzzle is exported, with its true answer and every clue that isn't dimmed. Every
   hint follows from what it cites, and exporting never changes my text.
7. What I typed is never lost unless I say so, even if the terminal is closed during an export. But
   keys that are still waiting behind a solve may be lost to a signal or a closed terminal.
8. An export never destroys text that this run didn't export, and a save never destroys another
   program's change, unless I pressed Ctrl-E or Ctrl-S when its warning had been on the screen for
   half a second.
9. If presses of Ctrl-K in a row cut anything, Ctrl-Y straight afterwards gives back the text that I
   had.
10. With a hidden order, rearranging my Houses list changes no verdict, mark or known fact, and
    nothing in the export above its hints.
11. A name on the screen never passes for another. At 80 by 24 or larger, no two names of a list look
    alike, and none reads as another's whole name. If a list has a digit, none of its names is shown
    with a digit that isn't its own.

## Other rules

### Lists and headings
- Each heading may appear once, anywhere in the text. No clue is read until all four lists are right.
- An Order line that says neither hidden nor listed is marked, and the clues are solved as listed.
  It still counts as the one Order line, and so does a sentence about someone whose name starts with
  "Order:".
- A name may be several words, but has no comma. Names in one list must differ.
- In a list, "and" is only a word between spaces or commas, so rock-and-roll is one name. A lowercase
  "and" at the start of an earlier name is dropped.
- With a listed order, a house named first, the first or first house takes that word from the
  position, in every clue. With a hidden order, such a name gets the list marked, even fifth or middle
  in a puzzle of four. Names such as 1, 1st and first aid are allowed.

### Clues
- Case, spacing and periods don't matter in a clue, and no other word or mark is ignored.
- A line that starts with a listed name is never a comment, even if the name is #1.
- A name that has its own article, such as The Oaks or a cat, needs no other in a clue or a hint. A
  person called Cook still shares a name with a job that's listed as "the cook" or "a cook".
- A position can drop "the" or "house", as in "the first or second house".
- With a listed order, a sentence that can be read with no position and no house as its subject is
  read that way, unless README.md's table of shared names has it marked.
- "Or" means at least one of the two, and a denied "or" means neither. Every export says so.

### Marks and notes
- The verdict and the marks come from the whole text, wherever the caret is. While a line is
  unrecognized, the other clues are still solved and marked.
- While no answer fits, one conflict is marked at a time, and nothing is dimmed.
- Notes and hints word a position as a clue, using first to fifth, and only with a hidden order.

### Editing and saving
- Only Ctrl-K's cuts add up, and each press is undone on its own. Ctrl-U, Ctrl-W and the keys that
  cut a word replace what Ctrl-Y would paste, unless they have nothing to cut.
- Every kind of line break in a file or a paste, even a word processor's, ends a line. The text is
  saved with LF line endings and no byte-order mark. A file that isn't UTF-8 is refused.
- A file that's only looked at is left alone. After the first edit or Ctrl-S, the file is checked
  each second, at Ctrl-E and at the end, and saved if it doesn't hold the text, so one that's removed
  comes back.
- A save that fails is tried again each second, even if the edit has since been undone, in case it
  reached the file. If the last one fails, the text goes to FILE.unsaved-1, or the next free number,
  or failing that is printed, and the exit code is 1.
- Otherwise the exit code is 0 after Ctrl-Q and 130 after Ctrl-C. A signal waits for a solve, or for a
  terminal that has stopped taking output, for up to five minutes, so that the text can be saved.
- A warning's half second only runs while the editor is waiting for a key, so a press during slow work
  may have to be repeated. An early press doesn't start it again, but closing the help does.

### Exporting
- Keys that are pressed during an export, even Ctrl-C, wait for it. An export that's abandoned leaves
  its file as it was.
- An export is refused if a link makes its file the puzzle's own, however often Ctrl-E is pressed.
- The offer to replace an export's file stands even if that file changes again. A second Ctrl-E that
  fails takes it away.
- An export has its clues as they were written, and in order. It leaves out the dimmed ones one at a
  time, from the last to the first, and keeps any that has become needed by its turn, though another
  choice might keep fewer.
- With a hidden order, an export's list of houses is sorted without regard to case, accents or
  periods. Its answer runs from left to right, with the positions numbered from 1.
- Each hint is the new match that was found to need the fewest clues, and then the fewest earlier
  hints. A shorter argument may exist.
