# Notes

## Open questions
- **What is "known by the caret's line"?** It's taken to mean what follows from the clues on that
  line and above it. The verdict and the marks always come from the whole text.
- **Should two clues that say the same thing both be dimmed?** They are, since removing either one
  leaves the same answers. So dimmed clues have to be deleted one at a time.
- **Is a clue redundant when no answer fits?** By the letter it often is, but that wouldn't help, so
  nothing is dimmed until the conflict is mended.
- **Do the houses have an order?** They're taken to stand in a row, as listed from left to right, so
  that clues can speak of neighbors.

## Rules that must always hold
1. My puzzle is called finished only when exactly one arrangement fits every clue.
2. A sentence that wasn't understood is marked, and keeps my puzzle from being called finished.
3. A clue is dimmed only if removing it leaves the same answers.
4. Clues that are marked as conflicting really can't all be true.
5. What's shown as known really follows from my clues, and the two answers that show that I need
   more clues both fit, and differ.
6. Only a finished puzzle is exported, with its true answer, and every hint follows from what it
   cites.
7. What I typed is never lost unless I say so.
