# Notes

## Rules that must always hold
1. My strokes add up to my handicap, even when it's more than the number of holes, and I never get
   more on an easier hole than on a harder one.
2. A match ends as soon as the lead is more than the holes left, and never while I could still catch
   up. The holes after that on the card don't change it.
3. Only the one best adjusted score wins a hole's points. After a tie they carry forward, and no
   point is lost or made up.
4. If I pick up, I lose that hole and my stroke total is incomplete, so it can't win.
5. Typing in one box never changes another. Backspace erases only the score that I've just typed, or
   else the selected box. However many times I press it in a row, at most one score is erased.
6. The scores that I typed aren't lost, and a finished card is saved with every contest's result.

## Other rules
- A course has any number of holes. Its ranks must differ but may have gaps, so nine holes can keep
  the ranks printed for eighteen.
- A handicap is a whole number. `+2` and `-2` both mean a plus handicap, which gives strokes back on
  the easiest holes.
- A 1 waits for its second digit until the next move or change of score, even a move that stops at
  the card's edge.
- Straight after a score is typed, Backspace erases it and selects its box, whatever the next box
  holds. What the box held earlier doesn't come back. At any other time it does what Delete does.
- A score is typed by `2` to `9`, the two digits of 10 to 19, `x`, or a `1`, with or without the
  Enter that finishes it. On the card, Tab counts as Enter.
- "Straight after" ends with an arrow, Home, End or any other Enter, even one that stops at the
  card's edge. It also ends with Backspace, Delete, a `+` or `-` that changes a score, submitting
  the form, or quitting. Keys that do nothing don't end it, and nor does a form that's cancelled,
  even after it was refused for a mistake.
- Players' names must differ by more than their case.
- All three contests use full handicaps, and every pair has a match.
- If both players in a match pick up, the hole is halved. If everyone does, its points carry.
- Points still carried after the last hole are unclaimed.
- A match counts the holes that both players have finished, in the card's order. A skipped hole is
  still left to play. Skins wait at the first hole that anyone hasn't finished.
- A skipped hole counts in its place on the card, even if that changes an ended match's margin. The
  order of typing isn't saved.
- Correcting a score, a rank or a handicap scores every contest again, and can reopen a match.
- Stroke play has no places until the card is finished. Equal totals share a place, with no
  countback.
- In the form, scores stay with their row and their hole's number. A player or a hole that has
  scores can't be removed until they're erased. What's typed in the form is saved only once it's
  submitted.
- A file that isn't a valid card is refused and left alone. A valid one that was edited by hand is
  saved again when it's opened, with its results worked out afresh.
- A change is saved within a fifth of a second, and at the end. A kill or a power cut in that time
  loses it.
- If a save fails, the top row of either screen says so, scoring goes on and the save is tried again.
  A file that something else has changed since it was opened isn't saved over, unless it holds the
  very card that's being saved. If the card still can't be saved at the end, it's printed, with any
  control characters in its names replaced. The exit code is then 1, unless a signal ended the run.
