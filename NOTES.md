# Notes

## Open questions
- **Do matches use full handicaps?** Many clubs give only the difference between the two, on the
  hardest holes. The spec says that a player's strokes always add up to their handicap, so all three
  contests use the same full allotment.
- **Who plays whom?** The spec doesn't say, so every pair on the card has a match.
- **What if both players in a match pick up?** Each "loses that hole", so neither wins it and it's
  halved. If everyone picks up, the hole's points carry forward as after a tie.
- **Who gets points that are still carried after the last hole?** Nobody. They're shown and saved as
  unclaimed.
- **Should a skipped hole count in a match that has already ended?** The card doesn't record when a
  score was typed, so it counts in its place on the card. The winner can't change, but the margin
  can, as from `3 & 1` to `2 up`. A group that starts on the 10th avoids that by entering the ranks
  in its own playing order. The alternative is to save the order of play.
- **Should Backspace on a blank box erase the one before, even after the arrows led there?** It does,
  and there's no undo. The alternative is to do so only straight after a score was typed.

## Rules that must always hold
1. My strokes add up to my handicap, even when it's more than the number of holes, and I never get
   more on an easier hole than on a harder one.
2. A match ends as soon as the lead is more than the holes left, and never while I could still catch
   up. The holes after that on the card don't change it.
3. Only the one best adjusted score wins a hole's points. After a tie they carry forward, and no
   point is lost or made up.
4. If I pick up, I lose that hole and my stroke total is incomplete, so it can't win.
5. Typing in one box never changes another, except that Backspace on a blank box erases the one
   before.
6. The scores that I typed aren't lost, and a finished card is saved with every contest's result.

## Other rules
- A course has any number of holes. Its ranks must differ but may have gaps, so nine holes can keep
  the ranks printed for eighteen.
- A handicap is a whole number. `+2` and `-2` both mean a plus handicap, which gives strokes back on
  the easiest holes.
- A 1 waits for its second digit until the next move or change of score, even a move that stops at
  the card's edge.
- Players' names must differ by more than their case.
- A match counts the holes that both players have finished, in the card's order. A skipped hole is
  still left to play. Skins wait at the first hole that anyone hasn't finished.
- Correcting a score, a rank or a handicap scores every contest again, and can reopen a match.
- Stroke play has no places until the card is finished. Equal totals share a place, with no
  countback.
- In the form, scores stay with their row and their hole's number. A player or a hole that has
  scores can't be removed until they're erased. What's typed in the form is saved only once it's
  submitted.
- A file that isn't a valid card is refused and left alone. A valid one that was edited by hand is
  saved again when it's opened, with its results worked out afresh.
- A change is saved within a fifth of a second, and at the end. A kill or a power cut in that time
  loses it.
- If a save fails, the top row of either screen says so, scoring goes on and the save is tried again.
  A file that something else has changed since it was opened isn't saved over, unless it holds the
  very card that's being saved. If the card still can't be saved at the end, it's printed, with any
  control characters in its names replaced. The exit code is then 1, unless a signal ended the run.
