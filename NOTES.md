# Notes

## Rules that must always hold
1. My strokes add up to my handicap, even when it's more than the number of holes, and I never get
   more on an easier hole than on a harder one. In each match, they add up to my handicap for that
   match.
2. A match ends as soon as the lead is more than the holes left, and never while I could still catch
   up. The holes after that on the card don't change it. The front, the back and the overall each
   end by their own holes.
3. Only the one best adjusted score wins a hole's points. After a tie they carry forward, and no
   point is lost or made up.
4. If I pick up, I lose that hole and my stroke total is incomplete, so it can't win. My partner's
   score still stands.
5. Typing in one box never changes another. Backspace erases only the score that I've just typed, or
   else the selected box. However many times I press it in a row, at most one score is erased.
6. The scores that I typed aren't lost, and a finished card is saved with every contest's result.
7. Once all of a match's players have finished a hole, my side wins it exactly when one of us beats
   every opponent.
8. The choices for the matches never change a typed score, stroke play or skins.
9. My new round has the earlier card's course, players and choices, except for what I correct.
10. No score or result comes over from the earlier card, and its file is only read.
11. If the box that I've selected is blank and is still on the card, a correction leaves me on it.
12. When I quit, the scores that I typed are in the file or are printed.
13. The form never accepts two names that differ only in what can't be seen.

## Other rules
- A course has any number of holes. Its ranks must differ but may have gaps, so nine holes can keep
  the ranks printed for eighteen.
- A handicap is a whole number. `+2` and `-2` both mean a plus handicap, which gives strokes back on
  the easiest holes.
- A 1 waits for its second digit until the next move or change of score, even a move that stops at
  the card's edge.
- Straight after a score is typed, Backspace erases it and selects its box, whatever the next box
  holds. What the box held earlier doesn't come back. At any other time it does what Delete does.
- A score is typed by `2` to `9`, the two digits of 10 to 19, `x`, or a `1`, with or without the
  Enter that finishes it. On the card, Tab counts as Enter, and Ctrl-H as Backspace.
- "Straight after" ends with an arrow, Home, End or any other Enter, even one that stops at the
  card's edge. It also ends with Backspace, Delete, a `+` or `-` that changes a score, submitting
  the form, or quitting. Keys that do nothing don't end it, and nor does a form that's cancelled,
  even after it was refused for a mistake.
- Players' names must differ by more than their case. The form also ignores default ignorable
  characters and spaces at either end, and takes any run of spaces, of any kind, as one. For rule 13
  it counts a Braille blank as a space, and ignores whatever else takes no room: format and control
  characters, and an accent with no letter under it.
- A name with nothing left is no name, so its row is empty unless it has a handicap. Names are saved
  as typed, less the spaces around them. A saved card with names that the form would refuse still
  opens and shows them as they are, but they have to be mended before its form can be submitted.
- The form has three choices for the matches: who plays whom, full strokes or off the lowest, and
  one result or front, back and overall. The defaults are every pair, full and one.
- A list of matches is refused for text that isn't one, a row with no player, a side of three, a
  player twice in one match, or a match listed twice in any order. A comma with no match on one side
  of it isn't a list. `V` is the same as `v`.
- The list's numbers are the form's rows as they stand when it's submitted. It's then renumbered to
  follow its players, if an empty row closes up.
- A side's score is its best adjusted score. It has picked up only when all its players have.
- Off the lowest, my handicap for a match is my own less the lowest among that match's players. It's
  spread over the whole card, even for the front or the back. Stroke play and skins always use full
  handicaps.
- The front is the first half of the holes, rounded up, and the back is the rest. A course of one
  hole is refused for this choice.
- Results come in the list's order, and then as front, back, overall. The leading side is named
  first, or else as listed. At 80 by 24 no side can be taken for another, and the screen says so if
  the results don't all fit.
- `m` steps through the matches, listed or every pair, and then back to the usual card. It brings a
  match's results into view and shows its strokes, with none for anyone outside it. It doesn't
  disturb a waiting 1 or Backspace. Submitting the form returns to the usual card, but cancelling it
  doesn't. Which match is shown isn't saved.
- Enter, Tab and Shift-Tab pass over the three choices, so they go round the rest of the form as if
  the choices weren't there. Ctrl-O goes to them.
- If both sides in a match pick up, the hole is halved. If everyone does, its points carry.
- Points still carried after the last hole are unclaimed.
- A match counts the holes that all its players have finished, in the card's order. A skipped hole
  is still left to play. Skins wait at the first hole that anyone hasn't finished.
- A skipped hole counts in its place on the card, even if that changes an ended match's margin. The
  order of typing isn't saved.
- Correcting a score, a rank, a handicap or a choice scores every contest again, and can reopen a
  match.
- Stroke play has no places until the card is finished. Equal totals share a place, with no
  countback.
- In the form, scores stay with their row and their hole's number. A player or a hole that has
  scores can't be removed until they're erased. What's typed in the form is saved only once it's
  submitted.
- The form doesn't warn of swapped names, an added hole or a gap in the ranks.
- Submitting a correction selects the first blank box at or after the selected one, in typing order.
  The selection stays with its row, even if that's renamed or moves up as an empty row closes. If
  there's no such box, or its player or hole was removed, the card's first blank box is selected, or
  on a finished card its first box.
- `--from OLD` opens a new card's form, filled in from OLD's card at whatever stage it is. Any
  player or hole can be removed, Esc does nothing, and nothing is saved until it's submitted. As
  with any form, spaces around a name are dropped.
- `--from` refuses a FILE that already has a card, even one with no scores. It says how to carry on
  with FILE, changes nothing and exits with 1.
- If OLD is missing, can't be read or isn't a valid card, the program names it and exits with 1,
  before it looks at FILE or opens the screen.
- A file that isn't a valid card is refused and left alone. A valid FILE that was edited by hand is
  saved again when it's opened, with its results worked out afresh.
- A file with choices that the form would refuse isn't a valid card. One with no choices has the
  defaults. With the defaults, neither the choices nor a result's part are written.
- A change is saved within a fifth of a second, before Ctrl-Z suspends the program, and at the end.
  A kill or a power cut in that time loses it. Ctrl-Z suspends even if the save fails.
- If a save fails, the top row of either screen says so, scoring goes on and the save is tried
  again. A file that something else has changed since it was opened isn't saved over, unless it
  holds the very card that's being saved. If the card still can't be saved at the end, it's printed,
  with any control characters in its names replaced. The exit code is then 1, unless a signal ended
  the run.
- A FILE in a missing folder isn't refused at the start. The screen says "Not saved".
- A run that has saved the card looks at the file again when it ends, in any way that saves. A
  missing file is saved again. If it can't be read, or has changed by so much as a byte, it's left
  alone and the card is printed, as above. A run that has nothing to save, and has saved nothing,
  doesn't look.
