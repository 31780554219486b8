# Notes

## Rules that must always hold
1. My strokes add up to my handicap, even when it's more than the number of holes, and I never get
   more on an easier hole than on a harder one. In each match, they add up to my handicap for that
   match.
2. A match ends as soon as the lead is more than the holes left, and never while I could still catch
   up. The holes after that on the card don't change it. The front, the back and the overall each
   end by their own holes.
3. Only the one best adjusted score wins a hole's points. After a tie they carry forward, and no
   point is lost or made up.
4. If I pick up, I lose that hole and my stroke total is incomplete, so it can't win. My partner's
   score still stands.
5. Once all of a match's players have finished a hole, my side wins it exactly when one of us beats
   every opponent.
6. The choices for the matches never change a typed score, stroke play or skins.
7. Typing in one box never changes another. Backspace erases only the score that I've just typed, or
   else the selected box. However many times I press it in a row, at most one score is erased.
8. The scores that I typed aren't lost, so when I quit they're in the file or are printed. A
   finished card is saved with every contest's result.
9. My new round has the earlier card's course, players and choices, except for what I correct. No
   score or result comes over from that card, and its file is only read.
10. If the box that I've selected is blank and is still on the card, a correction leaves me on it,
    even if my row is renamed or moves up as an empty row closes. If it has a score, I go on to the
    next blank box in typing order. If there's none, or my player or hole was removed, I go to the
    card's first blank box, or on a finished card to its first box.
11. The form never accepts two names that differ only in case or in what can't be seen. It ignores
    spaces at either end, default ignorable characters and whatever else takes no room: format and
    control characters, and an accent with no letter under it. Any run of spaces, of any kind or
    Braille blanks, counts as one. A name with nothing left is no name, so its row is empty unless
    it has a handicap. A saved card's names need only differ by more than their case, so it still
    opens and shows them as they are, but its form is refused until they're mended.

## Other rules
These are the ones that neither SPEC.md nor README.md gives.

### The contests
- If both sides in a match pick up, the hole is halved. If everyone does, its points carry.
- Points still carried after the last hole are unclaimed.
- A skipped hole is still left to play. Once it's filled in, it counts in its place on the card,
  even if that changes an ended match's margin. The order of typing isn't saved.
- Correcting a score, a rank, a handicap or a choice scores every contest again, and can reopen a
  match.
- Stroke play has no places until the card is finished, and no countback.
- A match's result names the leading side first, or else the sides as they were listed.

### The card's keys
- Tab counts as Enter, `X` as `x`, and `=` as `+`.
- A 1 waits for its second digit until the next move or change of score.
- A move that stops at the card's edge still ends that wait, and "straight after" too. A form that's
  refused and then cancelled ends neither.
- Cancelling the form goes back to the match that was shown. Which match that is isn't saved.

### The form
- A course has any number of holes. Its ranks may have gaps, so nine holes can keep the ranks
  printed for eighteen.
- A handicap is a whole number. `-2` means the same as `+2`, and the strokes are given back on the
  easiest holes.
- Names are saved as typed, less the spaces around them, even when they come from an earlier card.
- A list of matches is refused if it has a row with no player, or isn't a list, as when a comma has
  no match on one side of it. `V` is the same as `v`.
- The list's numbers are the form's rows as they stand when it's submitted. It's then renumbered to
  follow its players, if an empty row closes up.
- In a correction, a player or a hole that has scores can't be removed until they're erased. What's
  typed in the form is saved only once it's submitted.
- Esc does nothing in the form for a new card or a new round.

### The file
- A file that isn't a valid card is refused and left alone, and so is one with choices that the form
  would refuse. One with no choices has the defaults.
- A valid FILE that was edited by hand is saved again when it's opened, with its results worked out
  afresh.
- A bad OLD is reported by name before FILE is looked at or the screen opens. A FILE that has a card
  is refused for a new round even if it has no scores. It's left as it is, and the exit code is 1.
- A change is saved within a fifth of a second, and at the end. A kill or a power cut in that time
  loses it.
- If a save fails, as it does when FILE's folder is missing, the top row of either screen says "Not
  saved". Scoring goes on, Ctrl-Z still suspends, and the save is tried again.
- A file that something else has changed since it was opened isn't saved over, unless it holds the
  very card that's being saved.
- The last look at the file comes however the run ends, short of a kill. A file that can't be read,
  or that differs by so much as a byte, counts as holding something else. A run that has nothing to
  save, and has saved nothing, doesn't look.
- When the card is printed, any control characters in its names are replaced. The exit code is then
  1, unless a signal ended the run.
