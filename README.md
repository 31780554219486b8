# Golf outing scorecard

One card in the terminal, for two to four golfers. It places each player's handicap strokes on the
hardest holes, and as you type it scores three contests: stroke play, a match between every pair,
and skins (a point for winning a hole outright, carried forward after a tie).

    stet build
    tmp/main round.json

A full card of 18 holes needs 80 columns and 24 rows. The card is saved in the file as it changes,
and the same command carries on from it. Once every box is filled, the file also has every contest's
result, as JSON.

While the screen says that the card isn't saved, closing the window loses the unsaved scores,
whereas quitting prints them.

## Using it
First enter each hole's rank in playing order, such as `7 15 1 11 3 17 9 13 5`, and each player's
name and handicap. Enter goes to the next field. Then type the scores, a hole at a time.

| Key | What it does |
|-|-|
| `2` to `9` | Writes the score, and goes to the next box |
| `1` | Starts 10 to 19. For a hole in one, follow it with Enter |
| `x` | Picks up the ball |
| `+`, `-` | Changes the selected score by one, which is also the way to 20 or more |
| Arrows, Home, End, Enter | Move about the card |
| Delete | Erases the selected score |
| Backspace | Straight after you type a score, erases it and goes back to its box. Otherwise it's the same as Delete |
| `e` | Corrects the ranks, names or handicaps. Esc cancels |
| `q` | Quits. In the form, it's Ctrl-Q |

"Straight after" lasts until you move, erase, change a score with `+` or `-`, submit the form or
quit. The Enter that finishes a hole in one isn't a move. Backspace leaves the box blank, and
doesn't bring back what it held earlier.

Under a score, `•` is a handicap stroke, `3•` is three, and `+1` is one given back. The Skins row has
the points won on each hole, or `>` if they carried, and the winning score is underlined. A match
won `3 & 2` ended three holes up with two to play.

A name that doesn't fit is cut. If it could then be taken for another player's, it's shown as
initials, or failing that with the player's row on the card, as in `#2 Mich…`.

## What's proved
These hold for any card, finished or not. They're about what a call returns, and don't rule out a
panic.
- **Cards.** A card is accepted exactly when it has holes of different ranks, and two to four
  players, each with a name of their own and a box for every hole.
- **Strokes.** A player's strokes add up to their handicap, whatever its size. Every hole gets an
  equal share, and the rest go to the hardest.
- **Holes.** The lower adjusted score wins a hole, and picking up loses to any score.
- **Matches.** Every pair has one match, scored from those two players' scores and strokes in the
  card's order. It ends on the first hole where the lead exceeds the holes left, later holes don't
  count, and the loser couldn't have caught up. A finished card leaves no match open.
- **Skins.** A hole's points go to the player who beats all the others, and otherwise carry forward.
  The points won and carried add up to the holes settled, which on a finished card is all of them.
- **Stroke play.** A total is incomplete exactly when that player has picked up, and then has no
  place. Otherwise it's their strokes taken, less their handicap strokes on those holes. Once the
  card is finished, a lower total has a better place, and equal totals share one.
- **Results.** The results that are handed to the screen and the file have each player's own total,
  place and points beside their name, and each match's leader, margin and state.
- **Keys.** On the card, a key can change only the selected box, except for Backspace straight after
  a score. A digit or `x` writes what was typed, `+` and `-` change a score by one, only Backspace
  and Delete erase, and no other key changes a score. A whole score or Enter leads to the next box.
  A 1 never joins a digit that's typed after a move.
- **Backspace.** Straight after a score, it erases just that score and selects its box. Otherwise it
  erases just the selected box, and stays there. A second press in a row changes nothing. "Straight
  after" ends exactly as described above, so it outlasts a cancelled form and keys that do nothing.
- **Corrections.** The form opens with each player's scores in their row. A card that's made from the
  form has every one of those scores, on the same hole and under that row's name.
- **Saving.** After a save, the card counts as saved exactly when the write succeeded, and otherwise
  there's a problem to show. No other code writes a file.

## What's only tested
The proofs stop at the terminal and at the file's contents.
- Drawing the figures, writing them as JSON and the order of the results' rows are tested against a
  plain model of the spec, in src/model.tests. It's given generated cards that are finished, under
  way or have gaps, and it checks the proved contests too.
- That a shortened name can't be taken for another player's is tested at 80 columns, with names
  that are alike.
- Reading keys from the terminal, and where the arrows, Home and End go, are tested against a plain
  model of the table above. Which keys open, cancel and submit the form is tested by examples.
- That the form's fields leave the scores alone is tested with generated edits. Reading its ranks,
  names and handicaps, and the layout of both screens, are tested mostly by examples.
- When the card is saved, that a failed save is shown, and that another run's scores aren't saved
  over, are tested on a simulated machine, with a failing disk, crashes, power cuts, signals and two
  runs on one file.
