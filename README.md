# Golf outing scorecard

One card in the terminal, for two to four golfers. It places each player's handicap strokes on the
hardest holes, and as you type it scores three contests: stroke play, the matches that the group
agreed on, and skins (a point for winning a hole outright, carried forward after a tie).

    stet build
    tmp/main round.json

The results need 80 columns, and a full card of 18 holes needs 24 rows too. The card is saved in the
file as it changes, and the same command carries on from it. Opening a file selects its first blank
box, which may be on an earlier hole than you stopped at.

Only a finished card saves results: once every box is filled, the file also has every contest's
result, as JSON. So use `x` to fill the boxes of a player who leaves, or of a round that stops
early.

While the screen says that the card isn't saved, closing the window loses the unsaved scores,
whereas quitting prints them. A run that has saved the card looks at the file again as it ends. If
the file has gone, it's saved again. If it now holds anything else, it's left alone and the card is
printed, which you won't see if you close the window.

## Using it
First enter each hole's rank in playing order, such as `7 15 1 11 3 17 9 13 5`, and each player's
name and handicap. Enter goes to the next field. Then type the scores, a hole at a time.

| Key | What it does |
|-|-|
| `2` to `9` | Writes the score, and goes to the next box |
| `1` | Starts 10 to 19. For a hole in one, follow it with Enter |
| `x` | Picks up the ball |
| `+`, `-` | Changes the selected score by one, which is also the way to 20 or more |
| Arrows, Home, End, Enter | Move about the card |
| Delete | Erases the selected score |
| Backspace, Ctrl-H | Straight after you type a score, erases it and goes back to its box. Otherwise it's the same as Delete |
| `m` | Shows the next match, and after the last one the usual card |
| `e` | Corrects the ranks, names, handicaps or matches. Esc cancels |
| `q` | Quits. In the form, it's Ctrl-Q |
| Ctrl-Z | Saves any change to the card, and then suspends the program |

"Straight after" lasts until you move, erase, change a score with `+` or `-`, submit the form or
quit. The Enter that finishes a hole in one isn't a move. Backspace leaves the box blank, and
doesn't bring back what it held earlier.

After a correction, scoring goes on from the first blank box at or after the one that was selected.

Under a score, `•` is a handicap stroke, `3•` is three, and `+1` is one given back. The Skins row
has the points won on each hole, or `>` if they carried, and the winning score is underlined. A
match won `3 & 2` ended three holes up with two to play.

The form refuses two names that differ only in case or in characters that can't be seen, and it
takes any run of spaces as one. Look-alike letters from different alphabets, such as a Latin and a
Cyrillic `A`, aren't caught.

A name that doesn't fit is cut. If it could then be taken for another player's, it's shown as
initials, or failing that with the player's row on the card, as in `#2 Mich…`. Where there are
partners, a name with a `+` in it is shown that way too.

## Matches
Unless you choose otherwise, every pair has one match, with full strokes. In the form, **Ctrl-O**
goes to three choices, which Enter, Tab and Shift-Tab otherwise pass over. Enter then goes through
them, and Space ticks a box. They're saved with the card, and can be corrected mid-round.
- **Who plays whom** is a list of the form's rows, such as `1+2 v 3+4, 1v3`. A side is one or two
  players, and its score on a hole is its best adjusted score.
- **Off the lowest,** each player's handicap for a match is their own less the lowest in that match.
  Stroke play and skins always use full handicaps.
- **Front, back and overall** gives each match three results. The front is the first half of the
  holes, rounded up.

`m` shows who gets a stroke in one match. The title names the match, and its results come into view.
The handicaps, the stroke marks and the selected box's explanation are that match's, and anyone
outside it "sits out". The totals and skins stay as they were, and you can go on scoring.

A long result takes two rows. If they don't all fit, the panel's title says how many aren't shown.

In the file, the `choices` are `matches`, `off_the_lowest` and `front_and_back`. A match's result
names `player` and any `partner`, then `opponent` and any `opponents_partner`, and has its `part`.
With the defaults, the file has neither `choices` nor `part`.

## Starting from an earlier card
    tmp/main this-week.json --from last-week.json

This opens the form for a new card, filled in with the earlier card's ranks, names, handicaps and
choices for the matches. Correct whatever has changed, or remove a player or a hole, and submit it.
Every box is then blank, however far the earlier round got. Quitting before that saves nothing. The
option can also come before the file.

The earlier file is only read. If it's missing, can't be read or isn't a valid card, the program
says so and exits with 1. It also refuses to start a new round in a file that already has a card, so
to carry on with this week's round, leave out `--from`.

## What's proved
These hold for any card, finished or not. They're about what a call returns, and don't rule out a
panic.
- **Cards.** A card is accepted exactly when it has holes of different ranks, and two to four
  players, each with a name of their own and a box for every hole, and its matches can be played.
  That means sides of one or two of its players, nobody twice in a match, no match twice in any
  order, and more than one hole if there's a front and a back.
- **Strokes.** A player's strokes add up to their handicap, whatever its size. Every hole gets an
  equal share, and the rest go to the hardest. In a match they add up to the handicap for that
  match, which is the player's own, or that less the match's lowest. Anyone outside it has none.
- **Holes.** The lower adjusted score wins a hole, and picking up loses to any score. A hole counts
  in a match once all its players have finished it, and a side then wins it exactly when one of its
  players beats every opponent.
- **Matches.** The matches are the listed ones in order, or else one for every pair. Each has its
  overall result, or its front, back and overall. A result is scored from its own holes in the
  card's order, with the strokes where they fall on the whole card. It ends on the first hole where
  the lead exceeds its holes left, later holes don't count, and the loser couldn't have caught up. A
  finished card leaves no match open. The three choices never change stroke play or skins.
- **Skins.** A hole's points go to the player who beats all the others, and otherwise carry forward.
  Skins wait at the first hole that anyone hasn't finished. Each hole before it adds one point, and
  no point is lost or made up.
- **Stroke play.** A total is incomplete exactly when that player has picked up, and then has no
  place. Otherwise it's their strokes taken, less their handicap strokes on those holes. Once the
  card is finished, a lower total has a better place, and equal totals share one.
- **Results.** The results have each player's own total, place and points beside their name, and
  each match's sides, part, leader, margin and state.
- **Keys.** On the card, a key can change only the selected box, except for Backspace straight after
  a score. A digit or `x` writes what was typed, `+` and `-` change a score by one, only Backspace
  and Delete erase, and no other key changes a score. A whole score or Enter leads to the next box.
  A 1 never joins a digit that's typed after a move.
- **Backspace.** Straight after a score, it erases just that score and selects its box. Otherwise it
  erases just the selected box, and stays there. A second press in a row changes nothing. "Straight
  after" ends exactly as described above, so it outlasts a cancelled form and keys that do nothing.
- **Showing a match.** Stepping goes through the matches in order and then to the usual card, and
  changes no score, waiting 1 or "straight after". A form that's accepted returns to the usual card.
- **Corrections.** Turning a card into a form and back keeps every score, on the same hole and under
  its row's name. If the selected box is blank, and the corrected card still has its hole and its
  row's player, it stays selected.
- **New rounds.** No score comes over from the earlier card: every box is blank, and the first
  player's first hole is selected. The form opens with the earlier names in the same rows, and with
  its tick boxes as they were. That the ranks, handicaps and list come over too is only tested.
- **The form.** A card that's made from a form has a player for each named row, in order, and the
  choices that were ticked. Each listed match is between the players in those rows, even if an empty
  row has closed up. No two of its names are the same once they've been reduced to what can be seen.
  Reducing them, which also decides whether a row has a name, is only tested.
- **Saving.** After a save, the card counts as saved exactly when the write succeeded, and otherwise
  there's a problem to show. No other code writes a file. Noticing at the end that the file has
  since been deleted or replaced is only tested.

## What's only tested
The proofs stop at the terminal, at the file's contents and at the text in the form.
- The form holds the ranks, the handicaps and the list of matches as text, and writing and reading
  that text isn't proved. So it's only tested that they come through a correction, or over to a new
  round, unchanged. That's done with generated cards. What you type there, and which forms are
  accepted or refused, are tested mostly by examples.
- That `e` opens the form for the card on the screen, and that submitting it puts the corrected card
  there, are tested by examples. That typing in the form leaves the scores alone is tested with
  generated edits. Where the selection goes from a box that has a score, or that's removed, is
  tested against the model, with generated corrections.
- Drawing the figures, writing them as JSON and the order of the results' rows are tested against a
  plain model of the spec, in src/model.tests. It's given generated cards that are finished, under
  way or have gaps, with generated choices, and it checks the proved contests too.
- Which names count as the same, or as no name, is tested with generated names, and with every
  character that's default ignorable or takes no room on the screen.
- That a shortened name or side can't be taken for another is tested at 80 columns, with names that
  are alike. The strokes that are drawn for a match, and which results fit, are tested against the
  model. That `m` steps on, and brings all of a match's results into view, is tested by examples.
- That the scores and the choices come back from the file as they were saved is tested with
  generated ones.
- Reading keys from the terminal, and where the arrows, Home and End go, are tested against a plain
  model of the table above. Ctrl-H, and other terminals' codes for the same keys, are tested against
  the usual ones. Which keys open, cancel and submit the form is tested by examples.
- The layout of both screens is tested mostly by examples.
- What `--from` opens and refuses, and that the earlier file doesn't change, are tested on a
  simulated machine.
- When the card is saved, that a failed save is shown, and that another run's scores aren't saved
  over, are tested on a simulated machine, with a failing disk, crashes, power cuts, signals and two
  runs on one file.
- That the scores are in the file or are printed at the end is tested there too, with generated runs
  in which the file is deleted or replaced.
- That Ctrl-Z saves first is tested with generated keys, and in the built program under a shell.
