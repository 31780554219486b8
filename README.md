# Golf outing scorecard

This program is a golf card in the terminal, for two to four players. It places each player's
handicap strokes on the hardest holes, and as you type it scores three contests at once:

- **Stroke play** goes to the lowest total, once the handicap strokes are taken off.
- **A match** goes to the player or side that wins more holes.
- **Skins** gives a point for winning a hole outright. After a tie, the point carries forward.

## Try a round
Ann and Bob play three holes, and Bob gets one stroke. Build the program, and name a new file for
the card:

    stet build
    tmp/main round.json

1. A form opens. Type `2 1 3` and press Enter. These are the holes' ranks in playing order, and
   rank 1 is the hardest.
2. Type `Ann`, `0`, `Bob` and `1`, with Enter after each. These are the names and the handicaps.
3. Press Enter on the empty third row, and once more on "Go to the card".
4. Type `445535`, with no Enter. The scores go in a hole at a time, with Ann's before Bob's.

The screen then shows this, with some empty rows left out here:

    ╭ Finished, and saved with its results ────────────────────────────────────────╮
    │Hole         1  2  3  Gross   Net                                             │
    │Rank         2  1  3                                                          │
    │Ann          4  5  3     12    12                                             │
    │ hcp 0                                                                        │
    │Bob          4  5  5     14    13                                             │
    │ hcp 1          •                                                             │
    │Skins        >  2  1                                                          │
    ╰──────────────────────────────────────────────────────────────────────────────╯
    ╭ Stroke play ─────────╮╭ Matches ───────────────────────────╮╭ Skins ─────────╮
    │1. Ann          net 12││Ann tied Bob                  halved││Bob            2│
    │2. Bob          net 13││                                    ││Ann            1│
    ╰──────────────────────╯╰────────────────────────────────────╯╰────────────────╯

The first hole was tied, so its point carried (`>`). Bob's stroke (`•`) made his 5 on the second
hole count as 4, which won both points. Ann won the third hole, so the match is halved, and she wins
stroke play by one.

Press `q` to quit. The card and its results are in round.json.

## Scoring a round
Start as above, with your own course's ranks, such as `7 15 1 11 3 17 9 13 5`. A player who gives
strokes back has a handicap such as `+2`. The results need 80 columns, and a full card of 18 holes
needs 24 rows too.

| Key | What it does |
|-|-|
| `2` to `9` | Writes the score, and goes to the next box |
| `1` | Starts 10 to 19. For a hole in one, follow it with Enter |
| `x` | Picks up the ball, which loses the hole and leaves the stroke total incomplete |
| `+`, `-` | Changes the selected score by one, which is also the way to 20 or more |
| Arrows, Home, End, Enter | Move about the card |
| Delete | Erases the selected score |
| Backspace, Ctrl-H | Straight after you type a score, erases it and goes back to its box. Otherwise it's the same as Delete |
| `m` | Shows the next match, and after the last one the usual card |
| `e` | Opens the form, to correct the ranks, names, handicaps or matches. Esc cancels |
| `q` | Quits. In the form, it's Ctrl-Q |
| Ctrl-Z | Saves any change to the card, and then suspends the program |

Under a score, `•` is a handicap stroke, `3•` is three, and `+1` is one given back. The Skins row
has the points won on each hole, or `>` if they carried, and the winning score is underlined. A
match won `3 & 2` ended three holes up with two to play.

The card is saved as it changes, so you can quit and carry on later with the same command. The
results are saved only once every box is filled. So use `x` to fill the boxes of a player who
leaves, or of a round that stops early.

## Choosing the matches
Unless you choose otherwise, every pair has one match, with full strokes. In the form, **Ctrl-O**
goes to three choices, which Enter, Tab and Shift-Tab otherwise pass over. Enter then goes through
them, and Space ticks a box. They're saved with the card, and can be corrected mid-round.

- **Who plays whom** is a list of the form's rows, such as `1+2 v 3+4, 1v3`. A side is one or two
  players. Its score on a hole is its best adjusted score, so it has picked up only if they all
  have. Nobody can be in a match twice, and no match can be listed twice.
- **Off the lowest** makes each player's handicap for a match their own less the lowest in that
  match. Stroke play and skins always use full handicaps.
- **Front, back and overall** gives each match three results, and needs more than one hole. The
  front is the first half of the holes, rounded up. Strokes stay where they fall on the whole card.

Press `m` to see who gets a stroke in one match. The title names the match, and its results come
into view. The handicaps, the stroke marks and the selected box's explanation are that match's, and
anyone outside it "sits out". The totals and skins stay as they were, and you can go on scoring.

## Starting from an earlier card
    tmp/main this-week.json --from last-week.json

This opens the form for a new card, filled in with the earlier card's ranks, names, handicaps and
choices for the matches. Correct whatever has changed, or remove a player or a hole, and submit it.
Every box is then blank, however far the earlier round got. Quitting before that saves nothing. The
option can also come before the file.

The earlier file is only read. If it's missing, can't be read or isn't a valid card, the program
says so and exits with 1. It also refuses to start a new round in a file that already has a card, so
to carry on with this week's round, leave out `--from`.

## Details and rare cases

### Backspace and the selected box
"Straight after" lasts until you move, erase, change a score with `+` or `-`, submit the form or
quit. The Enter that finishes a hole in one isn't a move. Backspace leaves the box blank, and
doesn't bring back what it held earlier.

Opening a file selects its first blank box, which may be on an earlier hole than you stopped at.
After a correction, scoring goes on from the first blank box at or after the one that was selected.

### Names and long results
The form refuses two names that differ only in case or in characters that can't be seen, and it
takes any run of spaces as one. Look-alike letters from different alphabets, such as a Latin and a
Cyrillic `A`, aren't caught.

A name that doesn't fit is cut. If it could then be taken for another player's, it's shown as
initials, or failing that with the player's row on the card, as in `#2 Mich…`. Where there are
partners, a name with a `+` in it is shown that way too. So at 80 by 24, no side can be taken for
another.

A long result takes two rows. If they don't all fit, the panel's title says how many aren't shown.

### When the card can't be saved
While the screen says that the card isn't saved, closing the window loses the unsaved scores,
whereas quitting prints them.

A run that has saved the card looks at the file again as it ends. If the file has gone, it's saved
again. If it now holds anything else, it's left alone and the card is printed, which you won't see
if you close the window.

### What's in the file
The file is JSON, and a finished card's has every contest's result. Its `choices` are `matches`,
`off_the_lowest` and `front_and_back`. A match's result names `player` and any `partner`, then
`opponent` and any `opponents_partner`, and has its `part`. With the default choices, the file has
neither `choices` nor `part`.

## What's proved
`stet prove` shows that these hold for any card, finished or not. They're about what a call returns,
and don't rule out a panic. The proofs stop at the terminal, at the file's contents and at the text
in the form.

### The card and the handicaps
- A card is accepted exactly when all of these hold:
  - It has holes, and their ranks differ.
  - It has two to four players, each with a name of their own and a box for every hole.
  - Each side is one or two of those players, nobody is in a match twice, and no match is listed
    twice in any order.
  - If there's a front and a back, it has more than one hole.
- A player's strokes add up to their handicap, whatever its size. Every hole gets an equal share,
  and the rest go to the hardest.
- In a match, they add up to the handicap for that match, which is the player's own, or that less
  the match's lowest. Anyone outside the match has none.

### The contests
- The lower adjusted score wins a hole, and picking up loses to any score.
- The matches are the listed ones in order, or else one for every pair. Each has its overall result,
  or its front, back and overall.
- A hole counts in a match once all its players have finished it. A side then wins it exactly when
  one of its players beats every opponent.
- A match's result is scored from its own holes in the card's order, with the strokes where they
  fall on the whole card.
- It ends on the first hole where the lead exceeds its holes left. Later holes don't count, and the
  loser couldn't have caught up. A finished card leaves no match open.
- A hole's skins go to the player who beats all the others, and otherwise carry forward.
- Skins wait at the first hole that anyone hasn't finished. Each hole before it adds one point, and
  no point is lost or made up.
- A stroke total is incomplete exactly when that player has picked up, and then has no place.
  Otherwise it's their strokes taken, less their handicap strokes on those holes.
- Once the card is finished, a lower total has a better place, and equal totals share one.
- The three choices for the matches never change stroke play or skins.
- The results have each player's own total, place and points beside their name, and each match's
  sides, part, leader, margin and state.

### The card's keys
- A key can change only the selected box, except for Backspace straight after a score.
- A digit or `x` writes what was typed, and `+` and `-` change a score by one. Only Backspace and
  Delete erase, and no other key changes a score.
- A whole score or Enter leads to the next box. A 1 never joins a digit that's typed after a move.
- Straight after a score, Backspace erases just that score and selects its box. Otherwise it erases
  just the selected box, and stays there. A second press in a row changes nothing.
- "Straight after" ends exactly as described above, so it outlasts a cancelled form and keys that do
  nothing.
- Stepping through the matches goes in order and then to the usual card. It changes no score,
  waiting 1 or "straight after". A form that's accepted returns to the usual card.

### The form
- A card that's made from a form has a player for each named row, in order, and the choices that
  were ticked.
- Each listed match is between the players in those rows, even if an empty row has closed up.
- No two of the card's names are the same once they've been reduced to what can be seen. Reducing
  them, which also decides whether a row has a name, is only tested.
- Turning a card into a form and back keeps every score, on the same hole and under its row's name.
- If the selected box is blank, and the corrected card still has its hole and its row's player, it
  stays selected.
- A new round's form opens with the earlier names in the same rows, and with its tick boxes as they
  were.
- No score comes over to a new round. Every box is blank, and the first player's first hole is
  selected.

### Saving
- After a save, the card counts as saved exactly when the write succeeded, and otherwise there's a
  problem to show.
- No other code writes a file.

## What's only tested
`stet test --scripts` runs these tests. "The model" is a plain version of the spec in
src/model.tests, which never calls the program's code. It's given generated cards that are finished,
under way or have gaps, with generated choices, and it checks the proved contests too.

### Against a model
- The figures that are drawn, the results in the file and the order of their rows agree with the
  model. So do the strokes that are drawn for a match, and the results that fit in its panel.
- After a correction, the selection goes where the model says from a box that has a score, or that's
  removed.
- Keys that are read from the terminal, including the arrows, Home and End, do what a plain model of
  the table above does.

### With generated input
- The ranks, the handicaps and the list of matches come through a correction, or over to a new
  round, unchanged. The form holds them as text, and writing and reading that text isn't proved.
- Typing in the form leaves the scores alone.
- The right names count as the same, or as no name. This is also tried with every character that's
  default ignorable or takes no room on the screen.
- At 80 columns, a shortened name or side can't be taken for another, among names that are alike.
- The scores and the choices come back from the file as they were saved.
- Ctrl-H, and other terminals' codes for the same keys, do what the usual ones do.

### Mostly by examples
- The right keys open, cancel and submit the form. `e` opens it for the card on the screen, and
  submitting it puts the corrected card there.
- The form reads what you type, and accepts or refuses it as it should.
- `m` steps on, and brings all of a match's results into view.
- Both screens are laid out as they should be.

### On a simulated machine
- The card is saved when it should be, a failed save is shown, and another run's scores aren't saved
  over. These tests have a failing disk, crashes, power cuts, signals and two runs on one file.
- At the end, the scores are in the file or are printed, in generated runs that delete or replace
  the file.
- Ctrl-Z saves first, after generated keys. This is also tried in the built program, under a shell.
- `--from` opens and refuses what it should, and the earlier file doesn't change.
