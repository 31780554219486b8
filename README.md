# Golf outing scorecard

One card in the terminal, for two to four golfers. It places each player's handicap strokes on the
hardest holes, and as you type it scores three contests: stroke play, a match between every pair,
and skins (a point for winning a hole outright, carried forward after a tie).

    stet build
    tmp/main round.json

A full card of 18 holes needs 80 columns and 24 rows. The card is saved in the file as it changes,
and the same command carries on from it. Once every box is filled, the file also has every contest's
result, as JSON.

## Using it
First enter each hole's rank in playing order, such as `7 15 1 11 3 17 9 13 5`, and each player's
name and handicap. Enter goes to the next field. Then type the scores, a hole at a time.

| Key | What it does |
|-|-|
| `2` to `9` | Writes the score, and goes to the next box |
| `1` | Starts 10 to 19. For a hole in one, follow it with Enter |
| `x` | Picks up the ball |
| `+`, `-` | Changes the selected score by one, which is also the way to 20 or more |
| Arrows, Home, End, Enter | Move about the card |
| Backspace, Delete | Erase a score. On a blank box, Backspace erases the one before |
| `e` | Corrects the ranks, names or handicaps. Esc cancels |
| `q` | Quits. In the form, it's Ctrl-Q |

Under a score, `•` is a handicap stroke, `3•` is three, and `+1` is one given back. The Skins row has
the points won on each hole, or `>` if they carried, and the winning score is underlined. A match
won `3 & 2` ended three holes up with two to play.

## What's proved
- A player's strokes add up to their handicap, whatever its size. A harder hole never gets fewer
  than an easier one, and no two holes differ by more than one.
- The lower adjusted score wins a hole, and picking up loses to any score.
- Given how its holes went, a match ends on the first hole where the lead exceeds the holes left,
  later holes don't count, and the loser couldn't have caught up.
- A hole's points go to the player who beats all the others, and otherwise carry forward. The points
  won and carried add up to the holes settled.
- A stroke total is incomplete exactly when the player has picked up. Otherwise it's the strokes
  taken, less the handicap strokes on those holes. The lowest complete totals, and only those, take
  first place.
- Writing a score in one box changes no other box.

## What's only tested
Passing the right players' scores to each contest is tested against a plain model of the spec. The
places below first, the names and wording in the results, the form, the keys and the screen are
tested by examples. Saving is tested on a simulated machine, with a failing disk, a power cut and two
runs on one file. The ranks, names and scores in a file are checked when it's read.
