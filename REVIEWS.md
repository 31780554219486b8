# Reviews

## 2027-01-07, at 39e2a06
One minor bug, in when the card is saved. No wrong stroke, total or result was found.

### What was tried
All of it was in the built program, on a terminal.
- **Scoring.** 400 random cards were typed in and played out, and each then began a second round by
  `--from`, with one handicap changed. They had 1 to 27 holes, plus handicaps, ties, pick-ups,
  Backspace, empty rows, odd names and every kind of match. All 800 saved results agreed with a
  separate model, and OLD never changed.
- **Files.** An OLD that's missing, empty, cut short, a folder, a loop of links or a pipe. A FILE
  that's damaged, has an unknown field, is OLD by a link, becomes OLD while the form is open, is a
  link to nothing, or is in a folder that's made later. Two new rounds in one FILE at once.
- **Stopping.** Ctrl-C, Ctrl-Z, four signals and closing the window, each just after a score.
- **Screens.** Pasted ranks, alike and wide names, control characters, the largest handicaps, and
  terminals down to 1 by 1. Opening, finishing and saving a card of 20,000 holes took under a
  second.

### Bug
**A score that's typed just before Ctrl-Z stays unsaved for as long as the program is suspended.**
- Input: from a shell, open a saved blank card for two players. Type `45`, and press Ctrl-Z within a
  tenth of a second. Wait two seconds, and read the file.
- Right answer: the file has the 4 and the 5. NOTES.md says that a change is saved within a fifth of
  a second, and that only a kill or a power cut in that time loses it.
- What it did: both boxes were still blank in the file, with no warning. `kill -9` then lost both
  scores, six times out of six from an interactive shell (one try without such a shell kept them).
  They were saved after `fg`, after leaving the shell or closing the window, and when Ctrl-Z came
  half a second after them. So few users will meet it.

### For the owner to decide
Each of these was seen, and may be what you want. The likeliest to hurt are first.
1. **One stray digit replaces a score for good.** A finished card opens with the first player's
   first hole selected. Typing `9` there replaced Ann's 3, and it was saved at once. Backspace then
   left the box blank, as the README says, so the 3 was gone. Likewise, one digit too many at the
   end of a round replaces the last score. Should Backspace bring the earlier score back?
2. **A file that's deleted or replaced after the last save isn't noticed.** Finish a card, and then
   delete its file, or put a blank card in its place. The title still says "Finished, and saved with
   its results", and `q` exits with 0, saving and printing nothing. The round is lost. Should
   quitting check the file?
3. **Closing the window while it says "Not saved" loses those scores,** as the README warns. With a
   mistyped folder, as in `no/round.json`, that's the whole round, and the program can't be told to
   save it elsewhere. Should such a path be refused at the start?
4. **Scores stay with their row and their hole's number,** as NOTES.md says. Swapping Ann's and
   Bob's names in the form gives each the other's scores, and putting a forgotten hole into the
   ranks leaves the later scores on the wrong holes. Should the form warn of either?

## 2027-01-07, second review, at f08b846
Two minor bugs, in a key and in names. No wrong stroke, total or result was found. The code hasn't
changed since the first review, so its bug and its questions still stand.

### What was tried
The first review checked the saved results, so this one looked at the screen in the middle of a
round, and at other terminals and files. All of it was in the built program, under tmux.
- **The screen.** 200 random cards, most with gaps, got random scores, moves, erasures, `+`, `-`,
  `m`, resizes, and corrections to handicaps and choices. On all 2,400 screens, the scores, stroke
  marks, totals, places, matches, skins and selected box agreed with a separate model. So did the
  scores in each file at the end.
- **Keys.** Other terminals' codes for Backspace, Home, End and the function keys, and replies from
  the terminal. The mouse, pastes, Caps Lock, Ctrl-S, and typing without a pause.
- **Files.** About 20 edits by hand, such as a byte-order mark, a repeated field and a score of 0.
  A card saved by the first version, at e8d7d21. A private file, a linked one, very long and odd
  names, and `--from=OLD`. A save that runs out of room left the file whole, and the card that was
  then printed opened again.
- **Rounds.** A player who leaves after nine holes, a group that stops early, and mistyped ranks.

### Bugs
**1. Backspace does nothing on the card if the terminal sends it as Ctrl-H.**
- Input: use a terminal whose Backspace sends byte 8, as in tmux after `set -s backspace C-h`, with
  `stty erase ^H`. On a blank card for Ann and Bob, type `4`, Backspace and `5`.
- Right answer: Ann has 5 on hole 1, and Bob's box is blank. README.md says that Backspace erases
  the score just typed and goes back to its box. The same key does erase in the form.
- What it did: Ann kept the 4, Bob got the 5, and both were saved. Most terminals send byte 127,
  which works, so few users will meet it.

**2. Two names that differ only by an invisible character are accepted, and look the same.**
- Input: name one player `Ann`, and another `Ann` followed by a zero-width space (U+200B), as a
  pasted name can be.
- Right answer: refuse them, or tell them apart. NOTES.md says that at 80 by 24 no side can be taken
  for another.
- What it did: the match was shown as `Ann v Ann`, and both players were `Ann` in every panel. It
  needs two players of one name, so it's very unlikely.

### For the owner to decide
Each of these was seen, and may be what you want. The likeliest to hurt are first.
1. **Submitting the form moves the selection back to the first blank box,** and typing on from there
   replaces scores. Di left after nine holes, and the others were on hole 14. After `e`, a corrected
   handicap and submitting, Di's hole 10 was selected. Typing `789` for hole 14 gave Di a 7, and
   replaced Ann's and Bob's scores on hole 11 for good. Reopening the file selects that box too.
   Should a correction keep the selected box?
2. **A mistyped rank is accepted if no other hole has it,** since ranks may have gaps. On 18 holes,
   `19` for `1` made the hardest hole the easiest, and moved a stroke to another hole. `111` for
   `1 11` gave a course of 17 holes. Should the form warn of a rank above 18 on such a course?
3. **A round that stops early has no results in its file.** After Ann won 3 & 2 and both walked in,
   only the scores were saved. Filling the rest with `x` saves the results, but both stroke totals
   are then incomplete. Likewise, when one player leaves, the others get no places and no more skins
   until that player's boxes are filled with `x`. Should there be a way to end a round, or should
   README.md mention `x` for this?
4. **On a narrow screen, such as a phone's, the matches don't say who leads.** At 50 columns, all
   six rows were like `… lead… 1 up, 13 left`, with no name, though the card itself pages well.
   README.md asks for 80 columns. Should a result take two rows there?
