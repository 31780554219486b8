# Reviews

## 2027-01-07, at 39e2a06
One minor bug, in when the card is saved. No wrong stroke, total or result was found.

### What was tried
All of it was in the built program, on a terminal.
- **Scoring.** 400 random cards were typed in and played out, and each then began a second round by
  `--from`, with one handicap changed. They had 1 to 27 holes, plus handicaps, ties, pick-ups,
  Backspace, empty rows, odd names and every kind of match. All 800 saved results agreed with a
  separate model, and OLD never changed.
- **Files.** An OLD that's missing, empty, cut short, a folder, a loop of links or a pipe. A FILE
  that's damaged, has an unknown field, is OLD by a link, becomes OLD while the form is open, is a
  link to nothing, or is in a folder that's made later. Two new rounds in one FILE at once.
- **Stopping.** Ctrl-C, Ctrl-Z, four signals and closing the window, each just after a score.
- **Screens.** Pasted ranks, alike and wide names, control characters, the largest handicaps, and
  terminals down to 1 by 1. Opening, finishing and saving a card of 20,000 holes took under a
  second.

### Bug
**A score that's typed just before Ctrl-Z stays unsaved for as long as the program is suspended.**
- Input: from a shell, open a saved blank card for two players. Type `45`, and press Ctrl-Z within a
  tenth of a second. Wait two seconds, and read the file.
- Right answer: the file has the 4 and the 5. NOTES.md says that a change is saved within a fifth of
  a second, and that only a kill or a power cut in that time loses it.
- What it did: both boxes were still blank in the file, with no warning. `kill -9` then lost both
  scores, six times out of six from an interactive shell (one try without such a shell kept them).
  They were saved after `fg`, after leaving the shell or closing the window, and when Ctrl-Z came
  half a second after them. So few users will meet it.

### For the owner to decide
Each of these was seen, and may be what you want. The likeliest to hurt are first.
1. **One stray digit replaces a score for good.** A finished card opens with the first player's
   first hole selected. Typing `9` there replaced Ann's 3, and it was saved at once. Backspace then
   left the box blank, as the README says, so the 3 was gone. Likewise, one digit too many at the
   end of a round replaces the last score. Should Backspace bring the earlier score back?
2. **A file that's deleted or replaced after the last save isn't noticed.** Finish a card, and then
   delete its file, or put a blank card in its place. The title still says "Finished, and saved with
   its results", and `q` exits with 0, saving and printing nothing. The round is lost. Should
   quitting check the file?
3. **Closing the window while it says "Not saved" loses those scores,** as the README warns. With a
   mistyped folder, as in `no/round.json`, that's the whole round, and the program can't be told to
   save it elsewhere. Should such a path be refused at the start?
4. **Scores stay with their row and their hole's number,** as NOTES.md says. Swapping Ann's and
   Bob's names in the form gives each the other's scores, and putting a forgotten hole into the
   ranks leaves the later scores on the wrong holes. Should the form warn of either?
