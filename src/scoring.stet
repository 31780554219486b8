// A card that's being filled in, one key at a time.
import ./card { Box, Card }
import ./score { Gross, Score }

pub type Digit = Int where 0 <= it <= 9

const first_box = Box { player: 0, hole: 0 }

pub type Scoring {
  pub readonly card: Card,
  pub readonly selected: Box,
  // A 1 was just typed, which may be a hole in one or the start of 10 to 19.
  pub readonly awaits_digit: Bool = false,
  // The box of the score that was just typed, which Backspace takes back.
  pub readonly just_typed: Box? = none,
}
  claim @selected.player < @card.players.size and @selected.hole < @card.ranks.size
  claim if @just_typed is some(box) {
    box.player < @card.players.size and box.hole < @card.ranks.size
  }
  // A second digit can only join a 1 in the same box.
  claim if @awaits_digit {
    @card.players[@selected.player].scores[@selected.hole] == :holed(1)
  }
  claim every method {
    if @awaits_digit { @selected == old @selected }
  }

// What's now in the box that was selected earlier.
pub spec fn Scoring.score_in_box_of(self, earlier: Scoring) -> Score? {
  (try @card.players.get(earlier.selected.player)).scores.get(earlier.selected.hole)
}

pub spec fn Scoring.has_nothing_to_erase(self) -> Bool {
  @just_typed is none and @score_in_box_of(self) == :blank
}

spec fn has_blank_at(card: Card, box: Box) -> Bool {
  box.player < card.players.size
    and box.hole < card.ranks.size
    and card.players[box.player].scores[box.hole] is :blank
}

// Returns the first blank box at or after `start`, in typing order.
fn next_blank(card: Card, start: Box) -> Box? {
  claim if result is some(box) { has_blank_at(card, box) }
  claim if has_blank_at(card, start) { result == start }

  for hole in start.hole..card.ranks.size {
    first = if hole == start.hole { start.player } else { 0 }
    for player in first..card.players.size {
      if card.players[player].scores[hole] is :blank { return Box { player, hole } }
    }
  }

  none
}

// Begins at the first blank box at or after `start`, so that a round carries on where it stopped.
// If there's no such box, it begins at the card's first blank one.
pub fn Scoring.new(take card: Card, start: Box = first_box) -> Scoring {
  claim result.card == old card and not result.awaits_digit and result.just_typed is none
  claim if has_blank_at(result.card, start) { result.selected == start }

  selected = next_blank(card, start) else next_blank(card, first_box) else first_box
  Scoring { card, selected }
}

pub fn Scoring.score(self) -> Score {
  claim @score_in_box_of(self) == result

  @card.players[@selected.player].scores[@selected.hole]
}

// Stops at the edges of the card.
pub fn Scoring.move_by(edit self, players: Int, holes: Int) {
  @selected = Box {
    player: (@selected.player + players).clamp(0, @card.players.size - 1),
    hole: (@selected.hole + holes).clamp(0, @card.ranks.size - 1),
  }

  (@awaits_digit, @just_typed) = (false, none)
}

// Scores are called out a hole at a time, so this goes through the players and then to the next
// hole.
fn Scoring.next_box(edit self) {
  if @selected.player == @card.players.size - 1 and @selected.hole < @card.ranks.size - 1 {
    @move_by(-@selected.player, 1)
  } else {
    @move_by(1, 0)
  }
}

// Goes on from a score that's been typed in the selected box, and remembers where it is.
fn Scoring.finish_score(edit self) {
  typed = @selected
  @next_box()
  @just_typed = typed
}

// Finishes a hole in one. At any other time it's only a move.
pub fn Scoring.enter(edit self) {
  if @awaits_digit { @finish_score() } else { @next_box() }
}

fn Scoring.write(edit self, score: Score) {
  @card.write(@selected, score)
  (@awaits_digit, @just_typed) = (false, none)
}

pub fn Scoring.type_digit(edit self, digit: Digit) {
  gross = Gross.of(if @awaits_digit { 10 + digit } else { digit }) else return
  @write(:holed(gross))
  if gross == 1 { (@awaits_digit, @just_typed) = (true, @selected) } else { @finish_score() }
}

pub fn Scoring.pick_up(edit self) {
  @write(:picked_up)
  @finish_score()
}

// Changes a score that's already there, as for a penalty. It can't go below 1.
pub fn Scoring.add_strokes(edit self, strokes: Int) {
  if @score() is :holed(gross) and Gross.of(Int(gross) + strokes) is some(changed) {
    @write(:holed(changed))
  }
}

pub fn Scoring.clear(edit self) { @write(:blank) }

// Typing a score moves on, so straight after one this goes back to its box.
pub fn Scoring.backspace(edit self) {
  if @just_typed is some(box) {
    @move_by(box.player - @selected.player, box.hole - @selected.hole)
  }

  @clear()
}
