// A card that's being filled in, one key at a time.
import ./card { Card }
import ./score { Gross, Score }

pub type Digit = Int where 0 <= it <= 9

// `player` and `hole` are the selected box.
pub type Scoring {
  pub readonly card: Card,
  pub readonly player: Size = 0,
  pub readonly hole: Size = 0,
  // A 1 was just typed, which may be a hole in one or the start of 10 to 19.
  pub readonly awaits_digit: Bool = false,
  // The player and the hole of the score that was just typed, which Backspace takes back.
  pub readonly just_typed: (Size, Size)? = none,
}
  claim @player < @card.players.size and @hole < @card.ranks.size
  claim if @just_typed is some((player, hole)) {
    player < @card.players.size and hole < @card.ranks.size
  }
  // A second digit can only join a 1 in the same box.
  claim if @awaits_digit { @card.players[@player].scores[@hole] == :holed(1) }
  claim every method {
    if @awaits_digit { @player == old @player and @hole == old @hole }
  }

// The selected box's position, counting through the players and then the holes.
pub spec fn Scoring.box(self) -> Int { @hole * @card.players.size + @player }

// What's now in the box that was selected earlier.
pub spec fn Scoring.score_in_box_of(self, earlier: Scoring) -> Score? {
  (try @card.players.get(earlier.player)).scores.get(earlier.hole)
}

pub spec fn Scoring.has_nothing_to_erase(self) -> Bool {
  @just_typed is none and @score_in_box_of(self) == :blank
}

spec fn has_blank_at(card: Card, player: Int, hole: Int) -> Bool {
  0 <= player < card.players.size
    and 0 <= hole < card.ranks.size
    and card.players[player].scores[hole] is :blank
}

// Returns the player and the hole of the first blank box at or after `start`, in typing order.
fn next_blank(card: Card, start: (Size, Size)) -> (Size, Size)? {
  claim if result is some((player, hole)) { has_blank_at(card, player, hole) }
  claim if has_blank_at(card, start.0, start.1) { result == start }

  for hole in start.1..card.ranks.size {
    first = if hole == start.1 { start.0 } else { 0 }
    for player in first..card.players.size {
      invariant player == first or not has_blank_at(card, first, hole)

      if card.players[player].scores[hole] is :blank { return (player, hole) }
    }
  }

  none
}

// Begins at the first blank box at or after `start`, which is a player and a hole, so that a round
// carries on where it stopped. If there's no such box, it begins at the card's first blank one.
pub fn Scoring.new(take card: Card, start: (Size, Size) = (0, 0)) -> Scoring {
  claim result.card == old card and not result.awaits_digit and result.just_typed is none
  claim if has_blank_at(result.card, start.0, start.1) { (result.player, result.hole) == start }

  (player, hole) = next_blank(card, start) else next_blank(card, (0, 0)) else (0, 0)
  Scoring { card, player, hole }
}

pub fn Scoring.score(self) -> Score {
  claim @score_in_box_of(self) == result

  @card.players[@player].scores[@hole]
}

// Stops at the edges of the card.
pub fn Scoring.move_by(edit self, players: Int, holes: Int) {
  @player = (@player + players).clamp(0, @card.players.size - 1)
  @hole = (@hole + holes).clamp(0, @card.ranks.size - 1)
  (@awaits_digit, @just_typed) = (false, none)
}

// Scores are called out a hole at a time, so this goes through the players and then to the next
// hole.
fn Scoring.next_box(edit self) {
  if @player == @card.players.size - 1 and @hole < @card.ranks.size - 1 {
    @move_by(-@player, 1)
  } else {
    @move_by(1, 0)
  }
}

// Goes on from a score that's been typed in the selected box, and remembers where it is.
fn Scoring.finish_score(edit self) {
  typed = (@player, @hole)
  @next_box()
  @just_typed = typed
}

// Finishes a hole in one. At any other time it's only a move.
pub fn Scoring.enter(edit self) {
  if @awaits_digit { @finish_score() } else { @next_box() }
}

fn Scoring.write(edit self, score: Score) {
  @card.write(@player, @hole, score)
  (@awaits_digit, @just_typed) = (false, none)
}

pub fn Scoring.type_digit(edit self, digit: Digit) {
  gross = Gross.of(if @awaits_digit { 10 + digit } else { digit }) else return
  @write(:holed(gross))
  if gross == 1 { (@awaits_digit, @just_typed) = (true, (@player, @hole)) } else { @finish_score() }
}

pub fn Scoring.pick_up(edit self) {
  @write(:picked_up)
  @finish_score()
}

// Changes a score that's already there, as for a penalty. It can't go below 1.
pub fn Scoring.add_strokes(edit self, strokes: Int) {
  if @score() is :holed(gross) and Gross.of(Int(gross) + strokes) is some(changed) {
    @write(:holed(changed))
  }
}

pub fn Scoring.clear(edit self) { @write(:blank) }

// Typing a score moves on, so straight after one this goes back to its box.
pub fn Scoring.backspace(edit self) {
  if @just_typed is some((player, hole)) { @move_by(player - @player, hole - @hole) }
  @clear()
}
