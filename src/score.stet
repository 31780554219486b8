// What's written in one box of the card, and how two boxes compare.

// The strokes that a player really took on a hole.
pub type Gross = i32 where it >= 1

pub type Score = blank | picked_up | holed(Gross)

// A player's score on a hole, with the handicap strokes that they get there.
pub data Entry { score: Score, allowance: Int }

pub fn Entry.is_played(self) -> Bool { @score is not :blank }

// Returns the adjusted score, or none unless the player holed out.
pub fn Entry.net(self) -> Int? {
  if @score is :holed(gross) { Int(gross) - @allowance } else { none }
}

// The spec's rule for who wins a hole, which the contests' claims are stated in.
pub spec fn is_better(mine: Entry, theirs: Entry) -> Bool {
  match (mine.score, theirs.score) {
    (:holed(my_gross), :holed(their_gross)) =>
      my_gross - mine.allowance < their_gross - theirs.allowance
    (:holed(_), :picked_up) => true
    else => false
  }
}

pub fn Entry.beats(self, other: Entry) -> Bool {
  claim result == is_better(self, other)

  mine = @net() else return false
  theirs = other.net() else return other.is_played()
  mine < theirs
}

expect Entry { score: :holed(5), allowance: 2 }.net() == 3
expect Entry { score: :holed(5), allowance: -1 }.net() == 6
expect Entry { score: :picked_up, allowance: 2 }.net() is none
