// Spreads a player's handicap over the holes.

// A negative handicap is what golfers call a plus handicap: the player gives strokes back.
pub type Handicap = i32

// A hole's difficulty, where 1 is the hardest.
pub type Rank = Int where it >= 1

// Returns the strokes that a player gets on each hole. Every hole gets an equal share, and what's
// left over goes to the hardest. The share is rounded down, so a plus handicap gives its strokes
// back on the easiest holes.
pub fn allot(handicap: Handicap, ranks: [Rank]) -> List<Int> {
  require not ranks.is_empty()
  claim result.size == ranks.size
  claim result.sum() == handicap

  // A harder hole never gets fewer strokes than an easier one.
  claim every a in 0..ranks.size {
    every b in 0..ranks.size {
      if ranks[a] < ranks[b] { result[a] >= result[b] }
    }
  }

  // No hole gets a second stroke before every hole has one, and so on.
  claim every a in result {
    every b in result { a <= b + 1 }
  }

  share = Int(handicap).floor_div(ranks.size)
  left_over = Int(handicap).floor_mod(ranks.size)
  hardest_first = List.filled_by(ranks.size, hole => hole).sorted_by(hole => ranks[hole])
  var strokes = List.filled(ranks.size, share)
  for at, hole in hardest_first[..left_over] {
    invariant strokes.sum() == share * ranks.size + at
    invariant every place, other in hardest_first {
      strokes[other] == if place < at { share + 1 } else { share }
    }

    strokes[hole] += 1
  }

  strokes
}
