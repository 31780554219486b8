// A player's handicap: how it's written, and how it's spread over the holes.

// A negative handicap is what golfers call a plus handicap: the player gives strokes back.
pub type Handicap = i32

// Golfers write +2 for a player who gives two strokes back, so it means the same as -2.
pub fn parse_handicap(text: Str) -> Handicap? { Handicap.of(try text.replace("+", "-").to_int()) }

pub fn handicap_text(handicap: Int) -> Text {
  if handicap < 0 { "+{-handicap}" } else { "{handicap}" }
}

// A hole's difficulty, where 1 is the hardest.
pub type Rank = Int where it >= 1

// A card's ranks all differ. For any other list, the earlier of two equal holes comes first.
pub spec fn is_harder(ranks: [Rank], hole: Int, other: Int) -> Bool {
  0 <= hole < ranks.size
    and 0 <= other < ranks.size
    and (ranks[hole] < ranks[other] or (ranks[hole] == ranks[other] and hole < other))
}

// The strokes that a player is due on one hole, which the card's claims are stated in.
pub spec fn strokes_on(handicap: Int, ranks: [Rank], hole: Int) -> Int {
  if ranks.is_empty() { return 0 }
  harder = range_list(0, ranks.size).count(other => is_harder(ranks, other, hole))
  handicap.floor_div(ranks.size) + Int(harder < handicap.floor_mod(ranks.size))
}

// Returns the strokes that a player gets on each hole. Every hole gets an equal share, and what's
// left over goes to the hardest. The share is rounded down, so a plus handicap gives its strokes
// back on the easiest holes. It takes an Int, as the gap between two handicaps may not fit in one.
pub fn allot(handicap: Int, ranks: [Rank]) -> List<Int> {
  require not ranks.is_empty()
  claim result.size == ranks.size
  claim every hole, due in result { due == strokes_on(handicap, ranks, hole) }
  claim result.sum() == handicap

  // A harder hole never gets fewer strokes than an easier one.
  claim every a in 0..ranks.size {
    every b in 0..ranks.size {
      if ranks[a] < ranks[b] { result[a] >= result[b] }
    }
  }

  // No hole gets a second stroke before every hole has one, and so on.
  claim every a in result {
    every b in result { a <= b + 1 }
  }

  share = handicap.floor_div(ranks.size)
  left_over = handicap.floor_mod(ranks.size)
  hardest_first = List.filled_by(ranks.size, hole => hole).sorted_by(hole => ranks[hole])

  // A hole's place in that order is the number of holes that are harder.
  prove every a, x in hardest_first {
    every b, y in hardest_first { is_harder(ranks, x, y) == (a < b) }
  }

  prove every place, hole in hardest_first {
    range_list(0, ranks.size).count(other => is_harder(ranks, other, hole)) == place
  } by {
    // No hole from that place on is harder, and every hole before it is.
    prove hardest_first[place..].count(other => is_harder(ranks, other, hole)) == 0
    prove hardest_first.count(other => is_harder(ranks, other, hole)) == place
  }

  var strokes = List.filled(ranks.size, share)
  for at, hole in hardest_first[..left_over] {
    invariant strokes.sum() == share * ranks.size + at
    invariant every place, other in hardest_first {
      strokes[other] == if place < at { share + 1 } else { share }
    }

    strokes[hole] += 1
  }

  strokes
}
