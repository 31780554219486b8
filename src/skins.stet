// Points for winning a hole outright, which golfers call skins.
import ./score { Entry, is_better }

// The points that were at stake on a hole. With no winner, they carry forward to the next.
pub data Prize { points: Int, winner: Size? }

pub data Skins {
  // One for each hole, up to the first that someone hasn't finished.
  prizes: List<Prize>,
  // Each player's total.
  points: List<Int>,
  carried: Int,
}

pub spec fn wins_outright(hole: [Entry], player: Int) -> Bool {
  0 <= player < hole.size
    and every other in 0..hole.size { other == player or is_better(hole[player], hole[other]) }
}

// Takes every player's entry for one hole.
fn outright_winner(hole: [Entry]) -> Size? {
  claim if result is some(winner) { wins_outright(hole, winner) }
  claim if result is none {
    every player in 0..hole.size { not wins_outright(hole, player) }
  }

  for player, entry in hole {
    if hole[..player].all(other => entry.beats(other))
        and hole[player + 1..].all(other => entry.beats(other)) {
      return player
    }
  }

  none
}

spec fn carried_after(prizes: [Prize]) -> Int {
  if prizes.last() is some(last) and last.winner is none { last.points } else { 0 }
}

spec fn is_awarded_fairly(prize: Prize, hole: [Entry]) -> Bool {
  hole.all(entry => entry.score is not :blank) and match prize.winner {
    some(winner) => wins_outright(hole, winner)
    none => every player in 0..hole.size { not wins_outright(hole, player) }
  }
}

spec fn points_won(prizes: [Prize], player: Int) -> Int {
  prizes.sum(prize => if prize.winner is some(winner) and winner == player {
    prize.points
  } else {
    0
  })
}

// Settles the holes in order. It stops at an unfinished one, since what the later holes are worth
// depends on it.
pub fn settle(holes: [List<Entry>], player_count: Size) -> Skins {
  require holes.all(hole => hole.size == player_count)
  spec settled = result.prizes.size
  claim settled <= holes.size
  claim settled == holes.size or holes[settled].any(entry => entry.score is :blank)
  claim every at, prize in result.prizes { is_awarded_fairly(prize, holes[at]) }
  claim every at, prize in result.prizes { prize.points == 1 + carried_after(result.prizes[..at]) }
  claim result.carried == carried_after(result.prizes)
  claim result.points.size == player_count
  claim every player, total in result.points { total == points_won(result.prizes, player) }

  // No point is lost or made up.
  claim result.points.sum() + result.carried == settled

  var prizes = List<Prize>(), points = List.filled(player_count, 0), carried = 0
  for at, hole in holes {
    invariant carried == carried_after(prizes) and points.sum() + carried == at

    if not hole.all(entry => entry.is_played()) { break }
    prize = Prize { points: carried + 1, winner: outright_winner(hole) }
    if prize.winner is some(winner) {
      points[winner] += prize.points
      carried = 0
    } else {
      carried = prize.points
    }

    prizes.push(prize)
  }

  Skins { prizes, points, carried }
}
