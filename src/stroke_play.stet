// Stroke play, in which the lowest adjusted total wins.
import ./score { Entry }

// A player's totals for the holes that they've played.
pub data Total { holes: Int = 0, gross: Int = 0, net: Int = 0 }

spec fn taken(entry: Entry) -> Int {
  if entry.score is :holed(gross) { gross } else { 0 }
}

spec fn received(entry: Entry) -> Int {
  if entry.score is :holed(_) { entry.allowance } else { 0 }
}

// Returns none if the player has picked up, which leaves the total incomplete.
pub fn total(entries: [Entry]) -> Total? {
  claim (result is none) == entries.any(entry => entry.score is :picked_up)
  claim if result is some(sum) {
    sum.holes == entries.count(entry => entry.score is :holed(_))
      and sum.gross == entries.sum(entry => taken(entry))
      and sum.net == sum.gross - entries.sum(entry => received(entry))
  }

  var sum = Total {}
  for entry in entries {
    match entry.score {
      :blank => {}
      :picked_up => return none
      :holed(gross) => {
        sum.holes += 1
        sum.gross += gross
        sum.net += Int(gross) - entry.allowance
      }
    }
  }

  sum
}

spec fn is_lower(total: Total?, than: Total) -> Bool { total is some(sum) and sum.net < than.net }

// Returns a player's place, from 1. Equal totals share a place, and an incomplete one has none.
pub fn place(totals: [Total?], player: Size) -> Int? {
  require player < totals.size
  claim (result is none) == (totals[player] is none)
  claim if totals[player] is some(mine) {
    (result == 1) == every other in totals {
      if other is some(theirs) { mine.net <= theirs.net }
    }
  }

  // A place is one more than the number of players who did better, so two firsts leave no second.
  claim if totals[player] is some(mine) {
    result is some(rank) and rank == 1 + totals.count(other => is_lower(other, mine))
  }

  mine = try totals[player]
  1 + totals.count(other => other is some(theirs) and theirs.net < mine.net)
}

// Nobody is placed level with or behind a player whom they beat.
pub proof fn lower_totals_place_higher(totals: [Total?], a: Size, b: Size) {
  require a < totals.size and b < totals.size
  claim if totals[a] is some(mine) and totals[b] is some(theirs) {
    place(totals, a) is some(my_place)
      and place(totals, b) is some(their_place)
      and (my_place < their_place) == (mine.net < theirs.net)
  }
}
