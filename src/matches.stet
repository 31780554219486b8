// Scores a card's matches: the strokes that each player gets in one, who wins each hole, and how
// each part stands. match_play has the rules for a single match.
import ./card { Card }
import ./contests
import ./handicap { strokes_on }
import ./match_play
import ./pairing { Pairing, Side }
import ./score { Entry, is_better }
import ./terms { Part }

// What each of a match's players gives up from their own handicap.
spec fn deduction(card: Card, pairing: Pairing) -> Int {
  require pairing.is_playable(card.players.size)

  if not card.terms.is_off_the_lowest { return 0 }
  (us, them) = (pairing.first, pairing.second)
  min(
    min(card.players[us[0]].handicap, card.players[us[us.size - 1]].handicap),
    min(card.players[them[0]].handicap, card.players[them[them.size - 1]].handicap),
  )
}

// Returns a player's handicap for a match, or none if they aren't in it.
pub fn handicap_in(card: Card, pairing: Pairing, player: Size) -> Int? {
  require player < card.players.size
  claim (result is not none) == pairing.has(player)
  claim if pairing.is_playable(card.players.size) and result is some(handicap) {
    handicap == card.players[player].handicap - deduction(card, pairing)
  }

  // Off the lowest, nobody gives strokes back.
  claim if card.terms.is_off_the_lowest and result is some(handicap) { handicap >= 0 }

  if not pairing.has(player) { return none }
  own = Int(card.players[player].handicap)
  if not card.terms.is_off_the_lowest { return own }
  handicaps = (pairing.first + pairing.second).map(each => card.players[each].handicap)
  own - (handicaps.min() else panic("this player is in the match"))
}

// What one of a match's players scored on a hole, with the strokes that they get in that match.
spec fn entry_in(card: Card, pairing: Pairing, player: Int, hole: Int) -> Entry {
  require pairing.is_playable(card.players.size)
  require 0 <= player < card.players.size and 0 <= hole < card.ranks.size

  golfer = card.players[player]
  allowance = strokes_on(golfer.handicap - deduction(card, pairing), card.ranks, hole)
  Entry { score: golfer.scores[hole], allowance }
}

// Returns a player's scores, each with the strokes that they get on that hole in this match.
pub fn entries_in(card: Card, pairing: Pairing, player: Size) -> List<Entry> {
  require player < card.players.size
  claim result.size == card.ranks.size
  claim if pairing.is_playable(card.players.size) and pairing.has(player) {
    every hole, entry in result { entry == entry_in(card, pairing, player, hole) }
  }

  // My strokes add up to my handicap for the match, and I have none in anyone else's.
  claim if handicap_in(card, pairing, player) is some(handicap) {
    result.sum(entry => entry.allowance) == handicap
  } else {
    every entry in result { entry.allowance == 0 }
  }

  contests.entries_with_handicap(card, player, handicap_in(card, pairing, player) else 0)
}

// How a match stands on one part of the course.
pub data Match { pairing: Pairing, part: Part, standing: match_play.Standing }

// One of us beats every opponent.
spec fn wins_hole(card: Card, pairing: Pairing, us: Side, them: Side, hole: Int) -> Bool {
  require pairing.is_playable(card.players.size) and 0 <= hole < card.ranks.size
  require every player in us { player < card.players.size }
  require every player in them { player < card.players.size }

  any player in us {
    every opponent in them {
      is_better(entry_in(card, pairing, player, hole), entry_in(card, pairing, opponent, hole))
    }
  }
}

// How a hole went for the first side.
spec fn outcome(card: Card, pairing: Pairing, hole: Int) -> match_play.Outcome {
  require pairing.is_playable(card.players.size) and 0 <= hole < card.ranks.size

  if pairing.first.any(player => card.players[player].scores[hole] is :blank)
      or pairing.second.any(player => card.players[player].scores[hole] is :blank) {
    :unplayed
  } else if wins_hole(card, pairing, pairing.first, pairing.second, hole) {
    :won
  } else if wins_hole(card, pairing, pairing.second, pairing.first, hole) {
    :lost
  } else {
    :halved
  }
}

spec fn outcomes(card: Card, pairing: Pairing) -> [match_play.Outcome] {
  require pairing.is_playable(card.players.size)

  range_list(0, card.ranks.size).map(hole => outcome(card, pairing, hole))
}

// Returns the entry that counts for a side on one hole. `rows` has each player's entries.
fn side_entry(side: Side, rows: [List<Entry>], hole: Size) -> Entry {
  mine = rows[side[0]][hole]
  if side.size == 1 { mine } else { match_play.better_ball(mine, rows[side[1]][hole]) }
}

// Returns how each hole went for the first side, in the card's order.
fn play(card: Card, pairing: Pairing, rows: [List<Entry>]) -> List<match_play.Outcome> {
  proved require pairing.is_playable(card.players.size) and rows.size == card.players.size
  proved require every player, row in rows {
    row.size == card.ranks.size
      and if pairing.has(player) {
        every hole, entry in row { entry == entry_in(card, pairing, player, hole) }
      }
  }

  claim result == outcomes(card, pairing)

  List.filled_by(card.ranks.size, hole => {
    match_play.outcome(
      side_entry(pairing.first, rows, hole),
      side_entry(pairing.second, rows, hole),
    )
  })
}

// Returns each match's parts, in order.
pub fn standings(card: Card) -> List<Match> {
  spec parts = card.terms.parts()
  claim result.size == card.pairings().size * parts.size
  claim every at, game in result {
    game.pairing == card.pairings()[at / parts.size] and game.part == parts[at % parts.size]
  }

  // Each part is scored from its own holes alone, with the strokes that fall on them.
  claim every game in result {
    (first, end) = game.part.holes(card.ranks.size)
    game.standing == match_play.standing(outcomes(card, game.pairing)[first..end])
  }

  claim every game in result {
    (game.standing.won_on is not none) == (game.standing.lead.abs() > game.standing.holes_left)
  }

  // A finished card leaves no match open.
  claim if card.is_finished() {
    every game in result {
      game.standing.won_on is not none or game.standing.holes_left == 0
    }
  }

  // With full strokes the matches share these, which saves spreading the handicaps for each.
  with_full_strokes = contests.all_entries(card)
  var games = List<Match>()
  for pairing in card.pairings() {
    holes = if card.terms.is_off_the_lowest {
      rows = List.filled_by(card.players.size, player => entries_in(card, pairing, player))
      play(card, pairing, rows)
    } else {
      play(card, pairing, with_full_strokes)
    }

    for part in card.terms.parts() {
      (first, end) = part.holes(card.ranks.size)
      games.push(Match { pairing, part, standing: match_play.standing(holes[first..end]) })
    }
  }

  games
}
