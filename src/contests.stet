// Puts the handicap strokes on a card, and scores stroke play and skins. The matches are in
// matches.stet. Every contest is worked out afresh, so correcting a score corrects them all.
import ./card { Card }
import ./handicap { allot, strokes_on }
import ./score { Entry }
import ./skins { Skins, settle }
import ./stroke_play

// What a player scored on a hole, with the strokes that their own handicap gives them there.
pub spec fn entry(card: Card, player: Int, hole: Int) -> Entry {
  require 0 <= player < card.players.size and 0 <= hole < card.ranks.size

  golfer = card.players[player]
  Entry { score: golfer.scores[hole], allowance: strokes_on(golfer.handicap, card.ranks, hole) }
}

pub spec fn entries_of(card: Card, player: Int) -> [Entry] {
  require 0 <= player < card.players.size

  range_list(0, card.ranks.size).map(hole => entry(card, player, hole))
}

// Returns a player's scores, each with the strokes that their own handicap gives them on that hole.
pub fn player_entries(card: Card, player: Size) -> List<Entry> {
  require player < card.players.size
  claim result.size == card.ranks.size
  claim every hole, entry in result { entry.score == card.players[player].scores[hole] }
  claim result == entries_of(card, player)
  claim result.sum(entry => entry.allowance) == card.players[player].handicap

  entries_with_handicap(card, player, card.players[player].handicap)
}

// Returns a player's scores, with this handicap spread over them.
pub fn entries_with_handicap(card: Card, player: Size, handicap: Int) -> List<Entry> {
  allowances = allot(handicap, card.ranks)
  var entries = List<Entry>()
  for hole, allowance in allowances {
    entries.push(Entry { score: card.players[player].scores[hole], allowance })
  }

  entries
}

// Returns each player's entries.
pub fn all_entries(card: Card) -> List<List<Entry>> {
  claim result.size == card.players.size
  claim every player, row in result { row == entries_of(card, player) }

  List.filled_by(card.players.size, player => player_entries(card, player))
}

// Returns each player's stroke play total, which is none if it's incomplete.
pub fn totals(card: Card) -> List<stroke_play.Total?> {
  claim result.size == card.players.size
  claim every player, total in result { total == stroke_play.total(entries_of(card, player)) }

  // If I pick up, it's my total that's incomplete, and nobody else's.
  claim every player, total in result {
    (total is none) == card.players[player].scores.has(:picked_up)
  }

  all_entries(card).map(row => stroke_play.total(row))
}

pub spec fn entries_on(card: Card, hole: Int) -> [Entry] {
  require 0 <= hole < card.ranks.size

  range_list(0, card.players.size).map(player => entry(card, player, hole))
}

pub fn skins(card: Card) -> Skins {
  claim result
    == settle(range_list(0, card.ranks.size).map(hole => entries_on(card, hole)), card.players.size)

  // On a finished card, every hole's point has been won or is still carried.
  claim if card.is_finished() { result.points.sum() + result.carried == card.ranks.size }

  rows = all_entries(card)
  settle(List.filled_by(card.ranks.size, hole => rows.map(row => row[hole])), rows.size)
}

// Whatever the group agrees about its matches, stroke play and skins come out the same.
pub proof fn terms_leave_other_contests_alone(card: Card, other: Card) {
  require card.ranks == other.ranks and card.players == other.players
  claim totals(card) == totals(other) and skins(card) == skins(other)
}
