// How every contest stands, by the players' names.
import ./card { Card }
import ./contests
import ./matches { Match }
import ./pairing { Side }
import ./stroke_play { Total }
import ./terms { Part }

// An incomplete total is none. Nobody has a place until the card is finished, since totals over
// different holes can't be compared.
pub data StrokeResult { player: Text, total: Total?, place: Int? }

pub type MatchState = playing | won | halved

// If either side is ahead, it's that of `player` and any `partner`.
pub data MatchResult {
  player: Text,
  partner: Text? = none,
  opponent: Text,
  opponents_partner: Text? = none,
  // This is none with the default terms, whose saved results have only the other fields.
  part: Part? = none,
  state: MatchState,
  holes_up: Int,
  holes_left: Int,
}

// Returns the names on each side, with any that's ahead first.
pub fn MatchResult.sides(self) -> (List<Text>, List<Text>) {
  (side_names(@player, @partner), side_names(@opponent, @opponents_partner))
}

fn side_names(player: Text, partner: Text?) -> List<Text> {
  if partner is some(name) { [player, name] } else { [player] }
}

pub data SkinsResult { player: Text, points: Int }

pub data Results {
  stroke_play: List<StrokeResult>,
  matches: List<MatchResult>,
  skins: List<SkinsResult>,
  unclaimed_skins: Int,
}

spec fn is_named(side: Side, card: Card, name: Str, partner: Text?) -> Bool {
  require not side.is_empty() and every player in side { player < card.players.size }

  name == card.players[side[0]].name
    and if side.size == 1 { partner is none } else { partner == card.players[side[1]].name }
}

spec fn is_match_result_of(row: MatchResult, card: Card, game: Match) -> Bool {
  require game.pairing.is_playable(card.players.size)

  (first, second, lead) = (game.pairing.first, game.pairing.second, game.standing.lead)
  is_named_in_order = if lead >= 0 {
    is_named(first, card, row.player, row.partner)
      and is_named(second, card, row.opponent, row.opponents_partner)
      and row.holes_up == lead
  } else {
    is_named(second, card, row.player, row.partner)
      and is_named(first, card, row.opponent, row.opponents_partner)
      and row.holes_up == -lead
  }

  is_named_in_order
    and row.holes_left == game.standing.holes_left
    and if card.terms.are_default() { row.part is none } else { row.part == game.part }
}

pub fn Results.of(card: Card) -> Results {
  // Each player has one row in stroke play and one in skins, with their own figures.
  claim result.stroke_play.size == card.players.size and result.skins.size == card.players.size
  claim every player, golfer in card.players {
    any row in result.stroke_play {
      row.player == golfer.name
        and row.total == contests.totals(card)[player]
        and row.place
          == if card.is_finished() {
            stroke_play.place(contests.totals(card), player)
          } else {
            none
          }
    }
  }

  claim every player, golfer in card.players {
    any row in result.skins {
      row.player == golfer.name and row.points == contests.skins(card).points[player]
    }
  }

  claim result.unclaimed_skins == contests.skins(card).carried

  claim result.matches.size == matches.standings(card).size
  claim every at, game in matches.standings(card) {
    is_match_result_of(result.matches[at], card, game)
  }

  claim every row in result.matches {
    (row.state is :won) == (row.holes_up > row.holes_left)
      and (row.state is :halved) == (row.holes_up == 0 and row.holes_left == 0)
  }

  // A finished card leaves no match open, and accounts for one point a hole.
  claim if card.is_finished() {
    every row in result.matches { row.state is not :playing }
  }

  claim if card.is_finished() {
    result.skins.sum(row => row.points) + result.unclaimed_skins == card.ranks.size
  }

  (totals, skins) = (contests.totals(card), contests.skins(card))
  Results {
    stroke_play: List
      .filled_by(card.players.size, at => StrokeResult {
        player: card.players[at].name,
        total: totals[at],
        place: if card.is_finished() { stroke_play.place(totals, at) } else { none },
      })
      .sorted_by(row => (row.place is none, row.place else 0)),
    matches: matches.standings(card).map(game => match_result(card, game)),
    skins: List
      .filled_by(card.players.size, at => SkinsResult {
        player: card.players[at].name,
        points: skins.points[at],
      })
      .sorted_by(row => -row.points),
    unclaimed_skins: skins.carried,
  }
}

fn match_result(card: Card, game: Match) -> MatchResult {
  standing = game.standing
  (ahead, behind) = if standing.lead < 0 {
    (game.pairing.second, game.pairing.first)
  } else {
    (game.pairing.first, game.pairing.second)
  }

  MatchResult {
    player: card.players[ahead[0]].name,
    partner: ahead.get(1).map(player => card.players[player].name),
    opponent: card.players[behind[0]].name,
    opponents_partner: behind.get(1).map(player => card.players[player].name),
    part: if card.terms.are_default() { none } else { game.part },
    state: if standing.won_on is not none {
      :won
    } else if standing.holes_left == 0 {
      :halved
    } else {
      :playing
    },
    holes_up: standing.lead.abs(),
    holes_left: standing.holes_left,
  }
}
