// How every contest stands, by the players' names.
import ./card { Card, Match }
import ./stroke_play { Total }

// An incomplete total is none. Nobody has a place until the card is finished, since totals over
// different holes can't be compared.
pub data StrokeResult { player: Text, total: Total?, place: Int? }

pub type MatchState = playing | won | halved

// If either player is ahead, it's `player`.
pub data MatchResult {
  player: Text,
  opponent: Text,
  state: MatchState,
  holes_up: Int,
  holes_left: Int,
}

pub data SkinsResult { player: Text, points: Int }

pub data Results {
  stroke_play: List<StrokeResult>,
  matches: List<MatchResult>,
  skins: List<SkinsResult>,
  unclaimed_skins: Int,
}

pub fn Results.of(card: Card) -> Results {
  (totals, skins) = (card.totals(), card.skins())
  Results {
    stroke_play: List
      .filled_by(card.players.size, at => StrokeResult {
        player: card.players[at].name,
        total: totals[at],
        place: if card.is_finished() { stroke_play.place(totals, at) } else { none },
      })
      .sorted_by(row => (row.place is none, row.place else 0)),
    matches: card.matches().map(game => match_result(card, game)),
    skins: List
      .filled_by(card.players.size, at => SkinsResult {
        player: card.players[at].name,
        points: skins.points[at],
      })
      .sorted_by(row => -row.points),
    unclaimed_skins: skins.carried,
  }
}

fn match_result(card: Card, game: Match) -> MatchResult {
  standing = game.standing
  (ahead, behind) = if standing.lead < 0 {
    (game.second, game.first)
  } else {
    (game.first, game.second)
  }

  MatchResult {
    player: card.players[ahead].name,
    opponent: card.players[behind].name,
    state: if standing.won_on is not none {
      :won
    } else if standing.holes_left == 0 {
      :halved
    } else {
      :playing
    },
    holes_up: standing.lead.abs(),
    holes_left: standing.holes_left,
  }
}
