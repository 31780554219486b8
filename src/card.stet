// The card: the course, the players and their scores. Every contest is worked out from it afresh,
// so correcting a score corrects them all.
import unicode
import ./handicap { Handicap, Rank, allot, strokes_on }
import ./match_play
import ./score { Entry, Score }
import ./skins { Skins }
import ./stroke_play

pub const min_players = 2
pub const max_players = 4

// `scores` has one for each hole.
pub data Player { name: Text, handicap: Handicap, scores: List<Score> }

// `ranks` has each hole's difficulty, in the order that they're played.
pub type Card { pub readonly ranks: List<Rank>, pub readonly players: List<Player> }
  claim not @ranks.is_empty() and min_players <= @players.size <= max_players
  claim every player in @players { player.scores.size == @ranks.size }
  claim every a in 0..@ranks.size {
    every b in 0..a { @ranks[a] != @ranks[b] }
  }
  // The results know a player only by name.
  claim every a in 0..@players.size {
    every b in 0..a {
      unicode.name_key(@players[a].name) != unicode.name_key(@players[b].name)
    }
  }

// Why a course and some players don't make a card.
pub type Invalid =
  | no_holes
  | repeated_rank(Rank)
  | wrong_player_count
  | blank_name
  | repeated_name(Text)
  | wrong_score_count(Text)

pub Invalid is Shown {
  fn text(self) -> Text {
    match self {
      :no_holes => "The course needs at least one hole."
      :repeated_rank(rank) => "Two holes have rank {rank}."
      :wrong_player_count => "A card is for {min_players} to {max_players} players."
      :blank_name => "Every player needs a name."
      :repeated_name(name) => "Two players are named {name}."
      :wrong_score_count(name) => "{name} doesn't have one box for each hole."
    }
  }
}

spec fn makes_a_card(ranks: [Rank], players: [Player]) -> Bool {
  not ranks.is_empty()
    and 2 <= players.size <= 4
    and every a in 0..ranks.size {
      every b in 0..a { ranks[a] != ranks[b] }
    }
    and every a, player in players {
      player.scores.size == ranks.size
        and not unicode.trim(player.name).is_empty()
        and every b in 0..a {
          unicode.name_key(player.name) != unicode.name_key(players[b].name)
        }
    }
}

pub fn Card.new(take ranks: List<Rank>, take players: List<Player>) -> Card {
  claim if succeeds { result.ranks == old ranks and result.players == old players }

  // Nothing is refused without a reason.
  claim succeeds == makes_a_card(old ranks, old players)

  if ranks.is_empty() { fail Invalid.no_holes }
  var seen_ranks = Set<Int>()
  for rank in ranks {
    if not seen_ranks.add(rank) { fail Invalid.repeated_rank(rank) }
  }

  if not min_players <= players.size <= max_players { fail Invalid.wrong_player_count }
  var seen_names = Set<Text>()
  for player in players {
    if unicode.trim(player.name).is_empty() { fail Invalid.blank_name }
    if not seen_names.add(unicode.name_key(player.name)) { fail Invalid.repeated_name(player.name) }
    if player.scores.size != ranks.size { fail Invalid.wrong_score_count(player.name) }
  }

  Card { ranks, players }
}

// The course, the players and every other box are the same on both cards.
pub spec fn Card.differs_only_at(self, other: Card, player: Int, hole: Int) -> Bool {
  @ranks == other.ranks and @players.size == other.players.size and every row, golfer in @players {
    golfer.name == other.players[row].name
      and golfer.handicap == other.players[row].handicap
      and every column in 0..@ranks.size {
        (row == player and column == hole)
          or golfer.scores[column] == other.players[row].scores[column]
      }
  }
}

pub fn Card.write(edit self, player: Size, hole: Size, score: Score) {
  require player < @players.size and hole < @ranks.size
  claim @differs_only_at(old self, player, hole)
  claim @players[player].scores[hole] == score

  @players[player].scores[hole] = score
}

pub fn Card.is_finished(self) -> Bool {
  claim result == every player in @players {
    every score in player.scores { score is not :blank }
  }

  @players.all(player => not player.scores.has(:blank))
}

// What a player scored on a hole, with the strokes that their own handicap gives them there.
pub spec fn Card.entry(self, player: Int, hole: Int) -> Entry {
  require 0 <= player < @players.size and 0 <= hole < @ranks.size

  golfer = @players[player]
  Entry { score: golfer.scores[hole], allowance: strokes_on(golfer.handicap, @ranks, hole) }
}

pub spec fn Card.entries_of(self, player: Int) -> [Entry] {
  require 0 <= player < @players.size

  range_list(0, @ranks.size).map(hole => @entry(player, hole))
}

// Returns a player's scores, each with the handicap strokes that they get on that hole.
pub fn Card.round(self, player: Size) -> List<Entry> {
  require player < @players.size
  claim result.size == @ranks.size
  claim every hole, entry in result { entry.score == @players[player].scores[hole] }
  claim result == @entries_of(player)
  claim result.sum(entry => entry.allowance) == @players[player].handicap

  allowances = allot(@players[player].handicap, @ranks)
  var round = List<Entry>()
  for hole, allowance in allowances {
    round.push(Entry { score: @players[player].scores[hole], allowance })
  }

  round
}

pub fn Card.rounds(self) -> List<List<Entry>> {
  claim result.size == @players.size
  claim every player, round in result { round == @entries_of(player) }

  List.filled_by(@players.size, player => @round(player))
}

// Returns each player's stroke play total, which is none if it's incomplete.
pub fn Card.totals(self) -> List<stroke_play.Total?> {
  claim result.size == @players.size
  claim every player, total in result { total == stroke_play.total(@entries_of(player)) }

  // If I pick up, it's my total that's incomplete, and nobody else's.
  claim every player, total in result { (total is none) == @players[player].scores.has(:picked_up) }

  @rounds().map(round => stroke_play.total(round))
}

// `first` and `second` are positions in the card's players.
pub data Match { first: Size, second: Size, standing: match_play.Standing }

// How each hole went for the first of two players, in the card's order.
pub spec fn Card.outcomes(self, first: Int, second: Int) -> [match_play.Outcome] {
  require 0 <= first < @players.size and 0 <= second < @players.size

  range_list(0, @ranks.size)
    .map(hole => match_play.outcome(@entry(first, hole), @entry(second, hole)))
}

spec fn count_between(matches: [Match], first: Int, second: Int) -> Int {
  matches.count(game => game.first == first and game.second == second)
}

// Every pair of players has a match.
pub fn Card.matches(self) -> List<Match> {
  claim every game in result { game.first < game.second < @players.size }
  claim every second in 0..@players.size {
    every first in 0..second { count_between(result, first, second) == 1 }
  }

  claim every game in result {
    game.standing == match_play.standing(@outcomes(game.first, game.second))
  }

  claim every game in result {
    (game.standing.won_on is not none) == (game.standing.lead.abs() > game.standing.holes_left)
  }

  // A finished card leaves no match open.
  claim if @is_finished() {
    every game in result {
      game.standing.won_on is not none or game.standing.holes_left == 0
    }
  }

  rounds = @rounds()
  var matches = List<Match>()
  for first in 0..rounds.size {
    invariant every b in 0..rounds.size {
      every a in 0..b { count_between(matches, a, b) == Int(a < first) }
    }

    for second in first + 1..rounds.size {
      invariant every b in 0..rounds.size {
        every a in 0..b {
          count_between(matches, a, b) == Int(a < first or (a == first and b < second))
        }
      }

      holes = List.filled_by(@ranks.size, hole => {
        match_play.outcome(rounds[first][hole], rounds[second][hole])
      })

      prove holes == @outcomes(first, second)
      prove if @is_finished() {
        every hole in holes { hole is not :unplayed }
      }

      matches.push(Match { first, second, standing: match_play.standing(holes) })
    }
  }

  matches
}

pub spec fn Card.entries_on(self, hole: Int) -> [Entry] {
  require 0 <= hole < @ranks.size

  range_list(0, @players.size).map(player => @entry(player, hole))
}

pub fn Card.skins(self) -> Skins {
  claim result
    == skins.settle(range_list(0, @ranks.size).map(hole => @entries_on(hole)), @players.size)

  // On a finished card, every hole's point has been won or is still carried.
  claim if @is_finished() { result.points.sum() + result.carried == @ranks.size }

  rounds = @rounds()
  skins.settle(List.filled_by(@ranks.size, hole => rounds.map(round => round[hole])), rounds.size)
}
