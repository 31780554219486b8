// The card: the course, the players, their scores and the terms of their matches. This says what a
// valid card is. contests.stet and matches.stet score it.
import unicode
import ./handicap { Handicap, Rank }
import ./names
import ./pairing { Pairing, every_pair, is_every_pair }
import ./score { Score }
import ./terms { Terms }

pub const min_players = 2
pub const max_players = 4

// `scores` has one for each hole.
pub data Player { name: Text, handicap: Handicap, scores: List<Score> }

// Where one score is written. `player` and `hole` are positions on the card, counted from 0.
pub data Box { player: Size, hole: Size }

// `ranks` has each hole's difficulty, in the order that they're played.
pub type Card {
  pub readonly ranks: List<Rank>,
  pub readonly players: List<Player>,
  pub readonly terms: Terms,
}
  claim not @ranks.is_empty() and min_players <= @players.size <= max_players
  claim every player in @players { player.scores.size == @ranks.size }
  claim every a in 0..@ranks.size {
    every b in 0..a { @ranks[a] != @ranks[b] }
  }
  // The results know a player only by name.
  claim every a in 0..@players.size {
    every b in 0..a {
      unicode.name_key(@players[a].name) != unicode.name_key(@players[b].name)
    }
  }
  claim pairing.is_valid(@terms.pairings, @players.size)
  claim if @terms.has_front_and_back { @ranks.size > 1 }

// Why a course, some players and their terms don't make a card.
pub type Invalid =
  | no_holes
  | repeated_rank(Rank)
  | wrong_player_count
  | missing_name
  | repeated_name(Text)
  | wrong_score_count(Text)
  | matches(pairing.Problem)
  | no_back

pub Invalid is Shown {
  fn text(self) -> Text {
    match self {
      :no_holes => "The course needs at least one hole."
      :repeated_rank(rank) => "Two holes have rank {rank}."
      :wrong_player_count => "A card is for {min_players} to {max_players} players."
      :missing_name => "Every player needs a name."
      :repeated_name(name) => "Two players are named {name}."
      :wrong_score_count(name) => "{name} doesn't have one box for each hole."
      :matches(problem) => "{problem}"
      :no_back => "A course of one hole has no front and back."
    }
  }
}

spec fn makes_a_card(ranks: [Rank], players: [Player], terms: Terms) -> Bool {
  not ranks.is_empty()
    and 2 <= players.size <= 4
    and every a in 0..ranks.size {
      every b in 0..a { ranks[a] != ranks[b] }
    }
    and every a, player in players {
      player.scores.size == ranks.size
        and not unicode.trim(player.name).is_empty()
        and every b in 0..a {
          unicode.name_key(player.name) != unicode.name_key(players[b].name)
        }
    }
    and pairing.is_valid(terms.pairings, players.size)
    and (ranks.size > 1 or not terms.has_front_and_back)
}

pub fn Card.new(
  take ranks: List<Rank>,
  take players: List<Player>,
  take terms: Terms = Terms {},
) -> Card {
  claim if succeeds {
    result.ranks == old ranks and result.players == old players and result.terms == old terms
  }

  // Nothing is refused without a reason.
  claim succeeds == makes_a_card(old ranks, old players, old terms)

  if ranks.is_empty() { fail Invalid.no_holes }
  var seen_ranks = Set<Int>()
  for at, rank in ranks {
    invariant every a in 0..at {
      every b in 0..a { ranks[a] != ranks[b] }
    }

    if not seen_ranks.add(rank) { fail Invalid.repeated_rank(rank) }
  }

  if not min_players <= players.size <= max_players { fail Invalid.wrong_player_count }
  var seen_names = Set<Text>()
  for player in players {
    if names.is_missing(player.name) { fail Invalid.missing_name }
    if not seen_names.add(names.card_key(player.name)) { fail Invalid.repeated_name(player.name) }
    if player.scores.size != ranks.size { fail Invalid.wrong_score_count(player.name) }
  }

  pairing.check(terms.pairings, players.size) catch problem { fail Invalid.matches(problem) }
  if terms.has_front_and_back and ranks.size == 1 { fail Invalid.no_back }
  Card { ranks, players, terms }
}

// The course, the players, the terms and every other box are the same on both cards.
pub spec fn Card.differs_only_at(self, other: Card, box: Box) -> Bool {
  @ranks == other.ranks
    and @terms == other.terms
    and @players.size == other.players.size
    and every row, golfer in @players {
      golfer.name == other.players[row].name
        and golfer.handicap == other.players[row].handicap
        and every column in 0..@ranks.size {
          (row == box.player and column == box.hole)
            or golfer.scores[column] == other.players[row].scores[column]
        }
    }
}

pub fn Card.write(edit self, box: Box, score: Score) {
  require box.player < @players.size and box.hole < @ranks.size
  claim @differs_only_at(old self, box)
  claim @players[box.player].scores[box.hole] == score

  @players[box.player].scores[box.hole] = score
}

pub spec fn Card.has_no_scores(self) -> Bool {
  every player in @players {
    every score in player.scores { score is :blank }
  }
}

pub fn Card.is_finished(self) -> Bool {
  claim result == every player in @players {
    every score in player.scores { score is not :blank }
  }

  @players.all(player => not player.scores.has(:blank))
}

// Returns who plays whom.
pub fn Card.pairings(self) -> List<Pairing> {
  claim if @terms.pairings.is_empty() {
    is_every_pair(result, @players.size)
  } else {
    result == @terms.pairings
  }

  claim every pairing in result { pairing.is_playable(@players.size) }

  if @terms.pairings.is_empty() { every_pair(@players.size) } else { @terms.pairings }
}
