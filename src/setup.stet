// The form in which the course, the players and the terms of their matches are entered.
import unicode
import ./card { Card, Invalid, Player, max_players }
import ./handicap { Rank, handicap_text, parse_handicap }
import ./names
import ./pairing { Pairing, Side }
import ./score { Score }
import ./terms { Terms }

// The form doesn't show `scores`. They stay with their row while a card is being corrected.
pub data Row { name: Text = "", handicap: Text = "", scores: List<Score> = [] }

// A row that's left empty isn't a player. The numbers in `matches` count every row, even so.
pub data Form {
  ranks: Text = "",
  rows: List<Row> = List.filled(max_players, Row {}),
  matches: Text = "",
  is_off_the_lowest: Bool = false,
  has_front_and_back: Bool = false,
}

// What's wrong with a form, in words for the person who filled it in.
pub data Mistake { message: Text }

fn rank_words(text: Str) -> List<Text> { text.replace(",", " ").words().map(word => "{word}") }

pub fn Form.hole_count(self) -> Int { rank_words(@ranks).size }

fn parse_ranks(text: Str) -> List<Rank> {
  var ranks = List<Rank>()
  for word in rank_words(text) {
    number = word.to_int() else fail not_a_rank(word)
    ranks.push(Rank.of(number) else fail not_a_rank(word))
  }

  ranks
}

fn ranks_text(ranks: [Rank]) -> Text { ranks.map(rank => "{rank}").join(" ") }

fn not_a_rank(word: Str) -> Mistake {
  Mistake { message: "\"{word}\" isn't a rank. Use whole numbers, with 1 for the hardest hole." }
}

// Adds or drops holes at the end, but never drops a score.
fn Row.scores_for(self, hole_count: Size) -> List<Score> {
  claim if succeeds {
    every hole, score in @scores { score is :blank or result.get(hole) == score }
  }

  claim if succeeds {
    every hole, score in result { score is :blank or @scores.get(hole) == score }
  }

  if @scores.find_last_where(score => score is not :blank) is some(last) and last >= hole_count {
    fail Mistake { message: "Hole {last + 1} has scores. Erase them before you remove it." }
  }

  List.filled_by(hole_count, hole => if hole < @scores.size { @scores[hole] } else { Score.blank })
}

// The player has each of the row's scores on the same hole, and no others.
spec fn Row.is_kept_by(self, player: Player) -> Bool {
  player.name == unicode.trim(@name)
    and every hole, score in @scores { score is :blank or player.scores.get(hole) == score }
    and every hole, score in player.scores { score is :blank or @scores.get(hole) == score }
}

spec fn Row.has_scores(self) -> Bool {
  any score in @scores { score is not :blank }
}

pub spec fn Form.has_scores(self) -> Bool {
  any row in @rows { row.has_scores() }
}

fn Row.to_player(self, hole_count: Size) -> Player? {
  claim if succeeds {
    if result is some(player) { @is_kept_by(player) } else { not @has_scores() }
  }

  claim if succeeds { (result is none) == names.is_invisible(unicode.trim(@name)) }
  claim if succeeds and result is some(player) {
    parse_handicap(unicode.trim(@handicap)) == player.handicap
  }

  (name, number) = (unicode.trim(@name), unicode.trim(@handicap))
  if names.is_invisible(name) and number.is_empty() {
    if @scores.all(score => score is :blank) { return none }
    fail Mistake { message: "That player has scores. Erase them before you remove the player." }
  }

  if names.is_invisible(name) {
    fail Mistake { message: "The handicap {number} has no name beside it." }
  }

  handicap = parse_handicap(number)
    else fail Mistake { message: "{name} needs a handicap in whole strokes, such as 0, 18 or +2." }

  Player { name, handicap, scores: @scores_for(hole_count) }
}

// Returns the form for correcting a card.
pub fn Form.of(card: Card) -> Form {
  claim card.players.size <= result.rows.size
  claim every at, player in card.players {
    result.rows[at].name == player.name and result.rows[at].scores == player.scores
  }

  var rows = card.players.map(player => Row {
    name: player.name,
    handicap: handicap_text(player.handicap),
    scores: player.scores,
  })

  rows.grow_to(max_players, Row {})
  Form {
    ranks: ranks_text(card.ranks),
    rows,
    matches: pairing.to_text(card.terms.pairings),
    is_off_the_lowest: card.terms.is_off_the_lowest,
    has_front_and_back: card.terms.has_front_and_back,
  }
}

// Returns the form for a new round with an earlier card's course, players and terms.
pub fn Form.for_new_round(earlier: Card) -> Form {
  claim not result.has_scores()

  // Each player is in the same row, and nobody else is there.
  claim result.rows.size == max_players and every at, row in result.rows {
    if earlier.players.get(at) is some(player) {
      row.name == player.name and row.handicap == handicap_text(player.handicap)
    } else {
      row == Row {}
    }
  }

  claim result.ranks == ranks_text(earlier.ranks)
  claim result.matches == pairing.to_text(earlier.terms.pairings)
    and result.is_off_the_lowest == earlier.terms.is_off_the_lowest
    and result.has_front_and_back == earlier.terms.has_front_and_back

  var form = Form.of(earlier)
  for edit row in form.rows { row.scores.clear() }
  form
}

// The side on the card has the players who are in these rows of the form.
spec fn Form.is_same_side(self, listed: Side, side: Side, players: [Player]) -> Bool {
  side.size == listed.size and every at, row in listed {
    row < @rows.size
      and side[at] < players.size
      and players[side[at]].name == unicode.trim(@rows[row].name)
  }
}

// Finds the player in this row on the card, where the empty rows have closed up.
pub fn Form.find_player(self, row: Size, players: [Player]) -> Size? {
  name = @rows.get(row).map(found => unicode.trim(found.name))
  players.find_where(player => name == player.name)
}

fn Form.renumber(self, listed: Side, players: [Player]) -> Side {
  claim if succeeds { @is_same_side(listed, result, players) }

  listed.map(row => @find_player(row, players) else fail pairing.Problem.no_player(row + 1))
}

fn Form.pairings_for(self, players: [Player]) -> List<Pairing> {
  pairing.parse(@matches).map(listed => Pairing {
    first: @renumber(listed.first, players),
    second: @renumber(listed.second, players),
  })
}

spec fn have_distinct_names(players: [Player]) -> Bool {
  every a in 0..players.size {
    every b in 0..a {
      names.form_key(players[a].name) != names.form_key(players[b].name)
    }
  }
}

pub fn Form.to_card(self) -> Card {
  // No correction loses a score, or moves it to another row or hole.
  claim if succeeds {
    every row in @rows {
      not row.has_scores() or any player in result.players { row.is_kept_by(player) }
    }
  }

  // Nor does a score come from nowhere, whatever a new round's form is corrected to.
  claim if succeeds and not @has_scores() { result.has_no_scores() }

  // The course is the form's, and the players are the rows that have a name, in order.
  claim if succeeds { result.ranks == parse_ranks(@ranks) }
  claim if succeeds {
    named = @rows.filter(row => not names.is_invisible(unicode.trim(row.name)))
    result.players.size == named.size and every at, player in result.players {
      player.name == unicode.trim(named[at].name)
        and parse_handicap(unicode.trim(named[at].handicap)) == player.handicap
    }
  }

  // No two of their names look the same.
  claim if succeeds { have_distinct_names(result.players) }

  // The matches are the listed ones, in order, between the players in those rows.
  claim if succeeds {
    listed = pairing.parse(@matches)
    result.terms.pairings.size == listed.size and every at, game in result.terms.pairings {
      @is_same_side(listed[at].first, game.first, result.players)
        and @is_same_side(listed[at].second, game.second, result.players)
    }
  }

  claim if succeeds {
    result.terms.is_off_the_lowest == @is_off_the_lowest
      and result.terms.has_front_and_back == @has_front_and_back
  }

  ranks = parse_ranks(@ranks)
  players = @rows.filter_map(row => row.to_player(ranks.size))
  pairings = @pairings_for(players) catch problem { fail Mistake { message: "{problem}" } }
  terms = Terms {
    pairings,
    is_off_the_lowest: @is_off_the_lowest,
    has_front_and_back: @has_front_and_back,
  }

  new_card(ranks, players, terms) catch invalid { fail Mistake { message: "{invalid}" } }
}

// Makes a card that meets both of the rules in names.stet. A mistake that `Card.new` finds is
// reported first.
fn new_card(take ranks: List<Rank>, take players: List<Player>, take terms: Terms) -> Card {
  card = Card.new(ranks, players, terms)
  if names.first_lookalike(card.players.map(player => player.name)) is some(name) {
    fail Invalid.repeated_name(name)
  }

  card
}
