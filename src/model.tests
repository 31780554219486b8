// A slow, plain model of the spec. It borrows the program's types, but must never call its code,
// or one slip would change both.
import ./card { Card, Player }
import ./handicap { Rank }
import ./match_play { Standing }
import ./matches { Match }
import ./pairing { Pairing, Side }
import ./results { MatchResult, Results, SkinsResult, StrokeResult }
import ./score { Score }
import ./skins { Prize, Skins }
import ./stroke_play { Total }
import ./terms { Part, Terms }

// Deals out the strokes one at a time: from the hardest hole, or back from the easiest.
pub fn strokes(golfer: Player, ranks: [Rank]) -> List<Int> {
  var dealt = List.filled(ranks.size, 0)
  order = if golfer.handicap > 0 { ranks.sorted() } else { ranks.sorted().reversed() }
  for turn in 0..Int(golfer.handicap).abs() {
    dealt[ranks.find(order[turn % order.size]) else panic("no rank")] += Int(golfer.handicap).sign()
  }

  dealt
}

// Worse than any adjusted score, which is how the model loses a hole that's picked up.
const picked_up_net = 1000

// Returns each player's adjusted scores. A blank box has none.
fn nets(card: Card) -> List<List<Int?>> { nets_of(card.players, card.ranks) }

fn nets_of(players: [Player], ranks: [Rank]) -> List<List<Int?>> {
  players.map(golfer => {
    dealt = strokes(golfer, ranks)
    List.filled_by(dealt.size, hole => match golfer.scores[hole] {
      :blank => none
      :picked_up => some(picked_up_net)
      :holed(gross) => some(Int(gross) - dealt[hole])
    })
  })
}

pub fn totals(card: Card) -> List<Total?> {
  adjusted = nets(card)
  List.filled_by(card.players.size, row => {
    scores = card.players[row].scores
    if scores.has(:picked_up) { return none }
    some(Total {
      holes: scores.count(score => score is not :blank),
      gross: scores.sum(score => if score is :holed(gross) { Int(gross) } else { 0 }),
      net: adjusted[row].sum(net => net else 0),
    })
  })
}

pub fn pairings(card: Card) -> List<Pairing> {
  if not card.terms.pairings.is_empty() { return card.terms.pairings }
  pairs: List<(Size, Size)> = [(0, 1), (0, 2), (0, 3), (1, 2), (1, 3), (2, 3)]
  pairs
    .filter(((_, second)) => second < card.players.size)
    .map(((first, second)) => Pairing { first: [first], second: [second] })
}

// Returns the card's players with their handicaps for one match. Those outside it have 0.
pub fn players_for(card: Card, pairing: Pairing) -> List<Player> {
  rows = pairing.first + pairing.second
  lowest = rows.map(row => card.players[row].handicap).sorted()[0]
  var players = card.players
  for row, edit golfer in players {
    if card.terms.is_off_the_lowest { golfer.handicap -= lowest }
    if not rows.has(row) { golfer.handicap = 0 }
  }

  players
}

// Returns a side's best adjusted score on a hole, once all its players have finished it.
fn side_net(adjusted: [List<Int?>], side: Side, hole: Size) -> Int? {
  finished = side.filter_map(row => adjusted[row][hole])
  if finished.size == side.size { finished.min() } else { none }
}

fn standing(card: Card, pairing: Pairing, part: Part) -> Standing {
  adjusted = nets_of(players_for(card, pairing), card.ranks)
  holes = List
    .filled_by(card.ranks.size, hole => hole)
    .filter(hole => part is :overall or (part is :front) == (2 * hole < card.ranks.size))
  var now = Standing { lead: 0, holes_left: holes.size, won_on: none }
  for at, hole in holes {
    if now.won_on is none
        and side_net(adjusted, pairing.first, hole) is some(our_net)
        and side_net(adjusted, pairing.second, hole) is some(their_net) {
      now.lead += (their_net - our_net).sign()
      now.holes_left -= 1
      if now.lead.abs() > now.holes_left { now.won_on = at }
    }
  }

  now
}

pub fn matches(card: Card) -> List<Match> {
  parts: List<Part> = if card.terms.has_front_and_back {
    [:front, :back, :overall]
  } else {
    [:overall]
  }

  pairings(card).flat_map(pairing => {
    parts.map(part => Match { pairing, part, standing: standing(card, pairing, part) })
  })
}

pub fn skins(card: Card) -> Skins {
  adjusted = nets(card)
  var prizes = List<Prize>(), points = List.filled(adjusted.size, 0), pot = 0
  for hole in 0..card.ranks.size {
    scores = adjusted.filter_map(row => row[hole])
    if scores.size < adjusted.size { break }
    pot += 1
    ranked = scores.sorted()
    winner = if ranked[0] < ranked[1] { scores.find(ranked[0]) } else { none }
    prizes.push(Prize { points: pot, winner })
    if winner is some(row) { points[row] += replace(edit pot, 0) }
  }

  Skins { prizes, points, carried: pot }
}

// Lists the players from the lowest total up, and then those who have no place. Ties stay in the
// card's order.
fn stroke_results(card: Card) -> List<StrokeResult> {
  sums = totals(card)
  is_finished = nets(card).all(row => row.all(net => net is not none))
  ranked = sums.filter_map(total => total?.net).sorted()
  rows = List.filled_by(sums.size, row => StrokeResult {
    player: card.players[row].name,
    total: sums[row],
    place: if is_finished and sums[row] is some(total) {
      ranked.find(total.net).map(at => at + 1)
    } else {
      none
    },
  })

  places: List<Int?> = [1, 2, 3, 4, none]
  places.flat_map(place => rows.filter(row => row.place == place))
}

fn match_result(card: Card, game: Match) -> MatchResult {
  (lead, holes_left) = (game.standing.lead, game.standing.holes_left)
  var ours = game.pairing.first.map(row => card.players[row].name)
  var theirs = game.pairing.second.map(row => card.players[row].name)
  if lead < 0 { swap(edit ours, edit theirs) }
  var row = MatchResult {
    player: ours[0],
    partner: ours.get(1),
    opponent: theirs[0],
    opponents_partner: theirs.get(1),
    part: if card.terms == Terms {} { none } else { game.part },
    state: :playing,
    holes_up: max(lead, -lead),
    holes_left,
  }

  if row.holes_up > holes_left { row.state = :won }
  if lead == 0 and holes_left == 0 { row.state = :halved }
  row
}

pub fn results(card: Card) -> Results {
  settled = skins(card)
  var skins_rows = List<SkinsResult>()
  for points in reverse 0..=card.ranks.size {
    for row, golfer in card.players {
      if settled.points[row] == points {
        skins_rows.push(SkinsResult { player: golfer.name, points })
      }
    }
  }

  Results {
    stroke_play: stroke_results(card),
    matches: matches(card).map(game => match_result(card, game)),
    skins: skins_rows,
    unclaimed_skins: settled.carried,
  }
}

// Returns the ranks, the players and the terms of a new round in which nothing is corrected.
pub fn new_round(earlier: Card) -> (List<Rank>, List<Player>, Terms) {
  blanks = earlier.ranks.map(_ => Score.blank)
  (earlier.ranks, earlier.players.map(golfer => Player { ..golfer, scores: blanks }), earlier.terms)
}

// Returns the name and the hole of the box that a correction selects on this card, given those of
// the box that was selected.
pub fn selected_after_correction(card: Card, selected: (Text, Size)) -> (Text, Size) {
  var boxes = List<(Text, Size)>(), blanks = List<(Text, Size)>()
  for hole in 0..card.ranks.size {
    for golfer in card.players {
      boxes.push((golfer.name, hole))
      if golfer.scores[hole] is :blank { blanks.push((golfer.name, hole)) }
    }
  }

  onward = if boxes.find(selected) is some(at) { boxes[at..] } else { boxes[..0] }
  onward.first_where(box => blanks.has(box)) else blanks.first() else boxes[0]
}
