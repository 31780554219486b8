import ./match_play { Standing }
import ./samples { finished_card, player }
import ./stroke_play { Total }

test "one card scores all three contests" {
  card = finished_card()
  expect card.is_finished()
  expect card.totals()
    == [Total { holes: 4, gross: 16, net: 16 }, Total { holes: 4, gross: 18, net: 16 }, none]
  expect card.matches() == [
    Match { first: 0, second: 1, standing: Standing { lead: 2, holes_left: 1, won_on: 2 } },
    Match { first: 0, second: 2, standing: Standing { lead: 3, holes_left: 1, won_on: 2 } },
    Match { first: 1, second: 2, standing: Standing { lead: 2, holes_left: 1, won_on: 2 } },
  ]
  expect card.skins().points == [3, 0, 0] and card.skins().carried == 1
}

test "correcting a score reopens a match" {
  var card = finished_card()
  card.write(0, 2, :holed(5))
  expect card.matches()[0].standing == Standing { lead: -1, holes_left: 0, won_on: 3 }

  card.write(0, 2, :blank)
  expect not card.is_finished()
}

test "a card is refused unless its holes and players make sense" {
  (ann, bob) = (player("Ann", 0, "_ _"), player("Bob", 0, "_ _"))
  expect Card.new([], [ann, bob]) fails Invalid.no_holes
  expect Card.new([2, 2], [ann, bob]) fails Invalid.repeated_rank(2)
  expect Card.new([1, 2], [ann]) fails Invalid.wrong_player_count
  expect Card.new([1, 2], [ann, bob, ann, bob, ann]) fails Invalid.wrong_player_count
  expect Card.new([1, 2], [ann, player(" ", 0, "_ _")]) fails Invalid.blank_name
  expect Card.new([1, 2], [ann, player("ANN", 0, "_ _")]) fails Invalid.repeated_name("ANN")
  expect Card.new([1, 2], [ann, player("Bob", 0, "_")]) fails Invalid.wrong_score_count("Bob")
}

// The scores are close together, so that ties are common.
table Box | score: Score {
  three   | :holed(3)
  four    | :holed(4)
  five    | :holed(5)
  six     | :holed(6)
  pick_up | :picked_up
}

type SmallHandicap = i32 where -3 <= it <= 12

// Worse than any adjusted score, which is how the model loses a hole that's picked up.
const picked_up_net = 1000

// Deals out the strokes one at a time: from the hardest hole, or back from the easiest.
fn model_nets(golfer: Player, ranks: [Rank]) -> List<Int> {
  var nets: List<Int> = golfer.scores.map(score => if score is :holed(n) { Int(n) } else { 0 })
  order = if golfer.handicap > 0 { ranks.sorted() } else { ranks.sorted().reversed() }
  for dealt in 0..Int(golfer.handicap).abs() {
    nets[ranks.find(order[dealt % order.size]) else panic("no rank")] -= Int(golfer.handicap).sign()
  }

  for hole, score in golfer.scores {
    if score is :picked_up { nets[hole] = picked_up_net }
  }

  nets
}

fn model_match(mine: [Int], theirs: [Int]) -> (Int, Int) {
  var lead = 0, played = 0
  while played < mine.size and lead.abs() <= mine.size - played {
    lead += (theirs[played] - mine[played]).sign()
    played += 1
  }

  (lead, mine.size - played)
}

fn model_points(nets: [List<Int>]) -> List<Int> {
  var points = List.filled(nets.size, 0), pot = 0
  for hole in 0..nets[0].size {
    pot += 1
    scores = nets.map(row => row[hole])
    ranked = scores.sorted()
    if ranked[0] < ranked[1] {
      points[scores.find(ranked[0]) else panic("no score")] += pot
      pot = 0
    }
  }

  points
}

test "a finished card agrees with a plain model of the spec" (
  holes: List<(u8, [Box; 4])>,
  handicaps: [SmallHandicap; 4],
) {
  if holes.is_empty() { return }
  ranks: List<Rank> = List.filled_by(holes.size, at => Int(holes[at].0) * holes.size + at + 1)
  players = List.filled_by(each(2, 3, 4), at => {
    Player { name: "P{at}", handicap: handicaps[at], scores: holes.map(hole => hole.1[at].score) }
  })

  card = Card.new(ranks, players)
  nets = players.map(golfer => model_nets(golfer, ranks))

  expect card.totals().map(total => total?.net)
    == nets.map(row => if row.has(picked_up_net) { none } else { some(row.sum()) })
  expect card.skins().points == model_points(nets)
  expect card.matches().size == players.size * (players.size - 1) / 2
  for game in card.matches() {
    expect (game.standing.lead, game.standing.holes_left)
      == model_match(nets[game.first], nets[game.second])
  }
}
