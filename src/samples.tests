// Cards for the tests of several modules.
import ./card { Card, Player }
import ./handicap { Handicap, Rank }
import ./pairing { Pairing }
import ./score { Gross, Score }
import ./terms { Terms }

// Reads scores such as "4 5 X _", where X is a pick-up and _ is a blank.
pub fn scores(text: Str) -> List<Score> {
  text.words().map(word => match word {
    "X" => Score.picked_up
    "_" => Score.blank
    else => Score.holed(Gross.of(word.to_int() else 0) else panic("{word} isn't a score"))
  })
}

pub fn player(name: Str, handicap: Handicap, boxes: Str) -> Player {
  Player { name, handicap, scores: scores(boxes) }
}

// Returns the ranks of a course whose holes get easier from the first to the last.
pub fn ranks_in_order(hole_count: Size) -> List<Rank> {
  List.filled_by(hole_count, at => Rank(at + 1))
}

// Returns a card with no scores, on which every handicap is 0.
pub fn blank_card(golfers: [Str] = ["Ann", "Bob"], hole_count: Size = 3) -> Card {
  Card.new(
    ranks_in_order(hole_count),
    golfers.map(name => player(name, 0, "_ ".repeat(hole_count))),
  )
}

// The adjusted scores are:
//
//     Ann  4 4 3 5
//     Bob  4 5 4 3
//     Cy   5 X 4 3
pub fn finished_card() -> Card {
  Card.new(
    [2, 4, 1, 3],
    [player("Ann", 0, "4 4 3 5"), player("Bob", 2, "5 5 5 3"), player("Cy", 5, "6 X 6 4")],
  )
}

pub fn listing(matches: Str) -> Terms { Terms { pairings: pairing.parse(matches) } }

// The best scores of Ann and Bob are 4 4 X 5, and those of Cy and Di are 5 5 X 4.
pub fn four_ball(terms: Terms) -> Card {
  players = [
    player("Ann", 0, "4 X X 5"),
    player("Bob", 0, "6 4 X 5"),
    player("Cy", 0, "5 5 X 4"),
    player("Di", 0, "5 5 X 6"),
  ]
  Card.new([1, 2, 3, 4], players, terms)
}

// A finished card with all three choices, to start a new round from.
pub fn last_week() -> Card {
  players = [player("Ann", -1, "4 4 4"), player("Bob", 4, "4 4 4"), player("Cy", 6, "4 4 4")]
  terms = Terms { ..listing("2v3, 1v2+3"), is_off_the_lowest: true, has_front_and_back: true }
  Card.new([3, 1, 2], players, terms)
}

// Ann wins the first ten holes of 18, and Bob wins the rest.
pub fn comeback() -> Card {
  players = [player("Ann", 0, "4 ".repeat(18)), player("Bob", 0, "5 ".repeat(10) + "3 ".repeat(8))]
  Card.new(ranks_in_order(18), players, Terms { has_front_and_back: true })
}

// The scores are close together, so that ties are common.
pub table CloseScore | score: Score {
  three              | :holed(3)
  four               | :holed(4)
  five               | :holed(5)
  six                | :holed(6)
  pick_up            | :picked_up
}

pub type SmallHandicap = i32 where -3 <= it <= 12

pub data SketchedHole { difficulty: u8, boxes: [CloseScore; 4] }

// What a test generates to get a valid card.
pub data Sketch {
  first_hole: SketchedHole,
  other_holes: List<SketchedHole>,
  handicaps: [SmallHandicap; 4],
  // These pick boxes, which are counted in the order that they're typed.
  stopped_at: u8,
  skipped: (u8, u8, u8),
}

pub type Stage = finished | under_way | with_gaps

const names: List<Text> = ["Ann", "Bob", "Cy", "Di"]

pub fn Sketch.card(self, player_count: Int, stage: Stage) -> Card {
  holes = [@first_hole] + @other_holes
  box_count = holes.size * player_count
  blanks: List<Int> = match stage {
    :finished => []
    :under_way => List.filled_by(@stopped_at % box_count + 1, back => box_count - 1 - back)
    :with_gaps => [@skipped.0, @skipped.1, @skipped.2].map(box => box % box_count)
  }

  ranks = List.filled_by(holes.size, at => Rank(Int(holes[at].difficulty) * holes.size + at + 1))
  players = List.filled_by(player_count, row => Player {
    name: names[row],
    handicap: @handicaps[row],
    scores: List.filled_by(holes.size, at => {
      if blanks.has(at * player_count + row) { Score.blank } else { holes[at].boxes[row].score }
    }),
  })

  Card.new(ranks, players)
}

// All 21 matches that four players can have, with their sides and partners in mixed order.
pub const every_match = [
  "1v2, 3v1, 1v4, 2v3, 4v2, 3v4, 1+2v3+4, 4+2v3+1, 1+4v3+2",
  "1v2+3, 4+2v1, 1v4+3, 3+1v2, 2v1+4, 3+4v2, 3v2+1, 1+4v3, 3v2+4, 1+2v4, 4v1+3, 3+2v4",
].join(", ")

pub type Picks = List<u8> where it.size <= 6

// What a test generates to get valid terms. `picks` choose among the matches that can be played.
pub data Agreement { picks: Picks, is_off_the_lowest: Bool, has_front_and_back: Bool }

// Returns the same card with these terms, except that one hole can't have a front and a back.
pub fn Agreement.on(self, card: Card) -> Card {
  playable = pairing.parse(every_match)
    .filter(game => (game.first + game.second).all(row => row < card.players.size))
  var pairings = List<Pairing>()
  for pick in @picks { pairings.push_unique(playable[pick % playable.size]) }
  terms = Terms {
    pairings,
    is_off_the_lowest: @is_off_the_lowest,
    has_front_and_back: @has_front_and_back and card.ranks.size > 1,
  }

  Card.new(card.ranks, card.players, terms)
}
