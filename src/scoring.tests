import ./samples { finished_card, player, scores }

fn blank_card() -> Scoring {
  Scoring.new(Card.new([1, 2], [player("Ann", 0, "_ _"), player("Bob", 0, "_ _")]))
}

fn Scoring.shows(self, ann: Str, bob: Str) -> Bool {
  @card.players.map(each => each.scores) == [scores(ann), scores(bob)]
}

test "scores fill a hole, then the next, and stop at the last box" {
  var scoring = blank_card()
  scoring.type_digit(4)
  scoring.pick_up()
  scoring.type_digit(3)
  scoring.type_digit(9)
  expect scoring.shows("4 3", "X 9") and scoring.selected == Box { player: 1, hole: 1 }
}

test "a 1 starts a score of 10 to 19, unless the selection moves first" {
  var scoring = blank_card()
  for digit in [1, 0, 1, 1, 1] { scoring.type_digit(digit) }
  scoring.enter()
  scoring.type_digit(4)
  expect scoring.shows("10 1", "11 4")
}

test "0 isn't a score" {
  var scoring = blank_card()
  scoring.type_digit(0)
  expect scoring == blank_card()
}

test "strokes can be added past 19, but not taken below 1 or added to a blank" {
  var scoring = blank_card()
  scoring.add_strokes(1)
  expect scoring == blank_card()

  scoring.type_digit(1)
  scoring.add_strokes(-1)
  expect scoring.shows("1 _", "_ _")

  for _ in 0..20 { scoring.add_strokes(1) }
  expect scoring.shows("21 _", "_ _")
}

test "backspace takes back the last score, and no more" {
  var scoring = blank_card()
  for digit in [4, 5, 6] { scoring.type_digit(digit) }
  scoring.backspace()
  expect scoring.shows("4 _", "5 _")

  for _ in 0..4 { scoring.backspace() }
  expect scoring.shows("4 _", "5 _") and scoring.selected == Box { player: 0, hole: 1 }
}

test "a round carries on at its first blank box" {
  var card = finished_card()
  card.write(Box { player: 0, hole: 3 }, :blank)
  card.write(Box { player: 2, hole: 1 }, :blank)
  scoring = Scoring.new(card)
  expect scoring.selected == Box { player: 2, hole: 1 }
}
