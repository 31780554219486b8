import ./card { Box }
import ./model
import ./samples { Agreement, Sketch, Stage, comeback, finished_card, four_ball, listing, player }
import ./terms { Terms }

test "a finished card has a result for every contest" {
  results = Results.of(finished_card())
  expect results.stroke_play.map(row => (row.player, row.place))
    == [("Ann", 1), ("Bob", 1), ("Cy", none)]
  expect results.matches[1]
    == MatchResult { player: "Ann", opponent: "Cy", state: :won, holes_up: 3, holes_left: 1 }
  expect results.skins.map(row => row.points) == [3, 0, 0] and results.unclaimed_skins == 1
}

test "whoever is ahead is named first" {
  results = Results.of(Card.new([1, 2], [player("Ann", 0, "5 4"), player("Bob", 0, "4 4")]))
  expect results.stroke_play.map(row => (row.player, row.place)) == [("Bob", 1), ("Ann", 2)]
  expect results.matches
    == [MatchResult { player: "Bob", opponent: "Ann", state: :won, holes_up: 1, holes_left: 0 }]
  expect results.skins[0] == SkinsResult { player: "Bob", points: 1 }
}

test "nobody wins stroke play by having played fewer holes" {
  results = Results.of(Card.new([1, 2], [player("Ann", 0, "4 4"), player("Bob", 0, "5 _")]))
  expect results.stroke_play.all(row => row.place is none)
  expect results.matches[0].state is :playing
}

test "a match that's level after the last hole is halved" {
  results = Results.of(Card.new([1, 2], [player("Ann", 0, "4 X"), player("Bob", 0, "5 9")]))
  expect results.matches[0].state is :halved
}

test "each of four players has their own points and place" {
  results = Results.of(
    Card.new(
      [1, 2, 3, 4, 5, 6],
      [
        player("Ann", 0, "4 4 4 4 4 4"),
        player("Bob", 0, "3 4 4 4 4 6"),
        player("Cy", 0, "4 4 3 4 4 4"),
        player("Di", 0, "4 4 4 4 4 2"),
      ],
    )
  )
  expect results.skins.map(row => (row.player, row.points))
    == [("Di", 3), ("Cy", 2), ("Bob", 1), ("Ann", 0)]
  expect results.stroke_play.map(row => (row.player, row.place))
    == [("Di", 1), ("Cy", 2), ("Ann", 3), ("Bob", 4)]
}

test "the results agree with a plain model of the spec" (sketch: Sketch, agreement: Agreement) {
  card = sketch.card(each(2, 3, 4), each(Stage.all))
  expect Results.of(card) == model.results(card)
  expect Results.of(agreement.on(card)) == model.results(agreement.on(card))
}

// Lists each match result's names, with the holes up and the holes left.
fn margins(card: Card) -> List<(Text, Int, Int)> {
  Results.of(card).matches.map(row => {
    names: List<Text?> = [row.player, row.partner, "v", row.opponent, row.opponents_partner]
    (names.filter_map(name => name).join(" "), row.holes_up, row.holes_left)
  })
}

test "a side's best score counts, even if its other player picks up" {
  card = four_ball(listing(each("1+2 v 3+4", "3+4 v 1+2")))
  expect margins(card) == [("Ann Bob v Cy Di", 2, 1)]

  results = Results.of(card)
  expect results.matches[0].state is :won and results.stroke_play.all(row => row.total is none)
  expect results.skins.map(row => (row.player, row.points))
    == [("Cy", 2), ("Ann", 1), ("Bob", 1), ("Di", 0)]
}

test "a hole counts in a match once all of that match's players have finished it" {
  players = [
    player("Ann", 0, "4 _ _ _"),
    player("Bob", 0, "6 _ _ _"),
    player("Cy", 0, "5 _ _ _"),
    player("Di", 0, "_ _ _ _"),
  ]
  expect margins(Card.new([1, 2, 3, 4], players, listing("1+2v3+4, 3v1")))
    == [("Ann Bob v Cy Di", 0, 4), ("Ann v Cy", 1, 3)]
}

test "playing off the lowest can change a match, but not the other contests" {
  (is_off_the_lowest, holes_up) = each((false, 1), (true, 0))
  players = [player("Ann", 1, "4 4 4"), player("Bob", 2, "4 6 4")]
  card = Card.new([1, 2, 3], players, Terms { is_off_the_lowest })
  expect margins(card) == [("Ann v Bob", holes_up, 0)]

  results = Results.of(card)
  expect results.stroke_play.map(row => (row.player, row.total?.net)) == [("Ann", 11), ("Bob", 12)]
  expect results.skins[0] == SkinsResult { player: "Ann", points: 2 }
  expect results.unclaimed_skins == 1
}

test "the back goes on after the overall is won" {
  expect margins(comeback()) == [("Ann v Bob", 5, 4), ("Bob v Ann", 4, 3), ("Ann v Bob", 10, 8)]
  expect Results.of(comeback()).matches.map(row => (row.part, row.state))
    == [(:front, :won), (:back, :won), (:overall, :won)]
}

test "the front has the odd hole, and strokes stay where they fall on the whole card" {
  players = [player("Ann", 0, "4 4 4 4 4"), player("Bob", 2, "4 4 4 4 4")]
  var card = Card.new([4, 5, 3, 1, 2], players, Terms { has_front_and_back: true })
  expect margins(card) == [("Ann v Bob", 0, 0), ("Bob v Ann", 2, 0), ("Bob v Ann", 2, 0)]

  card.write(Box { player: 0, hole: 2 }, :blank)
  expect margins(card)[..2] == [("Ann v Bob", 0, 1), ("Bob v Ann", 2, 0)]
}
