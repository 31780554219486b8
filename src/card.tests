import ./match_play { Standing }
import ./matches
import ./model
import ./samples {
  Agreement, Sketch, Stage, every_match, finished_card, four_ball, listing, player,
}
import ./stroke_play { Total }

test "one card scores all three contests" {
  card = finished_card()
  expect card.is_finished()
  expect card.totals()
    == [Total { holes: 4, gross: 16, net: 16 }, Total { holes: 4, gross: 18, net: 16 }, none]
  expect matches.standings(card).map(game => (game.pairing, game.standing)) == [
    (Pairing { first: [0], second: [1] }, Standing { lead: 2, holes_left: 1, won_on: 2 }),
    (Pairing { first: [0], second: [2] }, Standing { lead: 3, holes_left: 1, won_on: 2 }),
    (Pairing { first: [1], second: [2] }, Standing { lead: 2, holes_left: 1, won_on: 2 }),
  ]
  expect card.skins().points == [3, 0, 0] and card.skins().carried == 1
}

test "correcting a score reopens a match" {
  var card = finished_card()
  card.write(Box { player: 0, hole: 2 }, :holed(5))
  expect matches.standings(card)[0].standing == Standing { lead: -1, holes_left: 0, won_on: 3 }

  card.write(Box { player: 0, hole: 2 }, :blank)
  expect not card.is_finished()
}

test "a card is refused unless its holes and players make sense" {
  (ann, bob) = (player("Ann", 0, "_ _"), player("Bob", 0, "_ _"))
  expect Card.new([], [ann, bob]) fails Invalid.no_holes
  expect Card.new([2, 2], [ann, bob]) fails Invalid.repeated_rank(2)
  expect Card.new([1, 2], [ann]) fails Invalid.wrong_player_count
  expect Card.new([1, 2], [ann, bob, ann, bob, ann]) fails Invalid.wrong_player_count
  expect Card.new([1, 2], [ann, player(" ", 0, "_ _")]) fails Invalid.missing_name
  expect Card.new([1, 2], [ann, player("ANN", 0, "_ _")]) fails Invalid.repeated_name("ANN")
  expect Card.new([1, 2], [ann, bob, ann]) fails Invalid.repeated_name("Ann")
  expect Card.new([1], [player("Zoë", 0, "_"), player("ZOË", 0, "_")]) fails Invalid.repeated_name(
    "ZOË"
  )
  expect Card.new([1, 2], [ann, player("Bob", 0, "_")]) fails Invalid.wrong_score_count("Bob")
}

test "a hole on which everyone picks up is halved, and its point carries" {
  card = Card.new([1, 2], [player("Ann", 0, "X 4"), player("Bob", 1, "X 5")])
  expect matches.standings(card)[0].standing == Standing { lead: 1, holes_left: 0, won_on: 1 }
  expect card.skins().points == [2, 0]
}

test "a card agrees with a plain model of the spec, at any stage of the round" (sketch: Sketch) {
  card = sketch.card(each(2, 3, 4), each(Stage.all))
  expect card.all_entries().map(row => row.map(entry => entry.allowance))
    == card.players.map(golfer => model.strokes(golfer, card.ranks))
  expect card.totals() == model.totals(card)
  expect matches.standings(card) == model.matches(card)
  expect card.skins() == model.skins(card)
}

test "a card is refused unless its players can play its matches" {
  card = finished_card()
  expect Card.new(card.ranks, card.players, listing("1v4")) fails Invalid.matches(:no_player(4))
  expect matches.standings(four_ball(listing(every_match))).size == 21
}

test "agreed matches follow the model, and leave the other contests alone" (
  sketch: Sketch,
  agreement: Agreement,
) {
  usual = sketch.card(each(2, 3, 4), each(Stage.all))
  card = agreement.on(usual)
  expect matches.standings(card) == model.matches(card)
  for game in card.pairings() {
    for row, golfer in model.players_for(card, game) {
      expect matches.entries_in(card, game, row).map(entry => entry.allowance)
        == model.strokes(golfer, card.ranks)
    }
  }

  expect card.totals() == usual.totals() and card.skins() == usual.skins()
}

test "a course of one hole has no front and back" {
  players = [player("Ann", 0, "_"), player("Bob", 0, "_")]
  expect Card.new([1], players, Terms { has_front_and_back: true }) fails Invalid.no_back
}
