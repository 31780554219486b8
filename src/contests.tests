// These score all three contests on one card.
import ./match_play { Standing }
import ./matches
import ./model
import ./pairing { Pairing }
import ./samples { Agreement, Sketch, Stage, finished_card, player }
import ./stroke_play { Total }

test "one card scores all three contests" {
  card = finished_card()
  expect card.is_finished()
  expect totals(card)
    == [Total { holes: 4, gross: 16, net: 16 }, Total { holes: 4, gross: 18, net: 16 }, none]
  expect matches.standings(card).map(game => (game.pairing, game.standing)) == [
    (Pairing { first: [0], second: [1] }, Standing { lead: 2, holes_left: 1, won_on: 2 }),
    (Pairing { first: [0], second: [2] }, Standing { lead: 3, holes_left: 1, won_on: 2 }),
    (Pairing { first: [1], second: [2] }, Standing { lead: 2, holes_left: 1, won_on: 2 }),
  ]
  expect skins(card).points == [3, 0, 0] and skins(card).carried == 1
}

test "a hole on which everyone picks up is halved, and its point carries" {
  card = Card.new([1, 2], [player("Ann", 0, "X 4"), player("Bob", 1, "X 5")])
  expect matches.standings(card)[0].standing == Standing { lead: 1, holes_left: 0, won_on: 1 }
  expect skins(card).points == [2, 0]
}

test "a card agrees with a plain model of the spec, at any stage of the round" (sketch: Sketch) {
  card = sketch.card(each(2, 3, 4), each(Stage.all))
  expect all_entries(card).map(row => row.map(entry => entry.allowance))
    == card.players.map(golfer => model.strokes(golfer, card.ranks))
  expect totals(card) == model.totals(card)
  expect matches.standings(card) == model.matches(card)
  expect skins(card) == model.skins(card)
}

test "agreed matches follow the model, and leave the other contests alone" (
  sketch: Sketch,
  agreement: Agreement,
) {
  usual = sketch.card(each(2, 3, 4), each(Stage.all))
  card = agreement.on(usual)
  expect matches.standings(card) == model.matches(card)
  for game in card.pairings() {
    for row, golfer in model.players_for(card, game) {
      expect matches.entries_in(card, game, row).map(entry => entry.allowance)
        == model.strokes(golfer, card.ranks)
    }
  }

  expect totals(card) == totals(usual) and skins(card) == skins(usual)
}
