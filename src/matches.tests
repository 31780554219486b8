import ./card { Box }
import ./match_play { Standing }
import ./samples { finished_card, player }
import ./terms { Terms }

test "correcting a score reopens a match" {
  var card = finished_card()
  card.write(Box { player: 0, hole: 2 }, :holed(5))
  expect standings(card)[0].standing == Standing { lead: -1, holes_left: 0, won_on: 3 }

  card.write(Box { player: 0, hole: 2 }, :blank)
  expect not card.is_finished()
}

test "a match is won on the hole that settles it, even after a skipped one" {
  card = Card.new([1, 2, 3, 4], [player("Ann", 0, "_ 4 4 4"), player("Bob", 0, "4 5 5 5")])
  expect standings(card)[0].standing == Standing { lead: 3, holes_left: 1, won_on: 3 }
}

test "a skipped hole counts in its place, even if that changes an ended match's margin" {
  var card = Card.new([1, 2, 3, 4], [player("Ann", 0, "_ 4 4 4"), player("Bob", 0, "4 5 5 5")])
  card.write(Box { player: 0, hole: 0 }, :holed(5))
  expect standings(card)[0].standing == Standing { lead: 2, holes_left: 0, won_on: 3 }
}

test "off the lowest, a plus handicap adds to the other player's" {
  (low, high, gap) = each((-2, 10, 12), (i32.min_value(), i32.max_value(), 4_294_967_295))
  players = [player("Ann", low, "4 4"), player("Bob", high, "4 4")]
  card = Card.new([1, 2], players, Terms { is_off_the_lowest: true })
  game = standings(card)[0]
  expect handicap_in(card, game.pairing, 0) == 0 and handicap_in(card, game.pairing, 1) == gap
  expect game.standing.lead == -2
}
