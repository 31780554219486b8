import ./matches
import ./samples { every_match, finished_card, four_ball, listing, player }

test "a card is refused unless its holes and players make sense" {
  (ann, bob) = (player("Ann", 0, "_ _"), player("Bob", 0, "_ _"))
  expect Card.new([], [ann, bob]) fails Invalid.no_holes
  expect Card.new([2, 2], [ann, bob]) fails Invalid.repeated_rank(2)
  expect Card.new([1, 2], [ann]) fails Invalid.wrong_player_count
  expect Card.new([1, 2], [ann, bob, ann, bob, ann]) fails Invalid.wrong_player_count
  expect Card.new([1, 2], [ann, player(" ", 0, "_ _")]) fails Invalid.missing_name
  expect Card.new([1, 2], [ann, player("ANN", 0, "_ _")]) fails Invalid.repeated_name("ANN")
  expect Card.new([1, 2], [ann, bob, ann]) fails Invalid.repeated_name("Ann")
  expect Card.new([1], [player("Zoë", 0, "_"), player("ZOË", 0, "_")]) fails Invalid.repeated_name(
    "ZOË"
  )
  expect Card.new([1, 2], [ann, player("Bob", 0, "_")]) fails Invalid.wrong_score_count("Bob")
}

test "a card is refused unless its players can play its matches" {
  card = finished_card()
  expect Card.new(card.ranks, card.players, listing("1v4")) fails Invalid.matches(:no_player(4))
  expect matches.standings(four_ball(listing(every_match))).size == 21
}

test "a course of one hole has no front and back" {
  players = [player("Ann", 0, "_"), player("Bob", 0, "_")]
  expect Card.new([1], players, Terms { has_front_and_back: true }) fails Invalid.no_back
}
