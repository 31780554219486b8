// Starting a new round from an earlier card.
import ./card { Box, Card }
import ./keys { enter_through, escape, remove_player, set_ranks, submit }
import ./model
import ./samples { Agreement, Sketch, Stage, last_week, listing, player }
import ./screens { Screen, stroke_rows }

test "a new round opens on the earlier card's form, which Esc doesn't leave" {
  screen = Screen.new_round(last_week()).after(each("", escape))
  words = screen.text.words().list().join(" ")
  for text in ["3 1 2", "1 Ann +1", "2 Bob 4", "3 Cy 6", "2 v 3, 1 v 2+3"] {
    expect words.contains(text)
  }

  expect screen.text.count("[x]") == 2 and not screen.text.contains("cancel")
  expect screen.app.scoring is none
}

test "a new round has blank boxes, its strokes in place and every match level" {
  screen = Screen.new_round(last_week()).after(submit).text
  expect screen.count(" _") == 9 and screen.contains("Hole 1: Ann gives back 1 stroke")
  expect stroke_rows(screen) == ["hcp +1     +1", "hcp 4       • ••  •", "hcp 6      •• •• ••"]
  expect screen.count("level") == 6
}

test "a new round can drop a player and holes that had scores" {
  players = ["Ann", "Bob", "Cy"].map(name => player(name, 0, "4 5 _"))
  earlier = Card.new([1, 2, 3], players, listing("1v3"))
  screen = Screen.new_round(earlier).after(set_ranks("1") + remove_player(row: 2) + submit)
  expect screen.scoring().card
    == Card.new([1], [player("Ann", 0, "_"), player("Cy", 0, "_")], listing("1v2"))
  expect screen.text.contains("Ann v Cy") and screen.text.count("level") == 1
}

// Returns the card that Enter alone leads to from a new round's form, with its selected box.
fn uncorrected_round(earlier: Card) -> (Card, Box) {
  scoring = Screen.new_round(earlier).after(enter_through(earlier.players.size)).scoring()
  (scoring.card, scoring.selected)
}

test "going through a new round's form changes nothing in it" (
  sketch: Sketch,
  stage: Stage,
  agreement: Agreement,
) {
  earlier = agreement.on(sketch.card(each(2, 3, 4), stage))
  (card, selected) = uncorrected_round(earlier)
  expect (card.ranks, card.players, card.terms) == model.new_round(earlier)
  expect selected == Box { player: 0, hole: 0 }
}

test "a name that was edited by hand comes over, less the spaces around it" (middle: Text) {
  name = "A{each(middle, "\t\r\n\x1b[2J\u{9b}", "long ".repeat(100))}n"
  (card, _) = uncorrected_round(Card.new([1], [player(" {name} ", 0, "4"), player("Bob", 0, "5")]))
  expect card.players == [player(name, 0, "_"), player("Bob", 0, "_")]
}
