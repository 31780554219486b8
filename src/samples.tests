// Cards for the tests of several modules.
import ./card { Card, Player }
import ./handicap { Handicap }
import ./score { Gross, Score }

// Reads scores such as "4 5 X _", where X is a pick-up and _ is a blank.
pub fn scores(text: Str) -> List<Score> {
  text.words().map(word => match word {
    "X" => Score.picked_up
    "_" => Score.blank
    else => Score.holed(Gross.of(word.to_int() else 0) else panic("{word} isn't a score"))
  })
}

pub fn player(name: Str, handicap: Handicap, boxes: Str) -> Player {
  Player { name, handicap, scores: scores(boxes) }
}

// The adjusted scores are:
//
//     Ann  4 4 3 5
//     Bob  4 5 4 3
//     Cy   5 X 4 3
pub fn finished_card() -> Card {
  Card.new(
    [2, 4, 1, 3],
    [player("Ann", 0, "4 4 3 5"), player("Bob", 2, "5 5 5 3"), player("Cy", 5, "6 X 6 4")],
  )
}
