import extra/term_ui as ui
import ./samples { finished_card, player }

fn drawn(scoring: Scoring, columns: Int) -> Frame {
  var frame = Frame.new((columns, height(scoring.card)))
  draw(edit frame, scoring)
  frame
}

fn lines(frame: Frame) -> List<Text> { frame.text().lines().map(line => "{line.trim_end()}") }

test "the grid shows scores, handicap strokes, totals and skins" {
  expect lines(drawn(Scoring.new(finished_card()), 78)) == [
    "Hole         1  2  3  4  Gross   Net",
    "Rank         2  4  1  3",
    "Ann          4  4  3  5     16    16",
    " hcp 0",
    "Bob          5  5  5  3     18    16",
    " hcp 2       •     •",
    "Cy           6  X  6  4   inc.  inc.",
    " hcp 5       •  • ••  •",
    "Skins        >  2  1  >",
  ]
}

test "only the selected box is highlighted" {
  var scoring = Scoring.new(finished_card())
  scoring.move_by(2, 1)
  expect ui.highlighted_text(drawn(scoring, 78)).trim() == "X"
}

test "wide numbers widen the columns, and a long name is cut" {
  card = Card.new([2, 1], [player("Bartholomew Jr", 7, "100 _"), player("Pro", -1, "_ _")])
  expect lines(drawn(Scoring.new(card), 78))[2..6] == [
    "Bartholome… 100   _    100    97",
    " hcp 7       3•  4•",
    "Pro           _   _",
    " hcp +1      +1",
  ]
}

test "a narrow grid turns to the page with the selected box" {
  var scoring = Scoring.new(finished_card())
  expect lines(drawn(scoring, 33))[0] == "Hole         1  2  3› Gross   Net"

  scoring.move_by(0, 3)
  expect lines(drawn(scoring, 33))[0] == "Hole      ‹  4  Gross   Net"
}
