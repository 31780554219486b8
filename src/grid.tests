import extra/term_ui as ui
import ./model
import ./samples { Agreement, Sketch, Stage, finished_card, player }

fn drawn(scoring: Scoring, columns: Int, shown: Pairing? = none) -> Frame {
  var frame = Frame.new((columns, height(scoring.card)))
  draw(edit frame, scoring, shown)
  frame
}

fn lines(frame: Frame) -> List<Text> { frame.text().lines().map(line => "{line.trim_end()}") }

test "the grid shows scores, handicap strokes, totals and skins" {
  expect lines(drawn(Scoring.new(finished_card()), 78)) == [
    "Hole         1  2  3  4  Gross   Net",
    "Rank         2  4  1  3",
    "Ann          4  4  3  5     16    16",
    " hcp 0",
    "Bob          5  5  5  3     18    16",
    " hcp 2       •     •",
    "Cy           6  X  6  4   inc.  inc.",
    " hcp 5       •  • ••  •",
    "Skins        >  2  1  >",
  ]
}

test "only the selected box is highlighted" {
  var scoring = Scoring.new(finished_card())
  scoring.move_by(2, 1)
  expect ui.highlighted_text(drawn(scoring, 78)).trim() == "X"
}

test "wide numbers widen the columns, and a long name is cut" {
  card = Card.new([2, 1], [player("Bartholomew Jr", 7, "100 _"), player("Pro", -1, "_ _")])
  expect lines(drawn(Scoring.new(card), 78))[2..6] == [
    "Bartholome… 100   _    100    97",
    " hcp 7       3•  4•",
    "Pro           _   _",
    " hcp +1      +1",
  ]
}

test "a narrow grid turns to the page with the selected box" {
  var scoring = Scoring.new(finished_card())
  expect lines(drawn(scoring, 33))[0] == "Hole         1  2  3› Gross   Net"

  scoring.move_by(0, 3)
  expect lines(drawn(scoring, 33))[0] == "Hole      ‹  4  Gross   Net"
}

fn words(line: Str) -> List<Text> { line.words().map(word => "{word}") }

test "each row of the grid has the model's figures" (sketch: Sketch, stage: Stage) {
  card = sketch.card(each(2, 3, 4), stage)

  // This is wide enough for every hole, even when long ranks widen the columns.
  rows = lines(drawn(Scoring.new(card), 30 + 8 * card.ranks.size)).map(line => words(line))
  totals = model.totals(card)
  for at, golfer in card.players {
    boxes: List<Text> = golfer.scores.map(score => match score {
      :blank => "_"
      :picked_up => "X"
      :holed(gross) => "{gross}"
    })

    sums: List<Text> = match totals[at] {
      none => ["inc.", "inc."]
      some(total) if total.holes == 0 => []
      some(total) => ["{total.gross}", "{total.net}"]
    }

    expect rows[2 + 2 * at] == [golfer.name] + boxes + sums
  }

  expect rows[rows.size - 1][1..] == model.skins(card).prizes
    .map(prize => if prize.winner is none { ">" } else { "{prize.points}" })
}

test "each hole shows the model's strokes, and underlines its winner" (
  sketch: Sketch,
  stage: Stage,
) {
  card = sketch.card(each(2, 3, 4), stage)
  prizes = model.skins(card).prizes
  for hole in 0..card.ranks.size {
    cells = hole_column(Scoring.new(card), contests.all_entries(card), contests.skins(card), hole)
    for at, golfer in card.players {
      expect cells[2 + 2 * at].style.underline
        == (prizes.get(hole) is some(prize) and prize.winner == at)
      expect cells[3 + 2 * at].text == match model.strokes(golfer, card.ranks)[hole] {
        0 => ""
        1 => "•"
        2 => "••"
        count if count < 0 => "+{-count}"
        count => "{count}•"
      }
    }
  }
}

test "a match changes only the rows of strokes, to the model's" (
  sketch: Sketch,
  stage: Stage,
  agreement: Agreement,
  pick: u8,
) {
  card = agreement.on(sketch.card(each(2, 3, 4), stage))
  game = card.pairings()[pick % card.pairings().size]
  columns = 30 + 8 * card.ranks.size
  var expected = lines(drawn(Scoring.new(card), columns)).map(line => words(line))
  for at, golfer in model.players_for(card, game) {
    marks = model.strokes(golfer, card.ranks).map(strokes => allowance_marks(strokes))
    label = if game.has(at) { "hcp {handicap_text(golfer.handicap)}" } else { "sits out" }
    expected[3 + 2 * at] = words("{label} {marks.join(" ")}")
  }

  expect lines(drawn(Scoring.new(card), columns, game)).map(line => words(line)) == expected
}
