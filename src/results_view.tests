import ./samples { finished_card, player }

fn drawn(card: Card) -> List<Text> {
  var session = ui.Session.new((80, 6))
  frame = session.render((edit provider) => with ui.View = edit provider { show(card) })
  frame.text().lines()[1..5].map(row => "{row}")
}

test "a finished card shows who won each contest" {
  expect drawn(finished_card()) == [
    "│1. Ann          net 16││Ann beat Bob                   2 & 1││Ann            3│",
    "│1. Bob          net 16││Ann beat Cy                    3 & 1││Bob            0│",
    "│Cy          incomplete││Bob beat Cy                    2 & 1││Cy             0│",
    "│                      ││                                    ││Unclaimed      1│",
  ]
}

test "a round in play shows who leads, and what the next skin is worth" {
  players = [player("Ann", 0, "4 5 _"), player("Bob", 0, "4 4 _"), player("Cy", 0, "4 _ _")]
  expect drawn(Card.new([1, 2, 3], players)) == [
    "│Ann           9 thru 2││Bob leads Ann           1 up, 1 left││Ann            0│",
    "│Bob           8 thru 2││Ann v Cy               level, 2 left││Bob            0│",
    "│Cy            4 thru 1││Bob v Cy               level, 2 left││Cy             0│",
    "│                      ││                                    ││Hole 2 worth   2│",
  ]
}

test "long names leave room for each other and for the result" {
  players = [
    player("Bartholomew Featherstonehaugh", 0, "4"),
    player("Maximiliana Cholmondeley", 0, "5"),
    player("Cy", 0, "4"),
  ]
  rows = drawn(Card.new([1], players))
  expect rows[0].contains("│Bartholomew… beat Maximiliana … 1 up│")
  expect rows[1].contains("│Bartholomew Feathers… tied Cy halved│")
}
