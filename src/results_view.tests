import ./model
import ./samples { Sketch, Stage, finished_card, player }

fn drawn(card: Card) -> List<Text> {
  var session = ui.Session.new((80, 6))
  frame = session.render((edit provider) => with ui.View = edit provider { show(card) })
  frame.text().lines()[1..5].map(row => "{row}")
}

test "a finished card shows who won each contest" {
  expect drawn(finished_card()) == [
    "│1. Ann          net 16││Ann beat Bob                   2 & 1││Ann            3│",
    "│1. Bob          net 16││Ann beat Cy                    3 & 1││Bob            0│",
    "│Cy          incomplete││Bob beat Cy                    2 & 1││Cy             0│",
    "│                      ││                                    ││Unclaimed      1│",
  ]
}

test "a round in play shows who leads, and what the next skin is worth" {
  players = [player("Ann", 0, "4 5 _"), player("Bob", 0, "4 4 _"), player("Cy", 0, "4 _ _")]
  expect drawn(Card.new([1, 2, 3], players)) == [
    "│Ann           9 thru 2││Bob leads Ann           1 up, 1 left││Ann            0│",
    "│Bob           8 thru 2││Ann v Cy               level, 2 left││Bob            0│",
    "│Cy            4 thru 1││Bob v Cy               level, 2 left││Cy             0│",
    "│                      ││                                    ││Hole 2 worth   2│",
  ]
}

test "long names leave room for each other and for the result" {
  players = [
    player("Bartholomew Featherstonehaugh", 0, "4"),
    player("Maximiliana Cholmondeley", 0, "5"),
    player("Cy", 0, "4"),
  ]
  rows = drawn(Card.new([1], players))
  expect rows[0].contains("│Bartholomew… beat Maximiliana … 1 up│")
  expect rows[1].contains("│Bartholomew Feathers… tied Cy halved│")
}

test "a match between two Michaels shows which of them leads" {
  (ahead, behind) = ("4 _", "5 _")
  first_leads =
    Card.new([1, 2], [player("Michael Boyd", 0, ahead), player("Michael Shaw", 0, behind)])
  second_leads =
    Card.new([1, 2], [player("Michael Boyd", 0, behind), player("Michael Shaw", 0, ahead)])
  expect panel_lines(drawn(first_leads).join("\n"), 1)
    != panel_lines(drawn(second_leads).join("\n"), 1)
}

// Returns the lines of the first, second or third panel, with single spaces.
fn panel_lines(screen: Str, panel: Size) -> List<Text> {
  screen.lines()
    .filter_map(
      row => row.split_text("│").get(1 + 2 * panel).map(cell => cell.words().list().join(" "))
    )
    .filter(text => not text.is_empty())
}

fn stroke_words(row: StrokeResult) -> Text {
  match (row.total, row.place) {
    (none, _) => "{row.player} incomplete"
    (some(total), none) => "{row.player} {total.net} thru {total.holes}"
    (some(total), some(place)) => "{place}. {row.player} net {total.net}"
  }
}

fn match_words(row: MatchResult) -> Text {
  match (row.holes_up, row.holes_left) {
    (0, 0) => "{row.player} tied {row.opponent} halved"
    (0, left) => "{row.player} v {row.opponent} level, {left} left"
    (up, 0) => "{row.player} beat {row.opponent} {up} up"
    (up, left) if up > left => "{row.player} beat {row.opponent} {up} & {left}"
    (up, left) => "{row.player} leads {row.opponent} {up} up, {left} left"
  }
}

test "the panels show the model's results" (sketch: Sketch, stage: Stage) {
  card = sketch.card(each(2, 3, 4), stage)

  // This is wide enough that no label is cut, even on a card of hundreds of holes.
  var session = ui.Session.new((120, 9))
  screen = session.render((edit provider) => with ui.View = edit provider { show(card) }).text()
  expected = model.results(card)
  expect panel_lines(screen, 0) == expected.stroke_play.map(row => stroke_words(row))
  expect panel_lines(screen, 1) == expected.matches.map(row => match_words(row))

  var skins = expected.skins.map(row => "{row.player} {row.points}")
  carried = expected.unclaimed_skins
  if stage is not :finished {
    skins.push("Hole {model.skins(card).prizes.size + 1} worth {carried + 1}")
  } else if carried > 0 {
    skins.push("Unclaimed {carried}")
  }

  expect panel_lines(screen, 2) == skins
}
