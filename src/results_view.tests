import ./model
import ./card { Player }
import ./samples {
  Agreement, Sketch, Stage, comeback, every_match, finished_card, four_ball, listing, player,
}
import ./terms { Terms }

fn drawn(card: Card) -> List<Text> {
  var session = ui.Session.new((80, 6))
  frame = session.render((edit provider) => with ui.View = edit provider { show(card) })
  frame.text().lines()[1..5].map(row => "{row}")
}

test "a finished card shows who won each contest" {
  expect drawn(finished_card()) == [
    "│1. Ann          net 16││Ann beat Bob                   2 & 1││Ann            3│",
    "│1. Bob          net 16││Ann beat Cy                    3 & 1││Bob            0│",
    "│Cy          incomplete││Bob beat Cy                    2 & 1││Cy             0│",
    "│                      ││                                    ││Unclaimed      1│",
  ]
}

test "a round in play shows who leads, and what the next skin is worth" {
  players = [player("Ann", 0, "4 5 _"), player("Bob", 0, "4 4 _"), player("Cy", 0, "4 _ _")]
  expect drawn(Card.new([1, 2, 3], players)) == [
    "│Ann           9 thru 2││Bob leads Ann           1 up, 1 left││Ann            0│",
    "│Bob           8 thru 2││Ann v Cy               level, 2 left││Bob            0│",
    "│Cy            4 thru 1││Bob v Cy               level, 2 left││Cy             0│",
    "│                      ││                                    ││Hole 2 worth   2│",
  ]
}

test "long names leave room for each other and for the result" {
  players = [
    player("Bartholomew Featherstonehaugh", 0, "4"),
    player("Maximiliana Cholmondeley", 0, "5"),
    player("Cy", 0, "4"),
  ]
  rows = drawn(Card.new([1], players))
  expect rows[0].contains("│Bartholomew… beat Maximiliana … 1 up│")
  expect rows[1].contains("│Bartholomew Feathers… tied Cy halved│")
}

test "a match between two Michaels shows which of them leads" {
  (ahead, behind) = ("4 _", "5 _")
  first_leads =
    Card.new([1, 2], [player("Michael Boyd", 0, ahead), player("Michael Shaw", 0, behind)])
  second_leads =
    Card.new([1, 2], [player("Michael Boyd", 0, behind), player("Michael Shaw", 0, ahead)])
  expect panel_lines(drawn(first_leads).join("\n"), 1)
    != panel_lines(drawn(second_leads).join("\n"), 1)
}

// Returns the lines of the first, second or third panel, with single spaces.
fn panel_lines(screen: Str, panel: Size) -> List<Text> {
  screen.lines()
    .filter_map(
      row => row.split_text("│").get(1 + 2 * panel).map(cell => cell.words().list().join(" "))
    )
    .filter(text => not text.is_empty())
}

fn stroke_words(row: StrokeResult) -> Text {
  match (row.total, row.place) {
    (none, _) => "{row.player} incomplete"
    (some(total), none) => "{row.player} {total.net} thru {total.holes}"
    (some(total), some(place)) => "{place}. {row.player} net {total.net}"
  }
}

fn match_words(row: MatchResult) -> Text {
  match (row.holes_up, row.holes_left) {
    (0, 0) => "{row.player} tied {row.opponent} halved"
    (0, left) => "{row.player} v {row.opponent} level, {left} left"
    (up, 0) => "{row.player} beat {row.opponent} {up} up"
    (up, left) if up > left => "{row.player} beat {row.opponent} {up} & {left}"
    (up, left) => "{row.player} leads {row.opponent} {up} up, {left} left"
  }
}

test "the panels show the model's results" (sketch: Sketch, stage: Stage) {
  card = sketch.card(each(2, 3, 4), stage)

  // This is wide enough that no label is cut, even on a card of hundreds of holes.
  var session = ui.Session.new((120, 9))
  screen = session.render((edit provider) => with ui.View = edit provider { show(card) }).text()
  expected = model.results(card)
  expect panel_lines(screen, 0) == expected.stroke_play.map(row => stroke_words(row))
  expect panel_lines(screen, 1) == expected.matches.map(row => match_words(row))

  var skins = expected.skins.map(row => "{row.player} {row.points}")
  carried = expected.unclaimed_skins
  if stage is not :finished {
    skins.push("Hole {model.skins(card).prizes.size + 1} worth {carried + 1}")
  } else if carried > 0 {
    skins.push("Unclaimed {carried}")
  }

  expect panel_lines(screen, 2) == skins
}

// Returns the middle panel's title and lines, in the room that four players leave at 80 by 24.
fn matches_shown(card: Card) -> (Text, List<Text>) {
  var session = ui.Session.new((80, 9))
  screen = session.render((edit provider) => with ui.View = edit provider { show(card) }).text()
  (screen.lines()[0], panel_lines(screen, 1))
}

test "a result names both partners" {
  expect matches_shown(four_ball(listing("3+4v1+2, 4v1+3"))).1
    == ["Ann+Bob beat Cy+Di 2 & 1", "Ann+Cy beat Di 2 up"]
}

test "each of three results names its part" {
  expect matches_shown(comeback()).1
    == ["Ann beat Bob front 5 & 4", "Bob beat Ann back 4 & 3", "Ann beat Bob overall 10 & 8"]
}

// Returns a card of 18 holes, on the first of which each player has beaten the ones below.
fn after_one_hole(golfers: [Str], terms: Terms) -> Card {
  players =
    List.filled_by(golfers.size, row => player(golfers[row], 0, "{3 + row}" + " _".repeat(17)))
  Card.new(comeback().ranks, players, terms)
}

test "a result that's too long for one row takes two, and the title counts those left out" {
  terms = Terms { ..listing("3+4v1+2, 1v3"), has_front_and_back: true }
  (title, lines) = matches_shown(after_one_hole(["Ann", "Bob", "Cy", "Diana"], terms))
  expect title.contains("Matches (2 not shown")
  expect lines == [
    "Ann+Bob lead Cy+Diana",
    "front 1 up, 8 left",
    "Cy+Diana v Ann+Bob",
    "back level, 9 left",
    "Ann+Bob lead Cy+Diana",
    "overall 1 up, 17 left",
    "Ann leads Cy front 1 up, 8 left",
  ]
}

test "a name with a + in it isn't taken for two partners" {
  golfers = ["Ann", "Bob", "Ann+Bob", "Di"]
  expect matches_shown(after_one_hole(golfers, listing("1+2v4, 3v4"))).1
    == ["Ann+Bob lead Di 1 up, 17 left", "#3 Ann… leads Di 1 up, 17 left"]
  expect matches_shown(after_one_hole(golfers, listing("3v4"))).1
    == ["Ann+Bob leads Di 1 up, 17 left"]
}

test "four alike names can be told apart in one result" {
  golfers = ["Christopher Lee", "Christopher Ray", "Christopher Rowe", "Christine Featherstone"]
  expect matches_shown(after_one_hole(golfers, listing("1+3v2+4"))).1
    == ["C.L.+#3 Christ… lead #2 Chr…+C.F.", "1 up, 17 left"]
}

fn agreed_words(card: Card, row: MatchResult) -> Text {
  player = row.player + (row.partner.map(name => "+{name}") else "")
  opponent = row.opponent + (row.opponents_partner.map(name => "+{name}") else "")
  words = match_words(MatchResult { ..row, player, opponent })
  (sides, some(standing)) = words.cut_text(" {opponent} ") else panic("it has no opponent")
  part = if card.terms.has_front_and_back and row.part is some(holes) { " {holes}" } else { "" }
  leaders = if row.partner is none { "{sides}" } else { sides.replace("leads", "lead") }
  "{leaders} {opponent}{part} {standing}"
}

test "the panel shows the model's first results whole, and counts the rest" (
  sketch: Sketch,
  stage: Stage,
  agreement: Agreement,
) {
  card = agreement.on(sketch.card(each(2, 3, 4), stage))
  expected = model.results(card).matches.map(row => agreed_words(card, row))
  (title, lines) = matches_shown(card)
  count =
    lines.join(" ").words().list().count(word => word is "v" | "lead" | "leads" | "beat" | "tied")
  expect count >= min(expected.size, 3) and lines.join(" ") == expected[..count].join(" ")
  expect if count == expected.size {
    not title.contains("not shown")
  } else {
    title.contains("({expected.size - count} not shown")
  }
}
