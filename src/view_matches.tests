// Showing one match at a time, with `m`.
import ./card { Card }
import ./keys {
  backspace, correct, escape, fill_in, open_form, set_matches, submit, tick_off_the_lowest, up,
}
import ./samples { Agreement, every_match, four_ball, listing }
import ./screens { Screen, full_disk, screen_after, setup_keys, stroke_rows }
import ./terms { Terms }

with Fs, Disk, FileInfo, FileControl = full_disk()

const agreed_keys = fill_in("3 1 2", [("Ann", "+1"), ("Bob", "4"), ("Cy", "6")])
  + set_matches("2v3, 1v2+3")
  + tick_off_the_lowest
  + submit

test "m shows each match's strokes in turn, and then the usual card" {
  first = screen_after("{agreed_keys}m")
  expect first.contains("Match 1 of 2: Bob v Cy")
  expect stroke_rows(first) == ["sits out", "hcp 0", "hcp 2          •  •"]

  second = screen_after("{agreed_keys}mm")
  expect second.contains("Match 2 of 2: Ann v Bob+Cy")
  expect stroke_rows(second) == ["hcp 0", "hcp 5       • •• ••", "hcp 7      •• 3• ••"]

  usual = screen_after("{agreed_keys}mmm")
  expect stroke_rows(usual) == ["hcp +1     +1", "hcp 4       • ••  •", "hcp 6      •• •• ••"]
  expect usual == screen_after(agreed_keys)
}

test "with no list, m steps through every pair" {
  expect screen_after("{setup_keys}mmm").contains("Match 3 of 3: Bob v Cy")
  expect screen_after("{setup_keys}mmmm") == screen_after(setup_keys)
}

test "the selected box is explained by the match that's shown" {
  expect screen_after("{agreed_keys}m").contains("Ann isn't in this match, and gets no strokes.")
  expect screen_after("{agreed_keys}m45{up}")
    .contains("Hole 1: Bob gets no strokes in this match, so 5 counts as 5.")
  expect screen_after("{agreed_keys}mm45{up}")
    .contains("Hole 1: Bob gets 1 stroke in this match, so 5 counts as 4.")
}

test "m doesn't disturb a waiting 1 or Backspace" {
  expect screen_after("{agreed_keys}mmm1m2").contains("Ann         12  _  _")
  expect screen_after("{agreed_keys}mmm1m2m{backspace}") == screen_after("{agreed_keys}mm")
}

test "submitting the form returns to the usual card, and cancelling it doesn't" {
  expect screen_after("{agreed_keys}mm{open_form}{submit}") == screen_after(agreed_keys)
  expect screen_after("{agreed_keys}mm{open_form}{escape}") == screen_after("{agreed_keys}mm")
  expect screen_after("{agreed_keys}mm" + correct(set_matches("1v2"))).contains("Golf scorecard")
}

test "m brings all of a match's results into view, however many matches there are" {
  // Ann's and Bob's names are long enough that their results take two rows.
  var players = four_ball(Terms {}).players
  (players[0].name, players[1].name) = ("Annabelle", "Bobby")
  has_front_and_back = each(false, true)
  card = Card.new([1, 2, 3, 4], players, Terms { ..listing(every_match), has_front_and_back })
  var screen = Screen.unsaved(card)
  for at, game in card.pairings() {
    screen.press("m")
    ours = game.first.map(row => players[row].name).join("+")
    theirs = game.second.map(row => players[row].name).join("+")
    expect screen.text.contains("Match {at + 1} of 21: {ours} v {theirs} ")
    expect screen.text.contains("not shown, press m)")

    rows = screen.text.lines().filter_map(line => line.split_text("│").get(3))
    results = rows.count(row => {
      words = row.words().list()
      words.size >= 3 and [words[0], words[2]].sorted() == [ours[..], theirs[..]].sorted()
    })

    expect results == if has_front_and_back { 3 } else { 1 }
  }
}

test "no name or size breaks the screen for a match" (
  name: Text,
  agreement: Agreement,
  columns: u8,
  rows: u8,
) {
  var players = four_ball(Terms {}).players
  players[0].name = "A{name}"
  card = agreement.on(Card.new([1, 2, 3, 4], players))
  screen = Screen.of(card, (columns % 100, rows % 30)).after("m".repeat(card.pairings().size))
  expect screen.app.shown_match is some(last) and last == card.pairings().size - 1
}
