// What the card's screen shows, and that both screens fit and can't be broken. The view_*.tests
// files each take one other subject.
import ./card { Card }
import ./contests
import ./handicap { Rank }
import ./keys {
  backspace, correct, ctrl_o, delete, down, end, enter, escape, new_card, open_form, right,
  set_matches, submit, tab, up,
}
import ./samples { blank_card, player }
import ./screens { Screen, full_disk, screen_after, setup_keys }

with Fs, Disk, FileInfo, FileControl = full_disk()

test "the form leads to a card with the strokes in place" {
  screen = screen_after(setup_keys)
  expect screen.contains(" hcp 5       •  • ••  •")
  expect screen.contains("Hole 1: Ann gets no strokes.")
}

test "the totals follow the scores as they're typed" {
  screen = screen_after("{setup_keys}45x412")
  expect screen.contains("Ann          4  4  _  _      8     8")
  expect screen.contains("Bob          5 12  _  _     17    16")
  expect screen.contains("Cy           X  _  _  _   inc.  inc.")
}

test "the selected box is explained" {
  expect screen_after("{setup_keys}{right}{right}{down}{down}")
    .contains("Hole 3: Cy gets 2 strokes.")
  expect screen_after("{setup_keys}45{up}+")
    .contains("Hole 1: Bob gets 1 stroke, so 6 counts as 5.")
  expect screen_after("{setup_keys}4x{up}").contains("Hole 1: Bob gets 1 stroke, but picked up.")
  expect screen_after("{setup_keys}1").contains("Enter for a hole in one")
}

test "the contests follow the scores as they're typed" {
  expect screen_after("{setup_keys}45645x").contains("Ann leads Bob           1 up, 2 left")
  expect screen_after("{setup_keys}45645x356").contains("Ann beat Bob                   2 & 1")
}

test "the whole form fits on 80 by 24, with a mistake and a failed save" {
  screen = Screen.unsaved(largest_usual_card()).after(correct(set_matches("1v1"))).text
  for text in ["Not saved", "Front, back", "the same player twice", "quit"] {
    expect screen.contains(text)
  }
}

test "18 holes, four players and all six matches fit on 80 by 24" {
  ranks = List.filled_by(18, at => "{at + 1}").join(" ")
  players = [("Ann", "0"), ("Bob", "9"), ("Cy", "18"), ("Di", "36")]
  screen = screen_after(new_card(ranks, players) + "4567".repeat(18))
  for text in ["17 18  Gross   Net", "126    90", "Cy tied Di", "q quit"] {
    expect screen.contains(text)
  }

  expect not screen.contains("…")
}

test "a long course turns to its next page, and Backspace turns it back" {
  var screen = Screen.of(blank_card(hole_count: 27)).after("45".repeat(18))
  expect screen.text.contains("‹ 19 20 21 22 23 24 25 26 27  Gross")
  expect screen.selected() == "Hole 19: Ann"
  expect screen.text.contains("Ann beat Bob                 14 & 13")

  screen.press(backspace)
  expect screen.text.contains("Hole         1  2") and screen.text.contains("17 18› Gross")
  expect screen.selected() == "Hole 18: Bob" and screen.scores()[1][17] is :blank
}

fn largest_usual_card() -> Card { blank_card(["Ann", "Bob", "Cy", "Di"], 18) }

const long_name = "the-saturday-round-of-the-club-championship-for-seniors-and-their-guests.json"

test "both screens say why a save failed, at any height" {
  path: Path = "./{each("round.json", long_name)}"
  screen =
    Screen.unsaved(largest_usual_card(), path, rows: each(1..=24)).after(each("", open_form)).text
  expect screen.contains("Not saved") and screen.contains("the disk is full")
}

test "saying that a save failed hides no match at 80 by 24" {
  screen = Screen.unsaved(largest_usual_card(), "./{each("round.json", long_name)}").text
  expect screen.count("level, 18 left") == 6 and screen.contains("q quit")
}

test "the largest numbers that a file can hold don't overflow" {
  (lowest, highest) = (i32.min_value(), i32.max_value())
  card = Card.new(
    [Rank(Int.max_value())],
    [player("Ann", lowest, "{highest}"), player("Bob", highest, "1")],
  )
  screen = Screen.of(card, (each(0, 80, 200), 24)).after("+{down}-{open_form}{submit}")
  expect screen.app.form is none and screen.scoring().card == card
  expect contests.totals(card).map(total => total?.net) == [4_294_967_295, -2_147_483_646]
}

test "no keys break either screen, at any size" (choices: List<u8>, columns: u8, rows: u8) {
  typed = ["1", "4", "0", "x", "+", "-", "e", "m", "v", " "]
  others = [ctrl_o, enter, tab, backspace, escape, delete, end, up, down, right]
  keys = typed[..] + others
  var screen = Screen.new(App {}, (columns % 100, rows % 30)).after(setup_keys)
  for choice in choices.first_items(40) { screen.press(keys[choice % keys.size]) }
  expect screen.app.scoring is not none
}
