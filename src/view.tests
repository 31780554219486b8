// A Session runs the view with no terminal.

const up = "\x1b[A"
const down = "\x1b[B"
const right = "\x1b[C"

// Sets up the card in samples.tests, with no scores.
const setup_keys = "2 4 1 3\rAnn\r0\rBob\r2\rCy\r5\r\r\r"

// Returns the text on the screen after these keys are typed.
fn screen_after(keys: Str) -> Text {
  var app = App {}, session = ui.Session.new((80, 24))
  session.send_keys(keys)
  session
    .render((edit provider) => with ui.View = edit provider { show(edit app, CardFile.new()) })
    .text()
}

test "the form counts the holes as they're typed" {
  expect screen_after("2, 4, 1").contains("3 holes")
}

test "a form with a mistake stays open, and says what it is" {
  screen = screen_after("1 1\rAnn\r0\rBob\r0\r\r\r")
  expect screen.contains("Two holes have rank 1.") and screen.contains("Bob")
}

test "the form leads to a card with the strokes in place" {
  screen = screen_after(setup_keys)
  expect screen.contains(" hcp 5       •  • ••  •")
  expect screen.contains("Hole 1: Ann gets no strokes.")
}

test "the totals follow the scores as they're typed" {
  screen = screen_after("{setup_keys}45x412")
  expect screen.contains("Ann          4  4  _  _      8     8")
  expect screen.contains("Bob          5 12  _  _     17    16")
  expect screen.contains("Cy           X  _  _  _   inc.  inc.")
}

test "the selected box is explained" {
  expect screen_after("{setup_keys}{right}{right}{down}{down}")
    .contains("Hole 3: Cy gets 2 strokes.")
  expect screen_after("{setup_keys}45{up}+")
    .contains("Hole 1: Bob gets 1 stroke, so 6 counts as 5.")
  expect screen_after("{setup_keys}4x{up}").contains("Hole 1: Bob gets 1 stroke, but picked up.")
  expect screen_after("{setup_keys}1").contains("Enter for a hole in one")
}

test "the contests follow the scores as they're typed" {
  expect screen_after("{setup_keys}45645x").contains("Ann leads Bob           1 up, 2 left")
  expect screen_after("{setup_keys}45645x356").contains("Ann beat Bob                   2 & 1")
}

// Opens the form, and changes Ann's handicap from 0 to 4.
const correct_ann = "e\r\r\x7f4"

test "a corrected handicap changes the contests" {
  screen = screen_after("{setup_keys}456{correct_ann}\r\r\r\r\r\r\r")
  expect screen.contains("Ann          4  _  _  _      4     3")
    and screen.contains("Ann leads Bob")
}

test "Esc leaves the card as it was" {
  expect screen_after("{setup_keys}456{correct_ann}\x1b") == screen_after("{setup_keys}456")
}

test "no keys break either screen, at any size" (choices: List<u8>, columns: u8, rows: u8) {
  keys = [
    "1",
    "4",
    "0",
    "x",
    "+",
    "-",
    "e",
    " ",
    "\r",
    "\t",
    "\x7f",
    "\x1b",
    "\x1b[3~",
    "\x1b[F",
    up,
    down,
    right,
  ]
  var app = App {}, session = ui.Session.new((columns % 100, rows % 30))
  session.send_keys(setup_keys)
  for choice in choices.first_items(40) { session.send_keys(keys[choice % keys.size]) }
  _ = session.render((edit provider) => with ui.View = edit provider {
    show(edit app, CardFile.new())
  })

  expect app.scoring is not none
}
