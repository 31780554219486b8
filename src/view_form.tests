// Filling in the form, and getting about in it.
import ./app { App }
import ./keys {
  correct, ctrl_o, down, enter, enter_through, escape, fill_in, new_card, open_form, set_matches,
  set_ranks, shift_tab, submit, tab, tick_front_and_back, tick_off_the_lowest, to_button,
}
import ./samples { blank_card }
import ./screens { Screen, check_keys, screen_after, setup_keys }

const ann_and_bob = [("Ann", "0"), ("Bob", "0")]

test "the form counts the holes as they're typed" {
  expect screen_after("2, 4, 1").contains("3 holes")
}

test "a form with a mistake stays open, and says what it is" {
  screen = screen_after(new_card("1 1", ann_and_bob))
  expect screen.contains("Two holes have rank 1.") and screen.contains("Bob")
}

test "a mistake that was mended is gone when the form is opened again" {
  screen = screen_after(new_card("1 1", ann_and_bob) + set_ranks("1 2") + submit + open_form)
  expect screen.contains("cancel")
  expect not screen.contains("Two holes")
}

test "a mistake in the list comes after names that are the same, and before ones that look it" {
  (name, mistake) = each(
    ("ann", "Two players are named ann."),
    ("Ann\u{200b}", "Match 1 has the same player twice."),
  )
  filled = fill_in("1 2 3", [("Ann", "0"), (name, "0")]) + set_matches("1v1")
  expect screen_after(filled + submit).contains(mistake)
}

test "a row with nothing to see in it is an empty row" {
  name = each("\u{200b}", "\u{ad}", "\u{a0}\u{3164}")
  expect screen_after(fill_in("1", ann_and_bob) + name + enter + enter)
    == screen_after(new_card("1", ann_and_bob))
}

test "the form takes a fourth player" {
  players = [("Ann", "0"), ("Bob", "0"), ("Cy", "0"), ("Di", "+1")]
  expect screen_after(new_card("1", players) + "{down}{down}{down}4")
    .contains("Hole 1: Di gives back 1 stroke, so 4 counts as 5.")
}

test "the form numbers its rows, and takes the three choices" {
  expect screen_after(setup_keys + open_form).contains("3  Cy")

  // After the list come the two boxes and the button, and a space ticks a box.
  next = each(enter, tab)
  screen = screen_after("{setup_keys}356{open_form}{ctrl_o}2+3v1{next} {next} {next}{enter}")
  expect screen.contains("Ann leads Bob+Cy") and screen.contains("front 1 up, 1 left")

  form = screen_after("{setup_keys}{open_form}{ctrl_o}2+3v1{next} {next}{next}{enter}{open_form}")
  for text in ["2+3 v 1", "[x] Strokes off the lowest", "[ ] Front, back and overall"] {
    expect form.contains(text)
  }
}

test "the form says which key changes a choice" {
  expect screen_after(ctrl_o + enter).contains("Space tick a box")
}

test "a list with a mistake keeps the form open, and Esc drops it" {
  refused = setup_keys + correct(set_matches("1v4"))
  expect screen_after(refused).contains("row 4, which has no player")
  expect screen_after(refused + escape) == screen_after(setup_keys)
}

test "Tab and Shift-Tab go round the form without stopping at the choices" {
  // From Bob's handicap, the button is five fields on or five back. Ten more go all the way round.
  onward =
    each(tab.repeat(5), shift_tab.repeat(5), tab.repeat(15), tab.repeat(5) + shift_tab + enter)
  fields = ["1 2", "Ann", "0", "Bob", "0"].join(tab)
  expect screen_after(fields + onward + enter).contains("Ann v Bob")
}

test "Enter alone goes through a correction's form, and submits it" {
  card = blank_card(["Ann", "Bob", "Cy", "Di"][..each(2, 3, 4)])
  screen = Screen.of(card).after(open_form + enter_through(card.players.size))
  expect screen.app == App.new(card)
}

test "a space on the button submits the form, so the digits after it are scores" {
  tick_both = tick_off_the_lowest + tick_front_and_back
  check_keys("{open_form}{tick_both}{to_button} 99", "9 _ _", "9 _ _", "Hole 2: Ann")
}
