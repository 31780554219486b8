// Backspace, and the keys that terminals send in more than one way. card_view.tests has a model of
// all the card's keys.
import ./keys {
  add_rank, backspace, ctrl_h, down, enter, escape, home, left, open_form, right, submit, tab, up,
}
import ./samples { last_week }
import ./screens { Screen, check_keys }

test "Backspace twice on an old score erases nobody else's" {
  check_keys("4567{left}{down}{backspace}{backspace}3", "4 6 _", "5 3 _", "Hole 3: Ann")
}

test "Backspace takes back a mistyped correction, and not the next player's score" {
  check_keys("4567{home}8{backspace}", "_ 6 _", "5 7 _", "Hole 1: Ann")
  check_keys("4567{home}8{backspace}3", "3 6 _", "5 7 _", "Hole 1: Bob")
}

test "holding Backspace down erases one score" {
  check_keys("456x{backspace.repeat(30)}", "4 6 _", "5 _ _", "Hole 2: Bob")
}

test "after a move, even one that stops at the edge, Backspace stays on the selected box" {
  check_keys("45{each("{right}{left}", up)}{backspace}", "4 _ _", "5 _ _", "Hole 2: Ann")
}

test "Backspace takes back the whole of a score that begins with 1" {
  typed = each("12", "1{enter}", "1{tab}", "1{backspace}")
  check_keys("4{typed}{backspace}", "4 _ _", "_ _ _", "Hole 1: Bob")
}

test "an Enter that doesn't finish a 1 is a move, which Backspace doesn't reach back over" {
  check_keys("41{enter}{enter}{backspace}", "4 _ _", "1 _ _", "Hole 2: Bob")
  check_keys("45{enter}{backspace}", "4 _ _", "5 _ _", "Hole 2: Bob")
}

test "Backspace reaches back over a key that does nothing, but not over a change of score" {
  check_keys("45+0{backspace}", "4 _ _", "_ _ _", "Hole 1: Bob")
  check_keys("45{left}3+{backspace}", "3 _ _", "_ _ _", "Hole 1: Bob")
}

test "Backspace twice in the last box erases only that one" {
  check_keys("456789{backspace}{backspace}", "4 6 8", "5 7 _", "Hole 3: Bob")
}

test "Backspace works on the card when it's sent as Ctrl-H" {
  check_keys("4{ctrl_h}5", "5 _ _", "_ _ _", "Hole 1: Bob")
  check_keys("456h{ctrl_h.repeat(30)}", "4 _ _", "5 _ _", "Hole 2: Ann")
}

test "Backspace reaches back over a form that's cancelled, whatever was done in it" {
  // The last of these repeats a rank, so the form is refused.
  in_form = each("", backspace, add_rank(4) + enter, add_rank(3) + submit)
  check_keys("45{open_form}{in_form}{escape}{backspace}", "4 _ _", "_ _ _", "Hole 1: Bob")
}

test "Backspace doesn't reach back over a form that's submitted" {
  check_keys("45{open_form}{submit}{backspace}", "4 _ _", "5 _ _", "Hole 2: Ann")
}

// The keys that terminals send in more than one way, and a few to use between them.
table SentKey | usual: Str | others: Str {
  backspace   | "\x7f"     | "\x08"
  enter       | "\r"       | "\x1bOM"
  up          | "\x1b[A"   | "\x1bOA"
  down        | "\x1b[B"   | "\x1bOB"
  right       | "\x1b[C"   | "\x1bOC"
  left        | "\x1b[D"   | "\x1bOD"
  home        | "\x1b[H"   | "\x1bOH \x1b[1~ \x1b[7~"
  end         | "\x1b[F"   | "\x1bOF \x1b[4~ \x1b[8~"
  one         | "1"        | "1"
  four        | "4"        | "4"
  next_match  | "m"        | "m"
  open_form   | "e"        | "e"
}

type SentKeys = List<(SentKey, u8)> where it.size <= 20

test "a key does the same on either screen, however the terminal sends it" (keys: SentKeys) {
  var usual = "{submit}45", other = "{submit}45"
  for (key, pick) in keys {
    codes = key.others.words().list()
    usual.add(key.usual)
    other.add(codes[pick % codes.size])
  }

  expected = Screen.new_round(last_week()).after(usual)
  actual = Screen.new_round(last_week()).after(other)
  expect actual.app == expected.app and actual.text == expected.text
}
