// What a correction in the form does to the scores and the selected box.
import ./card { Card }
import ./keys {
  add_rank, backspace, correct, enter, erase_field, erase_word, escape, open_form, remove_player,
  right, set_handicap, set_matches, submit, tab, tick_off_the_lowest,
}
import ./samples { Sketch, Stage, blank_card, scores }
import ./score { Score }
import ./screens { Screen, screen_after, setup_keys }

test "a corrected handicap changes the contests" {
  screen = screen_after(setup_keys + "456" + correct(set_handicap(row: 1, handicap: "4")))
  expect screen.contains("Ann          4  _  _  _      4     3")
    and screen.contains("Ann leads Bob")
}

test "Esc leaves the card as it was" {
  cancelled = open_form + set_handicap(row: 1, handicap: "4") + escape
  expect screen_after("{setup_keys}456{cancelled}") == screen_after("{setup_keys}456")
}

test "after a correction, scores go on from the selected box and not from an old gap" {
  var screen = Screen.of(blank_card(["Ann", "Bob", "Cy"]))
  screen.press("45{enter}67{enter}" + correct(set_handicap(row: 2, handicap: "1")))
  expect screen.selected() == "Hole 3: Ann"

  screen.press("89")
  expect screen.scores() == [scores("4 6 8"), scores("5 7 9"), scores("_ _ _")]
}

test "the selection follows its player up the card, and starts again if they're removed" {
  (card, remove_bob) = (blank_card(["Ann", "Bob", "Cy", "Di"]), correct(remove_player(row: 2)))
  to_bobs_second_hole = "{enter}{enter}567"
  expect Screen.of(card).after(to_bobs_second_hole + enter + remove_bob).selected() == "Hole 2: Cy"
  expect Screen.of(card).after(to_bobs_second_hole + remove_bob).selected() == "Hole 1: Ann"
}

test "after the last box, a correction selects an added hole, or else the first blank box" {
  skip_first_box = "{enter}56789"
  expect Screen.of(blank_card()).after(skip_first_box + correct(add_rank(4))).selected()
    == "Hole 4: Ann"
  expect Screen.of(blank_card()).after(skip_first_box + open_form + submit).selected()
    == "Hole 1: Ann"
}

test "the selection starts again if its hole is removed" {
  // The form opens at the end of its ranks, so Backspace removes the last hole.
  screen = Screen.of(blank_card()).after("4{right}{right}" + correct(backspace))
  expect screen.selected() == "Hole 1: Bob"
}

// Lists the boxes that aren't blank, by their holes, for each player who has any.
fn written_scores(card: Card) -> List<List<(Int, Score)>> {
  card.players
    .map(
      golfer => List
        .filled_by(golfer.scores.size, hole => (Int(hole), golfer.scores[hole]))
        .filter(box => box.1 is not :blank)
    )
    .filter(boxes => not boxes.is_empty())
}

table FormEdit | keys: Str {
  next_field   | enter
  add_number   | " 999"
  add_digit    | "7"
  erase_one    | backspace
  erase_word   | erase_word
  erase_field  | erase_field
  erase_player | "{erase_field}{tab}{erase_field}{tab}"
  list_match   | "{set_matches("2v1")}{enter}"
  tick_choice  | "{tick_off_the_lowest}{enter} "
}

type FormEdits = List<FormEdit> where it.size <= 8

test "nothing that's typed in the form loses or moves a score" (
  sketch: Sketch,
  stage: Stage,
  edits: FormEdits,
) {
  card = sketch.card(each(2, 3, 4), stage)
  var screen = Screen.of(card)

  // The keys go one at a time, since a space on the button closes the form partway through an edit.
  for key in correct(edits.map(change => change.keys).join("")).chars {
    screen.press("{key}")
    expect written_scores(screen.scoring().card) == written_scores(card)
    if screen.app.form is none { break }
  }
}
