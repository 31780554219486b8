import ./card { Card }
import ./keys {
  add_rank, backspace, correct, ctrl_h, ctrl_o, delete, down, end, enter, enter_through,
  erase_field, erase_word, escape, fill_in, home, left, new_card, open_form, remove_player, right,
  set_handicap, set_matches, set_ranks, shift_tab, submit, tab, tick_front_and_back,
  tick_off_the_lowest, to_button, up,
}
import ./model
import ./pairing { Pairing }
import ./samples {
  Agreement, Sketch, Stage, blank_card, every_match, four_ball, last_week, listing, player,
  ranks_in_order, scores,
}
import ./score { Score }
import ./screens { Screen, full_disk }
import ./terms { Terms }
import ./handicap { Rank }

with Fs, Disk, FileInfo, FileControl = full_disk()

const ann_and_bob = [("Ann", "0"), ("Bob", "0")]

// Sets up the card in samples.tests, with no scores.
const setup_keys = new_card("2 4 1 3", [("Ann", "0"), ("Bob", "2"), ("Cy", "5")])

// Returns the text on the screen after these keys are typed, starting from a new card's form.
fn screen_after(keys: Str) -> Text { Screen.new(App {}).after(keys).text }

test "the form counts the holes as they're typed" {
  expect screen_after("2, 4, 1").contains("3 holes")
}

test "a form with a mistake stays open, and says what it is" {
  screen = screen_after(new_card("1 1", ann_and_bob))
  expect screen.contains("Two holes have rank 1.") and screen.contains("Bob")
}

test "a mistake that was mended is gone when the form is opened again" {
  screen = screen_after(new_card("1 1", ann_and_bob) + set_ranks("1 2") + submit + open_form)
  expect screen.contains("cancel")
  expect not screen.contains("Two holes")
}

test "a row with nothing to see in it is an empty row" {
  name = each("\u{200b}", "\u{ad}", "\u{a0}\u{3164}")
  expect screen_after(fill_in("1", ann_and_bob) + name + enter + enter)
    == screen_after(new_card("1", ann_and_bob))
}

test "the form leads to a card with the strokes in place" {
  screen = screen_after(setup_keys)
  expect screen.contains(" hcp 5       •  • ••  •")
  expect screen.contains("Hole 1: Ann gets no strokes.")
}

test "the totals follow the scores as they're typed" {
  screen = screen_after("{setup_keys}45x412")
  expect screen.contains("Ann          4  4  _  _      8     8")
  expect screen.contains("Bob          5 12  _  _     17    16")
  expect screen.contains("Cy           X  _  _  _   inc.  inc.")
}

test "the selected box is explained" {
  expect screen_after("{setup_keys}{right}{right}{down}{down}")
    .contains("Hole 3: Cy gets 2 strokes.")
  expect screen_after("{setup_keys}45{up}+")
    .contains("Hole 1: Bob gets 1 stroke, so 6 counts as 5.")
  expect screen_after("{setup_keys}4x{up}").contains("Hole 1: Bob gets 1 stroke, but picked up.")
  expect screen_after("{setup_keys}1").contains("Enter for a hole in one")
}

test "the contests follow the scores as they're typed" {
  expect screen_after("{setup_keys}45645x").contains("Ann leads Bob           1 up, 2 left")
  expect screen_after("{setup_keys}45645x356").contains("Ann beat Bob                   2 & 1")
}

test "a corrected handicap changes the contests" {
  screen = screen_after(setup_keys + "456" + correct(set_handicap(row: 1, handicap: "4")))
  expect screen.contains("Ann          4  _  _  _      4     3")
    and screen.contains("Ann leads Bob")
}

test "Esc leaves the card as it was" {
  cancelled = open_form + set_handicap(row: 1, handicap: "4") + escape
  expect screen_after("{setup_keys}456{cancelled}") == screen_after("{setup_keys}456")
}

// Types the keys on a blank card of three holes, and checks both players' scores and the selected
// box.
fn check_keys(keys: Str, ann: Str, bob: Str, selected: Str) {
  screen = Screen.of(blank_card()).after(keys)
  expect screen.scores() == [scores(ann), scores(bob)] and screen.selected() == selected
}

test "Backspace twice on an old score erases nobody else's" {
  check_keys("4567{left}{down}{backspace}{backspace}3", "4 6 _", "5 3 _", "Hole 3: Ann")
}

test "Backspace takes back a mistyped correction, and not the next player's score" {
  check_keys("4567{home}8{backspace}", "_ 6 _", "5 7 _", "Hole 1: Ann")
  check_keys("4567{home}8{backspace}3", "3 6 _", "5 7 _", "Hole 1: Bob")
}

test "holding Backspace down erases one score" {
  check_keys("456x{backspace.repeat(30)}", "4 6 _", "5 _ _", "Hole 2: Bob")
}

test "after a move, even one that stops at the edge, Backspace stays on the selected box" {
  check_keys("45{each("{right}{left}", up)}{backspace}", "4 _ _", "5 _ _", "Hole 2: Ann")
}

test "Backspace takes back the whole of a score that begins with 1" {
  typed = each("12", "1{enter}", "1{tab}", "1{backspace}")
  check_keys("4{typed}{backspace}", "4 _ _", "_ _ _", "Hole 1: Bob")
}

test "an Enter that doesn't finish a 1 is a move, which Backspace doesn't reach back over" {
  check_keys("41{enter}{enter}{backspace}", "4 _ _", "1 _ _", "Hole 2: Bob")
  check_keys("45{enter}{backspace}", "4 _ _", "5 _ _", "Hole 2: Bob")
}

test "Backspace reaches back over a key that does nothing, but not over a change of score" {
  check_keys("45+0{backspace}", "4 _ _", "_ _ _", "Hole 1: Bob")
  check_keys("45{left}3+{backspace}", "3 _ _", "_ _ _", "Hole 1: Bob")
}

test "Backspace twice in the last box erases only that one" {
  check_keys("456789{backspace}{backspace}", "4 6 8", "5 7 _", "Hole 3: Bob")
}

test "Backspace works on the card when it's sent as Ctrl-H" {
  check_keys("4{ctrl_h}5", "5 _ _", "_ _ _", "Hole 1: Bob")
  check_keys("456h{ctrl_h.repeat(30)}", "4 _ _", "5 _ _", "Hole 2: Ann")
}

test "Backspace reaches back over a form that's cancelled, whatever was done in it" {
  // The last of these repeats a rank, so the form is refused.
  in_form = each("", backspace, add_rank(4) + enter, add_rank(3) + submit)
  check_keys("45{open_form}{in_form}{escape}{backspace}", "4 _ _", "_ _ _", "Hole 1: Bob")
}

test "Backspace doesn't reach back over a form that's submitted" {
  check_keys("45{open_form}{submit}{backspace}", "4 _ _", "5 _ _", "Hole 2: Ann")
}

test "after a correction, scores go on from the selected box and not from an old gap" {
  var screen = Screen.of(blank_card(["Ann", "Bob", "Cy"]))
  screen.press("45{enter}67{enter}" + correct(set_handicap(row: 2, handicap: "1")))
  expect screen.selected() == "Hole 3: Ann"

  screen.press("89")
  expect screen.scores() == [scores("4 6 8"), scores("5 7 9"), scores("_ _ _")]
}

test "the selection follows its player up the card, and starts again if they're removed" {
  (card, remove_bob) = (blank_card(["Ann", "Bob", "Cy", "Di"]), correct(remove_player(row: 2)))
  to_bobs_second_hole = "{enter}{enter}567"
  expect Screen.of(card).after(to_bobs_second_hole + enter + remove_bob).selected() == "Hole 2: Cy"
  expect Screen.of(card).after(to_bobs_second_hole + remove_bob).selected() == "Hole 1: Ann"
}

test "after the last box, a correction selects an added hole, or else the first blank box" {
  skip_first_box = "{enter}56789"
  expect Screen.of(blank_card()).after(skip_first_box + correct(add_rank(4))).selected()
    == "Hole 4: Ann"
  expect Screen.of(blank_card()).after(skip_first_box + open_form + submit).selected()
    == "Hole 1: Ann"
}

test "the selection starts again if its hole is removed" {
  // The form opens at the end of its ranks, so Backspace removes the last hole.
  screen = Screen.of(blank_card()).after("4{right}{right}" + correct(backspace))
  expect screen.selected() == "Hole 1: Bob"
}

// Lists the boxes that aren't blank, by their holes, for each player who has any.
fn written_scores(card: Card) -> List<List<(Int, Score)>> {
  card.players
    .map(
      golfer => List
        .filled_by(golfer.scores.size, hole => (Int(hole), golfer.scores[hole]))
        .filter(box => box.1 is not :blank)
    )
    .filter(boxes => not boxes.is_empty())
}

table FormEdit | keys: Str {
  next_field   | enter
  add_number   | " 999"
  add_digit    | "7"
  erase_one    | backspace
  erase_word   | erase_word
  erase_field  | erase_field
  erase_player | "{erase_field}{tab}{erase_field}{tab}"
  list_match   | "{set_matches("2v1")}{enter}"
  tick_choice  | "{tick_off_the_lowest}{enter} "
}

type FormEdits = List<FormEdit> where it.size <= 8

test "nothing that's typed in the form loses or moves a score" (
  sketch: Sketch,
  stage: Stage,
  edits: FormEdits,
) {
  card = sketch.card(each(2, 3, 4), stage)
  var screen = Screen.of(card)

  // The keys go one at a time, since a space on the button closes the form partway through an edit.
  for key in correct(edits.map(change => change.keys).join("")).chars {
    screen.press("{key}")
    expect written_scores(screen.scoring().card) == written_scores(card)
    if screen.app.form is none { break }
  }
}

test "a space on the button submits the form, so the digits after it are scores" {
  tick_both = tick_off_the_lowest + tick_front_and_back
  check_keys("{open_form}{tick_both}{to_button} 99", "9 _ _", "9 _ _", "Hole 2: Ann")
}

test "the form numbers its rows, and takes the three choices" {
  expect screen_after(setup_keys + open_form).contains("3  Cy")

  // After the list come the two boxes and the button, and a space ticks a box.
  next = each(enter, tab)
  screen = screen_after("{setup_keys}356{open_form}{ctrl_o}2+3v1{next} {next} {next}{enter}")
  expect screen.contains("Ann leads Bob+Cy") and screen.contains("front 1 up, 1 left")

  form = screen_after("{setup_keys}{open_form}{ctrl_o}2+3v1{next} {next}{next}{enter}{open_form}")
  for text in ["2+3 v 1", "[x] Strokes off the lowest", "[ ] Front, back and overall"] {
    expect form.contains(text)
  }
}

test "the form says which key changes a choice" {
  expect screen_after(ctrl_o + enter).contains("Space tick a box")
}

test "a list with a mistake keeps the form open, and Esc drops it" {
  refused = setup_keys + correct(set_matches("1v4"))
  expect screen_after(refused).contains("row 4, which has no player")
  expect screen_after(refused + escape) == screen_after(setup_keys)
}

test "Tab and Shift-Tab go round the form without stopping at the choices" {
  // From Bob's handicap, the button is five fields on or five back. Ten more go all the way round.
  onward =
    each(tab.repeat(5), shift_tab.repeat(5), tab.repeat(15), tab.repeat(5) + shift_tab + enter)
  fields = ["1 2", "Ann", "0", "Bob", "0"].join(tab)
  expect screen_after(fields + onward + enter).contains("Ann v Bob")
}

test "Enter alone goes through a correction's form, and submits it" {
  card = blank_card(["Ann", "Bob", "Cy", "Di"][..each(2, 3, 4)])
  screen = Screen.of(card).after(open_form + enter_through(card.players.size))
  expect screen.app == App.new(card)
}

test "the whole form fits on 80 by 24, with a mistake and a failed save" {
  screen = Screen.unsaved(largest_usual_card()).after(correct(set_matches("1v1"))).text
  for text in ["Not saved", "Front, back", "the same player twice", "quit"] {
    expect screen.contains(text)
  }
}

test "the form takes a fourth player" {
  players = [("Ann", "0"), ("Bob", "0"), ("Cy", "0"), ("Di", "+1")]
  expect screen_after(new_card("1", players) + "{down}{down}{down}4")
    .contains("Hole 1: Di gives back 1 stroke, so 4 counts as 5.")
}

test "18 holes, four players and all six matches fit on 80 by 24" {
  ranks = List.filled_by(18, at => "{at + 1}").join(" ")
  players = [("Ann", "0"), ("Bob", "9"), ("Cy", "18"), ("Di", "36")]
  screen = screen_after(new_card(ranks, players) + "4567".repeat(18))
  for text in ["17 18  Gross   Net", "126    90", "Cy tied Di", "q quit"] {
    expect screen.contains(text)
  }

  expect not screen.contains("…")
}

fn largest_usual_card() -> Card { blank_card(["Ann", "Bob", "Cy", "Di"], 18) }

const long_name = "the-saturday-round-of-the-club-championship-for-seniors-and-their-guests.json"

test "both screens say why a save failed, at any height" {
  path: Path = "./{each("round.json", long_name)}"
  screen =
    Screen.unsaved(largest_usual_card(), path, rows: each(1..=24)).after(each("", open_form)).text
  expect screen.contains("Not saved") and screen.contains("the disk is full")
}

test "saying that a save failed hides no match at 80 by 24" {
  screen = Screen.unsaved(largest_usual_card(), "./{each("round.json", long_name)}").text
  expect screen.count("level, 18 left") == 6 and screen.contains("q quit")
}

// These share their beginnings, their initials or both.
table AlikeName   | text: Str {
  ann             | "Ann"
  initials_only   | "C.L."
  michael         | "Michael"
  michael_b       | "Michael B"
  michael_s       | "michael s"
  christopher     | "Christopher"
  christopher_lee | "Christopher Lee"
  christopher_ray | "Christopher Ray"
  senior          | "Christopher Leeming Sr"
  junior          | "Christopher Leeming Snr"
  many_words      | "Christopher J R R de la Cruz"
  hidden_space    | "Chris\u{200b}topher Day"
  wide_first      | "山田山田山田山田一郎"
  wide_second     | "山田山田山田山田二郎"
}

// Returns a text's words, without this many at each end.
fn inner_words(text: Str, leading: Size, trailing: Size) -> Text {
  words = text.words().list()
  words[leading..words.size - trailing].join(" ")
}

// Returns each label that's drawn for a player, with that player's row. The card has 18 holes, and
// on those that have been played, every player has beaten the ones below.
fn drawn_labels(card: Card) -> List<(Text, Int)> {
  var labels = List<(Text, Int)>()
  screen = Screen.of(card).text
  cells = screen.lines().map(line => line.split_text("│").list())
  (count, is_finished) = (card.players.size, card.is_finished())
  contests = cells[2 * count + 6..]
  var game = 0
  for row in 0..count {
    labels.push((inner_words(cells[3 + 2 * row][1], 0, 20), row))
    labels.push((inner_words(contests[row][1], Int(is_finished), 3 - Int(is_finished)), row))
    labels.push((inner_words(contests[row][5], 0, 1), row))
    for below in row + 1..count {
      (leader, rest) = contests[game][3].cut_text(if is_finished { " beat " } else { " leads " })
      labels.push((inner_words(leader, 0, 0), row))
      labels.push((inner_words(rest else panic("no match"), 0, 4 - Int(is_finished)), below))
      game += 1
    }
  }

  labels
}

test "nothing that stands for one player could be taken for another" (drawn: [AlikeName; 4]) {
  var names = List<Text>()
  for name in drawn { names.push_unique(name.text) }
  if names.size == 1 { names.push("Bob") }
  played = each(1, 18)
  players = List.filled_by(names.size, row => {
    player(names[row], 0, "{3 + row} ".repeat(played) + "_ ".repeat(18 - played))
  })

  check_labels(drawn_labels(Card.new(ranks_in_order(18), players)), names)
}

// Checks that each label stands only for the player in its row.
fn check_labels(labels: [(Text, Int)], names: [Text]) {
  for (label, row) in labels {
    expect not label.is_empty()
    expect labels.all(((other, other_row)) => other != label or other_row == row)
    for other_row, name in names {
      could_be_theirs = label == name
        or (label.strip_suffix("…") is some(start)
          and name.lower_ascii().starts_with(start.lower_ascii()))
      expect other_row == row or not could_be_theirs
    }
  }
}

const agreed_keys = fill_in("3 1 2", [("Ann", "+1"), ("Bob", "4"), ("Cy", "6")])
  + set_matches("2v3, 1v2+3")
  + tick_off_the_lowest
  + submit

// Returns the rows of handicaps and strokes under three players' scores.
fn stroke_rows(screen: Str) -> List<Text> {
  [4, 6, 8].map(row => "{screen.lines()[row].replace("│", "").trim()}")
}

test "m shows each match's strokes in turn, and then the usual card" {
  first = screen_after("{agreed_keys}m")
  expect first.contains("Match 1 of 2: Bob v Cy")
  expect stroke_rows(first) == ["sits out", "hcp 0", "hcp 2          •  •"]

  second = screen_after("{agreed_keys}mm")
  expect second.contains("Match 2 of 2: Ann v Bob+Cy")
  expect stroke_rows(second) == ["hcp 0", "hcp 5       • •• ••", "hcp 7      •• 3• ••"]

  usual = screen_after("{agreed_keys}mmm")
  expect stroke_rows(usual) == ["hcp +1     +1", "hcp 4       • ••  •", "hcp 6      •• •• ••"]
  expect usual == screen_after(agreed_keys)
}

test "with no list, m steps through every pair" {
  expect screen_after("{setup_keys}mmm").contains("Match 3 of 3: Bob v Cy")
  expect screen_after("{setup_keys}mmmm") == screen_after(setup_keys)
}

test "the selected box is explained by the match that's shown" {
  expect screen_after("{agreed_keys}m").contains("Ann isn't in this match, and gets no strokes.")
  expect screen_after("{agreed_keys}m45{up}")
    .contains("Hole 1: Bob gets no strokes in this match, so 5 counts as 5.")
  expect screen_after("{agreed_keys}mm45{up}")
    .contains("Hole 1: Bob gets 1 stroke in this match, so 5 counts as 4.")
}

test "m doesn't disturb a waiting 1 or Backspace" {
  expect screen_after("{agreed_keys}mmm1m2").contains("Ann         12  _  _")
  expect screen_after("{agreed_keys}mmm1m2m{backspace}") == screen_after("{agreed_keys}mm")
}

test "submitting the form returns to the usual card, and cancelling it doesn't" {
  expect screen_after("{agreed_keys}mm{open_form}{submit}") == screen_after(agreed_keys)
  expect screen_after("{agreed_keys}mm{open_form}{escape}") == screen_after("{agreed_keys}mm")
  expect screen_after("{agreed_keys}mm" + correct(set_matches("1v2"))).contains("Golf scorecard")
}

test "m brings all of a match's results into view, however many matches there are" {
  // Ann's and Bob's names are long enough that their results take two rows.
  var players = four_ball(Terms {}).players
  (players[0].name, players[1].name) = ("Annabelle", "Bobby")
  has_front_and_back = each(false, true)
  card = Card.new([1, 2, 3, 4], players, Terms { ..listing(every_match), has_front_and_back })
  var screen = Screen.unsaved(card)
  for at, game in card.pairings() {
    screen.press("m")
    ours = game.first.map(row => players[row].name).join("+")
    theirs = game.second.map(row => players[row].name).join("+")
    expect screen.text.contains("Match {at + 1} of 21: {ours} v {theirs} ")
    expect screen.text.contains("not shown, press m)")

    rows = screen.text.lines().filter_map(line => line.split_text("│").get(3))
    results = rows.count(row => {
      words = row.words().list()
      words.size >= 3 and [words[0], words[2]].sorted() == [ours[..], theirs[..]].sorted()
    })

    expect results == if has_front_and_back { 3 } else { 1 }
  }
}

// Pairs each name in a text such as "Ann+Bob v Cy" with its player's row.
fn side_labels(text: Str, game: Pairing) -> List<(Text, Int)> {
  labels = text.replace(" v ", "+").split('+').map(label => "{label.trim()}")
  rows = game.first + game.second
  expect labels.size == rows.size
  List.filled_by(rows.size, at => (labels[at], Int(rows[at])))
}

test "no side could be taken for another, in a result or in the title" (drawn: [AlikeName; 4]) {
  var names = List<Text>()
  for name in drawn { names.push_unique(name.text) }
  for spare in ["Bob", "Cy", "Di"] { names.push(spare) }
  players = names[..4].map(name => player(name, 0, "_ ".repeat(18)))
  terms = Terms { ..listing("1+2v3+4, 3v4+1, 4+2v1, 2v3"), has_front_and_back: each(false, true) }
  card = Card.new(ranks_in_order(18), players, terms)

  var labels = List<(Text, Int)>()
  for game in terms.pairings {
    alone = Card.new(card.ranks, players, Terms { ..terms, pairings: [game] })
    lines = Screen.unsaved(alone).after("m").text.lines().map(line => "{line}")
    title = lines[1].cut_text(": ").1 else panic("it names no match")
    labels.append(side_labels(title.cut_text(" ─").0, game))
    for line in lines {
      if line.split_text("│").get(3) is some(cell) and cell.contains(" v ") {
        sides =
          cell.cut_text("front").0.cut_text("back").0.cut_text("overall").0.cut_text("level").0
        labels.append(side_labels(sides, game))
      }
    }
  }

  // The four matches have 12 names between them, in the title and in every result.
  expect labels.size == 12 * if terms.has_front_and_back { 4 } else { 2 }
  check_labels(labels, names[..4])
}

test "a name can't send commands to the terminal from a match's title" {
  card = Card.new([1], [player("Ann\x1b[2J\u{9b}", 0, "_"), player("Bob", 0, "_")])
  screen = Screen.unsaved(card).after("m").text
  expect screen.contains("Match 1 of 1: Ann") and not screen.contains("\x1b")
  expect not screen.contains("\u{9b}")
}

test "no name or size breaks the screen for a match" (
  name: Text,
  agreement: Agreement,
  columns: u8,
  rows: u8,
) {
  var players = four_ball(Terms {}).players
  players[0].name = "A{name}"
  card = agreement.on(Card.new([1, 2, 3, 4], players))
  screen = Screen.of(card, (columns % 100, rows % 30)).after("m".repeat(card.pairings().size))
  expect screen.app.shown_match is some(last) and last == card.pairings().size - 1
}

test "a new round opens on the earlier card's form, which Esc doesn't leave" {
  screen = Screen.new_round(last_week()).after(each("", escape))
  words = screen.text.words().list().join(" ")
  for text in ["3 1 2", "1 Ann +1", "2 Bob 4", "3 Cy 6", "2 v 3, 1 v 2+3"] {
    expect words.contains(text)
  }

  expect screen.text.count("[x]") == 2 and not screen.text.contains("cancel")
  expect screen.app.scoring is none
}

test "a new round has blank boxes, its strokes in place and every match level" {
  screen = Screen.new_round(last_week()).after(submit).text
  expect screen.count(" _") == 9 and screen.contains("Hole 1: Ann gives back 1 stroke")
  expect stroke_rows(screen) == ["hcp +1     +1", "hcp 4       • ••  •", "hcp 6      •• •• ••"]
  expect screen.count("level") == 6
}

test "a new round can drop a player and holes that had scores" {
  players = ["Ann", "Bob", "Cy"].map(name => player(name, 0, "4 5 _"))
  earlier = Card.new([1, 2, 3], players, listing("1v3"))
  screen = Screen.new_round(earlier).after(set_ranks("1") + remove_player(row: 2) + submit)
  expect screen.scoring().card
    == Card.new([1], [player("Ann", 0, "_"), player("Cy", 0, "_")], listing("1v2"))
  expect screen.text.contains("Ann v Cy") and screen.text.count("level") == 1
}

// Returns the card that Enter alone leads to from a new round's form, with its selected box.
fn uncorrected_round(earlier: Card) -> (Card, (Size, Size)) {
  scoring = Screen.new_round(earlier).after(enter_through(earlier.players.size)).scoring()
  (scoring.card, (scoring.player, scoring.hole))
}

test "going through a new round's form changes nothing in it" (
  sketch: Sketch,
  stage: Stage,
  agreement: Agreement,
) {
  earlier = agreement.on(sketch.card(each(2, 3, 4), stage))
  (card, selected) = uncorrected_round(earlier)
  expect (card.ranks, card.players, card.terms) == model.new_round(earlier) and selected == (0, 0)
}

test "a name that was edited by hand comes over, less the spaces around it" (middle: Text) {
  name = "A{each(middle, "\t\r\n\x1b[2J\u{9b}", "long ".repeat(100))}n"
  (card, _) = uncorrected_round(Card.new([1], [player(" {name} ", 0, "4"), player("Bob", 0, "5")]))
  expect card.players == [player(name, 0, "_"), player("Bob", 0, "_")]
}

test "the largest numbers that a file can hold don't overflow" {
  (lowest, highest) = (i32.min_value(), i32.max_value())
  card = Card.new(
    [Rank(Int.max_value())],
    [player("Ann", lowest, "{highest}"), player("Bob", highest, "1")],
  )
  screen = Screen.of(card, (each(0, 80, 200), 24)).after("+{down}-{open_form}{submit}")
  expect screen.app.form is none and screen.scoring().card == card
  expect card.totals().map(total => total?.net) == [4_294_967_295, -2_147_483_646]
}

// The keys that terminals send in more than one way, and a few to use between them.
table SentKey | usual: Str | others: Str {
  backspace   | "\x7f"     | "\x08"
  enter       | "\r"       | "\x1bOM"
  up          | "\x1b[A"   | "\x1bOA"
  down        | "\x1b[B"   | "\x1bOB"
  right       | "\x1b[C"   | "\x1bOC"
  left        | "\x1b[D"   | "\x1bOD"
  home        | "\x1b[H"   | "\x1bOH \x1b[1~ \x1b[7~"
  end         | "\x1b[F"   | "\x1bOF \x1b[4~ \x1b[8~"
  one         | "1"        | "1"
  four        | "4"        | "4"
  next_match  | "m"        | "m"
  open_form   | "e"        | "e"
}

type SentKeys = List<(SentKey, u8)> where it.size <= 20

test "a key does the same on either screen, however the terminal sends it" (keys: SentKeys) {
  var usual = "{submit}45", other = "{submit}45"
  for (key, pick) in keys {
    codes = key.others.words().list()
    usual.add(key.usual)
    other.add(codes[pick % codes.size])
  }

  expected = Screen.new_round(last_week()).after(usual)
  actual = Screen.new_round(last_week()).after(other)
  expect actual.app == expected.app and actual.text == expected.text
}

test "no keys break either screen, at any size" (choices: List<u8>, columns: u8, rows: u8) {
  typed = ["1", "4", "0", "x", "+", "-", "e", "m", "v", " "]
  others = [ctrl_o, enter, tab, backspace, escape, delete, end, up, down, right]
  keys = typed[..] + others
  var screen = Screen.new(App {}, (columns % 100, rows % 30)).after(setup_keys)
  for choice in choices.first_items(40) { screen.press(keys[choice % keys.size]) }
  expect screen.app.scoring is not none
}
