// These tests send the bytes that a terminal sends, so they cover the way to `press` too.
import system { FakeDisk }
import ./card { Card, Player }
import ./samples { Sketch, Stage, player, scores }
import ./score { Score }

table Keystroke | bytes: Str {
  zero          | "0"
  one           | "1"
  four          | "4"
  nine          | "9"
  pick_up       | "x"
  capital_x     | "X"
  plus          | "+"
  equals        | "="
  minus         | "-"
  enter         | "\r"
  tab           | "\t"
  up            | "\x1b[A"
  down          | "\x1b[B"
  right         | "\x1b[C"
  left          | "\x1b[D"
  home          | "\x1b[H"
  end           | "\x1b[F"
  backspace     | "\x7f"
  delete        | "\x1b[3~"
  other_letter  | "a"
  ctrl_x        | "\x18"
}

fn type_keys(edit scoring: Scoring, keys: [Keystroke]) {
  var session = ui.Session.new((80, 24))
  for key in keys { session.send_keys(key.bytes) }
  _ = session.render((edit provider) => with ui.View = edit provider {
    show(edit scoring, CardFile.new())
  })
}

// Returns both players' scores after the keys are typed on a blank card of two holes.
fn scores_after(keys: [Keystroke]) -> List<List<Score>> {
  var scoring = Scoring.new(Card.new([1, 2], [player("Ann", 0, "_ _"), player("Bob", 0, "_ _")]))
  type_keys(edit scoring, keys)
  scoring.card.players.map(golfer => golfer.scores)
}

test "Backspace erases the score that was just typed and Delete doesn't" {
  expect scores_after([:four, :backspace]) == [scores("_ _"), scores("_ _")]
  expect scores_after([:four, :delete]) == [scores("4 _"), scores("_ _")]
}

test "a hole in one doesn't start the next hole's score" {
  expect scores_after([:one, :right, :four]) == [scores("1 4"), scores("_ _")]
  expect scores_after([:four, :one, :enter, :four]) == [scores("4 4"), scores("1 _")]
}

test "the title says that the card is finished only once it's been saved that way"
    with Fs, Disk, FileInfo, FileControl = FakeDisk.new() {
  (is_finished, is_saved) = (each(false, true), each(false, true))
  card =
    Card.new([1], [player("Ann", 0, "4"), player("Bob", 0, if is_finished { "5" } else { "_" })])
  var scoring = Scoring.new(card), file = CardFile.new(), session = ui.Session.new((80, 24))
  if is_saved { file.save("round.json", card) }
  frame =
    session.render((edit provider) => with ui.View = edit provider { show(edit scoring, file) })
  expect frame.text().contains("Finished, and saved") == (is_finished and is_saved)
}

// A plain model of README.md's table of keys. Its boxes are in the order that they're typed.
data Paper {
  player_count: Int,
  boxes: List<Score>,
  at: Int,
  has_typed_one: Bool = false,
  just_typed: Int? = none,
}

fn boxes_of(card: Card) -> List<Score> {
  List
    .filled_by(card.ranks.size, hole => card.players.map(golfer => golfer.scores[hole]))
    .flat_map(column => column)
}

fn Paper.write(edit self, score: Score) {
  @boxes[@at] = score
  @has_typed_one = false
}

// Stays where it is if there's no such box.
fn Paper.go_to(edit self, box: Int) {
  if 0 <= box < @boxes.size { @at = box }
  @has_typed_one = false
}

fn Paper.write_and_go_on(edit self, score: Score) {
  @write(score)
  @go_to(@at + 1)
}

// Returns the box that Backspace would reach back to after this key. README.md has the rule.
fn Paper.just_typed_after(self, key: Keystroke) -> Int? {
  match key {
    :one | :four | :nine | :pick_up | :capital_x => @at
    :zero | :enter | :tab if @has_typed_one => @at
    :up | :down | :left | :right | :home | :end | :enter | :tab | :backspace | :delete => none
    :plus | :equals if @boxes[@at] is :holed(_) => none
    :minus if @boxes[@at] is :holed(gross) and gross > 1 => none
    :zero | :plus | :equals | :minus | :other_letter | :ctrl_x => @just_typed
  }
}

fn Paper.press(edit self, key: Keystroke) {
  row = @at % @player_count
  reaches_back_to = @just_typed
  @just_typed = @just_typed_after(key)
  match key {
    :zero if @has_typed_one => @write_and_go_on(:holed(10))
    :one if @has_typed_one => @write_and_go_on(:holed(11))
    :four => @write_and_go_on(:holed(if @has_typed_one { 14 } else { 4 }))
    :nine => @write_and_go_on(:holed(if @has_typed_one { 19 } else { 9 }))
    :one => (@boxes[@at], @has_typed_one) = (:holed(1), true)
    :pick_up | :capital_x => @write_and_go_on(:picked_up)
    :plus | :equals => if @boxes[@at] is :holed(gross) { @write(:holed(gross + 1)) }
    :minus => if @boxes[@at] is :holed(gross) and gross > 1 { @write(:holed(gross - 1)) }
    :enter | :tab => @go_to(@at + 1)
    :up => @go_to(if row == 0 { @at } else { @at - 1 })
    :down => @go_to(if row == @player_count - 1 { @at } else { @at + 1 })
    :left => @go_to(@at - @player_count)
    :right => @go_to(@at + @player_count)
    :home => @go_to(row)
    :end => @go_to(@boxes.size - @player_count + row)
    :backspace => {
      if reaches_back_to is some(box) { @go_to(box) }
      @write(:blank)
    }
    :delete => @write(:blank)
    :zero | :other_letter | :ctrl_x => {}
  }
}

fn Paper.of(scoring: Scoring) -> Paper {
  player_count = scoring.card.players.size
  Paper {
    player_count,
    boxes: boxes_of(scoring.card),
    at: scoring.selected.hole * player_count + scoring.selected.player,
    has_typed_one: scoring.awaits_digit,
    just_typed: scoring.just_typed.map(box => box.hole * player_count + box.player),
  }
}

type Keystrokes = List<Keystroke> where it.size <= 20

test "any keys do what a plain model of them does" (
  sketch: Sketch,
  stage: Stage,
  keys: Keystrokes,
) {
  var scoring = Scoring.new(sketch.card(each(2, 3, 4), stage))
  var paper = Paper.of(scoring)
  expect paper.at == (paper.boxes.find(:blank) else 0)

  for key in keys {
    type_keys(edit scoring, [key])
    paper.press(key)
    expect Paper.of(scoring) == paper
  }
}

test "whatever was typed before, holding Backspace down erases one score at most" (
  sketch: Sketch,
  stage: Stage,
  keys: Keystrokes,
) {
  var scoring = Scoring.new(sketch.card(each(2, 3, 4), stage))
  type_keys(edit scoring, keys)
  before = boxes_of(scoring.card)
  type_keys(edit scoring, List.filled(5, Keystroke.backspace))

  var changed = List<Score>()
  for at, score in boxes_of(scoring.card) {
    if score != before[at] { changed.push(score) }
  }

  expect changed.is_empty() or changed == [:blank]
}

test "every two keys do what the model does, from every box of a small card" {
  card = Card.new([1, 2], [player("Ann", 0, "2 _"), player("Bob", 0, "X 1")])
  var scoring = Scoring.new(card)
  scoring.move_by(each(0, 1), each(-1, 0))
  for first in Keystroke.all {
    for second in Keystroke.all {
      var typed = copy scoring, paper = Paper.of(scoring)
      type_keys(edit typed, [first, second])
      paper.press(first)
      paper.press(second)
      expect Paper.of(typed) == paper
    }
  }
}
