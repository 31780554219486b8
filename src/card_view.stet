// The screen with the card, and its keys.
import extra/term_ui as ui
import extra/tui
import ./card { Box, Card }
import ./card_file { CardFile }
import ./grid
import ./name_labels
import ./pairing { Pairing }
import ./results_view
import ./score { Gross }
import ./scoring { Digit, Scoring }

// With this for the names, the longest title just fits on a terminal of 80 columns.
const title_names_width = 36

// The match whose strokes are shown. `position` counts from 0, among the card's `match_count`.
pub data ShownMatch { pairing: Pairing, position: Size, match_count: Size }

pub fn ShownMatch.new(card: Card, position: Size) -> ShownMatch {
  pairings = card.pairings()
  ShownMatch { pairing: pairings[position], position, match_count: pairings.size }
}

// With no match shown, it's the usual card.
pub fn show(edit scoring: Scoring, file: CardFile, shown: ShownMatch? = none) {
  is_complete = scoring.card.is_finished() and file.holds(scoring.card)
  ui.panel(title(scoring.card, is_complete, shown), () => {
    ui.canvas(
      height: :fixed(grid.height(scoring.card)),
      (edit frame) => grid.draw(edit frame, scoring, shown?.pairing),
    )
  })

  results_view.show(scoring.card, shown?.position)
  ui.label(selected_box(scoring, shown?.pairing))
  ui.label(
    "1-9 score  x pick up  +/- adjust  arrows  Bksp erase  m match  e setup  q quit",
    style: ui.theme().muted,
  )
  ui.on_event(event => plain_key(event) is some(key) and press(edit scoring, key))
}

// Some terminals send Backspace as Ctrl-H.
table plain_key(event: tui.Event) -> tui.Key? {
  :key(key, :plain)       => key
  :key(:char('h'), :ctrl) => :backspace
  else                    => none
}

fn title(card: Card, is_complete: Bool, shown: ShownMatch?) -> Text {
  game = shown
    else return if is_complete { "Finished, and saved with its results" } else { "Golf scorecard" }

  (first, second) = name_labels.fit_sides(
    card,
    game.pairing.first.map(player => card.players[player].name),
    game.pairing.second.map(player => card.players[player].name),
    title_names_width,
  )
  status = if is_complete { "Finished, and saved. " } else { "" }
  "{status}Match {game.position + 1} of {game.match_count}: {first} v {second}"
}

// How many boxes come before this one in typing order, which is a hole at a time.
spec fn count_before(card: Card, box: Box) -> Int { box.hole * card.players.size + box.player }

// Returns false if the key means nothing here.
fn press(edit scoring: Scoring, key: tui.Key) -> Bool {
  spec before = old scoring

  // Only the selected box can change, except that Backspace goes back to a score that was just
  // typed.
  claim if key is :backspace and before.just_typed is some(box) {
    scoring.selected == box and scoring.card.differs_only_at(before.card, box)
  } else {
    scoring.card.differs_only_at(before.card, before.selected)
  }

  // Two keys erase, and no other can lose a score. Those that don't type anything change no box.
  claim if key is :backspace | :delete {
    scoring.score() is :blank
  } else {
    before.score() is :blank or scoring.score_in_box_of(before) != :blank
  }

  // At any other time Backspace does what Delete does, which is to stay on the box that it erases.
  claim if key is :delete or (key is :backspace and before.just_typed is none) {
    scoring.selected == before.selected
  }

  claim if key is not :char(_) | :backspace | :delete { scoring.card == before.card }
  claim if not result { scoring == before }

  // A stray letter does nothing at all.
  claim if key is :char(char) and char is not '0'..='9' | 'x' | 'X' | '+' | '=' | '-' {
    scoring == before
  }

  // The box gets what was typed.
  claim if key is :char('x' | 'X') { scoring.score_in_box_of(before) == :picked_up }
  claim if key is :char(char) and char is '0'..='9' {
    digit = Int(char) - Int('0')
    if before.awaits_digit {
      scoring.score_in_box_of(before) is some(:holed(gross)) and gross == 10 + digit
    } else if digit > 0 {
      scoring.score_in_box_of(before) is some(:holed(gross)) and gross == digit
    } else {
      scoring == before
    }
  }

  // + and - change a score by one, where there's a score to change to, and leave it selected.
  claim if key is :char(char) and char is '+' | '=' | '-' {
    scoring.selected == before.selected
      and if before.score() is :holed(gross)
          and Gross.of(gross + if char == '-' { -1 } else { 1 }) is some(changed) {
            scoring.score() == :holed(changed)
          } else {
            scoring == before
          }
  }

  // A whole score leads to the next box, so the next one that's typed goes to the right player.
  spec box_count = before.card.ranks.size * before.card.players.size
  claim if key is :enter | :tab | :char('2'..='9' | 'x' | 'X')
      or (before.awaits_digit and key is :char('0' | '1')) {
    count_before(scoring.card, scoring.selected)
      == min(count_before(before.card, before.selected) + 1, box_count - 1)
  }

  claim if key is :char('1') and not before.awaits_digit { scoring.awaits_digit }

  // A 1 waits for a second digit only until the next move, even one that stops at the card's edge.
  claim if key is :enter | :tab | :up | :down | :left | :right | :home | :end {
    not scoring.awaits_digit
  }

  claim if scoring.awaits_digit {
    scoring.selected == before.selected and (before.awaits_digit or key is :char('1'))
  }

  // A score counts as just typed from the key that types it, or the Enter that finishes a 1, until
  // a move, an erasure or a change of score. Any other key does nothing.
  claim if key is :char('1'..='9' | 'x' | 'X')
      or (before.awaits_digit and key is :char('0') | :enter | :tab) {
    scoring.just_typed == before.selected
  } else if key is :enter | :tab | :up | :down | :left | :right | :home | :end | :backspace
        | :delete
      or scoring.card != before.card {
    scoring.just_typed is none
  } else {
    scoring == before
  }

  // Holding Backspace down erases one score at most, since after one press another does nothing.
  claim if key is :backspace { scoring.has_nothing_to_erase() }
  claim if key is :backspace and before.has_nothing_to_erase() { scoring == before }

  match key {
    :char('x' | 'X') => scoring.pick_up()
    :char('+' | '=') => scoring.add_strokes(1)
    :char('-') => scoring.add_strokes(-1)
    :char(char) => {
      digit = char.to_digit(10) else return false
      scoring.type_digit(Digit(digit))
    }
    :enter | :tab => scoring.enter()
    :up => scoring.move_by(-1, 0)
    :down => scoring.move_by(1, 0)
    :left => scoring.move_by(0, -1)
    :right => scoring.move_by(0, 1)
    :home => scoring.move_by(0, -scoring.selected.hole)
    :end => scoring.move_by(0, scoring.card.ranks.size)
    :backspace => scoring.backspace()
    :delete => scoring.clear()
    else => return false
  }

  true
}

// Spells out the sum behind the selected box.
fn selected_box(scoring: Scoring, shown: Pairing?) -> Text {
  if scoring.awaits_digit {
    return "Type another digit for 10 to 19, or Enter for a hole in one."
  }

  box = scoring.selected
  entry = grid.marked_entries(scoring.card, shown, box.player)[box.hole]
  strokes = entry.allowance.abs().with_noun("stroke", "strokes")
  allowance = match entry.allowance.sign() {
    1 => "gets {strokes}"
    -1 => "gives back {strokes}"
    else => "gets no strokes"
  }

  outcome = match (entry.score, entry.net()) {
    (:holed(gross), some(net)) => ", so {gross} counts as {net}"
    (:picked_up, _) => ", but picked up"
    else => ""
  }

  subject = "Hole {box.hole + 1}: {scoring.card.players[box.player].name}"
  match shown {
    none => "{subject} {allowance}{outcome}."
    some(game) if game.has(box.player) => "{subject} {allowance} in this match{outcome}."
    some(_) => "{subject} isn't in this match, and {allowance}."
  }
}
