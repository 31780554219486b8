// Helpers for the tests that run the real main on a simulated machine. Its terminal has 80 columns
// and 24 rows, and the card is kept in round.json.
import extra/tui
import server/scenarios {
  HostProcess, becomes_true, main_host, read_file, start_command, write_file,
}
import ./card { Card }
import ./card_file
import ./keys { add_rank, ctrl_c, ctrl_q, new_card, open_form }
import ./samples { blank_card, player, scores }

pub const two_holes = Card.new([2, 1], [player("Ann", 1, "_ _"), player("Bob", 0, "_ _")])
pub const three_holes = blank_card()

// Sets up `two_holes`.
pub const setup_keys = new_card("2 1", [("Ann", "1"), ("Bob", "0")])

// Returns the file for this card's course, players and choices, with a row of scores for each
// player.
pub fn file_of(card: Card, rows: [Str]) -> Text {
  var players = card.players
  for at, edit golfer in players { golfer.scores = scores(rows[at]) }
  card_file.to_json(Card.new(card.ranks, players, card.terms))
}

pub const blank_file = file_of(three_holes, ["_ _ _", "_ _ _"])
pub const finished_file = file_of(three_holes, ["4 6 8", "5 7 9"])

pub fn file_has(text: Str) -> Bool {
  read_file("round.json") is some(saved) and saved.contains(text)
}

pub fn delete_file(name: Str) {
  main_host().edit_disk(disk => { _ = disk.files.swap_remove(name) })
  expect read_file(name) is none
}

pub fn open_round() -> HostProcess { start_command("round.json", has_terminal: true) }

pub fn open_saved(contents: Str) -> HostProcess {
  write_file("round.json", contents)
  app = open_round()
  press(app, "", "Gross")
  app
}

pub fn screen(app: HostProcess) -> Text {
  var pane = tui.Pane.new(80, 24, 0)
  _ = pane.push(app.terminal_output().bytes)
  pane.frame(0).text()
}

// Types the keys, and waits for the screen to show the text.
pub fn press(app: HostProcess, keys: Str, expected: Str) {
  app.type_text(keys)
  expect becomes_true(2s, () => screen(app).contains(expected))
}

pub fn is_on_full_screen(app: HostProcess) -> Bool {
  app.terminal_output().count("\x1b[?1049h") > app.terminal_output().count("\x1b[?1049l")
}

// Returns what was printed once the terminal had left the full screen.
pub fn printed_by(app: HostProcess) -> Text {
  output = app.terminal_output()
  printed = output.cut_text("\x1b[?1049l").1 else panic("it stayed on the full screen")
  printed.replace("\r\n", "\n")
}

// The ways to end a run, each with its exit code if the card was saved and if it had to be printed.
pub table WayOut | if_saved: Int | if_printed: Int {
  q              | 0             | 1
  ctrl_q         | 0             | 1
  ctrl_c         | 130           | 1
  hup            | 129           | 129
  term           | 143           | 143
  int            | 130           | 130
}

// Ends the run from the card, and returns its exit code.
pub fn leave(app: HostProcess, way: WayOut) -> Int? {
  match way {
    :q => app.type_text("q")
    // This key is the form's. The hole that's added there isn't submitted, so it mustn't be saved.
    :ctrl_q => app.type_text(open_form + add_rank(9) + ctrl_q)
    :ctrl_c => app.type_text(ctrl_c)
    :hup => app.signal(:hup)
    :term => app.signal(:term)
    :int => app.signal(:int)
  }

  app.wait_for_exit(1s)
}
