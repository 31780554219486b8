// Runs the whole view with no terminal, for the tests of what's drawn and what the keys do.
import system { FakeDisk }
import extra/term_ui as ui
import ./app { App }
import ./card { Card }
import ./card_file { CardFile }
import ./keys { new_card }
import ./samples { blank_card, scores }
import ./score { Score }
import ./scoring { Scoring }
import ./view

// `text` is what was drawn after the latest keys.
pub type Screen {
  pub readonly app: App,
  pub readonly text: Text = "",
  file: CardFile,
  session: ui.Session,
}

// `size` is in columns and rows.
pub fn Screen.new(
  take app: App,
  size: (Int, Int) = (80, 24),
  take file: CardFile = CardFile.new(),
) -> Screen {
  Screen { app, file, session: ui.Session.new(size) }.after("")
}

pub fn Screen.of(card: Card, size: (Int, Int) = (80, 24)) -> Screen {
  Screen.new(App.new(card), size)
}

pub fn Screen.new_round(earlier: Card) -> Screen { Screen.new(App.for_new_round(earlier)) }

pub fn full_disk() -> FakeDisk {
  var disk = FakeDisk.new()
  disk.free_bytes = 0
  disk
}

// Shows a card whose save has failed, which takes the top row. The test provides a `full_disk`.
pub fn Screen.unsaved(card: Card, path: Path = "round.json", rows: Int = 24) -> Screen {
  var file = CardFile.new()
  file.save(path, card)
  expect file.problem is not none
  Screen.new(App.new(card), (80, rows), file)
}

// Esc is a key of its own here, even if another comes straight after it.
pub fn Screen.press(edit self, keys: Str) {
  @session.send_keys(keys, uses_alt: false)
  frame =
    @session.render((edit provider) => with ui.View = edit provider { view.show(edit @app, @file) })

  @text = frame.text()
}

pub fn Screen.after(take self, keys: Str) -> Screen {
  @press(keys)
  self
}

pub fn Screen.scoring(self) -> Scoring {
  @app.scoring else panic("there's no card: {@app.mistake}")
}

// Returns each player's scores.
pub fn Screen.scores(self) -> List<List<Score>> {
  @scoring().card.players.map(golfer => golfer.scores)
}

// Returns the selected box as the screen names it, such as "Hole 2: Ann".
pub fn Screen.selected(self) -> Text {
  rest = @text.cut_text("\nHole ").1 else panic("the form is open: {@app.mistake}")
  "Hole {rest.cut_text(" gets").0}"
}

// Sets up the course and the players of `samples.finished_card`.
pub const setup_keys = new_card("2 4 1 3", [("Ann", "0"), ("Bob", "2"), ("Cy", "5")])

// Returns the text on the screen after these keys are typed, starting from a new card's form.
pub fn screen_after(keys: Str) -> Text { Screen.new(App {}).after(keys).text }

// Returns the rows of handicaps and strokes under three players' scores.
pub fn stroke_rows(screen: Str) -> List<Text> {
  [4, 6, 8].map(row => "{screen.lines()[row].replace("│", "").trim()}")
}

// Types the keys on a blank card of three holes, and checks both players' scores and the selected
// box.
pub fn check_keys(keys: Str, ann: Str, bob: Str, selected: Str) {
  screen = Screen.of(blank_card()).after(keys)
  expect screen.scores() == [scores(ann), scores(bob)] and screen.selected() == selected
}
