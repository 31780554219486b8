// When the card is saved: soon after each change, before Ctrl-Z suspends the program, and at the
// end of the run. card_file does the reading and the writing.
import printf
import extra/term_ui as ui
import ./card { Card }
import ./card_file { CardFile }

// How soon a change is saved, and how often a save that failed is tried again.
const save_interval = 200ms

fn save_if_unsaved(edit file: CardFile, path: Path, card: Card) {
  if not file.holds(card) { file.save(path, card) }
}

// Keeps the card saved while the screen is open. It's called in each pass of the view.
pub fn keep_saved(edit file: CardFile, path: Path, card: Card) {
  // The timer starts at a change, and can't run while the program is suspended.
  is_due = not file.holds(card) and ui.every("save", save_interval)
  is_suspending = watch_for_ctrl_z()
  if is_due or is_suspending { save_if_unsaved(edit file, path, card) }
}

// What a handler returns to leave a key for others.
const pass_key_on = false

// Returns true when Ctrl-Z is pressed. `ui.is_pressed` would take the key, and then the program
// wouldn't be suspended.
fn watch_for_ctrl_z() -> Bool {
  var is_pressed = false
  ui.on_event(event => {
    if event is :key(:char('z'), :ctrl) { is_pressed = true }
    pass_key_on
  })

  is_pressed
}

// The card couldn't be saved, so it was printed.
pub data PrintedInstead { problem: Text }

// Ends the run by saving the last changes, or a card whose file has gone. If it can't, it prints
// the card, so that the scores aren't lost.
pub fn save_or_print(edit file: CardFile, path: Path, card: Card) {
  file.look_again(path)
  save_if_unsaved(edit file, path, card)
  problem = file.problem else return
  for line in card_file.to_json(card).lines() { Console.print(printf.replace_control_chars(line)) }
  fail PrintedInstead { problem }
}
