// Chooses the screen, and handles the keys that lead away from it.
import extra/term_ui as ui
import ./app { App }
import ./card_file { CardFile }
import ./card_view { ShownMatch }
import ./setup_view

pub fn show(edit app: App, file: CardFile) {
  // This comes first and takes one row, since a short terminal loses what's at the bottom.
  if file.problem is some(problem) { ui.label("Not saved: {problem}", style: ui.theme().error) }
  if edit app.form is some(form) {
    if setup_view.show(edit form, app.mistake) { app.submit_form() }
    if app.scoring is not none and ui.is_pressed(:escape, help: "cancel") { app.cancel_form() }
    if ui.is_pressed(:char('q'), mods: :ctrl, help: "quit") { ui.quit() }
    ui.key_help()
  } else if edit app.scoring is some(scoring) {
    shown = app.shown_match.map(position => ShownMatch.new(scoring.card, position))
    card_view.show(edit scoring, file, shown)
    if ui.is_pressed(:char('m')) { app.show_next_match() }
    if ui.is_pressed(:char('e')) { app.open_form() }
    if ui.is_pressed(:char('q')) { ui.quit() }
  }
}
