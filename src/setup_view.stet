// The screen with the form.
import extra/term_ui as ui
import extra/tui { Style }
import ./names
import ./setup { Form }

const name_width: ui.Length = :fixed(24)
const number_width: ui.Length = :fixed(3)

// Returns true when the form is submitted.
pub fn show(edit form: Form, mistake: Str) -> Bool {
  ui.panel("Course", padding: (1, 0), () => {
    ui.text(
      "Each hole's rank, in the order you'll play them. 1 is the hardest.",
      style: ui.theme().muted,
    )
    if ui.text_input(
      "ranks",
      edit form.ranks,
      placeholder: "7 15 1 11 3 17 9 13 5 …",
      max_rows: 3,
    ) {
      ui.focus("name 0")
    }

    ui.label(form.hole_count().with_noun("hole", "holes"), style: Style { color: :cyan })
  })

  ui.panel("Players", padding: (1, 0), () => player_rows(edit form))
  ui.panel("Matches (Ctrl-O to change)", padding: (1, 0), () => choices(edit form))
  is_submitted = ui.button("done", "Go to the card")
  pass_over_choices(last_field: "handicap {form.rows.size - 1}")
  if ui.is_pressed(:char('o'), mods: :ctrl, help: "matches") { ui.focus("matches") }
  ui.text(mistake, style: ui.theme().error)
  ui.spacer()
  ui.label(
    "Enter or Tab next field   Shift-Tab previous field   Space tick a box",
    style: ui.theme().muted,
  )
  is_submitted
}

fn player_rows(edit form: Form) {
  ui.row(gap: 2, () => {
    ui.label("Row", style: ui.theme().muted, width: number_width)
    ui.label("Name", style: ui.theme().muted, width: name_width)
    ui.label("Handicap", style: ui.theme().muted)
  })

  count = form.rows.size
  for at in 0..count {
    edit row = form.rows[at]
    ui.row(gap: 2, () => {
      ui.label("{at + 1}", align: :right, width: number_width)
      if ui.text_input(
        "name {at}",
        edit row.name,
        placeholder: "player {at + 1}",
        width: name_width,
      ) {
        // Enter on an empty row says that there are no more players.
        ui.focus(if names.is_invisible(row.name) { "done" } else { "handicap {at}" })
      }

      if ui.text_input("handicap {at}", edit row.handicap, placeholder: "strokes") {
        ui.focus(if at + 1 == count { "done" } else { "name {at + 1}" })
      }
    })
  }
}

fn choices(edit form: Form) {
  ui.row(gap: 2, () => {
    ui.label("Who plays whom", width: :fit)
    if ui.text_input(
      "matches",
      edit form.matches,
      placeholder: "every pair, or list rows as in 1+2 v 3+4, 1v3",
    ) {
      ui.focus("strokes")
    }
  })

  ui.checkbox(
    "strokes",
    "Strokes off the lowest handicap, instead of full",
    edit form.is_off_the_lowest,
  )
  ui.checkbox(
    "results",
    "Front, back and overall, instead of one result",
    edit form.has_front_and_back,
  )
  if ui.has_focus("strokes") and ui.is_pressed(:enter) { ui.focus("results") }
  if ui.has_focus("results") and ui.is_pressed(:enter) { ui.focus("done") }
}

// Tab and Shift-Tab go straight between the players and the button, as Enter does, so that the
// choices add no keys for a group that doesn't want them.
fn pass_over_choices(last_field: Str) {
  if ui.has_focus(last_field) and ui.is_pressed(:tab) { ui.focus("done") }
  if ui.has_focus("done") and ui.is_pressed(:tab, mods: :shift) { ui.focus(last_field) }
}
