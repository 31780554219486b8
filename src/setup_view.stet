// The screen with the form.
import extra/term_ui as ui
import extra/tui { Style }
import ./setup { Form }

const name_width: ui.Length = :fixed(24)

// Returns true when the form is submitted.
pub fn show(edit form: Form, mistake: Str) -> Bool {
  ui.panel("Course", padding: (1, 0), () => {
    ui.text(
      "Each hole's rank, in the order you'll play them. 1 is the hardest.",
      style: ui.theme().muted,
    )
    if ui.text_input(
      "ranks",
      edit form.ranks,
      placeholder: "7 15 1 11 3 17 9 13 5 …",
      max_rows: 3,
    ) {
      ui.focus("name 0")
    }

    ui.label(form.hole_count().with_noun("hole", "holes"), style: Style { color: :cyan })
  })

  ui.panel("Players", padding: (1, 0), () => player_rows(edit form))
  is_submitted = ui.button("done", "Go to the card")
  ui.text(mistake, style: ui.theme().error)
  ui.spacer()
  ui.label("Enter or Tab next field   Shift-Tab previous field", style: ui.theme().muted)
  is_submitted
}

fn player_rows(edit form: Form) {
  ui.row(gap: 2, () => {
    ui.label("Name", style: ui.theme().muted, width: name_width)
    ui.label("Handicap", style: ui.theme().muted)
  })

  count = form.rows.size
  for at in 0..count {
    edit row = form.rows[at]
    ui.row(gap: 2, () => {
      if ui.text_input(
        "name {at}",
        edit row.name,
        placeholder: "player {at + 1}",
        width: name_width,
      ) {
        // Enter on an empty row says that there are no more players.
        ui.focus(if row.name.is_blank() { "done" } else { "handicap {at}" })
      }

      if ui.text_input("handicap {at}", edit row.handicap, placeholder: "strokes") {
        ui.focus(if at + 1 == count { "done" } else { "name {at + 1}" })
      }
    })
  }
}
