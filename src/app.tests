import ./model
import ./samples { player }
import ./setup { Row }

// What a correction does to a row of the form.
type RowChange = keep | rename | empty

type HoleCount = Int where 1 <= it <= 4

test "any correction selects the box that the model does, from any box" (
  is_scored: [[Bool; 3]; 4],
  changes: [RowChange; 4],
  hole_count: HoleCount,
) {
  // Whatever is removed has no scores, or the form would be refused.
  players = List.filled_by(each(2, 3, 4), row => {
    boxes = List.filled_by(3, hole => {
      if is_scored[row][hole] and changes[row] is not :empty and hole < hole_count {
        "4"
      } else {
        "_"
      }
    })

    player("Player {row}", 0, boxes.join(" "))
  })

  (row, hole) = (each(0..players.size), each(0..3))
  var scoring = Scoring.new(Card.new([1, 2, 3], players))
  scoring.move_by(row - scoring.selected.player, hole - scoring.selected.hole)

  var form = Form.of(scoring.card)
  form.ranks = List.filled_by(hole_count, at => "{at + 1}").join(" ")
  for at, edit filled in form.rows {
    match changes[at] {
      :keep => {}
      // The new name may be one that another row had, and an empty row gets a player.
      :rename => (filled.name, filled.handicap) = ("Player {(at + 1) % 4}", "1")
      :empty => filled = Row {}
    }
  }

  var app = App { scoring, form }
  app.submit_form()
  now = app.scoring else panic("the card is gone")
  named = form.rows.map(filled => filled.name).filter(name => name != "")
  if named.size < 2 or Set.of(named).size < named.size {
    expect app.form is not none and now == scoring
  } else {
    expect app.form is none
    expect (now.card.players[now.selected.player].name, now.selected.hole)
      == model.selected_after_correction(now.card, (form.rows[row].name, hole))
  }
}
