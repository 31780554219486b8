// The state of the interface. There are no ports here.
import unicode
import ./card { Box, Card }
import ./scoring { Scoring }
import ./setup { Form }

pub data App {
  // This is none until the form has been filled in.
  scoring: Scoring? = none,
  // The form is on the screen for as long as there is one.
  form: Form? = Form {},
  mistake: Text = "",
  // The position among the card's pairings of the match that's shown. The usual card has none.
  shown_match: Size? = none,
}

pub fn App.new(saved: Card?) -> App {
  claim if result.scoring is some(scoring) { scoring.just_typed is none }

  card = saved else return App {}
  App { scoring: Scoring.new(card), form: none }
}

// Begins on a form that's filled in from an earlier card. There's no card until it's submitted.
pub fn App.for_new_round(earlier: Card) -> App {
  claim result.scoring is none and result.form == Form.for_new_round(earlier)

  App { form: Form.for_new_round(earlier) }
}

// Steps through the matches, and then back to the usual card.
pub fn App.show_next_match(edit self) {
  // It can't disturb a score, a waiting 1 or what Backspace would take back.
  claim @scoring == old @scoring
  claim if @scoring is some(scoring) {
    match old @shown_match {
      none => @shown_match == 0
      some(at) if at + 1 < scoring.card.pairings().size =>
        @shown_match is some(now) and now == at + 1
      some(_) => @shown_match is none
    }
  }

  scoring = @scoring else return
  next = if @shown_match is some(at) { at + 1 } else { 0 }
  @shown_match = if next < scoring.card.pairings().size { next } else { none }
}

pub fn App.open_form(edit self) {
  claim @scoring == old @scoring and @shown_match == old @shown_match

  if @scoring is some(scoring) { @form = Form.of(scoring.card) }
}

// Goes back to the card as it was, if there is one.
pub fn App.cancel_form(edit self) {
  claim @scoring == old @scoring and @shown_match == old @shown_match

  if @scoring is not none { (@form, @mistake) = (none, "") }
}

// Closes the form, unless it has a mistake.
pub fn App.submit_form(edit self) {
  // Backspace can't reach back past a form that's accepted. One that's refused changes nothing.
  claim if old @form is not none and @form is none {
    @scoring is some(scoring) and scoring.just_typed is none and @shown_match is none
  } else {
    @scoring == old @scoring and @shown_match == old @shown_match
  }

  // A new round begins with every box blank, at the first player's first hole.
  claim if old @form is some(filled) and not filled.has_scores() and @form is none {
    @scoring is some(scoring)
      and scoring.card.has_no_scores()
      and if old @scoring is none { scoring.selected == Box { player: 0, hole: 0 } }
  }

  // If my selected box is blank and is still on the card, a correction leaves me on it.
  claim if old @scoring is some(before) and old @form is some(filled) and @form is none {
    name = filled.rows.get(before.selected.player).map(row => unicode.trim(row.name))
    @scoring is some(scoring) and every player, golfer in scoring.card.players {
      if name == golfer.name and golfer.scores.get(before.selected.hole) == :blank {
        scoring.selected == Box { ..before.selected, player }
      }
    }
  }

  form = @form else return
  card = form.to_card() catch mistake {
    @mistake = mistake.message
    return
  }

  @scoring = if @scoring is some(before)
      and form.find_player(before.selected.player, card.players) is some(player) {
    Scoring.new(card, start: Box { ..before.selected, player })
  } else {
    Scoring.new(card)
  }

  (@form, @mistake, @shown_match) = (none, "", none)
}
