// A panel for each contest, side by side.
import extra/term_ui as ui
import extra/tui { Style }
import ./card { Card }
import ./results { MatchResult, Results, StrokeResult }

const winning = Style { color: :green, bold: true }

pub fn show(card: Card) {
  results = Results.of(card)
  ui.row(height: :fill, () => {
    ui.panel(
      "Stroke play",
      width: :weighted(24),
      () => for row in results.stroke_play { stroke_line(row) },
    )
    ui.panel("Matches", width: :weighted(38), () => for row in results.matches { match_line(row) })
    ui.panel("Skins", width: :weighted(18), () => skins_lines(card, results))
  })
}

// If there's no room for both, it's the name that's cut.
fn line(name: Str, value: Str, style: Style = Style {}) {
  ui.row(gap: 1, () => {
    ui.label(name, style: style, width: :fill)
    ui.label(value, style: style, width: :fit)
  })
}

fn stroke_line(row: StrokeResult) {
  total = row.total else return line(row.player, "incomplete", ui.theme().muted)
  place = row.place else return line(row.player, "{total.net} thru {total.holes}")
  line("{place}. {row.player}", "net {total.net}", if place == 1 { winning } else { Style {} })
}

fn match_line(row: MatchResult) {
  (verb, score) = match row.state {
    :won if row.holes_left == 0 => ("beat", "{row.holes_up} up")
    :won => ("beat", "{row.holes_up} & {row.holes_left}")
    :halved => ("tied", "halved")
    :playing if row.holes_up == 0 => ("v", "level, {row.holes_left} left")
    :playing => ("leads", "{row.holes_up} up, {row.holes_left} left")
  }

  style = if row.state is :won { winning } else { Style {} }

  // The two names share the room, so that a long one can't hide the other.
  ui.with_size(height: :fixed(1), (columns, _) => {
    room = max(columns - "{verb}{score}".size - 3, 2)
    player = tui.truncate(row.player, max(room / 2, room - tui.display_width(row.opponent)))
    line("{player} {verb} {row.opponent}", score, style)
  })
}

fn skins_lines(card: Card, results: Results) {
  for row in results.skins { line(row.player, "{row.points}") }
  ui.spacer()
  style = Style { color: :yellow }
  if not card.is_finished() {
    line("Hole {card.skins().prizes.size + 1} worth", "{results.unclaimed_skins + 1}", style)
  } else if results.unclaimed_skins > 0 {
    line("Unclaimed", "{results.unclaimed_skins}", style)
  }
}
