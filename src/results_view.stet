// A panel for each contest, side by side.
import extra/term_ui as ui
import extra/tui { Style }
import ./card { Card }
import ./names
import ./results { MatchResult, Results, StrokeResult }

const winning = Style { color: :green, bold: true }

pub fn show(card: Card) {
  results = Results.of(card)
  ui.row(height: :fill, () => {
    ui.panel(
      "Stroke play",
      width: :weighted(24),
      () => for row in results.stroke_play { stroke_line(card, row) },
    )
    ui.panel(
      "Matches",
      width: :weighted(38),
      () => for row in results.matches { match_line(card, row) },
    )
    ui.panel("Skins", width: :weighted(18), () => skins_lines(card, results))
  })
}

// If there's no room for both, it's the label that's cut.
fn line(label: Str, value: Str, style: Style = Style {}) {
  ui.row(gap: 1, () => {
    ui.label(label, style: style, width: :fill)
    ui.label(value, style: style, width: :fit)
  })
}

fn player_line(card: Card, name: Str, value: Str, style: Style = Style {}, prefix: Str = "") {
  ui.with_size(height: :fixed(1), (columns, _) => {
    room = max(columns - prefix.size - value.size - 1, 1)
    line("{prefix}{names.fit(card, name, room)}", value, style)
  })
}

fn stroke_line(card: Card, row: StrokeResult) {
  total = row.total else return player_line(card, row.player, "incomplete", ui.theme().muted)
  place = row.place else return player_line(card, row.player, "{total.net} thru {total.holes}")
  style = if place == 1 { winning } else { Style {} }
  player_line(card, row.player, "net {total.net}", style, prefix: "{place}. ")
}

fn match_line(card: Card, row: MatchResult) {
  (verb, score) = match row.state {
    :won if row.holes_left == 0 => ("beat", "{row.holes_up} up")
    :won => ("beat", "{row.holes_up} & {row.holes_left}")
    :halved => ("tied", "halved")
    :playing if row.holes_up == 0 => ("v", "level, {row.holes_left} left")
    :playing => ("leads", "{row.holes_up} up, {row.holes_left} left")
  }

  style = if row.state is :won { winning } else { Style {} }

  // The two names share the room, so that a long one can't hide the other.
  ui.with_size(height: :fixed(1), (columns, _) => {
    room = max(columns - "{verb}{score}".size - 3, 2)
    player = names.fit(card, row.player, max(room / 2, room - tui.display_width(row.opponent)))
    opponent = names.fit(card, row.opponent, room - tui.display_width(player))
    line("{player} {verb} {opponent}", score, style)
  })
}

fn skins_lines(card: Card, results: Results) {
  for row in results.skins { player_line(card, row.player, "{row.points}") }
  ui.spacer()
  style = Style { color: :yellow }
  if not card.is_finished() {
    line("Hole {card.skins().prizes.size + 1} worth", "{results.unclaimed_skins + 1}", style)
  } else if results.unclaimed_skins > 0 {
    line("Unclaimed", "{results.unclaimed_skins}", style)
  }
}
