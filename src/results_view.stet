// A panel for each contest, side by side.
import extra/term_ui as ui
import extra/tui { Style }
import ./card { Card }
import ./contests
import ./name_labels
import ./results { MatchResult, Results, StrokeResult }

const winning = Style { color: :green, bold: true }

// The columns or rows that a panel takes for its two edges.
const borders = 2

// `shown_match` is a position among the card's pairings, whose results are kept in view.
pub fn show(card: Card, shown_match: Size? = none) {
  results = Results.of(card)
  ui.row(height: :fill, () => {
    ui.panel(
      "Stroke play",
      width: :weighted(24),
      () => for row in results.stroke_play { stroke_line(card, row) },
    )
    ui.with_size(width: :weighted(38), (columns, rows) => {
      matches_panel(
        card,
        results.matches,
        shown_match,
        max(columns - borders, 0),
        max(rows - borders, 0),
      )
    })

    ui.panel("Skins", width: :weighted(18), () => skins_lines(card, results))
  })
}

// If there's no room for both, it's the label that's cut.
fn line(label: Str, value: Str, style: Style = Style {}) {
  ui.row(gap: 1, () => {
    ui.label(label, style: style, width: :fill)
    ui.label(value, style: style, width: :fit)
  })
}

fn player_line(card: Card, name: Str, value: Str, style: Style = Style {}, prefix: Str = "") {
  ui.with_size(height: :fixed(1), (columns, _) => {
    room = max(columns - prefix.size - value.size - 1, 1)
    line("{prefix}{name_labels.fit(card, name, room)}", value, style)
  })
}

fn stroke_line(card: Card, row: StrokeResult) {
  total = row.total else return player_line(card, row.player, "incomplete", ui.theme().muted)
  place = row.place else return player_line(card, row.player, "{total.net} thru {total.holes}")
  style = if place == 1 { winning } else { Style {} }
  player_line(card, row.player, "net {total.net}", style, prefix: "{place}. ")
}

// A match's result, in words. If `is_wrapped`, the standing has a row of its own.
data MatchLine { sides: Text, standing: Text, is_wrapped: Bool, style: Style }

fn MatchLine.height(self) -> Int {
  if @is_wrapped { 2 } else { 1 }
}

fn match_line(card: Card, row: MatchResult, columns: Size) -> MatchLine {
  (verb, score) = match row.state {
    :won if row.holes_left == 0 => ("beat", "{row.holes_up} up")
    :won => ("beat", "{row.holes_up} & {row.holes_left}")
    :halved => ("tied", "halved")
    :playing if row.holes_up == 0 => ("v", "level, {row.holes_left} left")
    :playing => (
      if row.partner is none { "leads" } else { "lead" },
      "{row.holes_up} up, {row.holes_left} left",
    )
  }

  standing = if card.terms.has_front_and_back and row.part is some(part) {
    "{part.name} {score}"
  } else {
    score
  }

  // Two names can be cut to fit beside a standing. With a partner or a part there isn't the room.
  (first, second) = row.sides()
  can_be_cut = first.size + second.size == 2 and not card.terms.has_front_and_back
  room_alone = columns - " {verb} ".size
  room_beside = room_alone - " {standing}".size
  is_wrapped = not can_be_cut
    and name_labels.side_width(card, first) + name_labels.side_width(card, second) > room_beside
  room = if is_wrapped { room_alone } else { room_beside }
  (ahead, behind) = name_labels.fit_sides(card, first, second, max(room, 2))

  style = if row.state is :won { winning } else { Style {} }
  MatchLine { sides: "{ahead} {verb} {behind}", standing, is_wrapped, style }
}

// Returns as many of the first results as fit whole.
fn fitting(lines: [MatchLine], rows: Size) -> [MatchLine] {
  var used = 0
  for at, result in lines {
    used += result.height()
    if used > rows { return lines[..at] }
  }

  lines
}

// `columns` and `rows` are the room inside the panel.
fn matches_panel(
  card: Card,
  results: [MatchResult],
  shown_match: Size?,
  columns: Size,
  rows: Size,
) {
  var lines = results.map(row => match_line(card, row, columns)), first = 0
  if shown_match is some(shown) {
    parts = card.terms.parts().size
    for at, edit result in lines {
      if at / parts != shown { result.style = ui.theme().muted }
    }

    // Leave out earlier matches until there's room for this one.
    (start, end) = (shown * parts, (shown + 1) * parts)
    while first < start and first + fitting(lines[first..], rows).size < end { first += parts }
  }

  in_view = fitting(lines[first..], rows)
  hidden = lines.size - in_view.size
  title = if hidden == 0 { "Matches" } else { "Matches ({hidden} not shown, press m)" }
  ui.panel(
    title,
    height: :fill,
    () => for result in in_view {
      if result.is_wrapped { ui.label(result.sides, style: result.style) }
      line(if result.is_wrapped { "" } else { result.sides }, result.standing, result.style)
    },
  )
}

fn skins_lines(card: Card, results: Results) {
  for row in results.skins { player_line(card, row.player, "{row.points}") }
  ui.spacer()
  style = Style { color: :yellow }
  if not card.is_finished() {
    next_hole = contests.skins(card).prizes.size + 1
    line("Hole {next_hole} worth", "{results.unclaimed_skins + 1}", style)
  } else if results.unclaimed_skins > 0 {
    line("Unclaimed", "{results.unclaimed_skins}", style)
  }
}
