// Draws the card as it's printed: a column for each hole, and for each player a row of scores with
// a row of handicap strokes beneath it.
import extra/tui { Frame, Style, display_width }
import ./card { Box, Card }
import ./contests
import ./handicap { handicap_text }
import ./matches
import ./name_labels
import ./pairing { Pairing }
import ./score { Entry, Score }
import ./scoring { Scoring }
import ./skins { Skins }
import ./stroke_play { Total }

// With these, 18 holes just fit on a terminal of 80 columns.
const name_width = 11
const min_hole_width = 3
const min_total_width = 6

const muted = Style { dim: true }
const strong = Style { bold: true }

data Cell { text: Text = "", style: Style = Style {} }

// Every column has a cell for each row of the grid.
type Column = List<Cell>

pub fn height(card: Card) -> Int { 2 * card.players.size + 3 }

// Returns a player's scores with the strokes that are marked: the shown match's, or else their own.
pub fn marked_entries(card: Card, shown: Pairing?, player: Size) -> List<Entry> {
  if shown is some(game) {
    matches.entries_in(card, game, player)
  } else {
    contests.player_entries(card, player)
  }
}

fn handicap_label(card: Card, shown: Pairing?, player: Size) -> Text {
  game = shown else return " hcp {handicap_text(card.players[player].handicap)}"
  handicap = matches.handicap_in(card, game, player) else return " sits out"
  " hcp {handicap_text(handicap)}"
}

fn name_column(scoring: Scoring, shown: Pairing?) -> Column {
  var cells: Column = [Cell { text: "Hole", style: strong }, Cell { text: "Rank", style: muted }]
  for at, player in scoring.card.players {
    name = name_labels.fit(scoring.card, player.name, name_width)
    cells.push(Cell { text: name, style: Style { bold: at == scoring.selected.player } })
    cells.push(Cell { text: handicap_label(scoring.card, shown, at), style: muted })
  }

  cells + [Cell { text: "Skins" }]
}

fn hole_column(scoring: Scoring, all_entries: [List<Entry>], skins: Skins, hole: Size) -> Column {
  prize = skins.prizes.get(hole)
  is_selected = hole == scoring.selected.hole
  var cells: Column = [
    Cell { text: "{hole + 1}", style: Style { bold: true, underline: is_selected } },
    Cell { text: "{scoring.card.ranks[hole]}", style: muted },
  ]
  for player, entries in all_entries {
    entry = entries[hole]
    has_won = prize is some(settled) and settled.winner == player
    style = Style {
      color: if has_won { :green } else if entry.score is :picked_up { :red } else { :usual },
      bold: has_won,
      underline: has_won,
      reverse: scoring.selected == Box { player, hole },
    }

    cells.push(Cell { text: score_text(entry.score).pad_start(2), style })
    cells.push(Cell { text: allowance_marks(entry.allowance), style: Style { color: :cyan } })
  }

  cells.push(match prize {
    none => Cell {}
    some(tied) if tied.winner is none => Cell { text: ">", style: Style { color: :yellow } }
    some(won) => Cell { text: "{won.points}", style: Style { color: :green, bold: true } }
  })

  cells
}

fn score_text(score: Score) -> Text {
  match score {
    :blank => "_"
    :picked_up => "X"
    :holed(gross) => "{gross}"
  }
}

// A dot for each stroke, as on a paper card, until there's no room for them.
fn allowance_marks(strokes: Int) -> Text {
  if strokes < 0 {
    "+{-strokes}"
  } else if strokes <= 2 {
    "•".repeat(strokes)
  } else {
    "{strokes}•"
  }
}

fn total_column(title: Str, totals: [Total?], pick: fn(Total) -> Int) -> Column {
  var cells: Column = [Cell { text: title, style: strong }, Cell {}]
  for total in totals {
    cells.push(match total {
      none => Cell { text: "inc.", style: Style { color: :red } }
      some(sum) if sum.holes == 0 => Cell {}
      some(sum) => Cell { text: "{pick(sum)}", style: strong }
    })

    cells.push(Cell {})
  }

  cells + [Cell {}]
}

// Returns a width that leaves a space before the widest cell.
fn width_for(columns: [Column], at_least: Int) -> Int {
  var width = at_least
  for column in columns {
    for cell in column { width = max(width, display_width(cell.text) + 1) }
  }

  width
}

// Draws the columns side by side, with their cells to the right, and returns where they end.
fn put_columns(edit frame: Frame, left: Int, width: Int, columns: [Column]) -> Int {
  var right = left
  for column in columns {
    right += width
    for row, cell in column {
      frame.put(right - display_width(cell.text), row, cell.text, cell.style)
    }
  }

  right
}

// If the holes don't all fit, this draws the page of them that has the selected box.
pub fn draw(edit frame: Frame, scoring: Scoring, shown: Pairing? = none) {
  card = scoring.card
  all_entries = List.filled_by(card.players.size, player => marked_entries(card, shown, player))
  (skins, totals) = (contests.skins(card), contests.totals(card))
  holes = List.filled_by(card.ranks.size, hole => hole_column(scoring, all_entries, skins, hole))
  sums = [
    total_column("Gross", totals, sum => sum.gross),
    total_column("Net", totals, sum => sum.net),
  ]
  (hole_width, total_width) = (width_for(holes, min_hole_width), width_for(sums, min_total_width))

  // One column is kept for the mark that says there are more holes.
  page_size = max((frame.columns - name_width - 1 - sums.size * total_width) / hole_width, 1)
  first = scoring.selected.hole / page_size * page_size
  page = holes[first..].first_items(page_size)

  for row, cell in name_column(scoring, shown) {
    frame.put(0, row, tui.truncate(cell.text, name_width), cell.style)
  }

  end = put_columns(edit frame, name_width, hole_width, page)
  if first > 0 { frame.put(name_width - 1, 0, "‹", strong) }
  if first + page.size < holes.size { frame.put(end, 0, "›", strong) }
  _ = put_columns(edit frame, end + 1, total_width, sums)
}
