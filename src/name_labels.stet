// What to call a player or a side where there's no room for their names.
import unicode
import extra/tui { display_width, truncate }
import ./card { Card }
import ./names

// Cuts the name to fit. If what's left could be another player's, it returns the initials, and if
// those could be too, it puts the player's number first.
pub fn fit(card: Card, name: Str, columns: Size) -> Text {
  if display_width(name) <= columns { return name }
  others = card.players.map(player => player.name).filter(other => other != name)

  cut = truncate(name, columns)
  if not others.any(other => begins_with(other, cut.trim_suffix("…"))) { return cut }

  short = initials(name)
  is_shared = others.any(other => begins_with(other, short) or begins_with(initials(other), short))
  if not is_shared and display_width(short) <= columns { return short }

  truncate("#{row_of(card, name)} {name}", columns)
}

fn row_of(card: Card, name: Str) -> Int {
  at = card.players.find_where(player => player.name == name) else panic("it's a player's name")
  at + 1
}

// Where there are partners, a name with a + in it could be read as two. So it gets the player's
// number, and is cut at the +.
fn without_plus(card: Card, name: Str) -> Text? {
  (start, some(_)) = name.cut('+') else return none
  has_partners = card.terms.pairings.any(game => game.first.size > 1 or game.second.size > 1)
  if has_partners { "#{row_of(card, name)} {start}…" } else { none }
}

// Returns the columns that a side's names take if there's room for them, as in Ann+Bob.
pub fn side_width(card: Card, side: [Text]) -> Int {
  display_width(side.map(name => without_plus(card, name) else name).join("+"))
}

// The two sides share the room, and so do two partners, so that a long name can't hide another.
pub fn fit_sides(card: Card, first: [Text], second: [Text], columns: Size) -> (Text, Text) {
  label = fit_side(card, first, max(columns / 2, columns - side_width(card, second)))
  (label, fit_side(card, second, max(columns - display_width(label), 0)))
}

fn fit_side(card: Card, side: [Text], columns: Size) -> Text {
  if side.size > 1 {
    (player, partner) = fit_sides(card, side[..1], side[1..], max(columns - 1, 0))
    return "{player}+{partner}"
  }

  if without_plus(card, side[0]) is some(numbered) { return truncate(numbered, columns) }
  fit(card, side[0], columns)
}

fn begins_with(name: Str, start: Str) -> Bool {
  names.form_key(name).starts_with(names.form_key(start))
}

fn initials(name: Str) -> Text {
  name.words().map(word => "{unicode.first_graphemes(word, 1)}.").join("")
}
