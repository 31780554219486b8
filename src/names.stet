// What to call a player where there's no room for their whole name.
import unicode
import extra/tui { display_width, truncate }
import ./card { Card }

// Cuts the name to fit. If what's left could be another player's, it returns the initials, and if
// those could be too, it puts the player's number first.
pub fn fit(card: Card, name: Str, columns: Size) -> Text {
  if display_width(name) <= columns { return name }
  others = card.players.map(player => player.name).filter(other => other != name)

  cut = truncate(name, columns)
  if not others.any(other => begins_with(other, cut.trim_suffix("…"))) { return cut }

  short = initials(name)
  is_shared = others.any(other => begins_with(other, short) or begins_with(initials(other), short))
  if not is_shared and display_width(short) <= columns { return short }

  row = card.players.find_where(player => player.name == name) else panic("it's a player's name")
  truncate("#{row + 1} {name}", columns)
}

fn begins_with(name: Str, start: Str) -> Bool {
  unicode.name_key(name).starts_with(unicode.name_key(start))
}

fn initials(name: Str) -> Text {
  name.words().map(word => "{unicode.first_graphemes(word, 1)}.").join("")
}
