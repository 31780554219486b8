import ./samples { player }

// Returns what the players are called in eight columns.
fn fitted(names: [Str]) -> List<Text> {
  card = Card.new([1], names.map(name => player(name, 0, "_")))
  names.map(name => fit(card, name, 8))
}

expect fitted(["Michaela", "Bartholomew"]) == ["Michaela", "Barthol…"]
expect fitted(["Michael Boyd", "Michael Shaw", "Michael"]) == ["M.B.", "M.S.", "Michael"]
expect fitted(["Ann", "Michael Boyd", "Michael Bell"]) == ["Ann", "#2 Mich…", "#3 Mich…"]
expect fitted(["Mi\u{200b}chael Boyd", "Michael Shaw"]) == ["M.B.", "M.S."]
