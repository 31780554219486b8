// How names are drawn where there's no room for them, or where they could do harm.
import ./card { Card }
import ./pairing { Pairing }
import ./samples { listing, player, ranks_in_order }
import ./screens { Screen, full_disk }
import ./terms { Terms }

with Fs, Disk, FileInfo, FileControl = full_disk()

// These share their beginnings, their initials or both.
table AlikeName   | text: Str {
  ann             | "Ann"
  initials_only   | "C.L."
  michael         | "Michael"
  michael_b       | "Michael B"
  michael_s       | "michael s"
  christopher     | "Christopher"
  christopher_lee | "Christopher Lee"
  christopher_ray | "Christopher Ray"
  senior          | "Christopher Leeming Sr"
  junior          | "Christopher Leeming Snr"
  many_words      | "Christopher J R R de la Cruz"
  hidden_space    | "Chris\u{200b}topher Day"
  wide_first      | "山田山田山田山田一郎"
  wide_second     | "山田山田山田山田二郎"
}

// Returns a text's words, without this many at each end.
fn inner_words(text: Str, leading: Size, trailing: Size) -> Text {
  words = text.words().list()
  words[leading..words.size - trailing].join(" ")
}

// Returns each label that's drawn for a player, with that player's row. The card has 18 holes, and
// on those that have been played, every player has beaten the ones below.
fn drawn_labels(card: Card) -> List<(Text, Int)> {
  var labels = List<(Text, Int)>()
  screen = Screen.of(card).text
  cells = screen.lines().map(line => line.split_text("│").list())
  (count, is_finished) = (card.players.size, card.is_finished())
  contests = cells[2 * count + 6..]
  var game = 0
  for row in 0..count {
    labels.push((inner_words(cells[3 + 2 * row][1], 0, 20), row))
    labels.push((inner_words(contests[row][1], Int(is_finished), 3 - Int(is_finished)), row))
    labels.push((inner_words(contests[row][5], 0, 1), row))
    for below in row + 1..count {
      (leader, rest) = contests[game][3].cut_text(if is_finished { " beat " } else { " leads " })
      labels.push((inner_words(leader, 0, 0), row))
      labels.push((inner_words(rest else panic("no match"), 0, 4 - Int(is_finished)), below))
      game += 1
    }
  }

  labels
}

test "nothing that stands for one player could be taken for another" (drawn: [AlikeName; 4]) {
  var names = List<Text>()
  for name in drawn { names.push_unique(name.text) }
  if names.size == 1 { names.push("Bob") }
  played = each(1, 18)
  players = List.filled_by(names.size, row => {
    player(names[row], 0, "{3 + row} ".repeat(played) + "_ ".repeat(18 - played))
  })

  check_labels(drawn_labels(Card.new(ranks_in_order(18), players)), names)
}

// Checks that each label stands only for the player in its row.
fn check_labels(labels: [(Text, Int)], names: [Text]) {
  for (label, row) in labels {
    expect not label.is_empty()
    expect labels.all(((other, other_row)) => other != label or other_row == row)
    for other_row, name in names {
      could_be_theirs = label == name
        or (label.strip_suffix("…") is some(start)
          and name.lower_ascii().starts_with(start.lower_ascii()))
      expect other_row == row or not could_be_theirs
    }
  }
}

// Pairs each name in a text such as "Ann+Bob v Cy" with its player's row.
fn side_labels(text: Str, game: Pairing) -> List<(Text, Int)> {
  labels = text.replace(" v ", "+").split('+').map(label => "{label.trim()}")
  rows = game.first + game.second
  expect labels.size == rows.size
  List.filled_by(rows.size, at => (labels[at], Int(rows[at])))
}

test "no side could be taken for another, in a result or in the title" (drawn: [AlikeName; 4]) {
  var names = List<Text>()
  for name in drawn { names.push_unique(name.text) }
  for spare in ["Bob", "Cy", "Di"] { names.push(spare) }
  players = names[..4].map(name => player(name, 0, "_ ".repeat(18)))
  terms = Terms { ..listing("1+2v3+4, 3v4+1, 4+2v1, 2v3"), has_front_and_back: each(false, true) }
  card = Card.new(ranks_in_order(18), players, terms)

  var labels = List<(Text, Int)>()
  for game in terms.pairings {
    alone = Card.new(card.ranks, players, Terms { ..terms, pairings: [game] })
    lines = Screen.unsaved(alone).after("m").text.lines().map(line => "{line}")
    title = lines[1].cut_text(": ").1 else panic("it names no match")
    labels.append(side_labels(title.cut_text(" ─").0, game))
    for line in lines {
      if line.split_text("│").get(3) is some(cell) and cell.contains(" v ") {
        sides =
          cell.cut_text("front").0.cut_text("back").0.cut_text("overall").0.cut_text("level").0
        labels.append(side_labels(sides, game))
      }
    }
  }

  // The four matches have 12 names between them, in the title and in every result.
  expect labels.size == 12 * if terms.has_front_and_back { 4 } else { 2 }
  check_labels(labels, names[..4])
}

test "a name can't send commands to the terminal from a match's title" {
  card = Card.new([1], [player("Ann\x1b[2J\u{9b}", 0, "_"), player("Bob", 0, "_")])
  screen = Screen.unsaved(card).after("m").text
  expect screen.contains("Match 1 of 1: Ann") and not screen.contains("\x1b")
  expect not screen.contains("\u{9b}")
}
