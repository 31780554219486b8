import extra/tui
import ./handicap { Handicap }
import ./model
import ./samples { Agreement, Sketch, Stage, finished_card, four_ball, last_week, listing, player }

fn form(ranks: Str, rows: [(Str, Str)]) -> Form {
  Form { ranks, rows: rows.map(((name, handicap)) => Row { name, handicap }) }
}

fn mistake_in(filled: Form) -> Text {
  _ = filled.to_card() catch mistake { return mistake.message }
  "no mistake"
}

test "a form makes a blank card, and skips its empty rows" {
  card = form(" 3, 1 2", [(" Ann ", "40 "), ("", " "), ("Bob", "+2")]).to_card()
  expect card == Card.new([3, 1, 2], [player("Ann", 40, "_ _ _"), player("Bob", -2, "_ _ _")])
}

test "a mistake in the ranks is named" {
  rows = [("Ann", "0"), ("Bob", "0")]
  expect mistake_in(form("", rows)) == "The course needs at least one hole."
  expect mistake_in(form("1 2 1", rows)) == "Two holes have rank 1."

  word = each("0", "-1", "two", "1.5", "99999999999999999999")
  expect mistake_in(form("1 {word}", rows)).starts_with("\"{word}\" isn't a rank.")
}

test "a mistake in the players is named" {
  expect mistake_in(form("1", [("Ann", "0")])) == "A card is for 2 to 4 players."
  expect mistake_in(form("1", [("Ann", "0"), ("ann", "1")])) == "Two players are named ann."
  expect mistake_in(form("1", [("Ann", "0"), ("", "7")])) == "The handicap 7 has no name beside it."

  handicap = each("", "12.4", "+", "+-2", "2+", "3000000000")
  expect mistake_in(form("1", [("Ann", handicap)])).starts_with("Ann needs a handicap")
}

test "names that differ only in what can't be seen are refused" {
  (first, second) = each(
    ("Ann", "Ann\u{200b}"),
    ("Ann", "A\u{ad}nn"),
    ("Ann Lee", "Ann\u{a0}Lee"),
    ("Ann Lee", "Ann  Lee"),
  )
  expect mistake_in(form("1", [(first, "0"), (second, "0")])) == "Two players are named {second}."
}

test "a name with nothing to see is no name" {
  expect mistake_in(form("1", [("Ann", "0"), ("Bob", "0"), ("\u{200b}", "7")]))
    == "The handicap 7 has no name beside it."
}

test "names that can be told apart are accepted, and kept as they were typed" {
  (first, second) = each(("Jose", "José"), ("Ann Lee", "AnnLee"), ("Ann\u{200b}", "Bob  Ray"))
  expect form("1", [(first, "0"), (second, "0")]).to_card().players
    == [player(first, 0, "_"), player(second, 0, "_")]
}

// Pieces of a name, each with what a reader takes it for, apart from its case.
table Piece      | typed: Str        | seen: Str {
  e              | "e"               | "e"
  capital_e      | "E"               | "e"
  accented_e     | "é"               | "é"
  e_and_accent   | "e\u{301}"        | "é"
  parted_accent  | "e\u{34f}\u{301}" | "é"
  space          | " "               | " "
  tab            | "\t"              | " "
  no_break_space | "\u{a0}"          | " "
  wide_space     | "\u{3000}"        | " "
  braille_blank  | "\u{2800}"        | " "
  zero_width     | "\u{200b}"        | ""
  soft_hyphen    | "\u{ad}"          | ""
  hangul_filler  | "\u{3164}"        | ""
  emoji_selector | "\u{fe0f}"        | ""
}

type Pieces = List<Piece> where it.size <= 5

fn typed_name(pieces: [Piece]) -> Text { pieces.map(piece => piece.typed).join("") }

fn seen_words(pieces: [Piece]) -> List<Text> {
  pieces.map(piece => piece.seen).join("").words().map(word => "{word}")
}

test "names are accepted exactly when each can be seen, and seen to differ" (
  first: Pieces,
  second: Pieces,
  start: Pieces,
) {
  (ann, bob) = (start + first, start + second)
  filled = form("1", [(typed_name(ann), "0"), ("Cy", "0"), (typed_name(bob), "0")])
  expect (mistake_in(filled) == "no mistake")
    == (seen_words(ann) != [] and seen_words(bob) != [] and seen_words(ann) != seen_words(bob))
}

fn drawn(name: Str) -> Text {
  var frame = tui.Frame.new((10, 1))
  frame.put(0, 0, name, tui.Style {})
  frame.text()
}

test "no character that's ignorable, or that the screen leaves out, tells two names apart" {
  for code in 0..=0x10ffff {
    char = Char.of(u32(code)) else continue
    is_ignorable = unicode.is_default_ignorable(char)
    if not is_ignorable and unicode.char_width(char) > 0 { continue }
    for name in ["{char}Ann", "A{char}nn", "Ann{char}"] {
      if is_ignorable or drawn(name) == drawn("Ann") {
        expect mistake_in(form("1", [("Ann", "0"), (name, "0")])).starts_with("Two players")
      }
    }
  }
}

test "a form that's submitted as it was opened changes nothing" (
  sketch: Sketch,
  stage: Stage,
  agreement: Agreement,
) {
  card = sketch.card(each(2, 3, 4), stage)
  expect Form.of(card).to_card() == card
  expect Form.of(agreement.on(card)).to_card() == agreement.on(card)
}

test "correcting a card keeps its scores" {
  var filled = Form.of(finished_card())
  expect filled.to_card() == finished_card()

  filled.ranks.add(" 5")
  filled.rows[1].name = "Rob"
  filled.rows[1].handicap = "9"
  filled.rows[3] = Row { name: "Di", handicap: "1" }
  expect filled.to_card().players == [
    player("Ann", 0, "4 4 3 5 _"),
    player("Rob", 9, "5 5 5 3 _"),
    player("Cy", 5, "6 X 6 4 _"),
    player("Di", 1, "_ _ _ _ _"),
  ]
}

test "a hole or a player can be removed only if it has no scores" {
  players = [player("Ann", 0, "_ _ _"), player("Bob", 0, "4 X _"), player("Cy", 0, "5 _ _")]
  var filled = Form.of(Card.new([1, 2, 3], players))
  (filled.ranks, filled.rows[0].name, filled.rows[0].handicap) = ("1 2", "", "")
  expect filled.to_card().players == [player("Bob", 0, "4 X"), player("Cy", 0, "5 _")]
  expect mistake_in(Form { ..filled, ranks: "1" }).starts_with("Hole 2 has scores.")

  (filled.rows[2].name, filled.rows[2].handicap) = ("", "")
  expect mistake_in(filled).starts_with("That player has scores.")
}

test "a mistake in the matches is named" {
  (matches, message) = each(
    ("1v", `"1v" isn't a match. List them like 1+2 v 3+4, 1v3.`),
    ("1v2 3v4", `"1v2 3v4" isn't a match. List them like 1+2 v 3+4, 1v3.`),
    ("12v34", "The list of matches has row 12, which has no player."),
    ("1v5", "The list of matches has row 5, which has no player."),
    ("1+2+3v4", "A side is one or two players, but match 1 has more."),
    ("1v1", "Match 1 has the same player twice."),
    ("1+2v2+3", "Match 1 has the same player twice."),
    ("1v2, 2v1", "Match 2 is the same as match 1."),
    ("1+2v3+4, 4+3v2+1", "Match 2 is the same as match 1."),
  )
  expect mistake_in(Form { ..Form.of(four_ball(Terms {})), matches }) == message
}

expect mistake_in(Form { ..Form.of(finished_card()), matches: "1v4" }).contains("row 4")

expect mistake_in(Form { ..form("1", [("Ann", "0"), ("Bob", "0")]), has_front_and_back: true })
  == "A course of one hole has no front and back."

test "the list follows its players when an empty row closes up" {
  players = ["Ann", "Bob", "Cy"].map(name => player(name, 0, "_"))
  var filled = Form.of(Card.new([1], players, listing("1v3")))
  (filled.rows[1].name, filled.rows[1].handicap) = ("", "")
  card = filled.to_card()
  expect card.players.map(golfer => golfer.name) == ["Ann", "Cy"]
  expect Form.of(card).matches == "1 v 2"
  expect mistake_in(Form { ..filled, matches: "1v2" })
    == "The list of matches has row 2, which has no player."
}

test "renaming a player keeps their matches, even if two swap names" {
  var filled = Form.of(four_ball(listing("1+2v4, 3v1")))
  (filled.rows[0].name, filled.rows[1].name, filled.rows[2].name) = ("Cy", " Rob ", "Ann")
  expect filled.to_card().terms == listing("1+2v4, 3v1")
}

test "two players of one name are refused for that, and not for their match" {
  expect mistake_in(Form { ..form("1", [("Ann", "0"), ("Ann", "0")]), matches: "1v2" })
    == "Two players are named Ann."
}

test "a new round is the earlier card without its scores" (
  sketch: Sketch,
  stage: Stage,
  agreement: Agreement,
) {
  earlier = agreement.on(sketch.card(each(2, 3, 4), stage))
  card = Form.for_new_round(earlier).to_card()
  expect (card.ranks, card.players, card.terms) == model.new_round(earlier)
}

test "any rank and handicap come over to a new round" (rank: Rank, handicap: Handicap) {
  earlier = Card.new([rank], [player("Ann", handicap, "4"), player("Bob", 0, "X")])
  card = Form.for_new_round(earlier).to_card()
  expect (card.ranks, card.players, card.terms) == model.new_round(earlier)
}

test "a new round's form refuses the usual mistakes" {
  var filled = Form.for_new_round(last_week())
  expect mistake_in(Form { ..filled, ranks: "3 1 1" }) == "Two holes have rank 1."
  expect mistake_in(Form { ..filled, ranks: "1" }) == "A course of one hole has no front and back."

  (filled.rows[1].name, filled.rows[1].handicap) = ("", "")
  expect mistake_in(filled) == "The list of matches has row 2, which has no player."
}
