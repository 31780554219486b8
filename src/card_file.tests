import system { FakeDisk }
import ./card { Box, Invalid }
import ./score { Gross, Score }
import ./model
import ./samples { Agreement, Sketch, Stage, comeback, finished_card, four_ball, listing, player }

with Fs, Disk, FileInfo, FileControl = FakeDisk.new()

// Returns a card whose first box has this score.
fn card_with(gross: Gross) -> Card {
  var card = finished_card()
  card.write(Box { player: 0, hole: 0 }, :holed(gross))
  card
}

test "a finished card is saved with every contest's result" {
  card = Card.new([2, 1], [player("Ann", 1, "4 5"), player("Bob", 0, "X 4")])
  expect to_json(card).words().list().join("")
    == [
      `{"ranks":[2,1],"players":[`,
      `{"name":"Ann","handicap":1,"scores":[{"holed":4},{"holed":5}]},`,
      `{"name":"Bob","handicap":0,"scores":["picked_up",{"holed":4}]}],`,
      `"results":{"stroke_play":[`,
      `{"player":"Ann","total":{"holes":2,"gross":9,"net":8},"place":1},{"player":"Bob"}],`,
      `"matches":[{"player":"Ann","opponent":"Bob","state":"won","holes_up":1,"holes_left":0}],`,
      `"skins":[{"player":"Ann","points":1},{"player":"Bob","points":0}],"unclaimed_skins":1}}`,
    ].join("")
}

test "an unfinished card has no results yet" {
  var card = finished_card()
  card.write(Box { player: 1, hole: 3 }, :blank)
  expect not to_json(card).contains("results")
}

test "the file has the model's results exactly when the card is finished" (sketch: Sketch) {
  stage = each(Stage.all)
  card = sketch.card(each(2, 3, 4), stage)
  results = if stage is :finished { some(model.results(card)) } else { none }
  expect json.decode<Saved>(to_json(card))
    == Saved { ranks: card.ranks, players: card.players, results }
}

test "a card reads back as it was saved" (name: Text, handicap: i32, boxes: List<(Score, Score)>) {
  players = [
    Player { name: "A{name}", handicap, scores: boxes.map(box => box.0) + [:holed(4)] },
    Player { name: "B", handicap: 7, scores: boxes.map(box => box.1) + [:picked_up] },
  ]
  card = Card.new(List.filled_by(boxes.size + 1, at => Rank(at + 1)), players)
  expect from_json(to_json(card)) == card
}

test "an edited file has to follow the card's rules" {
  saved = to_json(finished_card())
  expect from_json(saved.replace(`"Bob"`, `"Ann"`)) fails Invalid.repeated_name("Ann")
  expect from_json(saved.replace(`"picked_up",`, "")) fails Invalid.wrong_score_count("Cy")
  expect from_json(saved.replace(`"holed": 3`, `"holed": 0`)) fails json.Error { .. }
}

test "a card is saved with its choices, and each result with its sides and its part" {
  saved = to_json(four_ball(Terms { ..listing("3+4v1+2"), is_off_the_lowest: true }))
  compact = saved.words().list().join("")
  expect compact.contains(
    `"choices":{"matches":"3+4v1+2","off_the_lowest":true,"front_and_back":false}`
  )
  expect compact.contains(
    `"matches":[{"player":"Ann","partner":"Bob","opponent":"Cy","opponents_partner":"Di",`
      + `"part":"overall","state":"won","holes_up":2,"holes_left":1}]`
  )
}

test "the front, the back and the overall are saved, and the card reopens with its choices" {
  var file = CardFile.open("round.json")
  file.save("round.json", comeback())
  results = json.decode<Saved>(io.read("round.json")).results else panic("it has no results")
  expect results.matches.map(row => (row.part, row.player, row.holes_up, row.holes_left))
    == [(:front, "Ann", 5, 4), (:back, "Bob", 4, 3), (:overall, "Ann", 10, 8)]
  expect CardFile.open("round.json").holds(comeback())
}

test "any choices read back, and are saved with the model's results" (
  sketch: Sketch,
  agreement: Agreement,
) {
  card = agreement.on(sketch.card(each(2, 3, 4), :finished))
  expect from_json(to_json(card)) == card
  expect json.decode<Saved>(to_json(card)).results == model.results(card)
}

// Returns a file for one hole and two players, with this after its players.
fn small_file(rest: Str) -> Text {
  ann = `{"name":"Ann","handicap":0,"scores":["blank"]}`
  "\{\"ranks\":[1],\"players\":[{ann},{ann.replace("Ann", "Bob")}]{rest}}"
}

expect from_json(small_file("")).terms == Terms {}

test "a file with choices that the form would refuse is refused" {
  expect from_json(small_file(`,"choices":{"matches":"1v"}`)) fails pairing.Problem.not_a_match(
    "1v"
  )
  expect from_json(small_file(`,"choices":{"off_the_lowest":"maybe"}`)) fails json.Error { .. }
  expect from_json(small_file(`,"choices":{"front_and_back":true}`)) fails Invalid.no_back

  matches = each("1v3", "1v1", "1+2+1v2", "1v2, 2v1")
  expect from_json(small_file(",\"choices\":\{\"matches\":\"{matches}\"}")) fails Invalid.matches(_)
}

test "a save that failed is made good by the next" {
  var file = CardFile.open("round.json")
  Fs.free_bytes = 0
  file.save("round.json", finished_card())
  expect file.problem is not none and not file.holds(finished_card())

  Fs.free_bytes = 1 << 20
  file.save("round.json", finished_card())
  expect file.holds(finished_card()) and CardFile.open("round.json").card == finished_card()
}

test "after a failed save, even the card from before has to be saved again" {
  var file = CardFile.open("round.json"), changed = finished_card()
  file.save("round.json", finished_card())
  changed.write(Box { player: 0, hole: 0 }, :picked_up)
  Fs.free_bytes = 0
  file.save("round.json", changed)
  expect not file.holds(finished_card())
}

test "results that no longer follow from the scores are saved again" {
  io.save("round.json", to_json(finished_card()).replace(`"holed": 3`, `"holed": 9`))
  var file = CardFile.open("round.json")
  card = file.card else panic("it wasn't read")
  expect not file.holds(card)

  file.save("round.json", card)
  expect json.decode<Saved>(io.read("round.json")).results == model.results(card)
}

test "a file that can't be read isn't taken for a new card" {
  io.make_folders("round.json")
  expect CardFile.open("round.json") fails io.Error { reason: :is_folder, .. }
}

test "a card that another run has changed back isn't saved over" {
  var card = finished_card(), mine = CardFile.open("round.json")
  mine.save("round.json", card)
  card.write(Box { player: 0, hole: 0 }, :picked_up)
  mine.save("round.json", card)

  var theirs = CardFile.open("round.json")
  theirs.save("round.json", finished_card())
  card.write(Box { player: 0, hole: 1 }, :picked_up)
  mine.save("round.json", card)
  expect not mine.holds(card) and CardFile.open("round.json").card == finished_card()
}

test "another run's card isn't saved over for matching one that was refused" {
  var mine = CardFile.open("round.json"), theirs = CardFile.open("round.json")
  theirs.save("round.json", card_with(6))
  mine.save("round.json", card_with(4))
  mine.save("round.json", card_with(5))

  theirs.save("round.json", card_with(4))
  mine.save("round.json", card_with(5))
  expect not mine.holds(card_with(5)) and CardFile.open("round.json").card == card_with(4)
}

test "another run's card isn't saved over for matching one that found no room" {
  var mine = CardFile.open("round.json"), theirs = CardFile.open("round.json")
  Fs.free_bytes = 0
  mine.save("round.json", card_with(4))
  Fs.free_bytes = 1 << 20
  theirs.save("round.json", card_with(6))
  mine.save("round.json", card_with(5))

  theirs.save("round.json", card_with(4))
  mine.save("round.json", card_with(5))
  expect not mine.holds(card_with(5)) and CardFile.open("round.json").card == card_with(4)
}

// There are few scores, so that two runs often have the same card.
type CommonScore = i32 where 4 <= it <= 6

type Turn = save(CommonScore) | reopen

type Turns = List<(Bool, Turn)> where it.size <= 30

test "a run saves exactly when the file has nothing that it hasn't seen" (turns: Turns) {
  var runs = List.filled(2, CardFile.open("round.json"))
  var on_disk: Card? = none, last_seen: List<Card?> = [none, none]
  for (is_second, turn) in turns {
    run = Int(is_second)
    match turn {
      :reopen => (runs[run], last_seen[run]) = (CardFile.open("round.json"), on_disk)
      :save(gross) => {
        card = card_with(gross)
        is_safe = on_disk == last_seen[run] or on_disk == card
        runs[run].save("round.json", card)
        expect runs[run].holds(card) == is_safe
        if is_safe { (on_disk, last_seen[run]) = (card, card) }
      }
    }

    expect CardFile.open("round.json").card == on_disk
  }
}

test "whatever the disk does, the file holds a whole card and can be saved again" {
  var file = CardFile.open("round.json"), card = finished_card()
  file.save("round.json", card)
  simulate(
    () => for hole in 0..3 {
      card.write(Box { player: 0, hole }, :picked_up)
      file.save("round.json", card)
    }
  )
  on_disk = CardFile.open("round.json").card
  expect on_disk is not none
  if file.holds(card) { expect on_disk == card }

  card.write(Box { player: 0, hole: 3 }, :picked_up)
  file.save("round.json", card)
  expect file.holds(card) and CardFile.open("round.json").card == card
}
