// Who plays whom, and the list of matches as it's written, such as "1+2 v 3+4, 1v3".
import unicode

// Each player is a position on the card, which is one less than the row that's written.
pub type Side = List<Size>

pub data Pairing { first: Side, second: Side }

pub fn Pairing.has(self, player: Size) -> Bool { @first.has(player) or @second.has(player) }

spec fn count_between(pairings: [Pairing], first: Int, second: Int) -> Int {
  pairings.count(pairing => pairing.first == [first] and pairing.second == [second])
}

pub spec fn is_every_pair(pairings: [Pairing], player_count: Int) -> Bool {
  every pairing in pairings {
    pairing.first.size == 1
      and pairing.second.size == 1
      and pairing.first[0] < pairing.second[0] < player_count
  }
    and every second in 0..player_count {
      every first in 0..second { count_between(pairings, first, second) == 1 }
    }
}

pub fn every_pair(player_count: Size) -> List<Pairing> {
  claim is_every_pair(result, player_count)

  var pairings = List<Pairing>()
  for first in 0..player_count {
    for second in first + 1..player_count {
      invariant every b in 0..player_count {
        every a in 0..b {
          count_between(pairings, a, b) == Int(a < first or (a == first and b < second))
        }
      }

      pairings.push(Pairing { first: [first], second: [second] })
    }
  }

  pairings
}

// Why a list is refused. Rows and matches are counted from 1.
pub type Problem =
  | not_a_match(Text)
  | stray_comma
  | no_player(row: Int)
  | wrong_side_size(number: Int)
  | player_twice(number: Int)
  | listed_twice(number: Int, earlier: Int)

pub Problem is Shown {
  fn text(self) -> Text {
    match self {
      :not_a_match(text) => "\"{text}\" isn't a match. List them like 1+2 v 3+4, 1v3."
      :stray_comma => "A comma in the list needs a match on each side of it."
      :no_player(row) => "The list of matches has row {row}, which has no player."
      :wrong_side_size(number) => "A side is one or two players, but match {number} has more."
      :player_twice(number) => "Match {number} has the same player twice."
      :listed_twice(number, earlier) => "Match {number} is the same as match {earlier}."
    }
  }
}

// Reads a list without judging its matches, which `check` does.
pub fn parse(text: Str) -> List<Pairing> {
  var pairings = List<Pairing>()
  if unicode.trim(text).is_empty() { return pairings }
  for item in text.split(',') {
    written = unicode.trim(item)
    if written.is_empty() { fail Problem.stray_comma }
    lower = written.lower_ascii()
    (first, some(second)) = lower.cut('v') else fail Problem.not_a_match(written)
    pairings.push(Pairing {
      first: parse_side(first) else fail Problem.not_a_match(written),
      second: parse_side(second) else fail Problem.not_a_match(written),
    })
  }

  pairings
}

// Returns none unless it's numbers with + between them.
fn parse_side(text: Str) -> Side? {
  var side: Side = []
  for word in text.split('+') {
    row = try Size.of(try unicode.trim(word).parse_digits(10))
    side.push(Size.of(row - 1) else fail Problem.no_player(row))
  }

  side
}

pub fn to_text(pairings: [Pairing]) -> Text {
  pairings.map(pairing => "{side_text(pairing.first)} v {side_text(pairing.second)}").join(", ")
}

fn side_text(side: Side) -> Text { side.map(player => "{player + 1}").join("+") }

spec fn is_side(side: Side, player_count: Int) -> Bool {
  (side.size == 1 or (side.size == 2 and side[0] != side[1]))
    and every player in side { player < player_count }
}

pub spec fn Pairing.is_playable(self, player_count: Int) -> Bool {
  is_side(@first, player_count)
    and is_side(@second, player_count)
    and every player in @first { not @second.has(player) }
}

spec fn has_same_players(side: Side, other: Side) -> Bool {
  every player in side { other.has(player) } and every player in other { side.has(player) }
}

spec fn Pairing.repeats(self, other: Pairing) -> Bool {
  (has_same_players(@first, other.first) and has_same_players(@second, other.second))
    or (has_same_players(@first, other.second) and has_same_players(@second, other.first))
}

pub spec fn is_valid(pairings: [Pairing], player_count: Int) -> Bool {
  every at, pairing in pairings {
    pairing.is_playable(player_count)
      and every earlier in 0..at { not pairing.repeats(pairings[earlier]) }
  }
}

// Fails unless this many players can play the list.
pub fn check(pairings: [Pairing], player_count: Size) {
  claim succeeds == is_valid(pairings, player_count)

  for at, pairing in pairings {
    pairing.check(player_count, number: at + 1)
    if pairings[..at].find_where(other => pairing.is_same_match(other)) is some(earlier) {
      fail Problem.listed_twice(at + 1, earlier + 1)
    }
  }
}

fn Pairing.check(self, player_count: Size, number: Int) {
  claim succeeds == @is_playable(player_count)

  check_side(@first, player_count, number)
  check_side(@second, player_count, number)
  if @first.any(player => @second.has(player)) { fail Problem.player_twice(number) }
}

fn check_side(side: Side, player_count: Size, number: Int) {
  if side.first_where(player => player >= player_count) is some(player) {
    fail Problem.no_player(player + 1)
  }

  if not 1 <= side.size <= 2 { fail Problem.wrong_side_size(number) }
  if side.size == 2 and side[0] == side[1] { fail Problem.player_twice(number) }
}

fn Pairing.is_same_match(self, other: Pairing) -> Bool {
  claim result == @repeats(other)

  (is_same_side(@first, other.first) and is_same_side(@second, other.second))
    or (is_same_side(@first, other.second) and is_same_side(@second, other.first))
}

fn is_same_side(side: Side, other: Side) -> Bool {
  side.all(player => other.has(player)) and other.all(player => side.has(player))
}
