// The third hole is the hardest, and the second is the easiest.
const four_holes: List<Rank> = [2, 4, 1, 3]

expect allot(0, four_holes) == [0, 0, 0, 0]
expect allot(1, four_holes) == [0, 0, 1, 0]
expect allot(3, four_holes) == [1, 0, 1, 1]
expect allot(4, four_holes) == [1, 1, 1, 1]

test "a handicap above the number of holes starts again at the hardest" {
  expect allot(6, four_holes) == [2, 1, 2, 1]
  expect allot(13, four_holes) == [3, 3, 4, 3]
}

test "a plus handicap gives strokes back on the easiest holes" {
  expect allot(-1, four_holes) == [0, -1, 0, 0]
  expect allot(-6, four_holes) == [-1, -2, -1, -2]
}

test "half of a course keeps its printed ranks" {
  expect allot(3, [7, 15, 1, 11, 3, 17, 9, 13, 5]) == [0, 0, 1, 0, 1, 0, 0, 0, 1]
}

test "it's the same as dealing the strokes out one at a time" (handicap: u8, drawn: List<Rank>) {
  ranks = Set.of(drawn + [1]).keys()
  var dealt = List.filled(ranks.size, 0), left = Int(handicap)
  while left > 0 {
    for rank in ranks.sorted().first_items(left) {
      dealt[ranks.find(rank) else panic("it's one of the ranks")] += 1
      left -= 1
    }
  }

  expect allot(handicap, ranks) == dealt
}

expect parse_handicap("-2") == -2

test "a handicap reads back as it's shown" (handicap: Handicap) {
  expect parse_handicap(handicap_text(handicap)) == handicap
}
