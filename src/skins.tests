import ./score { Score }

fn hole(scores: [Score]) -> List<Entry> { scores.map(score => Entry { score, allowance: 0 }) }

fn tied() -> List<Entry> { hole([:holed(4), :holed(4), :holed(5)]) }

fn won_by_last() -> List<Entry> { hole([:holed(4), :holed(4), :holed(3)]) }

test "a tie carries forward to the next outright winner" {
  skins = settle([tied(), tied(), won_by_last(), won_by_last()], 3)
  expect skins.prizes.map(prize => (prize.points, prize.winner))
    == [(1, none), (2, none), (3, 2), (1, 2)]
  expect skins.points == [0, 0, 4] and skins.carried == 0
}

test "a tie on the last hole leaves its points unclaimed" {
  skins = settle([won_by_last(), tied(), tied()], 3)
  expect skins.points == [0, 0, 1] and skins.carried == 2
}

test "the holes after an unfinished one wait for it" {
  skins = settle([tied(), hole([:holed(2), :blank, :holed(5)]), won_by_last()], 3)
  expect skins.prizes.size == 1 and skins.points == [0, 0, 0] and skins.carried == 1
}

test "a handicap stroke can win a hole" {
  expect outright_winner(hole([:holed(4)]) + [Entry { score: :holed(5), allowance: 2 }]) == 1
}

expect outright_winner(hole([:picked_up, :holed(12), :picked_up])) == 1
expect outright_winner(hole([:picked_up, :picked_up, :picked_up])) is none
