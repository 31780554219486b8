test "only the strokes on holes that were played come off the total" {
  entries = [
    Entry { score: :holed(5), allowance: 1 },
    Entry { score: :blank, allowance: 2 },
    Entry { score: :holed(4), allowance: 0 },
  ]
  expect total(entries) == Total { holes: 2, gross: 9, net: 8 }
}

test "picking up leaves the total incomplete" {
  entries = [Entry { score: :picked_up, allowance: 1 }, Entry { score: :holed(4), allowance: 0 }]
  expect total(entries) is none
}

test "equal adjusted totals share a place, and an incomplete total has none" {
  totals: List<Total?> = [
    Total { holes: 18, gross: 72, net: 71 },
    Total { holes: 18, gross: 90, net: 70 },
    none,
    Total { holes: 18, gross: 80, net: 70 },
  ]
  expect List.filled_by(4, player => place(totals, player)) == [3, 1, none, 1]
}
