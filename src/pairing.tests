fn refusal(text: Str, player_count: Size = 4) -> Problem? {
  check(parse(text), player_count) catch problem { return problem }
  none
}

test "spaces around the numbers and signs are optional" {
  expect parse(each("1+2 v 4+3, 3v1", "1+2v4+3,3v1", " 1 + 2  V 4 + 3 , 3 v 1 "))
    == [Pairing { first: [0, 1], second: [3, 2] }, Pairing { first: [2], second: [0] }]
}

expect parse("").is_empty() and parse("  ").is_empty()
expect to_text(parse("1+2v4+3,3v1")) == "1+2 v 4+3, 3 v 1"

test "text that isn't a list is refused" {
  text = each(
    "1v",
    "v2",
    "1",
    "1v2 3v4",
    "1 2v3",
    "1v2v3",
    "+1v2",
    "1+v2",
    "-1v2",
    "1 vs 2",
    "Ann v Bob",
    "1v99999999999999999999",
  )
  expect refusal("3v4, {text}") == :not_a_match(text)
}

test "a comma goes between two matches" {
  expect refusal(each(",", "1v2,", ",1v2", "1v2, ,1v3")) == :stray_comma
}

expect refusal("12v34") == :no_player(12)
expect refusal("1v5") == :no_player(5)
expect refusal("0v1") == :no_player(0)
expect refusal("1v4", player_count: 3) == :no_player(4)
expect refusal("1+2+3v4") == :wrong_side_size(1)
expect refusal("1v1") == :player_twice(1)
expect refusal("1v2, 1+1v2") == :player_twice(2)
expect refusal("1+2v2+3") == :player_twice(1)
expect refusal("1v2, 2v1") == :listed_twice(2, 1)
expect refusal("1+2v3+4, 1v2, 4+3v2+1") == :listed_twice(3, 1)

// The same players on other sides are another match.
expect refusal("1+2v3+4, 1+3v2+4, 1+2v3, 1v2+3, 1v2") is none

test "any text is refused, or reads back as the same list" (choices: List<u8>) {
  pieces: List<Text> = ["1", "2", "3", "4", "0", "v", "+", ",", " ", "é", "1v2", ", 3+4v1"]
  text = choices.map(choice => pieces[choice % pieces.size]).join("")
  pairings = parse(text) catch _ { return }
  expect parse(to_text(pairings)) == pairings
}
