import ./score { Score }

fn scratch(score: Score) -> Entry { Entry { score, allowance: 0 } }

expect outcome(scratch(:holed(4)), scratch(:holed(5))) is :won
expect outcome(scratch(:holed(4)), scratch(:blank)) is :unplayed
expect outcome(scratch(:picked_up), scratch(:blank)) is :unplayed
expect outcome(scratch(:picked_up), scratch(:picked_up)) is :halved

test "a handicap stroke turns a lost hole into a half" {
  expect outcome(Entry { score: :holed(5), allowance: 1 }, scratch(:holed(4))) is :halved
}

test "picking up loses to any score" {
  expect outcome(Entry { score: :picked_up, allowance: 3 }, scratch(:holed(19))) is :lost
}

test "my partner's score stands if I pick up, but not before I've finished" {
  (holed, picked_up, blank) = (scratch(:holed(9)), scratch(:picked_up), scratch(:blank))
  expect better_ball(picked_up, holed) == holed and better_ball(holed, picked_up) == holed
  expect better_ball(blank, holed) == blank and better_ball(holed, blank) == blank
}

test "a lead that equals the holes left doesn't end the match" {
  expect standing([:won, :won, :unplayed, :unplayed])
    == Standing { lead: 2, holes_left: 2, won_on: none }
  expect standing([:won, :won, :lost, :lost]) == Standing { lead: 0, holes_left: 0, won_on: none }
}

test "the holes after a match is won don't change it" {
  expect standing([:lost, :lost, :halved, each(Outcome.all)])
    == Standing { lead: -2, holes_left: 1, won_on: 2 }
}

test "a match can be won on the last hole" {
  expect standing([:halved, :won]) == Standing { lead: 1, holes_left: 0, won_on: 1 }
}

test "a skipped hole is still left to play" {
  expect standing([:unplayed, :halved, :won]) == Standing { lead: 1, holes_left: 1, won_on: none }
}
