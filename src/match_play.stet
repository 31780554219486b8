// A head-to-head match, which is scored by holes won.
import ./score { Entry, is_better }

// How a hole went for the first of the two sides.
pub type Outcome = won | lost | halved | unplayed

pub data Standing {
  // The first side's holes won, less the second side's.
  lead: Int,
  holes_left: Int,
  // The position of the hole on which the lead first exceeded the holes left.
  won_on: Size?,
}

// Returns the entry that counts for two partners, which is blank until they've both finished.
pub fn better_ball(mine: Entry, partners: Entry) -> Entry {
  claim result == mine or result == partners
  claim (result.score is :blank) == (mine.score is :blank or partners.score is :blank)
  claim not is_better(mine, result) and not is_better(partners, result)
  claim (result.score is :picked_up) == (mine.score is :picked_up and partners.score is :picked_up)

  if not partners.is_played() or partners.beats(mine) { partners } else { mine }
}

pub fn outcome(mine: Entry, theirs: Entry) -> Outcome {
  claim (result is :unplayed) == (mine.score is :blank or theirs.score is :blank)
  claim (result is :won) == is_better(mine, theirs)
  claim (result is :lost) == is_better(theirs, mine)

  // Picking up loses to any score at all, however many strokes the player gets.
  claim if mine.score is :picked_up and theirs.score is :holed(_) { result is :lost }
  claim if theirs.score is :picked_up and mine.score is :holed(_) { result is :won }

  if not mine.is_played() or not theirs.is_played() { return :unplayed }
  if mine.beats(theirs) { :won } else if theirs.beats(mine) { :lost } else { :halved }
}

spec fn lead_after(holes: [Outcome], end: Int) -> Int {
  holes[..end].count(hole => hole is :won) - holes[..end].count(hole => hole is :lost)
}

spec fn left_after(holes: [Outcome], end: Int) -> Int {
  holes.size - holes[..end].count(hole => hole is not :unplayed)
}

spec fn is_won_after(holes: [Outcome], end: Int) -> Bool {
  lead_after(holes, end).abs() > left_after(holes, end)
}

// Each hole that's left can move the lead by one at most.
proof fn holes_left_bound_the_swing(holes: [Outcome], end: Int) {
  require 0 <= end <= holes.size
  decreases holes.size - end
  claim (lead_after(holes, holes.size) - lead_after(holes, end)).abs()
      + holes.count(hole => hole is :unplayed)
    <= left_after(holes, end)

  if end < holes.size { holes_left_bound_the_swing(holes, end + 1) }
}

// Counts the holes in order until the match is won. A hole that was skipped is still left to play.
pub fn standing(holes: [Outcome]) -> Standing {
  spec end = if result.won_on is some(last) { last + 1 } else { holes.size }
  claim end <= holes.size
  claim result.lead == lead_after(holes, end) and result.holes_left == left_after(holes, end)
  claim (result.won_on is not none) == is_won_after(holes, end)
  claim every earlier in 0..end { not is_won_after(holes, earlier) }

  // The loser couldn't catch up, even by playing on and taking every hole that's still blank.
  spec won = holes.count(hole => hole is :won)
  spec lost = holes.count(hole => hole is :lost)
  spec blank = holes.count(hole => hole is :unplayed)
  claim if result.won_on is not none {
    if result.lead > 0 { won > lost + blank } else { lost > won + blank }
  }

  var lead = 0, holes_left: Int = holes.size
  for at, hole in holes {
    invariant lead == lead_after(holes, at) and holes_left == left_after(holes, at)

    match hole {
      :won => lead += 1
      :lost => lead -= 1
      :halved => {}
      :unplayed => continue
    }

    holes_left -= 1
    if lead.abs() > holes_left {
      proof holes_left_bound_the_swing(holes, at + 1)
      return Standing { lead, holes_left, won_on: at }
    }
  }

  Standing { lead, holes_left, won_on: none }
}
