// What the group has agreed about its matches.
import ./pairing { Pairing }

pub data Terms {
  // With none listed, every pair has a match.
  pairings: List<Pairing> = [],
  // Each match is played off its lowest handicap, and not with full strokes.
  is_off_the_lowest: Bool = false,
  // Each match has three results, and not just the overall one.
  has_front_and_back: Bool = false,
}

// The holes that one of a match's results is for.
pub type Part = front | back | overall

pub fn Terms.are_default(self) -> Bool {
  claim result == (@pairings.is_empty() and not @is_off_the_lowest and not @has_front_and_back)

  self == Terms {}
}

pub fn Terms.parts(self) -> List<Part> {
  claim if @has_front_and_back { result == [:front, :back, :overall] } else { result == [:overall] }

  if @has_front_and_back { [:front, :back, :overall] } else { [:overall] }
}

// Returns the part's first hole, and the one after its last.
pub fn Part.holes(self, hole_count: Size) -> (Size, Size) {
  // The front has the odd hole out, and the back has all that the front doesn't.
  claim match self {
    :front => result.0 == 0 and 0 <= result.1 - (hole_count - result.1) <= 1
    :back => result.1 == hole_count and 0 <= result.0 - (hole_count - result.0) <= 1
    :overall => result == (0, hole_count)
  }

  turn = hole_count.ceil_div(2)
  match self {
    :front => (0, turn)
    :back => (turn, hole_count)
    :overall => (0, hole_count)
  }
}
