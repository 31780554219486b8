// What the group has agreed about its matches.
import ./pairing { Pairing }

pub data Terms {
  // With none listed, every pair has a match.
  pairings: List<Pairing> = [],
  // Each match is played off its lowest handicap, and not with full strokes.
  is_off_the_lowest: Bool = false,
}
