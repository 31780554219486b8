// What the group has agreed about its matches.
import ./pairing { Pairing }

pub data Terms {
  // With none listed, every pair has a match.
  pairings: List<Pairing> = [],
}
