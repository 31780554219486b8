// The file that a card is kept in.
import io
import json { Json }
import ./card { Card, Player }
import ./handicap { Rank }
import ./pairing
import ./results { Results }
import ./terms { Terms }

// The card's terms as the form shows them, so `matches` is a list such as "1+2 v 3+4".
data Choices { matches: Text = "", off_the_lowest: Bool = false, front_and_back: Bool = false }

fn Choices.of(terms: Terms) -> Choices {
  Choices {
    matches: pairing.to_text(terms.pairings),
    off_the_lowest: terms.is_off_the_lowest,
    front_and_back: terms.has_front_and_back,
  }
}

fn Choices.to_terms(self) -> Terms {
  Terms {
    pairings: pairing.parse(@matches),
    is_off_the_lowest: @off_the_lowest,
    has_front_and_back: @front_and_back,
  }
}

// `results` is there once the card is finished. It's for people and other programs to read: this
// one always works them out again from the scores. The default choices are left out, so that an
// older card's file is still just what this would write.
data Saved { ranks: List<Rank>, players: List<Player>, choices: Choices? = none, results: Results? }

Saved is Json { is_saved = true }

// How long a save waits for another run that's saving the same file.
const save_wait = 1s

pub fn to_json(card: Card) -> Text {
  results = if card.is_finished() { Results.of(card) } else { none }
  choices = if card.terms.are_default() { none } else { Choices.of(card.terms) }
  saved = Saved { ranks: card.ranks, players: card.players, choices, results }
  json.pretty(json.encode(saved)) + "\n"
}

fn from_json(contents: [u8]) -> Card {
  saved = json.decode_saved<Saved>(contents)
  choices = saved.choices else Choices {}
  Card.new(saved.ranks, saved.players, choices.to_terms())
}

// Reads a card that this run won't save. Unlike `CardFile.open`, it fails if the file is missing.
pub fn read(path: Path) -> Card { from_json(io.read(path)) }

// How the file stood when this run last read, saved or looked at it.
type Status =
  | as_opened         // It was missing, or was just what saving its card would write.
  | edited_by_hand    // It had a valid card, but not as this program writes it.
  | saved             // This run saved it.
  | lost_since_saved  // This run saved it, and later found it gone, changed or unreadable.

pub type CardFile {
  // The card that was last read or saved.
  pub readonly card: Card? = none,
  // Why the latest save failed, if it did.
  pub readonly problem: Text? = none,
  status: Status = :as_opened,
  // The contents that this run last read or wrote.
  last_seen: List<u8>? = none,
  // What a save was writing when it failed, since it may still have replaced the file.
  in_doubt: List<u8>? = none,
}

data ChangedElsewhere {}

pub fn CardFile.new() -> CardFile { CardFile {} }

// A missing file is a new card. A damaged one fails, so that it's never saved over.
pub fn CardFile.open(path: Path) -> CardFile {
  contents = io.read(path) catch io.Error { reason: :missing, .. } { return CardFile.new() }
  card = from_json(contents)
  status: Status = if to_json(card).bytes == contents { :as_opened } else { :edited_by_hand }
  CardFile { card, status, last_seen: contents }
}

// Returns true if the file is known to be just what saving this card would write. It isn't if the
// card has changed, if the file was edited by hand or lost, or if the latest save failed. That save
// may have replaced the file, so it counts even if the card has since been changed back.
pub fn CardFile.holds(self, card: Card) -> Bool {
  @problem is none and @status is :as_opened | :saved and @card == card
}

// If this run has saved the file, its card counts as saved only if the file is still as it was
// left. This only reads, so a file that's intact needs no room on the disk and no turn to save.
pub fn CardFile.look_again(edit self, path: Path) {
  if @status is not :saved { return }

  // Whatever stops it from being read is for the next save to mend or report.
  found = read_if_regular(path) catch _ { none }
  if found != @last_seen { @status = :lost_since_saved }
}

// Reading a named pipe would wait for ever.
fn read_if_regular(path: Path) -> List<u8>? {
  if io.stat(path)?.kind == :file { io.read(path) } else { none }
}

// Sets `problem` if it fails. It won't save over scores that another run has put in the file.
pub fn CardFile.save(edit self, path: Path, card: Card) {
  // The card counts as saved only if the write succeeded, and otherwise there's a problem to show.
  claim @holds(card) == (io.update returned _)
  claim @holds(card) == (@problem is none)
  claim every other: Card {
    if @holds(other) { other == card }
  }

  contents = to_json(card).into_bytes()
  io.update(path, wait: save_wait, found => {
    if found is some(current) {
      attempted = @in_doubt.take()
      if current == contents or attempted == current { @last_seen = current }
      if @last_seen != current { fail ChangedElsewhere {} }
    }

    @in_doubt = contents
    copy contents
  }) catch e {
    @problem = match e {
      // The reason comes first, since the screen may cut a long path.
      io.Error(error) => "{error.reason} ({error.path})"
      ChangedElsewhere(_) => "something else has changed the file"
    }

    return
  }

  self = CardFile { card, status: :saved, last_seen: contents }
}
