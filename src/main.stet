// scorecard FILE [--from OLD]
//
// Scores stroke play, matches and skins on one golf card. The card is saved in FILE as it changes,
// and if FILE is already there, the round carries on from it. With --from, a new round begins on a
// form that's filled in from the card in OLD.
import cli
import io
import screen_io { ScreenIo }
import terminal
import extra/term_ui as ui
import ./app { App }
import ./card { Card }
import ./card_file { CardFile }
import ./saving { PrintedInstead }
import ./view

// Scores a round of golf, and saves the card in FILE.
data Options {
  file: cli.File,
  earlier: cli.File?,  // start a new round with OLD's course, players and matches
}

Options is cli.Cli { file as "FILE", earlier as "--from OLD" }

// How long the program has to finish after a signal such as SIGTERM.
const time_to_stop = 5s

// Only `save` writes, so nothing gets around its check for another run's changes.
claim never uses files except [files.read, CardFile.save]

type State { app: App, file: CardFile }

// Why the program won't start, as it's told to the user.
data Refusal { message: LogLine }

fn read_earlier_card(named: cli.File) -> Card {
  card_file.read(named.path()) catch e {
    fail match e {
      io.Error(error) => Refusal { message: "scorecard: can't read {named}: {error.reason}" }
      else => Refusal { message: "scorecard: {named} isn't a valid card: {e}" }
    }
  }
}

// Reads any OLD and then FILE, and returns the state that the screen opens in.
fn State.open(options: Options) -> State {
  earlier = options.earlier.map(named => read_earlier_card(named))
  file = CardFile.open(options.file.path()) catch e {
    fail Refusal { message: "scorecard: can't read the card: {e}" }
  }

  // A new round would lose the scores in FILE, which may even be OLD by another name.
  if earlier is not none and file.card is not none {
    fail Refusal {
      message: "scorecard: {options.file} already has a card. To carry on, omit --from.",
    }
  }

  app = if earlier is some(card) { App.for_new_round(card) } else { App.new(file.card) }
  State { app, file }
}

// Takes over the terminal, runs the view until it ends, and then puts the terminal back. Returns
// the exit code.
fn run_on_screen(path: Path, edit state: State) -> u8 {
  (ending, received) = terminal.full_screen(time_to_stop, screen => with ScreenIo = screen.io() {
    ui.run(edit state, (edit draft, edit provider) => with ui.View = edit provider {
      view.show(edit draft.app, draft.file)
      if draft.app.scoring is some(scoring) {
        saving.keep_saved(edit draft.file, path, scoring.card)
      }
    })
  })

  // If a signal stopped the program, it exits by that signal once main has returned.
  if received is some(signal) { Signals.exit_with_signal(signal) }
  match ending {
    :quit => 0
    :interrupted => 130  // as a shell reports Ctrl-C
  }
}

fn main() -> u8 {
  options = cli.read<Options>("scorecard") catch e { return cli.report(e) }
  var state = State.open(options) catch refusal { return io.report(1, refusal.message) }
  path = options.file.path()
  exit_code = run_on_screen(path, edit state) catch e {
    io.report(1, "scorecard: can't use the terminal: {e}")
  }

  // This comes however the screen ended. There's no card if the first form was never submitted.
  scoring = state.app.scoring else return exit_code
  saving.save_or_print(edit state.file, path, scoring.card) catch PrintedInstead { problem } {
    return io.report(1, "scorecard: the card is printed above, since it can't be saved: {problem}")
  }

  exit_code
}
