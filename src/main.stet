// scorecard FILE [--from OLD]
//
// Scores stroke play, matches and skins on one golf card. The card is saved in FILE as it changes,
// and if FILE is already there, the round carries on from it. With --from, a new round begins on a
// form that's filled in from the card in OLD.
import cli
import io
import printf
import screen_io { ScreenIo }
import terminal
import extra/term_ui as ui
import ./app { App }
import ./card { Card }
import ./card_file { CardFile }
import ./view

// Scores a round of golf, and saves the card in FILE.
data Options {
  file: cli.File,
  earlier: cli.File?,  // start a new round with OLD's course, players and matches
}

Options is cli.Cli { file as "FILE", earlier as "--from OLD" }

// How long the program has to finish after a signal such as SIGTERM.
const time_to_stop = 5s

// How soon a change is saved, and how often a save that failed is tried again.
const save_interval = 200ms

// Only `save` writes, so nothing gets around its check for another run's changes.
claim never uses files except [files.read, CardFile.save]

type State { app: App, file: CardFile }

fn State.unsaved_card(self) -> Card? {
  scoring = try @app.scoring
  if @file.holds(scoring.card) { none } else { scoring.card }
}

// Takes over the terminal, runs the view until it ends, and then puts the terminal back. Returns
// the exit code.
fn run_on_screen(path: Path, edit state: State) -> u8 {
  (ending, received) = terminal.full_screen(time_to_stop, screen => with ScreenIo = screen.io() {
    ui.run(edit state, (edit draft, edit provider) => with ui.View = edit provider {
      view.show(edit draft.app, draft.file)
      if draft.unsaved_card() is some(card) and ui.every("save", save_interval) {
        draft.file.save(path, card)
      }

      // The timer can't run while the program is suspended, so save before passing Ctrl-Z on.
      ui.on_event(event => {
        if event is :key(:char('z'), :ctrl) and draft.unsaved_card() is some(card) {
          draft.file.save(path, card)
        }

        false
      })
    })
  })

  // If a signal stopped the program, it exits by that signal once main has returned.
  if received is some(signal) { Signals.exit_with_signal(signal) }
  match ending {
    :quit => 0
    :interrupted => 130  // as a shell reports Ctrl-C
  }
}

fn main() -> u8 {
  options = cli.read<Options>("scorecard") catch e { return cli.report(e) }
  var earlier: Card? = none
  if options.earlier is some(named) {
    earlier = card_file.read(named.path()) catch e {
      return match e {
        io.Error(error) => io.report(1, "scorecard: can't read {named}: {error.reason}")
        else => io.report(1, "scorecard: {named} isn't a valid card: {e}")
      }
    }
  }

  path = options.file.path()
  file = CardFile.open(path) catch e { return io.report(1, "scorecard: can't read the card: {e}") }

  // A new round would lose the scores in FILE, which may even be OLD by another name.
  if earlier is not none and file.card is not none {
    return io.report(1, "scorecard: {options.file} already has a card. To carry on, omit --from.")
  }

  app = if earlier is some(card) { App.for_new_round(card) } else { App.new(file.card) }
  var state = State { app, file }
  exit_code = run_on_screen(path, edit state) catch e {
    io.report(1, "scorecard: can't use the terminal: {e}")
  }

  // However the screen ended, the last changes are saved, and so is a card whose file has gone.
  state.file.look_again(path)
  card = state.unsaved_card() else return exit_code
  state.file.save(path, card)
  problem = state.file.problem else return exit_code
  for line in card_file.to_json(card).lines() { Console.print(printf.replace_control_chars(line)) }
  io.report(1, "scorecard: the card is printed above, since it can't be saved: {problem}")
}
