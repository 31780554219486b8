// Plays a round of 18 holes in the built program, PROGRAM, on a terminal of its own, and checks
// what it draws and saves. Then it starts the next round from that card, and tries what only a real
// machine has: job control and a named pipe.
import exec
import io
import net
import settings
import tasks
import extra/tui

// Plays the program's output on `screen`, which is a terminal emulator, until that shows `text`.
fn wait_for(terminal: net.Conn, edit screen: tui.Pane, text: Str) {
  while not screen.frame(0).text().contains(text) {
    output = tasks.limit_waits(10s, () => terminal.next()) catch _ { none }
    _ = screen.push(output else panic("it didn't show {text}, but {screen.frame(0).text()}"))
  }
}

fn on_terminal() -> exec.Start {
  exec.Start {
    input: :terminal,
    output: :terminal,
    rows: 24,
    columns: 80,
    input_permit: exec.any_input(),
  }
}

fn quit(child: exec.Child, terminal: net.Conn, exit_code: Int = 0) {
  terminal.add("q".bytes)

  // Read to the end, since it can't end while the terminal's buffer is full.
  while tasks.limit_waits(10s, () => terminal.next()) is not none {}
  :exited(code) = exec.wait_for_end(child) else panic("it didn't exit")
  if code != exit_code { panic("it exited with {code}") }
}

fn play_round() {
  program = settings.program("PROGRAM") else panic("PROGRAM isn't set")
  :started(child) = exec.start("{program} round.json", on_terminal()) else panic("it didn't start")
  terminal = Exec.stream(child, :input) else panic("it has no terminal")
  var screen = tui.Pane.new(80, 24, 0)
  wait_for(terminal, edit screen, "Course")
  terminal.add("7 15 1 11 3 17 9 13 5 8 16 2 12 4 18 10 14 6\r".bytes)
  terminal.add("Ann\r0\rBob\r20\rCy\r+2\rDi\r36\r\r".bytes)
  wait_for(terminal, edit screen, "Gross")

  // Bob's second strokes on holes 3 and 12 are all that separates him from Ann. Di picks up once.
  terminal.add("{"4546".repeat(17)}454x".bytes)
  wait_for(terminal, edit screen, "Finished, and saved")
  for result in ["1. Bob          net 70", "Bob beat Ann                   2 & 1", "incomplete"] {
    wait_for(terminal, edit screen, result)
  }

  // Ann and Bob take on Cy and Di, off Cy's +2, for the front, the back and the overall.
  terminal.add("e\x0f1+2 v 3+4, 1v3\r \r \r\rm".bytes)
  wait_for(terminal, edit screen, "Finished, and saved. Match 1 of 2: Ann+Bob v Cy+Di")
  for result in ["hcp 38", "Ann+Bob beat Cy+Di", "1. Bob          net 70"] {
    wait_for(terminal, edit screen, result)
  }

  quit(child, terminal)
  saved = io.read_text("round.json")
  if not saved.contains(`"unclaimed_skins": 6`) or saved.count(`"part"`) != 6 {
    panic("it didn't save the results")
  }
}

// The option comes first, so the limits have to tell the file that's read from the one that's
// saved.
fn start_next_round() {
  earlier = io.read("round.json")
  program = Env.get("PROGRAM") else panic("PROGRAM isn't set")
  :started(child) =
    exec.start("{program} --from round.json next.json", on_terminal()) else panic("it didn't start")
  terminal = Exec.stream(child, :input) else panic("it has no terminal")
  var screen = tui.Pane.new(80, 24, 0)
  wait_for(terminal, edit screen, "1+2 v 3+4, 1 v 3")
  terminal.add("\r".repeat(10).bytes)
  wait_for(terminal, edit screen, "Hole 1: Ann")
  quit(child, terminal)

  saved = io.read_text("next.json")
  if saved.count(`"blank"`) != 72 or saved.contains("results") { panic("it isn't a blank card") }
  if io.read("round.json") != earlier { panic("it changed the earlier card") }
}

// Only a shell with job control really stops the program. This one resumes it at the next Enter.
fn suspend_after_scores() {
  script = exec.any_argument(`"$PROGRAM" next.json; echo "back in the shell"; read line; fg`)
  :started(child) = exec.start("sh -mc {script}", on_terminal()) else panic("it didn't start")
  terminal = Exec.stream(child, :input) else panic("it has no terminal")
  var screen = tui.Pane.new(80, 24, 0)
  wait_for(terminal, edit screen, "Hole 1: Ann")
  terminal.add("4567\x1a".bytes)
  wait_for(terminal, edit screen, "back in the shell")
  while_suspended = io.read_text("next.json")

  terminal.add("\r".bytes)
  screen = tui.Pane.new(80, 24, 0)
  wait_for(terminal, edit screen, "Hole 2: Ann")
  quit(child, terminal)
  if while_suspended.count(`"holed"`) != 4 { panic("it was suspended with scores unsaved") }
}

// The last look at the file mustn't wait for a pipe that has taken its place.
fn replace_file_with_pipe() {
  program = settings.program("PROGRAM") else panic("PROGRAM isn't set")
  :started(child) = exec.start("{program} piped.json", on_terminal()) else panic("it didn't start")
  terminal = Exec.stream(child, :input) else panic("it has no terminal")
  var screen = tui.Pane.new(80, 24, 0)
  wait_for(terminal, edit screen, "Course")
  terminal.add("1\rAnn\r0\rBob\r0\r\r\r45".bytes)
  wait_for(terminal, edit screen, "Finished, and saved")

  io.remove("piped.json")
  _ = exec.output("mkfifo piped.json", timeout: 10s)
  quit(child, terminal, exit_code: 1)
}

fn main() {
  play_round()
  start_next_round()
  suspend_after_scores()
  replace_file_with_pipe()
}
