// Plays a round of 18 holes in the built program, PROGRAM, on a terminal of its own, and checks
// what it draws and saves. Then it starts the next round from that card, and tries what only a real
// machine has: job control and a named pipe.
import exec
import io
import net
import tasks
import extra/tui

// A command that's running on a terminal of its own. `screen` is an emulator of that terminal.
type Run { child: exec.Child, screen: tui.Pane }

fn blank_screen() -> tui.Pane { tui.Pane.new(80, 24, 0) }

fn Run.start(command: exec.Command) -> Run {
  on_terminal = exec.Start {
    input: :terminal,
    output: :terminal,
    rows: 24,
    columns: 80,
    input_permit: exec.any_input(),
  }

  :started(child) = exec.start(command, on_terminal) else panic("it didn't start")
  Run { child, screen: blank_screen() }
}

fn Run.terminal(self) -> net.ConnId { Exec.stream(@child, :input) else panic("it has no terminal") }

// Returns none once the output has ended.
fn Run.next_output(self) -> List<u8>? {
  terminal: net.Conn = @terminal()
  tasks.limit_waits(10s, () => terminal.next())
}

fn Run.press(self, keys: Str) { @terminal().add(keys.bytes) }

// Plays the command's output on the screen until that shows `text`.
fn Run.wait_for(edit self, text: Str) {
  while not @screen.frame(0).text().contains(text) {
    output = @next_output() catch _ { none }
    _ = @screen.push(output else panic("it didn't show {text}, but {@screen.frame(0).text()}"))
  }
}

fn Run.quit(self, exit_code: Int = 0) {
  @press("q")

  // Read to the end, since it can't end while the terminal's buffer is full.
  while @next_output() is not none {}
  :exited(code) = exec.wait_for_end(@child) else panic("it didn't exit")
  if code != exit_code { panic("it exited with {code}") }
}

fn program() -> Setting { Env.get("PROGRAM") else panic("PROGRAM isn't set") }

// A script can't import src/keys.tests, which has these keys and more.
const enter = "\r"
const ctrl_o = "\x0f"
const ctrl_z = "\x1a"

// From anywhere in the form, this goes through the three choices to the button, and presses it.
const submit = ctrl_o + enter.repeat(3) + enter

// Types into each field in turn. A space ticks a box.
fn fill_in(fields: [Str]) -> Text { fields.map(field => field + enter).join("") }

fn play_round() {
  var run = Run.start("{program()} round.json")
  run.wait_for("Course")
  run.press(fill_in(["7 15 1 11 3 17 9 13 5 8 16 2 12 4 18 10 14 6"]))
  run.press(fill_in(["Ann", "0", "Bob", "20", "Cy", "+2", "Di", "36"]) + submit)
  run.wait_for("Gross")

  // Bob's second strokes on holes 3 and 12 are all that separates him from Ann. Di picks up once.
  run.press("{"4546".repeat(17)}454x")
  run.wait_for("Finished, and saved")
  for result in ["1. Bob          net 70", "Bob beat Ann                   2 & 1", "incomplete"] {
    run.wait_for(result)
  }

  // Ann and Bob take on Cy and Di, off Cy's +2, for the front, the back and the overall.
  run.press("e{ctrl_o}{fill_in(["1+2 v 3+4, 1v3", " ", " "])}{submit}m")
  run.wait_for("Finished, and saved. Match 1 of 2: Ann+Bob v Cy+Di")
  for result in ["hcp 38", "Ann+Bob beat Cy+Di", "1. Bob          net 70"] { run.wait_for(result) }

  run.quit()
  saved = io.read_text("round.json")
  if not saved.contains(`"unclaimed_skins": 6`) or saved.count(`"part"`) != 6 {
    panic("it didn't save the results")
  }
}

// The option comes first, so the limits have to tell the file that's read from the one that's
// saved.
fn start_next_round() {
  earlier = io.read("round.json")
  var run = Run.start("{program()} --from round.json next.json")
  run.wait_for("1+2 v 3+4, 1 v 3")
  run.press(submit)
  run.wait_for("Hole 1: Ann")
  run.quit()

  saved = io.read_text("next.json")
  if saved.count(`"blank"`) != 72 or saved.contains("results") { panic("it isn't a blank card") }
  if io.read("round.json") != earlier { panic("it changed the earlier card") }
}

// Only a shell with job control really stops the program. This one resumes it at the next Enter.
fn suspend_after_scores() {
  script = exec.any_argument(`"$PROGRAM" next.json; echo "back in the shell"; read line; fg`)
  var run = Run.start("sh -mc {script}")
  run.wait_for("Hole 1: Ann")
  run.press("4567{ctrl_z}")
  run.wait_for("back in the shell")
  while_suspended = io.read_text("next.json")

  run.press(enter)
  run.screen = blank_screen()
  run.wait_for("Hole 2: Ann")
  run.quit()
  if while_suspended.count(`"holed"`) != 4 { panic("it was suspended with scores unsaved") }
}

// The last look at the file mustn't wait for a pipe that has taken its place.
fn replace_file_with_pipe() {
  var run = Run.start("{program()} piped.json")
  run.wait_for("Course")
  run.press(fill_in(["1", "Ann", "0", "Bob", "0"]) + submit + "45")
  run.wait_for("Finished, and saved")

  io.remove("piped.json")
  _ = exec.output("mkfifo piped.json", timeout: 10s)
  run.quit(exit_code: 1)
}

fn main() {
  play_round()
  start_next_round()
  suspend_after_scores()
  replace_file_with_pipe()
}
