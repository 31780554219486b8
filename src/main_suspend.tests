// Ctrl-Z. test/run.stet also tries it under a real shell.
import server/scenarios { HostProcess, becomes_true, read_file, set_disk_fault }
import ./keys { add_rank, backspace, correct, ctrl_c, ctrl_z, open_form, submit, up }
import ./machine { blank_file, file_of, is_on_full_screen, open_saved, press, screen, three_holes }
import ./main { on_machine }
import ./samples { blank_card }

// Types the keys and Ctrl-Z with no pause. Returns what the file holds while the program is
// suspended, and resumes it. The waits are short, since a simulated one soon resumes by itself.
fn suspend_after(app: HostProcess, keys: Str) -> Text? {
  app.type_text("{keys}{ctrl_z}")
  scenarios.wait(100ms)
  saved = read_file("round.json")
  expect not is_on_full_screen(app)

  app.signal(:cont)
  scenarios.wait(20ms)
  expect is_on_full_screen(app)
  saved
}

test "scores that are typed just before Ctrl-Z are saved before it suspends" with scenarios {
  on_machine(() => {
    app = open_saved(blank_file)
    expect suspend_after(app, "45") == file_of(three_holes, ["4 _ _", "5 _ _"])
    press(app, "", "Hole 2: Ann")
  })
}

test "Ctrl-Z in the form saves the scores, and leaves the form as it was" with scenarios {
  on_machine(() => {
    app = open_saved(blank_file)
    expect suspend_after(app, "45{open_form}{add_rank(4)}")
      == file_of(three_holes, ["4 _ _", "5 _ _"])
    expect screen(app).contains("4 holes")

    press(app, submit, "Hole 2: Ann")
    four_holes = file_of(blank_card(hole_count: 4), ["4 _ _ _", "5 _ _ _"])
    expect becomes_true(1s, () => read_file("round.json") == four_holes)
  })
}

test "Ctrl-Z suspends even if the save fails, and tries it again the next time" with scenarios {
  on_machine(() => {
    app = open_saved(blank_file)
    set_disk_fault(:full)
    expect suspend_after(app, "45") == blank_file and screen(app).contains("Not saved")

    set_disk_fault(:ok)
    expect suspend_after(app, "") == file_of(three_holes, ["4 _ _", "5 _ _"])
  })
}

test "Ctrl-Z doesn't disturb a waiting 1 or Backspace" with scenarios {
  on_machine(() => {
    app = open_saved(blank_file)
    expect suspend_after(app, "1") == file_of(three_holes, ["1 _ _", "_ _ _"])
    expect suspend_after(app, "25") == file_of(three_holes, ["12 _ _", "5 _ _"])
    expect suspend_after(app, backspace) == file_of(three_holes, ["12 _ _", "_ _ _"])
  })
}

table Typing | keys: Str {
  score      | "4"
  one        | "1"
  pick_up    | "x"
  penalty    | "{up}+"
  erase      | backspace
  open_form  | open_form
  add_hole   | correct(add_rank(9))
}

// Each key is followed by a pause of this many milliseconds, so the timer may have saved some.
type Typings = List<(Typing, u8)> where it.size <= 5

test "whatever was typed, Ctrl-Z leaves nothing for the end of the run to save" (
  earlier: Typings,
  last: Typing,
) with scenarios {
  on_machine(() => {
    app = open_saved(file_of(three_holes, ["4 _ _", "_ _ _"]))
    for (typing, pause) in earlier {
      app.type_text(typing.keys)
      scenarios.wait(Duration.from_ms(pause))
    }

    while_suspended = suspend_after(app, last.keys)
    app.type_text(ctrl_c)
    expect app.wait_for_exit(1s) == 130 and read_file("round.json") == while_suspended
  })
}
