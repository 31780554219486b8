// These tests run the real main on a simulated machine, with a terminal of 80 columns and 24 rows.
import extra/tui
import server/scenarios {
  HostProcess, becomes_true, main_host, power_loss, read_file, run_command, set_disk_fault,
  start_command, write_file,
}
import ./keys {
  add_rank, backspace, correct, ctrl_c, ctrl_q, ctrl_z, escape, new_card, open_form, set_handicap,
  set_matches, submit, tick_front_and_back, tick_off_the_lowest, up,
}
import ./samples { last_week, player }

const setup_keys = new_card("2 1", [("Ann", "1"), ("Bob", "0")])

fn screen(app: HostProcess) -> Text {
  var pane = tui.Pane.new(80, 24, 0)
  _ = pane.push(app.terminal_output().bytes)
  pane.frame(0).text()
}

// Types the keys, and waits for the screen to show the text.
fn press(app: HostProcess, keys: Str, expected: Str) {
  app.type_text(keys)
  expect becomes_true(2s, () => screen(app).contains(expected))
}

fn open_round() -> HostProcess { start_command("round.json", has_terminal: true) }

fn file_has(text: Str) -> Bool {
  read_file("round.json") is some(saved) and saved.contains(text)
}

// Returns the file for the card that `setup_keys` sets up, with these scores.
fn saved_round(ann: Str, bob: Str) -> Text {
  card_file.to_json(Card.new([2, 1], [player("Ann", 1, ann), player("Bob", 0, bob)]))
}

test "a finished card is saved with its results, and survives a power cut" with scenarios {
  scenarios.run(main, autostart: false, () => {
    press(open_round(), "{setup_keys}4x54", "Finished, and saved with its results")
    power_loss()
    expect file_has(`"state": "won"`)
    press(open_round(), "", "Ann beat Bob")
  })
}

test "choices that are corrected mid-round are saved, and the next run has them" with scenarios {
  scenarios.run(main, autostart: false, () => {
    first = open_round()
    choices = set_matches("2v1") + tick_off_the_lowest + tick_front_and_back
    first.type_text("{setup_keys}45{correct(choices)}mq")
    expect first.wait_for_exit(1s) == 0

    second = open_round()
    press(second, "", "Golf scorecard")
    press(second, "44", "Finished, and saved")
    expect file_has(`"matches": "2 v 1"`) and file_has(`"off_the_lowest": true`)
    expect file_has(`"part": "back"`) and screen(second).contains("Ann beat Bob")
  })
}

test "the last score is saved however the program is stopped" with scenarios {
  scenarios.run(main, autostart: false, () => {
    app = open_round()
    press(app, "{setup_keys}7", "7 thru 1")
    match each("q", "Ctrl-C", "hangup") {
      "q" => {
        app.type_text("q")
        expect app.wait_for_exit(1s) == 0
      }
      "Ctrl-C" => {
        app.type_text(ctrl_c)
        expect app.wait_for_exit(1s) == 130
      }
      else => {
        app.signal(:hup)
        expect app.wait_for_exit(1s) is not none
      }
    }

    // The terminal has left the full screen.
    expect app.terminal_output().contains("\x1b[?1049l")
    again = open_round()
    press(again, "", "Hole 1: Bob")
    expect screen(again).contains("7 thru 1")
  })
}

test "a score that's typed just before quitting is saved" with scenarios {
  scenarios.run(main, autostart: false, () => {
    app = open_round()
    press(app, "{setup_keys}4x54", "Finished, and saved")

    // The keys arrive together, so the program ends before its timer can save them. The last way
    // out is Ctrl-Q in the form, whose third hole isn't submitted.
    (keys, exit_code) = each(("q", 0), (ctrl_c, 130), (open_form + add_rank(3) + ctrl_q, 0))
    app.type_text("7{keys}")
    expect app.wait_for_exit(1s) == exit_code
    power_loss()
    expect read_file("round.json") == saved_round("4 5", "X 7")
  })
}

test "a score that's typed just before a signal is saved" with scenarios {
  scenarios.run(main, autostart: false, () => {
    app = open_round()
    press(app, "{setup_keys}4x54", "Finished, and saved")

    // This is long enough for the key to be read, and too short for the timer to save it.
    app.type_text("7")
    scenarios.wait(20ms)
    expect read_file("round.json") == saved_round("4 5", "X 4")
    app.signal(each(:hup, :term, :int))
    expect app.wait_for_exit(1s) is not none
    expect read_file("round.json") == saved_round("4 5", "X 7")
  })
}

test "what Backspace takes back is saved, and it doesn't reach into an earlier run" with scenarios {
  scenarios.run(main, autostart: false, () => {
    first = open_round()
    press(first, "{setup_keys}45", "Hole 2: Ann")
    first.type_text("q")
    expect first.wait_for_exit(1s) == 0

    second = open_round()
    press(second, "", "Hole 2: Ann")
    second.type_text("{backspace}67{backspace}{backspace}q")
    expect second.wait_for_exit(1s) == 0
    expect read_file("round.json") == saved_round("4 6", "5 _")
  })
}

test "a score is saved while the form is open" with scenarios {
  scenarios.run(main, autostart: false, () => {
    press(open_round(), "{setup_keys}7{open_form}", "Course")
    expect becomes_true(1s, () => read_file("round.json") == saved_round("7 _", "_ _"))
  })
}

test "a crash or a failing disk leaves the old card or the new one" with scenarios {
  scenarios.run(main, autostart: false, () => {
    (before, after) = (saved_round("4 5", "X _"), saved_round("4 5", "X 7"))
    first = open_round()
    first.type_text("{setup_keys}4x5q")
    expect first.wait_for_exit(1s) == 0

    var exit_code: Int? = none
    simulate(() => {
      app = open_round()
      app.type_text("7q")
      exit_code = app.wait_for_exit(60s)
    })

    power_loss()
    saved = read_file("round.json")
    expect saved == after or (saved == before and exit_code != 0)
  })
}

test "scoring goes on while the disk is full, and is saved once there's room" with scenarios {
  scenarios.run(main, autostart: false, () => {
    app = open_round()
    set_disk_fault(:full)
    press(app, "{setup_keys}4", "Not saved")
    press(app, "x54", "Ann beat Bob")
    expect not screen(app).contains("Finished")

    set_disk_fault(:ok)
    press(app, "", "Finished, and saved")
    expect not screen(app).contains("Not saved") and file_has("results")
  })
}

test "a save that fails is shown on a terminal that only just fits the card" with scenarios {
  scenarios.run(main, autostart: false, () => {
    app = open_round()
    press(app, setup_keys, "Gross")
    app.resize(80, 10)
    set_disk_fault(:full)
    press(app, "4", "Not saved")
  })
}

test "a save that fails is shown while the form is open" with scenarios {
  scenarios.run(main, autostart: false, () => {
    app = open_round()
    set_disk_fault(:full)
    press(app, "{setup_keys}4{open_form}", "Course")
    press(app, "", "Not saved")
  })
}

test "of two runs on one file, the second to save is told, and prints its card" with scenarios {
  scenarios.run(main, autostart: false, () => {
    (first, second) = (open_round(), open_round())
    first.type_text("{setup_keys}7")
    second.type_text("{setup_keys}8")
    expect becomes_true(2s, () => [first, second].any(app => screen(app).contains("Not saved")))
    first.type_text("q")
    second.type_text("q")

    (kept, refused, its_score) = if file_has(`"holed": 7`) {
      (first, second, 8)
    } else {
      (second, first, 7)
    }

    expect kept.wait_for_exit(2s) == 0 and refused.wait_for_exit(2s) == 1
    expect file_has("\"holed\": {15 - its_score}")
    expect refused.terminal_output().contains("\"holed\": {its_score}")
  })
}

// Returns the file for a card of three holes, with these scores.
fn three_holes(ann: Str, bob: Str) -> Text {
  card_file.to_json(Card.new([1, 2, 3], [player("Ann", 0, ann), player("Bob", 0, bob)]))
}

const blank_file = three_holes("_ _ _", "_ _ _")
const finished_file = three_holes("4 6 8", "5 7 9")

fn open_saved(contents: Str) -> HostProcess {
  write_file("round.json", contents)
  app = open_round()
  press(app, "", "Gross")
  app
}

fn delete_file() {
  main_host().edit_disk(disk => { _ = disk.files.swap_remove("round.json") })
  expect read_file("round.json") is none
}

// Returns what was printed once the terminal had left the full screen.
fn printed_by(app: HostProcess) -> Text {
  output = app.terminal_output()
  printed = output.cut_text("\x1b[?1049l").1 else panic("it stayed on the full screen")
  printed.replace("\r\n", "\n")
}

test "a saved card whose file was deleted is saved again at the end" with scenarios {
  scenarios.run(main, autostart: false, () => {
    app = open_saved(blank_file)
    press(app, "456789", "Finished, and saved")
    delete_file()
    app.type_text("q")
    expect app.wait_for_exit(1s) == 0
    expect read_file("round.json") == finished_file and file_has("results")
  })
}

test "a saved card whose file was replaced is printed at the end" with scenarios {
  scenarios.run(main, autostart: false, () => {
    app = open_saved(blank_file)
    press(app, "456789", "Finished, and saved")
    write_file("round.json", blank_file)
    app.type_text("q")
    expect app.wait_for_exit(1s) == 1
    expect read_file("round.json") == blank_file and printed_by(app).contains(finished_file)
  })
}

test "a run that has saved nothing leaves its file alone, and prints nothing" with scenarios {
  scenarios.run(main, autostart: false, () => {
    app = open_saved(finished_file)
    other: Text? = each(none, blank_file)
    if other is some(contents) { write_file("round.json", contents) } else { delete_file() }
    app.type_text("q")
    expect app.wait_for_exit(1s) == 0
    expect read_file("round.json") == other and printed_by(app) == ""
  })
}

test "a saved card that's still in its file needs no room at the end" with scenarios {
  scenarios.run(main, autostart: false, () => {
    app = open_saved(blank_file)
    press(app, "456789", "Finished, and saved")
    set_disk_fault(:full, optional: true)
    app.type_text("q")
    expect app.wait_for_exit(1s) == 0
    expect read_file("round.json") == finished_file and printed_by(app) == ""
  })
}

test "a saved card is printed if its file can't be read or made again" with scenarios {
  scenarios.run(main, autostart: false, () => {
    app = open_saved(blank_file)
    press(app, "456789", "Finished, and saved")
    if each(false, true) {
      main_host().edit_disk(disk => { disk.denied = ["round.json"] })
    } else {
      delete_file()
      set_disk_fault(:full)
    }

    app.type_text("q")
    expect app.wait_for_exit(1s) == 1 and printed_by(app).contains(finished_file)
  })
}

// What happens during a run: a score is typed, or something else gets at the file.
type Happening = score | delete | put_other_card | put_other_text | truncate

type Happenings = List<Happening> where it.size <= 4

type WayOut = q | ctrl_q | ctrl_c | hup | term | int

// Ends the run, and returns its exit code if the card was saved and if it wasn't.
fn leave(app: HostProcess, way: WayOut) -> (Int, Int) {
  match way {
    :q => app.type_text("q")
    :ctrl_q => app.type_text(open_form + ctrl_q)
    :ctrl_c => app.type_text(ctrl_c)
    :hup => app.signal(:hup)
    :term => app.signal(:term)
    :int => app.signal(:int)
  }

  match way {
    :q | :ctrl_q => (0, 1)
    :ctrl_c => (130, 1)
    :hup => (129, 129)
    :term => (143, 143)
    :int => (130, 130)
  }
}

// Returns the file for three holes, once this many 4s have been typed.
fn file_with_fours(count: Int) -> Text {
  rows = [0, 1].map(row => {
    List.filled_by(3, hole => if 2 * hole + row < count { "4" } else { "_" }).join(" ")
  })

  three_holes(rows[0], rows[1])
}

test "whatever happens to the file, at the end my scores are in it or are printed" (
  happenings: Happenings,
  first_score_at: u8,
  way: WayOut,
) with scenarios {
  scenarios.run(main, autostart: false, () => {
    app = open_saved(blank_file)
    var steps: List<Happening> = happenings, typed = 0, theirs: Text? = none
    steps.insert(first_score_at % (steps.size + 1), :score)
    for step in steps {
      match step {
        :score => {
          app.type_text("4")
          typed += 1
        }
        :delete => theirs = none
        :put_other_card => theirs = finished_file
        :put_other_text => theirs = "shopping list"
        :truncate => theirs = ""
      }

      if step is :delete { delete_file() }
      if step is not :score and theirs is some(contents) { write_file("round.json", contents) }
      scenarios.wait(300ms)
    }

    (if_saved, if_printed) = leave(app, way)
    exit_code = app.wait_for_exit(2s)
    if theirs is none {
      expect read_file("round.json") == file_with_fours(typed)
      expect exit_code == if_saved and printed_by(app) == ""
    } else {
      expect read_file("round.json") == theirs
      expect exit_code == if_printed and printed_by(app).contains(file_with_fours(typed))
    }
  })
}

fn is_on_full_screen(app: HostProcess) -> Bool {
  app.terminal_output().count("\x1b[?1049h") > app.terminal_output().count("\x1b[?1049l")
}

// Types the keys and Ctrl-Z with no pause. Returns what the file holds while the program is
// suspended, and resumes it. The waits are short, since a simulated one soon resumes by itself.
fn suspend_after(app: HostProcess, keys: Str) -> Text? {
  app.type_text("{keys}{ctrl_z}")
  scenarios.wait(100ms)
  saved = read_file("round.json")
  expect not is_on_full_screen(app)

  app.signal(:cont)
  scenarios.wait(20ms)
  expect is_on_full_screen(app)
  saved
}

test "scores that are typed just before Ctrl-Z are saved before it suspends" with scenarios {
  scenarios.run(main, autostart: false, () => {
    app = open_saved(blank_file)
    expect suspend_after(app, "45") == three_holes("4 _ _", "5 _ _")
    press(app, "", "Hole 2: Ann")
  })
}

test "Ctrl-Z suspends even if the save fails, and tries it again the next time" with scenarios {
  scenarios.run(main, autostart: false, () => {
    app = open_saved(blank_file)
    set_disk_fault(:full)
    expect suspend_after(app, "45") == blank_file and screen(app).contains("Not saved")

    set_disk_fault(:ok)
    expect suspend_after(app, "") == three_holes("4 _ _", "5 _ _")
  })
}

test "Ctrl-Z doesn't disturb a waiting 1 or Backspace" with scenarios {
  scenarios.run(main, autostart: false, () => {
    app = open_saved(blank_file)
    expect suspend_after(app, "1") == three_holes("1 _ _", "_ _ _")
    expect suspend_after(app, "25") == three_holes("12 _ _", "5 _ _")
    expect suspend_after(app, backspace) == three_holes("12 _ _", "_ _ _")
  })
}

table Typing | keys: Str {
  score      | "4"
  one        | "1"
  pick_up    | "x"
  penalty    | "{up}+"
  erase      | backspace
  open_form  | open_form
  add_hole   | correct(add_rank(9))
}

// Each key is followed by a pause of this many milliseconds, so the timer may have saved some.
type Typings = List<(Typing, u8)> where it.size <= 5

test "whatever was typed, Ctrl-Z leaves nothing for the end of the run to save" (
  earlier: Typings,
  last: Typing,
) with scenarios {
  scenarios.run(main, autostart: false, () => {
    app = open_saved(three_holes("4 _ _", "_ _ _"))
    for (typing, pause) in earlier {
      app.type_text(typing.keys)
      scenarios.wait(Duration.from_ms(pause))
    }

    while_suspended = suspend_after(app, last.keys)
    app.type_text(ctrl_c)
    expect app.wait_for_exit(1s) == 130 and read_file("round.json") == while_suspended
  })
}

test "a card that was finished by hand gets its results" with scenarios {
  scenarios.run(main, autostart: false, () => {
    ann = `{"name":"Ann\u001b[2J","handicap":0,"scores":[{"holed":4}]}`
    bob = `{"name":"Bob","handicap":0,"scores":["picked_up"]}`
    write_file("round.json", "\{\"ranks\":[1],\"players\":[{ann},{bob}]}")
    app = open_round()
    press(app, "", "Finished, and saved with its results")
    expect file_has(`"state": "won"`)

    // A name can't send the terminal commands.
    expect not app.terminal_output().contains("Ann\x1b[2J")
  })
}

test "a saved card whose names the form would refuse can still be scored" with scenarios {
  scenarios.run(main, autostart: false, () => {
    name = each("Ann\u{200b}", "\u{200b}")
    app = open_saved(blank_file.replace("Bob", name))
    app.type_text("456789q")
    expect app.wait_for_exit(1s) == 0
    expect read_file("round.json") == finished_file.replace("Bob", name)
  })
}

// Types a score on a card that has this name and can't be saved, and quits. Returns what's printed.
fn printed_for(name: Str) -> Text {
  app = open_saved(card_file.to_json(Card.new([1], [player(name, 0, "_"), player("Bob", 0, "_")])))
  set_disk_fault(:full)
  app.type_text("4q")
  expect app.wait_for_exit(2s) == 1
  printed_by(app)
}

test "a name can't clear the terminal when the card is printed" with scenarios {
  scenarios.run(main, autostart: false, () => {
    printed = printed_for("Ann\u{9b}2J")
    expect not printed.contains("\u{9b}") and printed.contains(`"holed": 4`)
  })
}

test "a file that isn't a card is left alone" with scenarios {
  scenarios.run(main, autostart: false, () => {
    bad_choices =
      saved_round("4 5", "X 4").replace(`"ranks"`, `"choices":{"matches":"1v3"},"ranks"`)
    contents = each("shopping list", `{"ranks":[],"players":[]}`, bad_choices)
    write_file("round.json", contents)
    app = open_round()
    expect app.wait_for_exit(1s) == 1 and app.terminal_output().contains("can't read the card")
    expect read_file("round.json") == contents
  })
}

test "it says so if there's no terminal" with scenarios {
  scenarios.run(main, autostart: false, () => {
    ended = run_command("round.json")
    expect ended.exit_code == 1 and ended.stderr.contains("can't use the terminal")
    expect read_file("round.json") is none
  })
}

const last_week_file = card_file.to_json(last_week())

fn start_new_round(arguments: Str = "round.json --from old.json") -> HostProcess {
  start_command(arguments, has_terminal: true)
}

// Returns the file for last week's course, players and choices, with these scores.
fn saved_new_round(ann: Str, bob: Str, cy: Str) -> Text {
  players = [player("Ann", -1, ann), player("Bob", 4, bob), player("Cy", 6, cy)]
  card_file.to_json(Card.new([3, 1, 2], players, last_week().terms))
}

test "a new round is saved with no scores or results, and OLD stays as it was" with scenarios {
  scenarios.run(main, autostart: false, () => {
    write_file("old.json", last_week_file)
    app = start_new_round()
    press(app, "", "2 v 3, 1 v 2+3")
    press(app, submit, "Hole 1: Ann")
    blank = saved_new_round("_ _ _", "_ _ _", "_ _ _")
    expect becomes_true(1s, () => read_file("round.json") == blank)
    expect not file_has("results") and read_file("old.json") == last_week_file
  })
}

test "a handicap that's corrected for a new round counts only there" with scenarios {
  scenarios.run(main, autostart: false, () => {
    write_file("old.json", last_week_file)
    app = start_new_round("--from old.json round.json")
    press(app, set_handicap(row: 2, handicap: "1") + submit + "444444444", "Finished, and saved")
    saved = (read_file("round.json") else panic("it wasn't saved")).words().list().join("")
    for result in [
      `{"player":"Cy","total":{"holes":3,"gross":12,"net":6},"place":1}`,
      `{"player":"Bob","total":{"holes":3,"gross":12,"net":11},"place":2}`,
      `{"player":"Ann","total":{"holes":3,"gross":12,"net":13},"place":3}`,
      `{"player":"Cy","points":3}`,
    ] {
      expect saved.contains(result)
    }

    expect read_file("old.json") == last_week_file
  })
}

test "quitting a new round's form saves nothing, even after Esc" with scenarios {
  scenarios.run(main, autostart: false, () => {
    write_file("old.json", last_week_file)
    app = start_new_round()
    press(app, "", "Course")
    app.type_text(escape)
    scenarios.wait(1s)
    expect screen(app).contains("Course")

    app.type_text(ctrl_q)
    expect app.wait_for_exit(1s) == 0 and read_file("round.json") is none
  })
}

test "once it's saved, a new round doesn't need OLD" with scenarios {
  scenarios.run(main, autostart: false, () => {
    write_file("old.json", last_week_file)
    first = start_new_round()
    first.type_text("{submit}45q")
    expect first.wait_for_exit(1s) == 0

    main_host().edit_disk(disk => { _ = disk.files.swap_remove("old.json") })
    expect read_file("old.json") is none
    second = open_round()
    press(second, "", "Hole 1: Cy")
    expect screen(second).contains("Ann          4  _  _")
    expect screen(second).contains("Bob          5  _  _")
  })
}

test "an OLD that was edited by hand isn't saved again, and gives no choices" with scenarios {
  scenarios.run(main, autostart: false, () => {
    edited = saved_round("4 5", "X 4").replace(`"holed": 5`, `"holed": 2`)
    write_file("old.json", edited)
    app = start_new_round()
    press(app, "", "every pair")
    expect screen(app).count("[ ]") == 2

    app.type_text("{submit}q")
    expect app.wait_for_exit(1s) == 0
    expect read_file("round.json") == saved_round("_ _", "_ _") and not file_has("choices")
    expect read_file("old.json") == edited
  })
}

test "an OLD that's missing, unreadable or not a card is named, and nothing starts" with scenarios {
  scenarios.run(main, autostart: false, () => {
    match each("missing", "denied", "not JSON", "no fourth player") {
      "missing" => {}
      "denied" => {
        write_file("old.json", last_week_file)
        main_host().edit_disk(disk => { disk.denied = ["old.json"] })
      }
      "not JSON" => write_file("old.json", "hello")
      else => write_file("old.json", last_week_file.replace("2 v 3, 1 v 2+3", "1v4"))
    }

    app = start_new_round()
    expect app.wait_for_exit(1s) == 1 and app.terminal_output().contains("old.json")
    expect not app.terminal_output().contains("\x1b[?1049h") and read_file("round.json") is none
  })
}

test "a new round isn't started over a card, even OLD itself" with scenarios {
  scenarios.run(main, autostart: false, () => {
    write_file("old.json", last_week_file)
    write_file("round.json", saved_round("4 _", "_ _"))
    app = start_new_round("{each("round.json", "old.json", "./old.json")} --from old.json")
    expect app.wait_for_exit(1s) == 1 and app.terminal_output().contains("already has a card")
    expect read_file("round.json") == saved_round("4 _", "_ _")
    expect read_file("old.json") == last_week_file
  })
}

test "a new round doesn't save over a card that was saved while its form was open" with scenarios {
  scenarios.run(main, autostart: false, () => {
    write_file("old.json", last_week_file)
    (first, second) = (start_new_round(), start_new_round())
    press(second, "", "Course")
    first.type_text("{submit}45q")
    expect first.wait_for_exit(1s) == 0

    press(second, submit, "Not saved")
    second.type_text("q")
    expect second.wait_for_exit(2s) == 1
    expect read_file("round.json") == saved_new_round("4 _ _", "5 _ _", "_ _ _")
  })
}

test "a crash or a failing disk leaves OLD alone, and the whole new card or none" with scenarios {
  scenarios.run(main, autostart: false, () => {
    write_file("old.json", last_week_file)
    var exit_code: Int? = none
    simulate(() => {
      app = start_new_round()
      app.type_text("{submit}q")
      exit_code = app.wait_for_exit(60s)
    })

    power_loss()
    saved = read_file("round.json")
    expect saved == saved_new_round("_ _ _", "_ _ _", "_ _ _") or (saved is none and exit_code != 0)
    expect read_file("old.json") == last_week_file
  })
}

test "the help describes --from" with scenarios {
  scenarios.run(main, autostart: false, () => {
    expect run_command("--help").stdout.contains("--from OLD  start a new round")
  })
}
