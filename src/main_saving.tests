// Saving while the program runs, and what happens when that fails.
import server/scenarios { becomes_true, power_loss, read_file, set_disk_fault }
import ./keys {
  backspace, correct, open_form, set_matches, tick_front_and_back, tick_off_the_lowest,
}
import ./machine { file_has, file_of, leave, open_round, press, screen, setup_keys, two_holes }
import ./main { on_machine }

test "a finished card is saved with its results, and survives a power cut" with scenarios {
  on_machine(() => {
    press(open_round(), "{setup_keys}4x54", "Finished, and saved with its results")
    power_loss()
    expect file_has(`"state": "won"`)
    press(open_round(), "", "Ann beat Bob")
  })
}

test "choices that are corrected mid-round are saved, and the next run has them" with scenarios {
  on_machine(() => {
    first = open_round()
    choices = set_matches("2v1") + tick_off_the_lowest + tick_front_and_back
    first.type_text("{setup_keys}45{correct(choices)}mq")
    expect first.wait_for_exit(1s) == 0

    second = open_round()
    press(second, "", "Golf scorecard")
    press(second, "44", "Finished, and saved")
    expect file_has(`"matches": "2 v 1"`) and file_has(`"off_the_lowest": true`)
    expect file_has(`"part": "back"`) and screen(second).contains("Ann beat Bob")
  })
}

test "what Backspace takes back is saved, and it doesn't reach into an earlier run" with scenarios {
  on_machine(() => {
    first = open_round()
    press(first, "{setup_keys}45", "Hole 2: Ann")
    expect leave(first, :q) == 0

    second = open_round()
    press(second, "", "Hole 2: Ann")
    second.type_text("{backspace}67{backspace}{backspace}q")
    expect second.wait_for_exit(1s) == 0
    expect read_file("round.json") == file_of(two_holes, ["4 6", "5 _"])
  })
}

test "a score is saved while the form is open" with scenarios {
  on_machine(() => {
    press(open_round(), "{setup_keys}7{open_form}", "Course")
    expect becomes_true(1s, () => read_file("round.json") == file_of(two_holes, ["7 _", "_ _"]))
  })
}

test "a crash or a failing disk leaves the old card or the new one" with scenarios {
  on_machine(() => {
    (before, after) = (file_of(two_holes, ["4 5", "X _"]), file_of(two_holes, ["4 5", "X 7"]))
    first = open_round()
    first.type_text("{setup_keys}4x5q")
    expect first.wait_for_exit(1s) == 0

    var exit_code: Int? = none
    simulate(() => {
      app = open_round()
      app.type_text("7q")
      exit_code = app.wait_for_exit(60s)
    })

    power_loss()
    saved = read_file("round.json")
    expect saved == after or (saved == before and exit_code != 0)
  })
}

test "scoring goes on while the disk is full, and is saved once there's room" with scenarios {
  on_machine(() => {
    app = open_round()
    set_disk_fault(:full)
    press(app, "{setup_keys}4", "Not saved")
    press(app, "x54", "Ann beat Bob")
    expect not screen(app).contains("Finished")

    set_disk_fault(:ok)
    press(app, "", "Finished, and saved")
    expect not screen(app).contains("Not saved") and file_has("results")
  })
}

test "a save that fails is shown on a terminal that only just fits the card" with scenarios {
  on_machine(() => {
    app = open_round()
    press(app, setup_keys, "Gross")
    app.resize(80, 10)
    set_disk_fault(:full)
    press(app, "4", "Not saved")
  })
}

test "a save that fails is shown while the form is open" with scenarios {
  on_machine(() => {
    app = open_round()
    set_disk_fault(:full)
    press(app, "{setup_keys}4{open_form}", "Course")
    press(app, "", "Not saved")
  })
}

test "of two runs on one file, the second to save is told, and prints its card" with scenarios {
  on_machine(() => {
    (first, second) = (open_round(), open_round())
    first.type_text("{setup_keys}7")
    second.type_text("{setup_keys}8")
    expect becomes_true(2s, () => [first, second].any(app => screen(app).contains("Not saved")))
    first.type_text("q")
    second.type_text("q")

    (kept, refused, its_score) = if file_has(`"holed": 7`) {
      (first, second, 8)
    } else {
      (second, first, 7)
    }

    expect kept.wait_for_exit(2s) == 0 and refused.wait_for_exit(2s) == 1
    expect file_has("\"holed\": {15 - its_score}")
    expect refused.terminal_output().contains("\"holed\": {its_score}")
  })
}
