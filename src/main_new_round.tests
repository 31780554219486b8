// Starting a new round with --from.
import server/scenarios {
  HostProcess, becomes_true, main_host, power_loss, read_file, run_command, start_command,
  write_file,
}
import ./card_file
import ./keys { ctrl_q, escape, set_handicap, submit }
import ./machine { delete_file, file_has, file_of, open_round, press, screen, two_holes }
import ./main { on_machine }
import ./samples { last_week }

const last_week_file = card_file.to_json(last_week())

fn start_new_round(arguments: Str = "round.json --from old.json") -> HostProcess {
  start_command(arguments, has_terminal: true)
}

test "a new round is saved with no scores or results, and OLD stays as it was" with scenarios {
  on_machine(() => {
    write_file("old.json", last_week_file)
    app = start_new_round()
    press(app, "", "2 v 3, 1 v 2+3")
    press(app, submit, "Hole 1: Ann")
    blank = file_of(last_week(), ["_ _ _", "_ _ _", "_ _ _"])
    expect becomes_true(1s, () => read_file("round.json") == blank)
    expect not file_has("results") and read_file("old.json") == last_week_file
  })
}

test "a handicap that's corrected for a new round counts only there" with scenarios {
  on_machine(() => {
    write_file("old.json", last_week_file)
    app = start_new_round("--from old.json round.json")
    press(app, set_handicap(row: 2, handicap: "1") + submit + "444444444", "Finished, and saved")
    saved = (read_file("round.json") else panic("it wasn't saved")).words().list().join("")
    for result in [
      `{"player":"Cy","total":{"holes":3,"gross":12,"net":6},"place":1}`,
      `{"player":"Bob","total":{"holes":3,"gross":12,"net":11},"place":2}`,
      `{"player":"Ann","total":{"holes":3,"gross":12,"net":13},"place":3}`,
      `{"player":"Cy","points":3}`,
    ] {
      expect saved.contains(result)
    }

    expect read_file("old.json") == last_week_file
  })
}

test "quitting a new round's form saves nothing, even after Esc" with scenarios {
  on_machine(() => {
    write_file("old.json", last_week_file)
    app = start_new_round()
    press(app, "", "Course")
    app.type_text(escape)
    scenarios.wait(1s)
    expect screen(app).contains("Course")

    app.type_text(ctrl_q)
    expect app.wait_for_exit(1s) == 0 and read_file("round.json") is none
  })
}

test "once it's saved, a new round doesn't need OLD" with scenarios {
  on_machine(() => {
    write_file("old.json", last_week_file)
    first = start_new_round()
    first.type_text("{submit}45q")
    expect first.wait_for_exit(1s) == 0

    delete_file("old.json")
    second = open_round()
    press(second, "", "Hole 1: Cy")
    expect screen(second).contains("Ann          4  _  _")
    expect screen(second).contains("Bob          5  _  _")
  })
}

test "an OLD that was edited by hand isn't saved again, and gives no choices" with scenarios {
  on_machine(() => {
    edited = file_of(two_holes, ["4 5", "X 4"]).replace(`"holed": 5`, `"holed": 2`)
    write_file("old.json", edited)
    app = start_new_round()
    press(app, "", "every pair")
    expect screen(app).count("[ ]") == 2

    app.type_text("{submit}q")
    expect app.wait_for_exit(1s) == 0
    expect read_file("round.json") == file_of(two_holes, ["_ _", "_ _"]) and not file_has("choices")
    expect read_file("old.json") == edited
  })
}

test "an OLD that's missing, unreadable or not a card is named, and nothing starts" with scenarios {
  on_machine(() => {
    match each("missing", "denied", "not JSON", "no fourth player") {
      "missing" => {}
      "denied" => {
        write_file("old.json", last_week_file)
        main_host().edit_disk(disk => { disk.denied = ["old.json"] })
      }
      "not JSON" => write_file("old.json", "hello")
      else => write_file("old.json", last_week_file.replace("2 v 3, 1 v 2+3", "1v4"))
    }

    app = start_new_round()
    expect app.wait_for_exit(1s) == 1 and app.terminal_output().contains("old.json")
    expect not app.terminal_output().contains("\x1b[?1049h") and read_file("round.json") is none
  })
}

test "a new round isn't started over a card, even OLD itself" with scenarios {
  on_machine(() => {
    write_file("old.json", last_week_file)
    write_file("round.json", file_of(two_holes, ["4 _", "_ _"]))
    app = start_new_round("{each("round.json", "old.json", "./old.json")} --from old.json")
    expect app.wait_for_exit(1s) == 1 and app.terminal_output().contains("already has a card")
    expect read_file("round.json") == file_of(two_holes, ["4 _", "_ _"])
    expect read_file("old.json") == last_week_file
  })
}

test "a new round doesn't save over a card that was saved while its form was open" with scenarios {
  on_machine(() => {
    write_file("old.json", last_week_file)
    (first, second) = (start_new_round(), start_new_round())
    press(second, "", "Course")
    first.type_text("{submit}45q")
    expect first.wait_for_exit(1s) == 0

    press(second, submit, "Not saved")
    second.type_text("q")
    expect second.wait_for_exit(2s) == 1
    expect read_file("round.json") == file_of(last_week(), ["4 _ _", "5 _ _", "_ _ _"])
  })
}

test "a crash or a failing disk leaves OLD alone, and the whole new card or none" with scenarios {
  on_machine(() => {
    write_file("old.json", last_week_file)
    var exit_code: Int? = none
    simulate(() => {
      app = start_new_round()
      app.type_text("{submit}q")
      exit_code = app.wait_for_exit(60s)
    })

    power_loss()
    saved = read_file("round.json")
    expect saved == file_of(last_week(), ["_ _ _", "_ _ _", "_ _ _"])
      or (saved is none and exit_code != 0)
    expect read_file("old.json") == last_week_file
  })
}

test "the help describes --from" with scenarios {
  on_machine(() => {
    expect run_command("--help").stdout.contains("--from OLD  start a new round")
  })
}
