// What the program opens and refuses. These tests and those in main_*.tests run the real main on a
// simulated machine, with the helpers in machine.tests.
import server/scenarios { main_host, read_file, run_command, start_command, write_file }
import ./keys {
  ctrl_q, escape, fill_in, left, new_card, open_form, submit, tick_front_and_back,
  tick_off_the_lowest,
}
import ./machine {
  leave, screen, blank_file, file_has, file_of, finished_file, open_round, open_saved, press,
  three_holes, two_holes,
}

// Runs a scene on a machine that has the program. This is here since only this file can name main.
pub fn on_machine(scene: fn()) { scenarios.run(main, autostart: false, scene) }

test "README.md's round runs as it's shown there" with scenarios {
  on_machine(() => {
    app = open_round()
    form = new_card("2 1 3", [("Ann", "0"), ("Bob", "1")])
    press(app, "{form}445535", "Finished, and saved with its results")
    for row in [
      "Hole         1  2  3  Gross   Net",
      "Rank         2  1  3",
      "Ann          4  5  3     12    12",
      "hcp 0",
      "Bob          4  5  5     14    13",
      "hcp 1          •",
      "Skins        >  2  1",
      "1. Ann          net 12││Ann tied Bob                  halved││Bob            2",
      "2. Bob          net 13││                                    ││Ann            1",
    ] {
      expect screen(app).contains(row)
    }

    expect leave(app, :q) == 0 and file_has("results")
  })
}

test "a round goes from a new card's form to its saved results" with scenarios {
  on_machine(() => {
    app = open_round()
    app.type_text(fill_in("3 1 2", [("Ann", "+1"), ("Bob", "4")]))
    app.type_text(tick_off_the_lowest + tick_front_and_back + submit)
    press(app, "4656X5{left}=m", "Finished, and saved. Match 1 of 1: Ann v Bob")
    words = screen(app).replace("│", " ").words().list().join(" ")
    for text in [
      "Ann 4 5 X inc. inc. hcp 0",
      "Bob 6 7 5 18 14 hcp 5",
      "1. Bob net 14 Ann beat Bob front 1 up Bob 3",
      "Ann incomplete Bob beat Ann back 1 up Ann 0",
      "Ann tied Bob overall halved",
    ] {
      expect words.contains(text)
    }
  })
}

test "a card that was finished by hand gets its results" with scenarios {
  on_machine(() => {
    ann = `{"name":"Ann\u001b[2J","handicap":0,"scores":[{"holed":4}]}`
    bob = `{"name":"Bob","handicap":0,"scores":["picked_up"]}`
    write_file("round.json", "\{\"ranks\":[1],\"players\":[{ann},{bob}]}")
    app = open_round()
    press(app, "", "Finished, and saved with its results")
    expect file_has(`"state": "won"`)

    // A name can't send the terminal commands.
    expect not app.terminal_output().contains("Ann\x1b[2J")
  })
}

test "a saved card whose names the form would refuse can still be scored" with scenarios {
  on_machine(() => {
    name = each("Ann\u{200b}", "\u{200b}")
    app = open_saved(blank_file.replace("Bob", name))
    app.type_text("456789q")
    expect app.wait_for_exit(1s) == 0
    expect read_file("round.json") == finished_file.replace("Bob", name)
  })
}

test "names that look the same keep a saved card's form from being submitted" with scenarios {
  on_machine(() => {
    app = open_saved(blank_file.replace("Bob", "Ann\u{200b}"))
    press(app, "45{open_form}{submit}", "Two players are named Ann.")
    press(app, escape, "Gross")
    app.type_text("6")
    expect leave(app, :q) == 0
    saved = file_of(three_holes, ["4 6 _", "5 _ _"]).replace("Bob", "Ann\u{200b}")
    expect read_file("round.json") == saved

    next = start_command("next.json --from round.json", has_terminal: true)
    press(next, submit, "Two players are named Ann.")
    next.type_text(ctrl_q)
    expect next.wait_for_exit(1s) == 0 and read_file("next.json") is none
  })
}

test "a saved card whose names differ only in case is refused" with scenarios {
  on_machine(() => {
    contents = blank_file.replace("Bob", "ann")
    write_file("round.json", contents)
    app = open_round()
    expect app.wait_for_exit(1s) == 1
      and app.terminal_output().contains("Two players are named ann.")
    expect read_file("round.json") == contents
  })
}

test "a file that isn't a card is left alone" with scenarios {
  on_machine(() => {
    bad_choices =
      file_of(two_holes, ["4 5", "X 4"]).replace(`"ranks"`, `"choices":{"matches":"1v3"},"ranks"`)
    contents = each("shopping list", `{"ranks":[],"players":[]}`, bad_choices)
    write_file("round.json", contents)
    app = open_round()
    expect app.wait_for_exit(1s) == 1 and app.terminal_output().contains("can't read the card")
    expect read_file("round.json") == contents
  })
}

test "it says so if there's no terminal" with scenarios {
  on_machine(() => {
    ended = run_command("round.json")
    expect ended.exit_code == 1 and ended.stderr.contains("can't use the terminal")
    expect read_file("round.json") is none
  })
}

test "it says so if no file is named" with scenarios {
  on_machine(() => {
    ended = run_command("")
    expect ended.exit_code == 2 and ended.stdout == ""
    expect ended.stderr.contains("too few arguments for FILE")
    main_host().edit_disk(disk => { expect disk.files.is_empty() })
  })
}
