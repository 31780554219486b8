// What the program opens and refuses. These tests and those in main_*.tests run the real main on a
// simulated machine, with the helpers in machine.tests.
import server/scenarios { read_file, run_command, write_file }
import ./machine {
  blank_file, file_has, file_of, finished_file, open_round, open_saved, press, two_holes,
}

// Runs a scene on a machine that has the program. This is here since only this file can name main.
pub fn on_machine(scene: fn()) { scenarios.run(main, autostart: false, scene) }

test "a card that was finished by hand gets its results" with scenarios {
  on_machine(() => {
    ann = `{"name":"Ann\u001b[2J","handicap":0,"scores":[{"holed":4}]}`
    bob = `{"name":"Bob","handicap":0,"scores":["picked_up"]}`
    write_file("round.json", "\{\"ranks\":[1],\"players\":[{ann},{bob}]}")
    app = open_round()
    press(app, "", "Finished, and saved with its results")
    expect file_has(`"state": "won"`)

    // A name can't send the terminal commands.
    expect not app.terminal_output().contains("Ann\x1b[2J")
  })
}

test "a saved card whose names the form would refuse can still be scored" with scenarios {
  on_machine(() => {
    name = each("Ann\u{200b}", "\u{200b}")
    app = open_saved(blank_file.replace("Bob", name))
    app.type_text("456789q")
    expect app.wait_for_exit(1s) == 0
    expect read_file("round.json") == finished_file.replace("Bob", name)
  })
}

test "a file that isn't a card is left alone" with scenarios {
  on_machine(() => {
    bad_choices =
      file_of(two_holes, ["4 5", "X 4"]).replace(`"ranks"`, `"choices":{"matches":"1v3"},"ranks"`)
    contents = each("shopping list", `{"ranks":[],"players":[]}`, bad_choices)
    write_file("round.json", contents)
    app = open_round()
    expect app.wait_for_exit(1s) == 1 and app.terminal_output().contains("can't read the card")
    expect read_file("round.json") == contents
  })
}

test "it says so if there's no terminal" with scenarios {
  on_machine(() => {
    ended = run_command("round.json")
    expect ended.exit_code == 1 and ended.stderr.contains("can't use the terminal")
    expect read_file("round.json") is none
  })
}
