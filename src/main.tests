// These tests run the real main on a simulated machine, with a terminal of 80 columns and 24 rows.
import extra/tui
import server/scenarios {
  HostProcess, becomes_true, main_host, power_loss, read_file, run_command, set_disk_fault,
  start_command, write_file,
}
import ./keys {
  add_rank, backspace, correct, ctrl_c, ctrl_q, ctrl_z, escape, new_card, open_form, set_handicap,
  set_matches, submit, tick_front_and_back, tick_off_the_lowest, up,
}
import ./samples { blank_card, last_week, player, scores }

// Every test's scene runs inside this.
fn on_machine(scene: fn()) { scenarios.run(main, autostart: false, scene) }

const two_holes = Card.new([2, 1], [player("Ann", 1, "_ _"), player("Bob", 0, "_ _")])
const three_holes = blank_card()

// Sets up `two_holes`.
const setup_keys = new_card("2 1", [("Ann", "1"), ("Bob", "0")])

fn screen(app: HostProcess) -> Text {
  var pane = tui.Pane.new(80, 24, 0)
  _ = pane.push(app.terminal_output().bytes)
  pane.frame(0).text()
}

// Types the keys, and waits for the screen to show the text.
fn press(app: HostProcess, keys: Str, expected: Str) {
  app.type_text(keys)
  expect becomes_true(2s, () => screen(app).contains(expected))
}

fn open_round() -> HostProcess { start_command("round.json", has_terminal: true) }

fn file_has(text: Str) -> Bool {
  read_file("round.json") is some(saved) and saved.contains(text)
}

// Returns the file for this card's course, players and choices, with a row of scores for each
// player.
fn file_of(card: Card, rows: [Str]) -> Text {
  var players = card.players
  for at, edit golfer in players { golfer.scores = scores(rows[at]) }
  card_file.to_json(Card.new(card.ranks, players, card.terms))
}

test "a finished card is saved with its results, and survives a power cut" with scenarios {
  on_machine(() => {
    press(open_round(), "{setup_keys}4x54", "Finished, and saved with its results")
    power_loss()
    expect file_has(`"state": "won"`)
    press(open_round(), "", "Ann beat Bob")
  })
}

test "choices that are corrected mid-round are saved, and the next run has them" with scenarios {
  on_machine(() => {
    first = open_round()
    choices = set_matches("2v1") + tick_off_the_lowest + tick_front_and_back
    first.type_text("{setup_keys}45{correct(choices)}mq")
    expect first.wait_for_exit(1s) == 0

    second = open_round()
    press(second, "", "Golf scorecard")
    press(second, "44", "Finished, and saved")
    expect file_has(`"matches": "2 v 1"`) and file_has(`"off_the_lowest": true`)
    expect file_has(`"part": "back"`) and screen(second).contains("Ann beat Bob")
  })
}

test "the last score is saved however the program is stopped" with scenarios {
  on_machine(() => {
    app = open_round()
    press(app, "{setup_keys}7", "7 thru 1")
    way = each(WayOut.all)
    expect leave(app, way) == way.if_saved

    // The terminal has left the full screen.
    expect app.terminal_output().contains("\x1b[?1049l")
    again = open_round()
    press(again, "", "Hole 1: Bob")
    expect screen(again).contains("7 thru 1")
  })
}

test "a score that's typed just before quitting is saved" with scenarios {
  on_machine(() => {
    app = open_round()
    press(app, "{setup_keys}4x54", "Finished, and saved")

    // The keys arrive together, so the program ends before its timer can save them.
    way = each(WayOut.q, :ctrl_q, :ctrl_c)
    app.type_text("7")
    expect leave(app, way) == way.if_saved
    power_loss()
    expect read_file("round.json") == file_of(two_holes, ["4 5", "X 7"])
  })
}

test "a score that's typed just before a signal is saved" with scenarios {
  on_machine(() => {
    app = open_round()
    press(app, "{setup_keys}4x54", "Finished, and saved")

    // This is long enough for the key to be read, and too short for the timer to save it.
    app.type_text("7")
    scenarios.wait(20ms)
    expect read_file("round.json") == file_of(two_holes, ["4 5", "X 4"])
    way = each(WayOut.hup, :term, :int)
    expect leave(app, way) == way.if_saved
    expect read_file("round.json") == file_of(two_holes, ["4 5", "X 7"])
  })
}

test "what Backspace takes back is saved, and it doesn't reach into an earlier run" with scenarios {
  on_machine(() => {
    first = open_round()
    press(first, "{setup_keys}45", "Hole 2: Ann")
    expect leave(first, :q) == 0

    second = open_round()
    press(second, "", "Hole 2: Ann")
    second.type_text("{backspace}67{backspace}{backspace}q")
    expect second.wait_for_exit(1s) == 0
    expect read_file("round.json") == file_of(two_holes, ["4 6", "5 _"])
  })
}

test "a score is saved while the form is open" with scenarios {
  on_machine(() => {
    press(open_round(), "{setup_keys}7{open_form}", "Course")
    expect becomes_true(1s, () => read_file("round.json") == file_of(two_holes, ["7 _", "_ _"]))
  })
}

test "a crash or a failing disk leaves the old card or the new one" with scenarios {
  on_machine(() => {
    (before, after) = (file_of(two_holes, ["4 5", "X _"]), file_of(two_holes, ["4 5", "X 7"]))
    first = open_round()
    first.type_text("{setup_keys}4x5q")
    expect first.wait_for_exit(1s) == 0

    var exit_code: Int? = none
    simulate(() => {
      app = open_round()
      app.type_text("7q")
      exit_code = app.wait_for_exit(60s)
    })

    power_loss()
    saved = read_file("round.json")
    expect saved == after or (saved == before and exit_code != 0)
  })
}

test "scoring goes on while the disk is full, and is saved once there's room" with scenarios {
  on_machine(() => {
    app = open_round()
    set_disk_fault(:full)
    press(app, "{setup_keys}4", "Not saved")
    press(app, "x54", "Ann beat Bob")
    expect not screen(app).contains("Finished")

    set_disk_fault(:ok)
    press(app, "", "Finished, and saved")
    expect not screen(app).contains("Not saved") and file_has("results")
  })
}

test "a save that fails is shown on a terminal that only just fits the card" with scenarios {
  on_machine(() => {
    app = open_round()
    press(app, setup_keys, "Gross")
    app.resize(80, 10)
    set_disk_fault(:full)
    press(app, "4", "Not saved")
  })
}

test "a save that fails is shown while the form is open" with scenarios {
  on_machine(() => {
    app = open_round()
    set_disk_fault(:full)
    press(app, "{setup_keys}4{open_form}", "Course")
    press(app, "", "Not saved")
  })
}

test "of two runs on one file, the second to save is told, and prints its card" with scenarios {
  on_machine(() => {
    (first, second) = (open_round(), open_round())
    first.type_text("{setup_keys}7")
    second.type_text("{setup_keys}8")
    expect becomes_true(2s, () => [first, second].any(app => screen(app).contains("Not saved")))
    first.type_text("q")
    second.type_text("q")

    (kept, refused, its_score) = if file_has(`"holed": 7`) {
      (first, second, 8)
    } else {
      (second, first, 7)
    }

    expect kept.wait_for_exit(2s) == 0 and refused.wait_for_exit(2s) == 1
    expect file_has("\"holed\": {15 - its_score}")
    expect refused.terminal_output().contains("\"holed\": {its_score}")
  })
}

const blank_file = file_of(three_holes, ["_ _ _", "_ _ _"])
const finished_file = file_of(three_holes, ["4 6 8", "5 7 9"])

fn open_saved(contents: Str) -> HostProcess {
  write_file("round.json", contents)
  app = open_round()
  press(app, "", "Gross")
  app
}

fn delete_file(name: Str) {
  main_host().edit_disk(disk => { _ = disk.files.swap_remove(name) })
  expect read_file(name) is none
}

// Returns what was printed once the terminal had left the full screen.
fn printed_by(app: HostProcess) -> Text {
  output = app.terminal_output()
  printed = output.cut_text("\x1b[?1049l").1 else panic("it stayed on the full screen")
  printed.replace("\r\n", "\n")
}

test "a saved card whose file was deleted is saved again at the end" with scenarios {
  on_machine(() => {
    app = open_saved(blank_file)
    press(app, "456789", "Finished, and saved")
    delete_file("round.json")
    expect leave(app, :q) == 0
    expect read_file("round.json") == finished_file and file_has("results")
  })
}

test "a saved card whose file was replaced is printed at the end" with scenarios {
  on_machine(() => {
    app = open_saved(blank_file)
    press(app, "456789", "Finished, and saved")
    write_file("round.json", blank_file)
    expect leave(app, :q) == 1
    expect read_file("round.json") == blank_file and printed_by(app).contains(finished_file)
  })
}

test "a run that has saved nothing leaves its file alone, and prints nothing" with scenarios {
  on_machine(() => {
    app = open_saved(finished_file)
    other: Text? = each(none, blank_file)
    if other is some(contents) {
      write_file("round.json", contents)
    } else {
      delete_file("round.json")
    }

    expect leave(app, :q) == 0
    expect read_file("round.json") == other and printed_by(app) == ""
  })
}

test "a saved card that's still in its file needs no room at the end" with scenarios {
  on_machine(() => {
    app = open_saved(blank_file)
    press(app, "456789", "Finished, and saved")
    set_disk_fault(:full, optional: true)
    expect leave(app, :q) == 0
    expect read_file("round.json") == finished_file and printed_by(app) == ""
  })
}

test "a saved card is printed if its file can't be read or made again" with scenarios {
  on_machine(() => {
    app = open_saved(blank_file)
    press(app, "456789", "Finished, and saved")
    if each(false, true) {
      main_host().edit_disk(disk => { disk.denied = ["round.json"] })
    } else {
      delete_file("round.json")
      set_disk_fault(:full)
    }

    expect leave(app, :q) == 1 and printed_by(app).contains(finished_file)
  })
}

// What happens during a run: a score is typed, or something else gets at the file.
type Happening = score | delete | put_other_card | put_other_text | truncate

type Happenings = List<Happening> where it.size <= 4

// The ways to end a run, each with its exit code if the card was saved and if it had to be printed.
table WayOut | if_saved: Int | if_printed: Int {
  q          | 0             | 1
  ctrl_q     | 0             | 1
  ctrl_c     | 130           | 1
  hup        | 129           | 129
  term       | 143           | 143
  int        | 130           | 130
}

// Ends the run from the card, and returns its exit code.
fn leave(app: HostProcess, way: WayOut) -> Int? {
  match way {
    :q => app.type_text("q")
    // This key is the form's. The hole that's added there isn't submitted, so it mustn't be saved.
    :ctrl_q => app.type_text(open_form + add_rank(9) + ctrl_q)
    :ctrl_c => app.type_text(ctrl_c)
    :hup => app.signal(:hup)
    :term => app.signal(:term)
    :int => app.signal(:int)
  }

  app.wait_for_exit(1s)
}

// Returns the file for three holes, once this many 4s have been typed.
fn file_with_fours(count: Int) -> Text {
  rows = [0, 1].map(row => {
    List.filled_by(3, hole => if 2 * hole + row < count { "4" } else { "_" }).join(" ")
  })

  file_of(three_holes, rows.map(row => row[..]))
}

test "whatever happens to the file, at the end my scores are in it or are printed" (
  happenings: Happenings,
  first_score_at: u8,
  way: WayOut,
) with scenarios {
  on_machine(() => {
    app = open_saved(blank_file)
    var steps: List<Happening> = happenings, typed = 0, theirs: Text? = none
    steps.insert(first_score_at % (steps.size + 1), :score)
    for step in steps {
      match step {
        :score => {
          app.type_text("4")
          typed += 1
        }
        :delete => theirs = none
        :put_other_card => theirs = finished_file
        :put_other_text => theirs = "shopping list"
        :truncate => theirs = ""
      }

      if step is :delete { delete_file("round.json") }
      if step is not :score and theirs is some(contents) { write_file("round.json", contents) }
      scenarios.wait(300ms)
    }

    exit_code = leave(app, way)
    if theirs is none {
      expect read_file("round.json") == file_with_fours(typed)
      expect exit_code == way.if_saved and printed_by(app) == ""
    } else {
      expect read_file("round.json") == theirs
      expect exit_code == way.if_printed and printed_by(app).contains(file_with_fours(typed))
    }
  })
}

fn is_on_full_screen(app: HostProcess) -> Bool {
  app.terminal_output().count("\x1b[?1049h") > app.terminal_output().count("\x1b[?1049l")
}

// Types the keys and Ctrl-Z with no pause. Returns what the file holds while the program is
// suspended, and resumes it. The waits are short, since a simulated one soon resumes by itself.
fn suspend_after(app: HostProcess, keys: Str) -> Text? {
  app.type_text("{keys}{ctrl_z}")
  scenarios.wait(100ms)
  saved = read_file("round.json")
  expect not is_on_full_screen(app)

  app.signal(:cont)
  scenarios.wait(20ms)
  expect is_on_full_screen(app)
  saved
}

test "scores that are typed just before Ctrl-Z are saved before it suspends" with scenarios {
  on_machine(() => {
    app = open_saved(blank_file)
    expect suspend_after(app, "45") == file_of(three_holes, ["4 _ _", "5 _ _"])
    press(app, "", "Hole 2: Ann")
  })
}

test "Ctrl-Z suspends even if the save fails, and tries it again the next time" with scenarios {
  on_machine(() => {
    app = open_saved(blank_file)
    set_disk_fault(:full)
    expect suspend_after(app, "45") == blank_file and screen(app).contains("Not saved")

    set_disk_fault(:ok)
    expect suspend_after(app, "") == file_of(three_holes, ["4 _ _", "5 _ _"])
  })
}

test "Ctrl-Z doesn't disturb a waiting 1 or Backspace" with scenarios {
  on_machine(() => {
    app = open_saved(blank_file)
    expect suspend_after(app, "1") == file_of(three_holes, ["1 _ _", "_ _ _"])
    expect suspend_after(app, "25") == file_of(three_holes, ["12 _ _", "5 _ _"])
    expect suspend_after(app, backspace) == file_of(three_holes, ["12 _ _", "_ _ _"])
  })
}

table Typing | keys: Str {
  score      | "4"
  one        | "1"
  pick_up    | "x"
  penalty    | "{up}+"
  erase      | backspace
  open_form  | open_form
  add_hole   | correct(add_rank(9))
}

// Each key is followed by a pause of this many milliseconds, so the timer may have saved some.
type Typings = List<(Typing, u8)> where it.size <= 5

test "whatever was typed, Ctrl-Z leaves nothing for the end of the run to save" (
  earlier: Typings,
  last: Typing,
) with scenarios {
  on_machine(() => {
    app = open_saved(file_of(three_holes, ["4 _ _", "_ _ _"]))
    for (typing, pause) in earlier {
      app.type_text(typing.keys)
      scenarios.wait(Duration.from_ms(pause))
    }

    while_suspended = suspend_after(app, last.keys)
    app.type_text(ctrl_c)
    expect app.wait_for_exit(1s) == 130 and read_file("round.json") == while_suspended
  })
}

test "a card that was finished by hand gets its results" with scenarios {
  on_machine(() => {
    ann = `{"name":"Ann\u001b[2J","handicap":0,"scores":[{"holed":4}]}`
    bob = `{"name":"Bob","handicap":0,"scores":["picked_up"]}`
    write_file("round.json", "\{\"ranks\":[1],\"players\":[{ann},{bob}]}")
    app = open_round()
    press(app, "", "Finished, and saved with its results")
    expect file_has(`"state": "won"`)

    // A name can't send the terminal commands.
    expect not app.terminal_output().contains("Ann\x1b[2J")
  })
}

test "a saved card whose names the form would refuse can still be scored" with scenarios {
  on_machine(() => {
    name = each("Ann\u{200b}", "\u{200b}")
    app = open_saved(blank_file.replace("Bob", name))
    app.type_text("456789q")
    expect app.wait_for_exit(1s) == 0
    expect read_file("round.json") == finished_file.replace("Bob", name)
  })
}

// Types a score on a card that has this name and can't be saved, and quits. Returns what's printed.
fn printed_for(name: Str) -> Text {
  app = open_saved(card_file.to_json(Card.new([1], [player(name, 0, "_"), player("Bob", 0, "_")])))
  set_disk_fault(:full)
  app.type_text("4q")
  expect app.wait_for_exit(2s) == 1
  printed_by(app)
}

test "a name can't clear the terminal when the card is printed" with scenarios {
  on_machine(() => {
    printed = printed_for("Ann\u{9b}2J")
    expect not printed.contains("\u{9b}") and printed.contains(`"holed": 4`)
  })
}

test "a file that isn't a card is left alone" with scenarios {
  on_machine(() => {
    bad_choices =
      file_of(two_holes, ["4 5", "X 4"]).replace(`"ranks"`, `"choices":{"matches":"1v3"},"ranks"`)
    contents = each("shopping list", `{"ranks":[],"players":[]}`, bad_choices)
    write_file("round.json", contents)
    app = open_round()
    expect app.wait_for_exit(1s) == 1 and app.terminal_output().contains("can't read the card")
    expect read_file("round.json") == contents
  })
}

test "it says so if there's no terminal" with scenarios {
  on_machine(() => {
    ended = run_command("round.json")
    expect ended.exit_code == 1 and ended.stderr.contains("can't use the terminal")
    expect read_file("round.json") is none
  })
}

const last_week_file = card_file.to_json(last_week())

fn start_new_round(arguments: Str = "round.json --from old.json") -> HostProcess {
  start_command(arguments, has_terminal: true)
}

test "a new round is saved with no scores or results, and OLD stays as it was" with scenarios {
  on_machine(() => {
    write_file("old.json", last_week_file)
    app = start_new_round()
    press(app, "", "2 v 3, 1 v 2+3")
    press(app, submit, "Hole 1: Ann")
    blank = file_of(last_week(), ["_ _ _", "_ _ _", "_ _ _"])
    expect becomes_true(1s, () => read_file("round.json") == blank)
    expect not file_has("results") and read_file("old.json") == last_week_file
  })
}

test "a handicap that's corrected for a new round counts only there" with scenarios {
  on_machine(() => {
    write_file("old.json", last_week_file)
    app = start_new_round("--from old.json round.json")
    press(app, set_handicap(row: 2, handicap: "1") + submit + "444444444", "Finished, and saved")
    saved = (read_file("round.json") else panic("it wasn't saved")).words().list().join("")
    for result in [
      `{"player":"Cy","total":{"holes":3,"gross":12,"net":6},"place":1}`,
      `{"player":"Bob","total":{"holes":3,"gross":12,"net":11},"place":2}`,
      `{"player":"Ann","total":{"holes":3,"gross":12,"net":13},"place":3}`,
      `{"player":"Cy","points":3}`,
    ] {
      expect saved.contains(result)
    }

    expect read_file("old.json") == last_week_file
  })
}

test "quitting a new round's form saves nothing, even after Esc" with scenarios {
  on_machine(() => {
    write_file("old.json", last_week_file)
    app = start_new_round()
    press(app, "", "Course")
    app.type_text(escape)
    scenarios.wait(1s)
    expect screen(app).contains("Course")

    app.type_text(ctrl_q)
    expect app.wait_for_exit(1s) == 0 and read_file("round.json") is none
  })
}

test "once it's saved, a new round doesn't need OLD" with scenarios {
  on_machine(() => {
    write_file("old.json", last_week_file)
    first = start_new_round()
    first.type_text("{submit}45q")
    expect first.wait_for_exit(1s) == 0

    delete_file("old.json")
    second = open_round()
    press(second, "", "Hole 1: Cy")
    expect screen(second).contains("Ann          4  _  _")
    expect screen(second).contains("Bob          5  _  _")
  })
}

test "an OLD that was edited by hand isn't saved again, and gives no choices" with scenarios {
  on_machine(() => {
    edited = file_of(two_holes, ["4 5", "X 4"]).replace(`"holed": 5`, `"holed": 2`)
    write_file("old.json", edited)
    app = start_new_round()
    press(app, "", "every pair")
    expect screen(app).count("[ ]") == 2

    app.type_text("{submit}q")
    expect app.wait_for_exit(1s) == 0
    expect read_file("round.json") == file_of(two_holes, ["_ _", "_ _"]) and not file_has("choices")
    expect read_file("old.json") == edited
  })
}

test "an OLD that's missing, unreadable or not a card is named, and nothing starts" with scenarios {
  on_machine(() => {
    match each("missing", "denied", "not JSON", "no fourth player") {
      "missing" => {}
      "denied" => {
        write_file("old.json", last_week_file)
        main_host().edit_disk(disk => { disk.denied = ["old.json"] })
      }
      "not JSON" => write_file("old.json", "hello")
      else => write_file("old.json", last_week_file.replace("2 v 3, 1 v 2+3", "1v4"))
    }

    app = start_new_round()
    expect app.wait_for_exit(1s) == 1 and app.terminal_output().contains("old.json")
    expect not app.terminal_output().contains("\x1b[?1049h") and read_file("round.json") is none
  })
}

test "a new round isn't started over a card, even OLD itself" with scenarios {
  on_machine(() => {
    write_file("old.json", last_week_file)
    write_file("round.json", file_of(two_holes, ["4 _", "_ _"]))
    app = start_new_round("{each("round.json", "old.json", "./old.json")} --from old.json")
    expect app.wait_for_exit(1s) == 1 and app.terminal_output().contains("already has a card")
    expect read_file("round.json") == file_of(two_holes, ["4 _", "_ _"])
    expect read_file("old.json") == last_week_file
  })
}

test "a new round doesn't save over a card that was saved while its form was open" with scenarios {
  on_machine(() => {
    write_file("old.json", last_week_file)
    (first, second) = (start_new_round(), start_new_round())
    press(second, "", "Course")
    first.type_text("{submit}45q")
    expect first.wait_for_exit(1s) == 0

    press(second, submit, "Not saved")
    second.type_text("q")
    expect second.wait_for_exit(2s) == 1
    expect read_file("round.json") == file_of(last_week(), ["4 _ _", "5 _ _", "_ _ _"])
  })
}

test "a crash or a failing disk leaves OLD alone, and the whole new card or none" with scenarios {
  on_machine(() => {
    write_file("old.json", last_week_file)
    var exit_code: Int? = none
    simulate(() => {
      app = start_new_round()
      app.type_text("{submit}q")
      exit_code = app.wait_for_exit(60s)
    })

    power_loss()
    saved = read_file("round.json")
    expect saved == file_of(last_week(), ["_ _ _", "_ _ _", "_ _ _"])
      or (saved is none and exit_code != 0)
    expect read_file("old.json") == last_week_file
  })
}

test "the help describes --from" with scenarios {
  on_machine(() => {
    expect run_command("--help").stdout.contains("--from OLD  start a new round")
  })
}
