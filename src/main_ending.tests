// How a run ends: the last save, the last look at the file, and printing a card that can't be
// saved.
import server/scenarios {
  becomes_true, main_host, power_loss, read_file, set_disk_fault, write_file,
}
import ./card { Card }
import ./card_file
import ./machine {
  WayOut, blank_file, delete_file, file_has, file_of, finished_file, leave, open_round, open_saved,
  press, printed_by, screen, setup_keys, three_holes, two_holes,
}
import ./main { on_machine }
import ./samples { player }

test "the last score is saved however the program is stopped" with scenarios {
  on_machine(() => {
    app = open_round()
    press(app, "{setup_keys}7", "7 thru 1")
    way = each(WayOut.all)
    expect leave(app, way) == way.if_saved

    // The terminal has left the full screen.
    expect app.terminal_output().contains("\x1b[?1049l")
    again = open_round()
    press(again, "", "Hole 1: Bob")
    expect screen(again).contains("7 thru 1")
  })
}

test "a score that's typed just before quitting is saved" with scenarios {
  on_machine(() => {
    app = open_round()
    press(app, "{setup_keys}4x54", "Finished, and saved")

    // The keys arrive together, so the program ends before its timer can save them.
    way = each(WayOut.q, :ctrl_q, :ctrl_c)
    app.type_text("7")
    expect leave(app, way) == way.if_saved
    power_loss()
    expect read_file("round.json") == file_of(two_holes, ["4 5", "X 7"])
  })
}

test "a score that's typed just before a signal is saved" with scenarios {
  on_machine(() => {
    app = open_round()
    press(app, "{setup_keys}4x54", "Finished, and saved")

    // This is long enough for the key to be read, and too short for the timer to save it.
    app.type_text("7")
    scenarios.wait(20ms)
    expect read_file("round.json") == file_of(two_holes, ["4 5", "X 4"])
    way = each(WayOut.hup, :term, :int)
    expect leave(app, way) == way.if_saved
    expect read_file("round.json") == file_of(two_holes, ["4 5", "X 7"])
  })
}

test "a saved card whose file was deleted is saved again at the end" with scenarios {
  on_machine(() => {
    app = open_saved(blank_file)
    press(app, "456789", "Finished, and saved")
    delete_file("round.json")
    expect leave(app, :q) == 0
    expect read_file("round.json") == finished_file and file_has("results")
  })
}

test "a saved card whose file was replaced is printed at the end" with scenarios {
  on_machine(() => {
    app = open_saved(blank_file)
    press(app, "456789", "Finished, and saved")
    write_file("round.json", blank_file)
    expect leave(app, :q) == 1
    expect read_file("round.json") == blank_file and printed_by(app).contains(finished_file)
  })
}

test "a new file in a saved card's place counts as the same only if every byte is" with scenarios {
  on_machine(() => {
    app = open_saved(blank_file)
    saved = file_of(three_holes, ["4 _ _", "5 _ _"])
    app.type_text("45")
    expect becomes_true(1s, () => read_file("round.json") == saved)

    added = each("", "\n")
    delete_file("round.json")
    write_file("round.json", saved + added)
    exit_code = leave(app, :q)
    expect read_file("round.json") == saved + added
    if added == "" {
      expect exit_code == 0 and printed_by(app) == ""
    } else {
      expect exit_code == 1 and printed_by(app).contains(saved)
    }
  })
}

test "a run that has saved nothing leaves its file alone, and prints nothing" with scenarios {
  on_machine(() => {
    app = open_saved(finished_file)
    other: Text? = each(none, blank_file)
    if other is some(contents) {
      write_file("round.json", contents)
    } else {
      delete_file("round.json")
    }

    expect leave(app, :q) == 0
    expect read_file("round.json") == other and printed_by(app) == ""
  })
}

test "a saved card that's still in its file needs no room at the end" with scenarios {
  on_machine(() => {
    app = open_saved(blank_file)
    press(app, "456789", "Finished, and saved")
    set_disk_fault(:full, optional: true)
    expect leave(app, :q) == 0
    expect read_file("round.json") == finished_file and printed_by(app) == ""
  })
}

test "a saved card is printed if its file can't be read or made again" with scenarios {
  on_machine(() => {
    app = open_saved(blank_file)
    press(app, "456789", "Finished, and saved")
    if each(false, true) {
      main_host().edit_disk(disk => { disk.denied = ["round.json"] })
    } else {
      delete_file("round.json")
      set_disk_fault(:full)
    }

    expect leave(app, :q) == 1 and printed_by(app).contains(finished_file)
  })
}

// What happens during a run: a score is typed, or something else gets at the file.
type Happening = score | delete | put_other_card | put_other_text | truncate

type Happenings = List<Happening> where it.size <= 4

// Returns the file for three holes, once this many 4s have been typed.
fn file_with_fours(count: Int) -> Text {
  rows = [0, 1].map(row => {
    List.filled_by(3, hole => if 2 * hole + row < count { "4" } else { "_" }).join(" ")
  })

  file_of(three_holes, rows.map(row => row[..]))
}

test "whatever happens to the file, at the end my scores are in it or are printed" (
  happenings: Happenings,
  first_score_at: u8,
  way: WayOut,
) with scenarios {
  on_machine(() => {
    app = open_saved(blank_file)
    var steps: List<Happening> = happenings, typed = 0, theirs: Text? = none
    steps.insert(first_score_at % (steps.size + 1), :score)
    for step in steps {
      match step {
        :score => {
          app.type_text("4")
          typed += 1
        }
        :delete => theirs = none
        :put_other_card => theirs = finished_file
        :put_other_text => theirs = "shopping list"
        :truncate => theirs = ""
      }

      if step is :delete { delete_file("round.json") }
      if step is not :score and theirs is some(contents) { write_file("round.json", contents) }
      scenarios.wait(300ms)
    }

    exit_code = leave(app, way)
    if theirs is none {
      expect read_file("round.json") == file_with_fours(typed)
      expect exit_code == way.if_saved and printed_by(app) == ""
    } else {
      expect read_file("round.json") == theirs
      expect exit_code == way.if_printed and printed_by(app).contains(file_with_fours(typed))
    }
  })
}

// Types a score on a card that has this name and can't be saved, and quits. Returns what's printed.
fn printed_for(name: Str) -> Text {
  app = open_saved(card_file.to_json(Card.new([1], [player(name, 0, "_"), player("Bob", 0, "_")])))
  set_disk_fault(:full)
  app.type_text("4q")
  expect app.wait_for_exit(2s) == 1
  printed_by(app)
}

test "a name can't clear the terminal when the card is printed" with scenarios {
  on_machine(() => {
    printed = printed_for("Ann\u{9b}2J")
    expect not printed.contains("\u{9b}") and printed.contains(`"holed": 4`)
  })
}
