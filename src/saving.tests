// Saving, quitting and printing, by whole copies of the program on a simulated machine.
import tasks
import server/scenarios { HostProcess, becomes_true, run_command, start_command }
import ./main as program
import ./plan { Plan }
import ./reading
import ./report
import ./samples { drawn, sitting }
import ./storage

fn open_editor(keys: Str) -> HostProcess {
  editor = start_command("hall.json", has_terminal: true)
  expect becomes_true(1s, () => editor.terminal_output().contains("Opening"))
  editor.type_text(keys)
  _ = tasks.sleep(1s)
  editor
}

fn set_width(editor: HostProcess, width: Str) {
  editor.type_text("a{width}\r")
  _ = tasks.sleep(1s)
}

fn printed_width() -> Text {
  run_command("hall.json --print").stdout.trim_prefix("Alcove ").cut(' ').0
}

test "the keys in README.md give the cut list that it shows" with scenarios {
  scenarios.run(program.main, autostart: false, () => {
    expect open_editor("900\rd2si\r\rq").wait_for_exit(5s) == 0
    expect run_command("hall.json --print").stdout.lines()[..11] == [
      "Alcove 900 wide × 2100 high × 330 deep",
      "Case 900 wide × 2100 high × 330 deep, in 18 mm stock",
      "Needs a ceiling of 2125.8.",
      "",
      "CUT LIST",
      "Lengths include what sits in grooves, and nothing for the saw's kerf.",
      "Qty  Length  Width  Thick  Boards",
      "  2    2100    330     18  U1 U3",
      "  1    2064    330     18  U2",
      "  2     864    330     18  S1 S4",
      "  2     423    330     18  S2 S3",
    ]
  })
}

test "a design survives a power cut, and is printed" with scenarios {
  scenarios.run(program.main, autostart: false, () => {
    expect run_command("hall.json --print").exit_code == 1
    _ = open_editor("900\r")
    scenarios.power_loss()
    expect printed_width() == "900"
  })
}

test "evened openings are the same when the file is opened again" with scenarios {
  scenarios.run(program.main, autostart: false, () => {
    // A file opens with its bottom left opening selected.
    expect open_editor("1200\t2390\rf\t\t40\t90\rd5s\x1b[C5sq").wait_for_exit(5s) == 0
    expect open_editor("i\r\rh250\rq").wait_for_exit(5s) == 0
    expect run_command("hall.json --print").stdout.contains("65 too tall")

    expect open_editor("eq").wait_for_exit(5s) == 0
    printed = run_command("hall.json --print").stdout
    expect printed.contains("40.7 above")

    editor = open_editor("")
    expect editor.terminal_output().contains("Opening 573 × 355.7")
    editor.type_text("eq")
    expect editor.wait_for_exit(5s) == 0 and run_command("hall.json --print").stdout == printed
  })
}

test "the gaps, plinth, back and ceiling are the same when the file is opened again"
    with scenarios {
  scenarios.run(program.main, autostart: false, () => {
    expect open_editor("1200\t2400\rdf15\t25\t20\t80\t6\t2400\rq").wait_for_exit(5s) == 0
    printed = run_command("hall.json --print").stdout
    expect printed.lines()[..3] == [
      "Alcove 1200 wide × 2400 high × 330 deep",
      "Case 1160 wide × 2300 high × 330 deep, in 18 mm stock",
      "Needs a ceiling of 2380.",
    ]

    // It's saved again after a change and its undoing.
    expect open_editor("f\rsuq").wait_for_exit(5s) == 0
    expect run_command("hall.json --print").stdout == printed and printed.contains("P3 (288 × 80)")
  })
}

test "q on the report doesn't end the program, and q on the drawing exits with 0" with scenarios {
  scenarios.run(program.main, autostart: false, () => {
    editor = open_editor("\rpqpp")
    expect editor.exit_code() is none
    editor.type_text("q")
    expect editor.wait_for_exit(5s) == 0
  })
}

test "quitting doesn't bring back a file that was deleted" with scenarios {
  scenarios.run(program.main, autostart: false, () => {
    editor = open_editor("900\r")
    expect printed_width() == "900"
    scenarios.remove_file("hall.json")
    editor.type_text("q")
    expect editor.wait_for_exit(5s) == 0 and scenarios.read_file("hall.json") is none

    ran = run_command("hall.json --print")
    expect ran.exit_code == 1
      and ran.stdout == ""
      and ran.stderr == "shelves: there's no such file\n"
  })
}

test "a change brings back a file that was deleted" with scenarios {
  scenarios.run(program.main, autostart: false, () => {
    editor = open_editor("900\r")
    scenarios.remove_file("hall.json")
    editor.type_text("sq")
    expect editor.wait_for_exit(5s) == 0

    printed = run_command("hall.json --print").stdout
    expect reading.rows(printed, "CUT LIST").has("3 864 330 18 S1 S2 S3")
  })
}

test "of two editors that change one file at once, one saves and the other says it can't"
    with scenarios {
  scenarios.run(program.main, autostart: false, () => {
    editors = [open_editor("900\r"), open_editor("")]
    for index, editor in editors { editor.type_text("a80{index}\rq") }
    codes = editors.map(editor => editor.wait_for_exit(5s))
    winner = codes.find(0) else panic("neither saved")
    expect printed_width() == "80{winner}" and codes[1 - winner] == 1
    expect editors[1 - winner].terminal_output().contains("another program has changed the file")
  })
}

test "a copy that says Not saved goes on saying so, whatever the other one saves" with scenarios {
  scenarios.run(program.main, autostart: false, () => {
    (a, b) = (open_editor("\r"), open_editor(""))

    // B ends with a design that A couldn't save, or with the one that A opened.
    last = each("900", "1200")
    set_width(b, "1000")
    set_width(a, "900")
    set_width(a, "950")
    set_width(b, last)
    b.type_text("q")
    expect b.wait_for_exit(5s) == 0

    a.type_text("q")
    expect a.wait_for_exit(5s) == 1 and a.terminal_output().contains(`"outside":{"x":950.0`)
    expect printed_width() == last
  })
}

test "a copy whose design another has saved doesn't get to write over that" with scenarios {
  scenarios.run(program.main, autostart: false, () => {
    (a, b) = (open_editor("\r"), open_editor(""))
    set_width(b, "900")
    set_width(a, "900")
    (last, exit_code) = each(("900", 0), ("950", 1))
    set_width(a, last)
    a.type_text("q")
    expect a.wait_for_exit(5s) == exit_code and printed_width() == "900"
  })
}

test "a change that another copy saved and undid, unseen, doesn't stop a save" with scenarios {
  scenarios.run(program.main, autostart: false, () => {
    (a, b) = (open_editor("\r"), open_editor(""))
    set_width(b, "1000")
    expect printed_width() == "1000"
    b.type_text("u")
    _ = tasks.sleep(1s)
    b.type_text("q")
    expect b.wait_for_exit(5s) == 0

    set_width(a, "950")
    a.type_text("q")
    expect a.wait_for_exit(5s) == 0 and not a.terminal_output().contains("Not saved")
    expect printed_width() == "950"
  })
}

test "two copies that start on a missing file at once can each be the one that goes on"
    with scenarios {
  scenarios.run(program.main, autostart: false, () => {
    editors = List.filled_by(2, _ => start_command("hall.json", has_terminal: true))
    _ = tasks.sleep(1s)
    for editor in editors { editor.type_text("\r") }
    set_width(editors[each(0, 1)], "1000")
    for editor in editors { editor.type_text("q") }
    expect editors.all(editor => editor.wait_for_exit(5s) == 0) and printed_width() == "1000"
  })
}

test "whatever fails during a save, the file holds the old design or the new one" with scenarios {
  scenarios.run(program.main, autostart: false, () => {
    _ = open_editor("900\rq")
    simulate(() => {
      editor = start_command("hall.json", has_terminal: true)
      _ = tasks.sleep(1s)
      editor.type_text("a800\rq")
      _ = editor.wait_for_exit(1m)
    })

    expect printed_width() is "900" | "800"
  })
}

test "a file with no openings is refused, and not printed" with scenarios {
  scenarios.run(program.main, autostart: false, () => {
    scenarios.write_file(
      "hall.json",
      `{"outside":{"x":22,"y":22},"thickness":22,"stock":{},"openings":[],"joints":[]}`,
    )

    ran = run_command("hall.json --print")
    expect ran.exit_code == 1 and ran.stdout == "" and ran.stderr.contains("don't add up")
  })
}

// A thorough run also damages this file, and looks for a panic.
test "--print gives the report of the design that's in the file" with scenarios {
  design = drawn(sitting(0)[..15])
  scenarios.run(program.main, autostart: false, () => {
    scenarios.write_file("hall.json", storage.encode(design))
    ran = run_command("hall.json --print")
    expect ran.exit_code == 0 and ran.stdout == report.text(Plan(design))
  })
}
