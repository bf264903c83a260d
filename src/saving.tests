// These tests run whole copies of the program on a simulated machine.
import tasks
import server/scenarios { HostProcess, becomes_true, run_command, start_command }
import ./main as program
import ./plan { Plan }
import ./report
import ./samples { drawn, sitting }
import ./storage

fn open_editor(keys: Str) -> HostProcess {
  editor = start_command("hall.json", has_terminal: true)
  expect becomes_true(1s, () => editor.terminal_output().contains("Opening"))
  editor.type_text(keys)
  _ = tasks.sleep(1s)
  editor
}

fn printed_width() -> Text {
  run_command("hall.json --print").stdout.trim_prefix("Alcove ").cut(' ').0
}

test "a design survives a power cut, and is printed" with scenarios {
  scenarios.run(program.main, autostart: false, () => {
    expect run_command("hall.json --print").exit_code == 1
    _ = open_editor("900\r")
    scenarios.power_loss()
    expect printed_width() == "900"
  })
}

test "of two editors that change one file at once, one saves and the other says it can't"
    with scenarios {
  scenarios.run(program.main, autostart: false, () => {
    editors = [open_editor("900\r"), open_editor("")]
    for index, editor in editors { editor.type_text("a80{index}\rq") }
    codes = editors.map(editor => editor.wait_for_exit(5s))
    winner = codes.find(0) else panic("neither saved")
    expect printed_width() == "80{winner}" and codes[1 - winner] == 1
    expect editors[1 - winner].terminal_output().contains("another program has changed the file")
  })
}

test "whatever fails during a save, the file holds the old design or the new one" with scenarios {
  scenarios.run(program.main, autostart: false, () => {
    _ = open_editor("900\rq")
    simulate(() => {
      editor = start_command("hall.json", has_terminal: true)
      _ = tasks.sleep(1s)
      editor.type_text("a800\rq")
      _ = editor.wait_for_exit(1m)
    })

    expect printed_width() is "900" | "800"
  })
}

test "a file with no openings is refused, and not printed" with scenarios {
  scenarios.run(program.main, autostart: false, () => {
    scenarios.write_file(
      "hall.json",
      `{"outside":{"x":22,"y":22},"thickness":22,"stock":{},"openings":[],"joints":[]}`,
    )

    ran = run_command("hall.json --print")
    expect ran.exit_code == 1 and ran.stdout == "" and ran.stderr.contains("don't add up")
  })
}

// A thorough run also damages this file, and looks for a panic.
test "--print gives the sheets of the design that's in the file" with scenarios {
  design = drawn(sitting(0)[..15])
  scenarios.run(program.main, autostart: false, () => {
    scenarios.write_file("hall.json", storage.encode(design))
    ran = run_command("hall.json --print")
    expect ran.exit_code == 0 and ran.stdout == report.sheets(Plan(design))
  })
}
