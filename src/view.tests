import ./samples { empty_case }

const up = "\x1b[A"
const right = "\x1b[C"

fn render(edit session: ui.Session, edit state: State) -> Text {
  session.render((edit provider) => with ui.View = edit provider { show(edit state) }).text()
}

// The text on the screen after these keys are typed into an empty case.
fn screen_after(keys: Str) -> Text {
  var state = State(empty_case()), session = ui.Session.new((80, 24))
  session.send_keys(keys, uses_alt: false)
  render(edit session, edit state)
}

test "boards are added, and the sums are shown" {
  expect screen_after("").contains("20 + 980 + 20 = 1020")
  expect screen_after("dW").contains("20 + [480] + 20 + 480 + 20 =")
  expect screen_after("3s").contains("Opening 980 × 230")
  expect screen_after("3{up}s").contains("Opening 980 × 480")
}

test "a refusal is shown until the next key" {
  expect screen_after("Wd").contains("A locked opening would have to change")
  expect screen_after("Wd{up}") == screen_after("W")
}

test "a board stays selected as it moves, and can be extended and removed" {
  expect screen_after("ds\t>").count("480×480") == 4
  shelf = "s\t{up}"
  expect screen_after("{shelf}+++-").contains("Underside 520 from floor")
  expect screen_after("{shelf}x").contains("980×980")
}

test "a joint's choices change the cutting lengths" {
  expect screen_after("\t\t").contains("S1 is cut to 980")
  expect screen_after("\t\tg").contains("S1 is cut to 986")
  expect screen_after("\t\tg\r").contains("U1 is cut to 1006")
}

test "undo and redo go through the changes" {
  expect screen_after("dsuu") == screen_after("") and screen_after("dsuurr") == screen_after("ds")
  expect screen_after("dusr").contains("nothing to redo")
}

test "p shows the sheets, and Escape goes back" {
  expect screen_after("sp").contains("  3     980    330     20  S1 S2 S3")
  expect screen_after("spd\x1b") == screen_after("s")
}

test "no keys can break the screen" (choices: List<u8>, size: (u8, u8)) {
  keys = [up, right, "\x1b[B", "\x1b[D"].map(key => "{key}")
    + "ssdd23WHx+-<>gnurp\t\t\r\r\x1b".char_list().map(key => "{key}")
  var state = State(empty_case()), session = ui.Session.new((size.0 % 120, size.1 % 40))
  for choice in choices {
    session.send_keys(keys[Int(choice) % keys.size])
    _ = render(edit session, edit state)
    expect state.app.plan.targets(state.app.selected.mode()).has(state.app.selected)
  }
}
