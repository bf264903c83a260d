// Fits cases to alcoves by typing into a new file, and reads the screen and the report.
import ./desk { escape, expect_same_result, fit, hall, typing, up }
import ./fitting { Fitting }
import ./samples { sizes }

test "the case is the alcove less the gaps and the plinth, and both sizes are given" {
  desk = typing(hall())
  expect desk.design().fitting
    == Fitting { left_gap: 15, right_gap: 25, top_gap: 20, plinth: 80, back: 6, ceiling: 2400 }
  expect sizes(desk.design(), :x) == [553, 553]
  for text in [desk.screen, desk.report()] {
    expect text.contains("Alcove 1200 wide × 2400 high × 330 deep")
    expect text.contains("Case 1160 wide × 2300 high × 330 deep, in 18 mm stock")
  }

  expect desk.screen.contains("15 + 18 + 553 + 18 + 553 +")
    and desk.screen.contains("18 + 25 = 1200")
  expect desk.screen.contains("80 + 18 + 2264 + 18 + 20 =")
}

test "the fitting form opens whatever is selected, and is one step to undo" {
  before = "d" + each("", "\t", "\t\t")
  fitted = before + fit(top_gap: "20", plinth: "100")
  expect sizes(typing(fitted).design(), :y) == [1944, 1944]
  expect_same_result(fitted + "u", before)
  expect_same_result(fitted + "ur", fitted)
}

test "a new alcove or stock keeps the fitting's figures, and 0 takes one away" {
  moved = typing(hall() + "a1300\t\t400\rt20\r").design()
  expect moved.fitting == typing(hall()).design().fitting
  expect (moved.layout.outside.x, moved.layout.outside.y, moved.stock.depth) == (1260, 2300, 394)
  expect_same_result(hall() + each("a\r", "f\r", "t\r"), hall())
  expect_same_result(hall() + fit("0", "0", "0", "0", "0", "0"), "a1200\t2400\rd")
}

test "positions are from the case's corner, and aren't said to be from the floor or the wall" {
  shelf = hall() + "s\tnnnn"
  expect typing(shelf).screen.contains("Underside 1141 from plinth")
  expect typing(shelf + "m").screen.contains("Plinth to underside")

  divider = hall() + "\tn"
  expect typing(divider).screen.contains("Left face 571 from case's")
  expect typing(divider + "m").screen.contains("Case's left to face")
}

test "fit and sag use the width that the back leaves" {
  records = "a900\rs{up}i\r\r"
  (back, verdicts) = each(
    ("0", ["fits,", "S2 sags 1.45, within 1.47"]),
    ("15", ["fits,", "S2 SAGS 1.51, over 1.47"]),
    ("18", ["3 too deep", "✗"]),
  )

  screen = typing(records + fit(back: back)).screen
  expect verdicts.all(verdict => screen.contains(verdict))
}

fn expect_refusal(before: Str, form: Str, reason: Str) {
  expect typing("{before}{form}").screen.contains(reason)
  expect_same_result("{before}{form}{escape}", before)
}

test "a fitting that a lock or the room won't allow is refused, and none of it is kept" {
  expect_refusal("W", fit(left_gap: "10", plinth: "80"), "A locked opening would have to change")
  expect_refusal(
    "",
    fit(left_gap: "600", right_gap: each("564", "600", "100000")),
    "There's no room",
  )
  expect_refusal("", fit(top_gap: "100", plinth: each("1964", "2000", "100000")), "There's no room")
  expect_refusal("", fit(top_gap: each("-1", "0.25", "100000.1")), "Top gap (mm) must be from 0 to")
}

test "a change that would leave a part no length or width is refused" {
  expect_refusal("W", fit(back: "330"), "leave the boards no width")
  expect_refusal(fit(back: "6"), "a\t\t6\r", "leave the boards no width")
  for change in ["t30\r", fit(back: "24"), "a\t\t36\r"] {
    expect_refusal("a\t\t60\r" + fit(plinth: "80"), change, "bearers would have no length")
  }
}
