// Fits cases to alcoves by typing into a new file, and reads the screen and the sheets.
import ./desk { Desk, down, escape, expect_same_result, fit, hall, left, right, typing, up }
import ./fitting { Fitting }
import ./geometry { Mm }
import ./samples { sizes }

test "the case is the alcove less the gaps and the plinth, and both sizes are given" {
  desk = typing(hall())
  expect desk.design().fitting
    == Fitting { left_gap: 15, right_gap: 25, top_gap: 20, plinth: 80, back: 6, ceiling: 2400 }
  expect sizes(desk.design(), :x) == [553, 553]
  for text in [desk.screen, desk.sheets()] {
    expect text.contains("Alcove 1200 wide × 2400 high × 330 deep")
    expect text.contains("Case 1160 wide × 2300 high × 330 deep, in 18 mm stock")
  }

  expect desk.screen.contains("15 + 18 + 553 + 18 + 553 +")
    and desk.screen.contains("18 + 25 = 1200")
  expect desk.screen.contains("80 + 18 + 2264 + 18 + 20 =")
}

test "the form opens whatever is selected, and is one step to undo" {
  before = "d" + each("", "\t", "\t\t")
  fitted = before + fit(top_gap: "20", plinth: "100")
  expect sizes(typing(fitted).design(), :y) == [1944, 1944]
  expect_same_result(fitted + "u", before)
  expect_same_result(fitted + "ur", fitted)
}

test "a new alcove or stock keeps the figures, and 0 takes one away" {
  moved = typing(hall() + "a1300\t\t400\rt20\r").design()
  expect moved.fitting == typing(hall()).design().fitting
  expect (moved.layout.outside.x, moved.layout.outside.y, moved.stock.depth) == (1260, 2300, 394)
  expect_same_result(hall() + each("a\r", "f\r", "t\r"), hall())
  expect_same_result(hall() + fit("0", "0", "0", "0", "0", "0"), "a1200\t2400\rd")
}

test "positions are from the case's corner, and aren't said to be from the floor or the wall" {
  shelf = hall() + "s\tnnnn"
  expect typing(shelf).screen.contains("Underside 1141 from plinth")
  expect typing(shelf + "m").screen.contains("Plinth to underside")

  divider = hall() + "\tn"
  expect typing(divider).screen.contains("Left face 571 from case's")
  expect typing(divider + "m").screen.contains("Case's left to face")
}

test "fit and sag use the width that the back leaves" {
  records = "a900\rs{up}i\r\r"
  (back, verdicts) = each(
    ("0", ["fits,", "S2 sags 1.45, within 1.47"]),
    ("15", ["fits,", "S2 SAGS 1.51, over 1.47"]),
    ("18", ["3 too deep", "✗"]),
  )

  screen = typing(records + fit(back: back)).screen
  expect verdicts.all(verdict => screen.contains(verdict))
}

fn expect_refusal(before: Str, form: Str, reason: Str) {
  expect typing("{before}{form}").screen.contains(reason)
  expect_same_result("{before}{form}{escape}", before)
}

test "figures that a lock or the room won't allow are refused, and none is kept" {
  expect_refusal("W", fit(left_gap: "10", plinth: "80"), "A locked opening would have to change")
  expect_refusal(
    "",
    fit(left_gap: "600", right_gap: each("564", "600", "100000")),
    "There's no room",
  )
  expect_refusal("", fit(top_gap: "100", plinth: each("1964", "2000", "100000")), "There's no room")
  expect_refusal("", fit(top_gap: each("-1", "0.25", "100000.1")), "Top gap (mm) must be from 0 to")
}

test "a change that would leave a part no length or width is refused" {
  expect_refusal("W", fit(back: "330"), "leave the boards no width")
  expect_refusal(fit(back: "6"), "a\t\t6\r", "leave the boards no width")
  for change in ["t30\r", fit(back: "24"), "a\t\t36\r"] {
    expect_refusal("a\t\t60\r" + fit(plinth: "80"), change, "bearers would have no length")
  }
}

// Three bays, with a shelf at 416.4 in each of the outer two. The left one has three more above,
// and its lowest opening is locked. Openings 0 and 1 are under those two shelves.
fn shelves_in_line() -> Text {
  "a2400\r2d{left}4s{down}{down}H{right}{right}s{down}h398.4\r"
}

fn Desk.shelves(self) -> List<Mm> {
  @design().layout.openings[..2].map(opening => opening.clear.y.high)
}

test "shelves stay in line over a plinth, and nothing is said" {
  keys = shelves_in_line() + fit(top_gap: "20", plinth: "100")
  desk = typing(keys)
  expect desk.shelves() == [416.4, 416.4]
    and sizes(desk.design(), :y)[3..7] == [368.4, 368.4, 368.4, 368.4]
  expect not desk.screen.contains("out of line")
  expect_same_result(keys + "u", shelves_in_line())
}

test "the screen says when locks force them out of line, until the next key" {
  locked = shelves_in_line() + "{up}H"
  expect typing(locked).screen.contains("× [1647.6]")
  expect typing(locked + fit(plinth: "100")).shelves() == [416.4, 316.4]

  parted = locked + each(fit(plinth: "100"), "a\t2000\r", "t25\r")
  expect typing(parted).screen.contains("Boards had to go out of line")
  expect not typing(parted + each("n", "u", fit(back: "6"))).screen.contains("out of line")
}

test "it says nothing when one of them is moved on purpose" {
  desk = typing(shelves_in_line() + "h500\r")
  expect desk.shelves() == [416.4, 518] and not desk.screen.contains("out of line")
}

test "the sheets say what ceiling the case needs, and with the screen they warn of a lower one" {
  (tall, deep) = ("a1180\t2400\r", "a\t2000\t450\r")
  (keys, verdict): (Text, Str) = each(
    (hall(), "Needs a ceiling of 2380."),
    (hall() + fit(ceiling: "2379.9"), "WON'T STAND UP: needs a ceiling of 2380, and has 2379.9."),
    (tall, "Needs a ceiling of 2422.6."),
    (tall + fit(ceiling: "2400"), "WON'T STAND UP: needs a ceiling of 2422.6, and has 2400."),
    (
      tall + fit(back: "18", ceiling: "2422.5"),
      "WON'T STAND UP: needs a ceiling of 2422.6, and has 2422.5.",
    ),
    (
      tall + fit(top_gap: "22", ceiling: "2400"),
      "WON'T STAND UP: needs a ceiling of 2400.8, and has 2400.",
    ),
    (tall + fit(top_gap: "23", ceiling: "2400"), "Needs a ceiling of 2399.8."),
    (deep + fit(ceiling: "2050"), "Needs a ceiling of 2050."),
    (deep + fit(ceiling: "2049.9"), "WON'T STAND UP: needs a ceiling of 2050, and has 2049.9."),
    ("a\t100000\t100000\r", "Needs a ceiling of 141421.4."),
  )

  desk = typing(keys)
  expect desk.sheets().lines().filter(line => line.contains("ceiling")) == [verdict]
  expect desk.screen.contains(verdict) == verdict.starts_with("WON'T")
}

test "the screen's warning stays whatever is selected, and beside a refusal" {
  keys = fit(ceiling: "2100") + each("", "\t", "\t\t", "3", "Wd")
  expect typing(keys).screen.contains("WON'T STAND UP")
}

// The cut list's lines that name a part whose name begins with this letter.
fn Desk.cuts(self, letter: Str) -> List<Text> {
  @rows("CUT LIST").filter(line => {
    line.words().any(word => word.starts_with(letter) and word != "BIG")
  })
}

test "the back is cut in the widest panels that come out of a sheet" {
  bays = "a2400\r3d" + fit(back: "6")
  expect typing(bays).cuts("B") == ["2 2100 1200 6 B1 B2"]
  expect typing(bays + "a2500\r").cuts("B") == ["2 2100 629.5 6 B1 B4", "2 2100 620.5 6 B2 B3"]
  expect typing(bays + "a2500\ra2400\t1200\r").cuts("B") == ["1 1200 2400 6 B1"]
}

// A shelf across the case, with a divider above it.
fn divided_above() -> Text { "a1500\rs{up}d" + fit(plinth: "80", back: "6") }

// The case is 2020 high, since it stands on the plinth.
test "panels only join behind dividers that go from the bottom to the top" {
  expect typing(divided_above()).cuts("B") == ["1 2020 1500 6 B1", "B1 is TOO BIG for a sheet."]
  expect typing(divided_above() + "{down}d").cuts("B") == ["2 2020 750 6 B1 B2"]

  taller = divided_above() + "a\t2180\r"
  expect typing(taller).cuts("B") == ["1 2100 1500 6 B1", "B1 is TOO BIG for a sheet."]
  expect typing(taller + "{down}d").cuts("B") == ["2 2100 750 6 B1 B2"]
}

test "the back, the plinth and the fillers follow the boards in the cut list" {
  expect typing(hall()).rows("CUT LIST") == [
    "2 2300 324 18 U1 U3",
    "1 2264 324 18 U2",
    "2 1124 324 18 S1 S2",
    "1 2300 1160 6 B1",
    "2 1160 80 18 P1 P2",
    "3 288 80 18 P3 P4 P5",
    "1 2400 25 18 FL",
    "1 2400 35 18 FR",
    "1 1160 30 18 FT",
  ]
}

test "with no gaps, plinth or back, the cut list has only the boards" {
  expect typing("a1180\t2400\r" + each("", fit(ceiling: "2400"))).rows("CUT LIST")
    == ["2 2400 330 18 U1 U2", "2 1144 330 18 S1 S2"]
}

// Where each bearer goes.
fn Desk.marks(self) -> List<Text> {
  @section("ASSEMBLY ORDER").filter_map(line => "{(try line.cut_text("the rails, ").1).cut(' ').0}")
}

test "a divider only has a bearer if it reaches the bottom board" {
  expect typing(divided_above()).cuts("P") == ["2 1500 80 18 P1 P2", "2 288 80 18 P3 P4"]
  expect typing(divided_above() + "{down}d").cuts("P")[1] == "3 288 80 18 P3 P4 P5"
  expect typing(divided_above()).marks() == ["0", "1482"]
  expect typing(divided_above() + "{down}d").marks() == ["0", "741", "1482"]
  expect typing("a\t\t60\r" + fit(plinth: "80")).cuts("P")[1] == "2 24 80 18 P3 P4"
}

test "after the boards come the diagonals, the back, the plinth, the case and the fillers" {
  order = typing(hall()).section("ASSEMBLY ORDER")
  expect order.last_items(15) == [
    "6. Check that the diagonals match.",
    "7. Turn the case over, keeping it square, and fix the back.",
    "Fix B1 (2300 × 1160) behind the boards, 0 from the case's left edge.",
    "8. Make the plinth, with every part on edge.",
    "Take P1 (1160 × 80) as the front rail.",
    "Take P2 (1160 × 80) as the rear rail.",
    "Butt P3 (288 × 80) between the rails, 0 from their left end.",
    "Butt P4 (288 × 80) between the rails, 571 from their left end.",
    "Butt P5 (288 × 80) between the rails, 1142 from their left end.",
    "9. Set the plinth 15 from the left wall and 6 from the rear wall.",
    "10. Stand the case up, and put it on the plinth, 15 from the left wall.",
    "11. Scribe the fillers, and fit them.",
    "Fit FL (2400 × 25) over the left gap.",
    "Fit FR (2400 × 35) over the right gap.",
    "Fit FT (1160 × 30) over the top gap.",
  ]

  for name in "U1 U2 U3 S1 S2 B1 P1 P2 P3 P4 P5 FL FR FT".words() {
    expect order.count(line => line.contains(" {name} (")) == 1
  }
}

test "with no back or plinth, their steps are left out" {
  expect typing(fit(left_gap: "15")).section("ASSEMBLY ORDER").last_items(4) == [
    "5. Check that the diagonals match.",
    "6. Stand the case up, and slide it into the alcove, 15 from the left wall.",
    "7. Scribe the fillers, and fit them.",
    "Fit FL (2100 × 25) over the left gap.",
  ]
}

const unsure_line =
  "Unsure: a divider meets that span and doesn't reach the floor, so it may sag more."

// Each span's shelf and verdict, and any lines that follow them.
fn Desk.sags(self) -> List<Text> {
  @rows("SAG").map(line => {
    words = line.words().list()
    if line.starts_with("S") { "{words[0]} {words[4..].join(" ")}" } else { line }
  })
}

test "a shelf under a divider is unsure" {
  desk = typing("a900\r2sd{up}i\r150\r")
  expect desk.sags() == [
    "S2 about 0.49, unsure, limit 1.47",
    "S3 SAGS 2.93, over 1.47",
    "S4 sags 0.21, within 1.47",
    unsure_line,
  ]
  expect desk.sheets().contains("S3▼") and not desk.sheets().contains("S2▼")
}

test "it isn't once the divider reaches the floor" {
  extended = typing("a900\r2sd{up}i\r150\r{down}\tn<").sags()
  expect extended.size == 5 and extended.all(line => line.contains("within"))
  expect extended.count(line => line == "S3 sags 0.17, within 0.72") == 2
}

test "shelves further up a line of dividers are unsure, and not one that ends on it" {
  expect typing("a900\r2sd{up}ds{up}i\r\r").sags() == [
    "S2 SAGS 1.75, over 1.47",
    "S3 about 0.21, unsure, limit 1.47",
    "S4 sags 0.14, within 0.72",
    "S5 about 0.21, unsure, limit 1.47",
    unsure_line,
  ]
}

test "a shelf that's grooved for a divider is unsure, on the screen too" {
  keys = "a900\rs{up}di\r25\rt\t13.5\r"
  desk = typing(keys + "\t\tg")
  expect desk.rows("GROOVES") == ["S2 top left end 423 441 13.5 U2"]
  expect desk.sags()
    == ["S2 about 1.24, unsure, limit 1.47", "S3 about 0.21, unsure, limit 1.47", unsure_line]

  screen = typing(keys).screen
  expect screen.contains("│S2 about 1.24, unsure, limit│") and screen.contains("│1.47 ")
  expect not screen.contains("within") and not screen.contains("S2▼")
}

test "SAG has no last line if the only span that a divider meets says that it SAGS" {
  expect typing("a900\rt\t\t\t\t0.1\rs{up}d").sags().map(line => line.contains("SAGS"))
    == [true, true]
}

test "a shelf stays selected through a new alcove or plinth" {
  shelf = "5s\tn"
  expect typing(shelf).screen.contains("Underside 1388 from floor")
  (keys, place) = each(
    ("a\t2400\r", "Underside 1588 from floor"),
    ("a\t2400\ruf\t\t\t300\r", "Underside 1188 from plinth"),
  )

  screen = typing(shelf + keys).screen
  expect screen.contains("S5, cut to") and screen.contains(place)
}

test "so does a joint" {
  joint = "5s\tn\t"
  for keys in [joint, joint + "a\t1500\r"] {
    screen = typing(keys).screen
    expect screen.contains("U1 runs through") and screen.contains("S5 butts against it")
  }
}

// The names in the lines that end the cut list.
fn Desk.too_big(self) -> List<Text> {
  lines = @section("CUT LIST")
  last = lines.last_items(lines.count(line => line.contains("TOO BIG")))
  last.map(line => "{line.trim_suffix(" is TOO BIG for a sheet.")}")
}

test "every part that's longer than a sheet is TOO BIG" {
  fitted = fit(left_gap: "20", back: "6")
  expect typing("a900\t{each("2700", "2440.1")}\r{fitted}").too_big() == ["U1", "U2", "B1", "FL"]
  expect typing("a900\t2440\r{fitted}").too_big().is_empty()
}

test "so is one that's too wide either way round, or only too long with its groove" {
  expect typing("a1256\t1220.1\t1220.1\r").too_big() == ["U1", "U2"]
  expect typing("a2476\r").too_big().is_empty() and typing("a2476\r\t\tg").too_big() == ["S1"]
}

test "they're warned of in the order of the cut list" {
  expect typing("a2500\t2450\r3d" + fit(top_gap: "5", plinth: "1", back: "6")).too_big()
    == ["S1", "S2", "U1", "U5", "B1", "B4", "B2", "B3", "P1", "P2", "FT"]
}
