// The back, the plinth and the fillers, as the cut list and the assembly order give them.
import ./desk { Desk, down, fit, hall, typing, up }

// The cut list's lines that name a part whose name begins with this letter.
fn Desk.cuts(self, letter: Str) -> List<Text> {
  @rows("CUT LIST").filter(line => {
    line.words().any(word => word.starts_with(letter) and word != "BIG")
  })
}

test "the back is cut in the widest panels that come out of a sheet" {
  bays = "a2400\r3d" + fit(back: "6")
  expect typing(bays).cuts("B") == ["2 2100 1200 6 B1 B2"]
  expect typing(bays + "a2500\r").cuts("B") == ["2 2100 629.5 6 B1 B4", "2 2100 620.5 6 B2 B3"]
  expect typing(bays + "a2500\ra2400\t1200\r").cuts("B") == ["1 1200 2400 6 B1"]
}

// A shelf across the case, with a divider above it.
fn divided_above() -> Text { "a1500\rs{up}d" + fit(plinth: "80", back: "6") }

// The case is 2020 high, since it stands on the plinth.
test "panels only join behind dividers that go from the bottom to the top" {
  expect typing(divided_above()).cuts("B") == ["1 2020 1500 6 B1", "B1 is TOO BIG for a sheet."]
  expect typing(divided_above() + "{down}d").cuts("B") == ["2 2020 750 6 B1 B2"]

  taller = divided_above() + "a\t2180\r"
  expect typing(taller).cuts("B") == ["1 2100 1500 6 B1", "B1 is TOO BIG for a sheet."]
  expect typing(taller + "{down}d").cuts("B") == ["2 2100 750 6 B1 B2"]
}

test "the back, the plinth and the fillers follow the boards in the cut list" {
  expect typing(hall()).rows("CUT LIST") == [
    "2 2300 324 18 U1 U3",
    "1 2264 324 18 U2",
    "2 1124 324 18 S1 S2",
    "1 2300 1160 6 B1",
    "2 1160 80 18 P1 P2",
    "3 288 80 18 P3 P4 P5",
    "1 2400 25 18 FL",
    "1 2400 35 18 FR",
    "1 1160 30 18 FT",
  ]
}

test "with no gaps, plinth or back, the cut list has only the boards" {
  expect typing("a1180\t2400\r" + each("", fit(ceiling: "2400"))).rows("CUT LIST")
    == ["2 2400 330 18 U1 U2", "2 1144 330 18 S1 S2"]
}

// Where each bearer goes.
fn Desk.marks(self) -> List<Text> {
  @section("ASSEMBLY ORDER").filter_map(line => "{(try line.cut_text("the rails, ").1).cut(' ').0}")
}

test "a divider only has a bearer if it reaches the bottom board" {
  expect typing(divided_above()).cuts("P") == ["2 1500 80 18 P1 P2", "2 288 80 18 P3 P4"]
  expect typing(divided_above() + "{down}d").cuts("P")[1] == "3 288 80 18 P3 P4 P5"
  expect typing(divided_above()).marks() == ["0", "1482"]
  expect typing(divided_above() + "{down}d").marks() == ["0", "741", "1482"]
  expect typing("a\t\t60\r" + fit(plinth: "80")).cuts("P")[1] == "2 24 80 18 P3 P4"
}

test "after the boards come the diagonals, the back, the plinth, the case and the fillers" {
  order = typing(hall()).section("ASSEMBLY ORDER")
  expect order.last_items(15) == [
    "6. Check that the diagonals match.",
    "7. Turn the case over, keeping it square, and fix the back.",
    "Fix B1 (2300 × 1160) behind the boards, 0 from the case's left edge.",
    "8. Make the plinth, with every part on edge.",
    "Take P1 (1160 × 80) as the front rail.",
    "Take P2 (1160 × 80) as the rear rail.",
    "Butt P3 (288 × 80) between the rails, 0 from their left end.",
    "Butt P4 (288 × 80) between the rails, 571 from their left end.",
    "Butt P5 (288 × 80) between the rails, 1142 from their left end.",
    "9. Set the plinth 15 from the left wall and 6 from the rear wall.",
    "10. Stand the case up, and put it on the plinth, 15 from the left wall.",
    "11. Scribe the fillers, and fit them.",
    "Fit FL (2400 × 25) over the left gap.",
    "Fit FR (2400 × 35) over the right gap.",
    "Fit FT (1160 × 30) over the top gap.",
  ]

  for name in "U1 U2 U3 S1 S2 B1 P1 P2 P3 P4 P5 FL FR FT".words() {
    expect order.count(line => line.contains(" {name} (")) == 1
  }
}

test "with no back or plinth, the assembly order has no steps for them" {
  expect typing(fit(left_gap: "15")).section("ASSEMBLY ORDER").last_items(4) == [
    "5. Check that the diagonals match.",
    "6. Stand the case up, and slide it into the alcove, 15 from the left wall.",
    "7. Scribe the fillers, and fit them.",
    "Fit FL (2100 × 25) over the left gap.",
  ]
}
