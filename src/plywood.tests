// The cut list warns of each part that won't come out of a sheet of plywood.
import ./desk { Desk, fit, typing }

// The names in the lines that end the cut list.
fn Desk.too_big(self) -> List<Text> {
  lines = @section("CUT LIST")
  last = lines.last_items(lines.count(line => line.contains("TOO BIG")))
  last.map(line => "{line.trim_suffix(" is TOO BIG for a sheet.")}")
}

test "every part that's longer than a sheet is TOO BIG" {
  fitted = fit(left_gap: "20", back: "6")
  expect typing("a900\t{each("2700", "2440.1")}\r{fitted}").too_big() == ["U1", "U2", "B1", "FL"]
  expect typing("a900\t2440\r{fitted}").too_big().is_empty()
}

test "a part that's too wide either way round, or only too long with its groove, is TOO BIG" {
  expect typing("a1256\t1220.1\t1220.1\r").too_big() == ["U1", "U2"]
  expect typing("a2476\r").too_big().is_empty() and typing("a2476\r\t\tg").too_big() == ["S1"]
}

test "parts that are TOO BIG are warned of in the order of the cut list" {
  expect typing("a2500\t2450\r3d" + fit(top_gap: "5", plinth: "1", back: "6")).too_big()
    == ["S1", "S2", "U1", "U5", "B1", "B4", "B2", "B3", "P1", "P2", "FT"]
}
