// A span that a divider meets between its supports is called unsure, and never passed.
import ./desk { Desk, down, typing, up }

const unsure_line =
  "Unsure: a divider meets that span and doesn't reach the floor, so it may sag more."

// Each span's shelf and verdict, and any lines that follow them.
fn Desk.sags(self) -> List<Text> {
  @rows("SAG").map(line => {
    words = line.words().list()
    if line.starts_with("S") { "{words[0]} {words[4..].join(" ")}" } else { line }
  })
}

test "a shelf under a divider is unsure" {
  desk = typing("a900\r2sd{up}i\r150\r")
  expect desk.sags() == [
    "S2 about 0.49, unsure, limit 1.47",
    "S3 SAGS 2.93, over 1.47",
    "S4 sags 0.21, within 1.47",
    unsure_line,
  ]
  expect desk.report().contains("S3▼") and not desk.report().contains("S2▼")
}

test "a shelf is no longer unsure once its divider reaches the floor" {
  extended = typing("a900\r2sd{up}i\r150\r{down}\tn<").sags()
  expect extended.size == 5 and extended.all(line => line.contains("within"))
  expect extended.count(line => line == "S3 sags 0.17, within 0.72") == 2
}

test "shelves further up a line of dividers are unsure, and not one that ends on it" {
  expect typing("a900\r2sd{up}ds{up}i\r\r").sags() == [
    "S2 SAGS 1.75, over 1.47",
    "S3 about 0.21, unsure, limit 1.47",
    "S4 sags 0.14, within 0.72",
    "S5 about 0.21, unsure, limit 1.47",
    unsure_line,
  ]
}

test "a shelf that's grooved for a divider is unsure, on the screen too" {
  keys = "a900\rs{up}di\r25\rt\t13.5\r"
  desk = typing(keys + "\t\tg")
  expect desk.rows("GROOVES") == ["S2 top left end 423 441 13.5 U2"]
  expect desk.sags()
    == ["S2 about 1.24, unsure, limit 1.47", "S3 about 0.21, unsure, limit 1.47", unsure_line]

  screen = typing(keys).screen
  expect screen.contains("│S2 about 1.24, unsure, limit│") and screen.contains("│1.47 ")
  expect not screen.contains("within") and not screen.contains("S2▼")
}

test "SAG has no last line if the only span that a divider meets says that it SAGS" {
  expect typing("a900\rt\t\t\t\t0.1\rs{up}d").sags().map(line => line.contains("SAGS"))
    == [true, true]
}
