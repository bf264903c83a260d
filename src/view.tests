import unicode
import ./design { Stock }
import ./desk { Desk, delete, down, end_key, escape, left, right, typing, up }
import ./samples { empty_case, gallery, point, sizes, staggered_grooves }
import ./things { Thing }

// The text on the screen after these keys are typed into an empty case.
fn screen_after(keys: Str) -> Text {
  var desk = Desk(empty_case())
  desk.press(keys)
  desk.screen
}

test "boards are added, and the sums are shown" {
  expect screen_after("").contains("20 + 980 + 20 = 1020")
  expect screen_after("dW").contains("20 + [480] + 20 + 480 + 20 =")
  expect screen_after("3s").contains("Opening 980 × 230")
  expect screen_after("3{up}s").contains("Opening 980 × 480")
}

test "only the last digit counts before s, and plain shelves have no grooves and nothing on them" {
  var desk = typing("a900\r12")
  expect desk.screen.contains("Add 2 shelves (s) or dividers (d)?")

  desk.press("s")
  expect sizes(desk.design(), :x) == [864; 3] and sizes(desk.design(), :y) == [676; 3]
  expect desk.rows("CUT LIST") == ["2 2100 330 18 U1 U2", "4 864 330 18 S1 S2 S3 S4"]
  expect desk.section("GROOVES") == ["None. Every joint is butted."]
  expect desk.section("FIT") == ["Nothing is stored."]
}

test "a refusal is shown until the next key" {
  expect screen_after("Wd").contains("A locked opening would have to change")
  expect screen_after("Wd{up}") == screen_after("W")
}

test "a board stays selected as it moves, and can be extended and removed" {
  expect screen_after("ds\t>").count("480×480") == 4
  shelf = "s\t{up}"
  expect screen_after("{shelf}+++-").contains("Underside 520 from floor")
  expect screen_after("{shelf}x").contains("980×980")
}

test "a shelf that's extended stays selected, so > only goes one bay further" {
  var desk = typing("a2400\r2d")
  desk.press_at(100, 100, "s")
  desk.press_on_shelf(1041, ">")
  expect desk.rows("CUT LIST").has("2 776 330 18 S2 S3")
  expect sizes(desk.design(), :y) == [1023, 2064, 1023, 1023, 1023]  // The right bay is second.
  expect desk.screen.contains("S2, cut to 776")

  desk.press(">")
  expect desk.screen.contains("There's no opening past that end.")
}

test "= moves a board, Delete removes it, and Space swaps which board runs through" {
  var desk = typing("s")
  desk.press_on_shelf(1041, "=")
  expect desk.screen.contains("Underside 1051 from floor")

  desk.press(delete)
  expect desk.design() == typing("").design()

  desk.select(:joint(point(0, 0)))
  expect desk.screen.contains("U1 runs through") and desk.screen.contains("S1 butts against it")
  desk.press(" ")
  expect desk.rows("CUT LIST")
    == ["1 2100 330 18 U2", "1 2082 330 18 U1", "1 1182 330 18 S1", "1 1164 330 18 S2"]
}

test "a joint's choices change the cutting lengths" {
  expect screen_after("\t\t").contains("S1 is cut to 980")
  expect screen_after("\t\tg").contains("S1 is cut to 986")
  expect screen_after("\t\tg\r").contains("U1 is cut to 1006")
}

test "undo and redo go through the changes" {
  expect screen_after("dsuu") == screen_after("") and screen_after("dsuurr") == screen_after("ds")
  expect screen_after("dusr").contains("nothing to redo")
}

test "p shows the report, and Escape goes back" {
  expect screen_after("sp").contains("  3     980    330     20  S1 S2 S3")
  expect screen_after("spd{escape}") == screen_after("s")
}

test "q and p go back from the report to the drawing, and only there does q quit" {
  var desk = typing("p")
  expect desk.screen.contains("CUT LIST")

  desk.press(each("q", "p"))
  expect desk.screen == typing("").screen and not desk.session.has_quit()

  desk.press("q")
  expect desk.session.has_quit()
}

test "a new thickness changes the other openings, and not the locked one" {
  expect screen_after("sh330\rHt25\r").contains("25 + [330] + 25 + 615 + 25 =")
  expect screen_after("Wt25\r").contains("A locked opening would have to change")
}

test "a blank field keeps its value" {
  expect screen_after("a\t2400\r").contains("1020 wide × 2400 high × 330 deep")
  expect screen_after("t\ru").contains("nothing to undo")
}

test "a bad figure is refused, and Escape leaves the design alone" {
  figure = each("0", "-5", "18.25", "wide", "100000.1", "99999999999999999999")
  expect screen_after("a{figure}\r").contains("Width (mm) must be from 0.1")
  expect screen_after("a{figure}\r{escape}") == screen_after("")
}

test "a bad count, weight or stiffness is refused with its range, and leaves nothing to undo" {
  var desk = typing("")
  for (keys, problem) in [
    ("i\r0\r", "How many must be a whole number from 1 to 100000."),
    (
      "i\r\t\t\t\t0.0001\r",
      "Weight (kg) must be from 0 to 100000, with three decimal places at most.",
    ),
    ("t\t\t8000.5\r", "Stiffness, E (N/mm²) must be a whole number from 1 to 1000000."),
  ] {
    desk.press(keys)
    expect desk.state.dialog is some(:form(form)) and form.problem == problem
    expect desk.screen.contains(problem.first_bytes(36))  // The rest wraps to the next line.
    desk.press(escape)
  }

  desk.press("u")
  expect desk.screen.contains("There's nothing to undo.")
}

test "a board is moved to a typed position" {
  expect screen_after("ds\tm612.5\r").contains("Underside 612.5 from floor")
}

test "things are dropped in, checked and taken out" {
  expect screen_after("i\r\r").contains("fits, 730 spare")
  expect screen_after("i\r200\r").contains("20 too wide")
  expect screen_after("i\r1\t400\t990\t\t9\tAmplifier\r").contains("10 too tall")
  expect screen_after("i\r\rx") == screen_after("")
}

test "several things share an opening's row in FIT, and x takes them out from the last" {
  var desk = typing("a600\ri\r\ri{down}{down}\r\r")
  both = "S1 U1 Records ×50, Paperbacks ×10 fits, 94 spare across, 1749 above"
  expect desk.section("FIT")[1..] == [both]

  desk.press("i{down}{down}{down}\r\r")
  expect desk.section("FIT")[1..]
    == ["S1 U1 Records ×50, Paperbacks ×10, Hardbacks ×10 256 too wide"]

  desk.press("x")
  expect desk.section("FIT")[1..] == [both]

  desk.press("xx")
  expect desk.section("FIT") == ["Nothing is stored."]
  expect not desk.screen.contains("There's nothing in this opening.")

  desk.press("x")
  expect desk.screen.contains("There's nothing in this opening.")
}

test "sag follows the material's figures" {
  expect screen_after("s{up}i\r196\r").contains("S2 SAGS 3.63, over 1.67")
  expect screen_after("s{up}i\r196\rt\t\t16000\t\t2\r").contains("S2 sags 1.82, within 1.96")
}

test "a weak board is shown whatever is selected, until it's mended" {
  // The divider's middle joint is grooved, and the selection goes back to an opening.
  weak = "ds{right}s\t\tg\tt12.7\r"
  expect screen_after(weak + each("", "n", "\t", "\t\t", "3", "Wd")).contains("only 0.7 of U2.")
  expect not screen_after(weak + each("u", "t16\r")).contains("WEAK")
}

test "a divider that's held together by 2 mm between its grooves is shown as weak" {
  expect Desk(staggered_grooves(9, 1061)).screen.contains("WEAK: grooves leave only 2 of U2.")
}

test "no keys can break the screen" (choices: List<u8>, size: (u8, u8)) {
  keys = [up, right, down, left].map(key => "{key}")
    + "ssdd230.whimaftWHeEx+-<>gnurp\t\t\r\r{escape}".char_list().map(key => "{key}")
  var desk = Desk(empty_case(), (size.0 % 120, size.1 % 40))
  for choice in choices {
    desk.press(keys[Int(choice) % keys.size])
    app = desk.state.app
    expect selection.targets(app.plan, app.selected.mode()).has(app.selected)
  }
}

test "records fit an alcove that's as deep as they are, and no shallower one" {
  fitting = screen_after("a\t\t315\ri\r\r")
  expect fitting.contains("fits,") and fitting.contains("✓")

  (depth, verdict) = each(("314.9", "0.1 too deep"), ("200", "115 too deep"))
  screen = screen_after(each("a\t\t{depth}\ri\r\r", "i\r\ra\t\t{depth}\r"))
  expect screen.contains(verdict) and not screen.contains("fits,") and not screen.contains("✓")
}

test "each figure that's typed goes where its label says" {
  var desk = Desk(empty_case())
  desk.press("a900\t1500\t250\rt19\t7\t9000\t500\t2.5\ri\r3\t40\t50\t60\t7\tJar\r")

  Design { layout, stock, .. } = desk.state.app.plan.design
  expect (layout.outside.x, layout.outside.y, layout.thickness) == (900, 1500, 19)
  expect stock
    == Stock { depth: 250, groove_depth: 7, stiffness: 9000, density: 500, allowed_sag: 2.5 }
  expect layout.openings[0].things
    == [Thing { name: "Jar", count: 3, width: 40, height: 50, depth: 60, weight: 7 }]
}

test "the front view of a wide case isn't wrapped on the report" {
  expect screen_after("7dp{end_key}")
    .lines()[..20]
    .all(line => line.starts_with(" ║") or line.starts_with(" U1"))
}

fn left_edge(text: Str) -> Text {
  text.lines().map(line => "{unicode.truncate(line.pad_end(20), 12)}").join("\n")
}

test "on a screen of any width, the report's picture keeps its rows" (seed: u32, width: u8) {
  (design, columns) = (gallery(seed)[0], Int(width) % 100 + 20)
  var desk = Desk(design, (columns, 16))
  desk.press("p{end_key}")

  // The picture ends with the case's bottom and the legend.
  expect left_edge(desk.screen).contains(left_edge(desk.report().lines().last_items(6).join("\n")))
}
