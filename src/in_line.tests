// Boards that are in line stay so through a new alcove, fitting or stock, unless they're forced
// apart.
import ./design { Design }
import ./desk { Desk, down, expect_same_result, fit, left, right, typing, up }
import ./geometry { Axis, Length, Mm, Pair, pair }
import ./movement
import ./resize
import ./room { alignments, can_fit, thickest_stock }
import ./samples { locked_gallery, new_file, outside_for, resize_case, sizes, thickness_for }

// Three bays along the other axis. The first has four boards across it, the second is open, and the
// third has one, in line with the first of the four at 416.4. Openings 0 and 1 are before those two
// boards, and opening 7 is after the single one.
fn around_open_bay(axis: Axis) -> Design {
  outside: Pair<Length> = pair(axis, 2100, 2400)
  var design = new_file(outside.x, outside.y)
  design.divide(0, axis.other(), 2)
  design.divide(0, axis, 4)
  design.divide(1, axis)
  design.set_size(1, axis, 398.4)
  design
}

// The positions of the boards after some openings.
fn Design.boards_after(self, openings: [Int], axis: Axis) -> List<Mm> {
  openings.map(index => @layout.openings[index].clear.on(axis).high)
}

fn Design.in_stock(self, thickness: Length) -> Design {
  var design = copy self
  design.set_stock(thickness, @stock)
  design
}

test "shelves or dividers on either side of an open bay stay in line in thicker stock" {
  axis = each(Axis.all)
  design = around_open_bay(axis)
  expect design.boards_after([0, 1], axis) == [416.4, 416.4]

  thicker = design.in_stock(25)
  expect thicker.boards_after([0, 1], axis) == [415, 415]
  expect [0, 3, 4, 5, 6].all(index => sizes(thicker, axis)[index] == 390)
}

test "shelves on either side of an open bay stay level in a taller alcove" {
  var design = around_open_bay(:y)
  resize_case(edit design, Pair { x: 2400, y: 2300 })
  expect design.boards_after([0, 1], :y) == [456.4, 456.4]
}

test "two shelves in line follow a lock on either, and part if both are locked" {
  var design = around_open_bay(:y)
  design.toggle_lock(0, :y)
  expect design.in_stock(25).boards_after([0, 1], :y) == [423.4, 423.4]

  design.toggle_lock(7, :y)
  expect sizes(design, :y)[7] == 1647.6
  expect design.in_stock(25).boards_after([0, 1], :y) == [423.4, 402.4]
}

test "moving one of two shelves in line, or sizing its opening, leaves the other where it was" {
  var design = around_open_bay(:y)
  design.set_size(1, :y, 500)
  expect design.boards_after([0, 1], :y) == [416.4, 518]

  design = around_open_bay(:y)
  design.move(:x, 416.4, design.layout.bounds(design.layout.openings[0], :x), 10)
  expect design.boards_after([0, 1], :y) == [426.4, 416.4]
}

test "a free shelf stays level with one that it doesn't meet, when another has to part" {
  // Five bays, of which the first, the third and the fifth have a shelf at 1041.
  var design = new_file(2400, 2100)
  design.divide(0, :x, 4)
  for bay in [0, 3, 1] { design.divide(bay, :y) }
  for index in [0, 6] { design.toggle_lock(index, :y) }
  expect design.in_stock(25).boards_after([0, 3, 1], :y) == [1048, 1027, 1048]
}

// Three bays, with a shelf at 416.4 in each of the outer two. The left one has three more above,
// and its lowest opening is locked. Openings 0 and 1 are under those two shelves.
fn shelves_in_line() -> Text {
  "a2400\r2d{left}4s{down}{down}H{right}{right}s{down}h398.4\r"
}

fn Desk.shelves(self) -> List<Mm> {
  @design().layout.openings[..2].map(opening => opening.clear.y.high)
}

test "shelves stay in line over a plinth, and nothing is said" {
  keys = shelves_in_line() + fit(top_gap: "20", plinth: "100")
  desk = typing(keys)
  expect desk.shelves() == [416.4, 416.4]
    and sizes(desk.design(), :y)[3..7] == [368.4, 368.4, 368.4, 368.4]
  expect not desk.screen.contains("out of line")
  expect_same_result(keys + "u", shelves_in_line())
}

test "the screen says when locks force shelves out of line, until the next key" {
  locked = shelves_in_line() + "{up}H"
  expect typing(locked).screen.contains("× [1647.6]")
  expect typing(locked + fit(plinth: "100")).shelves() == [416.4, 316.4]

  parted = locked + each(fit(plinth: "100"), "a\t2000\r", "t25\r")
  expect typing(parted).screen.contains("Boards had to go out of line")
  expect not typing(parted + each("n", "u", fit(back: "6"))).screen.contains("out of line")
}

test "the screen says nothing when a shelf is moved out of line on purpose" {
  desk = typing(shelves_in_line() + "h500\r")
  expect desk.shelves() == [416.4, 518] and not desk.screen.contains("out of line")
}

// Two boards may only part if they can't be in line along with all that still are. Two that meet
// aren't parted for the sake of any that don't. Any parting has to be noticed.
fn expect_in_line(design: Design, outside: Pair<Length>, thickness: Length) {
  if not Axis.all.all(axis => can_fit(design, axis, outside.on(axis), thickness)) { return }

  layout = resize.refit(design.layout, outside, thickness, design.breaks())
  expect movement.has_parted(design.layout, layout)
    == Axis.all.any(axis => alignments(design, layout, axis).any(each => not each.is_kept))
  for axis in Axis.all {
    pairs = alignments(design, layout, axis)
    for parted in pairs.filter(each => not each.is_kept) {
      held = pairs.filter(each => each.is_kept and (each.meets or not parted.meets)) + [parted]
      expect not can_fit(design, axis, outside.on(axis), thickness, held)
    }
  }
}

test "boards that were in line only part where the locks or the room force it" (
  seed: u32,
  growth: Pair<i8>,
  tenths: u8,
) {
  for design in locked_gallery(seed) {
    expect_in_line(design, outside_for(growth), thickness_for(tenths))
    expect_in_line(design, design.layout.outside, thickness_for(tenths))
    expect_in_line(design, design.layout.outside, thickest_stock(design))
  }
}
