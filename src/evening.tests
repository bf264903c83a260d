// Evening out, by keys and on a design. evening_model.tests compares it with a model.
import ./boards { Board }
import ./design { Joint }
import ./desk { Desk, typing }
import ./drawing
import ./geometry { Axis, Length, Mm }
import ./samples { empty_case, four_square, new_file, point, sizes }
import ./selection { Target }

fn in_alcove(width: Length, height: Length, keys: Str) -> Desk {
  typing("a{width}\t{height}\r{keys}")
}

// The sizes along a line across the case (x) or up it (y), from the left or the bottom.
fn Desk.sizes_along(self, axis: Axis, at: Mm = 20) -> List<Mm> {
  @design().layout.openings
    .filter(
      opening => opening.clear.on(axis.other()).low <= at < opening.clear.on(axis.other()).high
    )
    .sorted_by(opening => opening.clear.on(axis).low)
    .map(opening => opening.size(axis))
}

// The shelves (x) or the dividers (y), without the outer boards.
fn Desk.inner(self, axis: Axis) -> List<Board> {
  last = @design().layout.last_position(axis.other())
  @state.app.plan.parts.boards.filter(board => board.axis == axis and 0 < board.at < last)
}

fn Desk.shelf_positions(self) -> List<Mm> { @inner(:x).map(shelf => shelf.at) }

// The keys leave the design, the selection, the history and the screen as they were.
fn Desk.expect_no_change(edit self, keys: Str) {
  (app, screen) = (copy @state.app, copy @screen)
  @press(keys)
  expect @state.app == app and @screen == screen
}

test "e evens out a bay from any of its openings, as one step to undo" {
  var desk = in_alcove(900, 2100, "5s")
  desk.press_at(100, 100, "h420\r")
  expect desk.sizes_along(:y) == [420, 238, 329, 329, 329, 329]

  selected = Target.opening(each(0..6))
  desk.select(selected)
  desk.press("e")
  expect desk.sizes_along(:y) == [329; 6] and desk.state.app.selected == selected

  desk.press("eu")
  expect desk.sizes_along(:y) == [420, 238, 329, 329, 329, 329]

  desk.press("r")
  desk.press_on_shelf(1735, "x")
  desk.press_at(450, 100, "e")
  expect desk.sizes_along(:y) == [398.4; 5]
}

test "e may take a shelf past where its neighbour was, and e and E do nothing on a board or joint" {
  var desk = in_alcove(900, 2100, "3s")
  desk.press_on_shelf(520.5, "m100\r")
  desk.press_on_shelf(1041, "m200\r")
  desk.press_on_shelf(1561.5, "m300\r")
  desk.expect_no_change("eE")
  desk.press("\t")
  desk.expect_no_change("eE")

  desk.select(:opening(each(0..4)))
  desk.expect_no_change("E")
  desk.press("e")
  expect desk.shelf_positions() == [520.5, 1041, 1561.5]
  desk.expect_no_change("E")
}

test "E leaves fresh bays alone, and evens out those that a new alcove made drift" {
  var desk = in_alcove(1000, 2100, "2d")
  expect desk.sizes_along(:x) == [309.3, 309.4, 309.3]
  desk.expect_no_change("E")

  desk.press("a2772\r")
  expect desk.sizes_along(:x) == [899.9, 900.2, 899.9]
  desk.press("E")
  expect desk.sizes_along(:x) == [900, 900, 900]
}

test "E recuts the shelves in the bays, and leaves them at their heights" {
  var desk = in_alcove(2400, 2100, "2d")
  desk.press_at(100, 100, "4s")
  desk.press_at(2000, 100, "2s")
  desk.press_at(100, 100, "w600\r")
  expect desk.sizes_along(:x) == [600, 952, 776]

  positions = desk.shelf_positions()
  desk.select(:opening(each(0..9)))
  desk.press("E")
  expect desk.sizes_along(:x) == [776, 776, 776] and desk.shelf_positions() == positions
  expect desk.inner(:x).map(shelf => shelf.length()) == [776; 6]
}

test "an evened bay lines up with a fresh one, and its things stay in their opening" {
  var desk = in_alcove(1200, 2390, "f\t\t40\t90\rd5s")
  desk.press_at(900, 100, "5s")
  desk.press_at(100, 100, "i\r\rh250\r")
  expect desk.screen.contains("65 too tall")

  desk.press("e")
  expect desk.sizes_along(:y, each(100, 900)) == [355.7, 355.6, 355.7, 355.7, 355.6, 355.7]
  expect desk.design().layout.openings[0].things.size == 1
  expect desk.screen.contains("fits, 323 spare across, 40.7")
}

test "evening out a shelf that runs on into another bay changes the openings there" {
  var desk = in_alcove(1200, 2100, "s")
  desk.press_at(100, 2000, "ds")
  desk.press_at(900, 2000, "")
  expect desk.sizes_along(:y, 900) == [1023, 1023]
  desk.expect_no_change("e")

  desk.press_at(100, 2000, "e")
  expect desk.sizes_along(:y) == [676, 676, 676] and desk.shelf_positions() == [694, 1388]
  expect desk.sizes_along(:y, 900) == [676, 1370] and desk.inner(:y)[0].length() == 1370
}

test "evening out is refused if a shelf would have to pass one in another bay" {
  var desk = in_alcove(1200, 2100, "s")
  desk.press_at(100, 2000, "2s")
  desk.press_at(100, 100, "d")
  desk.press_at(900, 100, "s")
  desk.press_on_shelf(520.5, "m900\r")
  desk.press_at(100, 100, "")

  before = copy desk.state.app
  desk.press("e")
  expect desk.screen.contains("There's no room for that.") and desk.state.app == before
}

test "e leaves behind a shelf that's only in line, with no notice" {
  var desk = in_alcove(1200, 2100, "ds")
  desk.press_at(100, 100, "h420\r")
  desk.press_at(900, 100, "s")
  desk.press_at(900, 100, "h420\r")
  expect desk.shelf_positions() == [438, 438]

  desk.press("e")
  expect desk.shelf_positions() == [438, 1041] and desk.screen.contains(drawing.legend)
}

test "E works around a lock in the sum, and gives one that's in the way as the reason" {
  var desk = in_alcove(2400, 2100, "2d")
  desk.press_at(100, 100, "s")
  desk.press_at(100, 100, "w600\rW")
  desk.press_at(100, 2000, "E")
  expect desk.screen.contains("A locked opening would have to change")
  expect desk.sizes_along(:x) == [600, 952, 776]

  desk.press_at(100, 100, "E")
  expect desk.sizes_along(:x) == [600, 864, 864]
}

test "an e that moves nothing leaves what was undone to be redone" {
  expect in_alcove(900, 2100, "sh100\ruer").sizes_along(:y) == [100, 1946]
}

test "the hints show e and E, and take two lines of 80 columns" {
  lines = in_alcove(900, 2100, "").screen.lines().map(line => "{line.trim()}")
  expect lines[21] == drawing.legend
  expect lines[22]
    == "s shelf  3s three  d divider  w/h size  W/H lock  e/E even  i/x drop in/take out"
  expect lines[23].ends_with("q quit")
}

test "an evened bay is just as if it were freshly divided" (count: u8, tenths: u8, axis: Axis) {
  length: Length = 2000 + Mm.units(Int(tenths))
  var fresh = new_file(length, length)
  fresh.divide(0, axis, count % 30 + 1)

  var design = copy fresh
  design.set_size(0, axis, 5)
  design.even_out(1, axis)
  expect design == fresh
}

test "evening out leaves behind a shelf that's only in line, and moves one that runs on whole" {
  var design = four_square()
  design.set_size(0, :y, 300)
  design.set_size(1, :y, 300)

  var through = copy design
  through.set_joint(point(500, 320), Joint { through: :x })
  through.even_out(0, :y)
  expect sizes(through, :y) == [480, 480, 480, 480]
  expect through.joint(point(500, 500)) == Joint { through: :x }

  design.even_out(0, :y)
  expect sizes(design, :y) == [480, 300, 480, 660]
}

test "evening out keeps a locked opening's size, and has the others share the rest" {
  // The openings are 0, 3, 2 and 1, in that order.
  var design = empty_case()
  axis = each(Axis.all)
  design.divide(0, axis, 3)
  design.set_size(3, axis, 100)
  design.toggle_lock(3, axis)
  design.even_out(each(0..4), axis)
  expect sizes(design, axis) == [273.3, 273.3, 273.4, 100]
}

test "a lock outside the sum takes its far board along, or else has evening out refused" {
  // A long shelf at 320. Above it are a divider, and a shelf at 660 to the right of that.
  var design = empty_case()
  design.divide(0, :y)
  design.set_size(0, :y, 300)
  design.divide(1, :x)
  design.divide(2, :y)
  design.toggle_lock(2, :y)

  var held = copy design
  held.toggle_lock(3, :y)
  expect held.even_out(0, :y) fails :locked

  design.even_out(0, :y)
  expect sizes(design, :y) == [480, 480, 320, 140]
}

test "evening out takes a joint along, and won't line it up with one that's made differently" {
  var design = four_square()
  grooved = Joint { through: :y, is_grooved: true }
  design.set_size(0, :y, 300)
  design.set_joint(point(500, 320), grooved)
  expect design.even_out(0, :y) fails :joints_differ

  design.set_size(1, :y, 700)
  design.even_out(0, :y)
  expect design.joint(point(500, 500)) == grooved
}
