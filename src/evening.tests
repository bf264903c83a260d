// Evens out openings by typing into a new file, and reads the design and the screen.
import extra/term_ui as ui
import ./app
import ./boards { Board }
import ./design { Design }
import ./drawing
import ./geometry { Axis, Length, Mm }
import ./plan { Target }
import ./samples { point }
import ./view { State }

data Desk { state: State, screen: Text = "" }

fn Desk.new(width: Length, height: Length, keys: Str) -> Desk {
  var desk = Desk { state: State(app.starting_design()) }
  desk.press("a{width}\t{height}\r{keys}")
  desk
}

fn Desk.press(edit self, keys: Str) {
  var session = ui.Session.new((80, 24))
  session.send_keys(keys, uses_alt: false)
  frame = session.render((edit provider) => with ui.View = edit provider { view.show(edit @state) })
  @screen = frame.text()
}

fn Desk.select(edit self, target: Target) {
  while @state.app.selected.mode() != target.mode() { @press("\t") }
  while @state.app.selected != target { @press("n") }
}

// Selects the opening that's at a point, and types there.
fn Desk.press_at(edit self, x: Mm, y: Mm, keys: Str) {
  @select(@state.app.plan.nearest(:openings, point(x, y)))
  @press(keys)
}

// Selects the first shelf that's at a position, and types there.
fn Desk.press_on_shelf(edit self, at: Mm, keys: Str) {
  index = @state.app.plan.parts.boards.find_where(board => board.axis is :x and board.at == at)
  @select(:board(index else panic("there's no shelf at {at}")))
  @press(keys)
}

fn Desk.design(self) -> Design { @state.app.plan.design }

// The sizes along a line across the case (x) or up it (y), from the left or the bottom.
fn Desk.sizes(self, axis: Axis, at: Mm = 20) -> List<Mm> {
  @design().layout.openings
    .filter(
      opening => opening.clear.on(axis.other()).low <= at < opening.clear.on(axis.other()).high
    )
    .sorted_by(opening => opening.clear.on(axis).low)
    .map(opening => opening.size(axis))
}

// The shelves (x) or the dividers (y), without the outer boards.
fn Desk.inner(self, axis: Axis) -> List<Board> {
  last = @design().layout.last_position(axis.other())
  @state.app.plan.parts.boards.filter(board => board.axis == axis and 0 < board.at < last)
}

fn Desk.shelf_positions(self) -> List<Mm> { @inner(:x).map(shelf => shelf.at) }

// The keys leave the design, the selection, the history and the screen as they were.
fn Desk.expect_no_change(edit self, keys: Str) {
  before = copy self
  @press(keys)
  expect @state.app == before.state.app and @screen == before.screen
}

test "e evens out a bay from any of its openings, as one step to undo" {
  var desk = Desk(900, 2100, "5s")
  desk.press_at(100, 100, "h420\r")
  expect desk.sizes(:y) == [420, 238, 329, 329, 329, 329]

  selected = Target.opening(each(0..6))
  desk.select(selected)
  desk.press("e")
  expect desk.sizes(:y) == [329; 6] and desk.state.app.selected == selected

  desk.press("eu")
  expect desk.sizes(:y) == [420, 238, 329, 329, 329, 329]

  desk.press("r")
  desk.press_on_shelf(1735, "x")
  desk.press_at(450, 100, "e")
  expect desk.sizes(:y) == [398.4; 5]
}

test "a shelf may end up past where its neighbour was, and the keys do nothing on a board or joint" {
  var desk = Desk(900, 2100, "3s")
  desk.press_on_shelf(520.5, "m100\r")
  desk.press_on_shelf(1041, "m200\r")
  desk.press_on_shelf(1561.5, "m300\r")
  desk.expect_no_change("eE")
  desk.press("\t")
  desk.expect_no_change("eE")

  desk.select(:opening(each(0..4)))
  desk.expect_no_change("E")
  desk.press("e")
  expect desk.shelf_positions() == [520.5, 1041, 1561.5]
  desk.expect_no_change("E")
}

test "E leaves fresh bays alone, and evens out those that a new alcove made drift" {
  var desk = Desk(1000, 2100, "2d")
  expect desk.sizes(:x) == [309.3, 309.4, 309.3]
  desk.expect_no_change("E")

  desk.press("a2772\r")
  expect desk.sizes(:x) == [899.9, 900.2, 899.9]
  desk.press("E")
  expect desk.sizes(:x) == [900, 900, 900]
}

test "E recuts the shelves in the bays, and leaves them at their heights" {
  var desk = Desk(2400, 2100, "2d")
  desk.press_at(100, 100, "4s")
  desk.press_at(2000, 100, "2s")
  desk.press_at(100, 100, "w600\r")
  expect desk.sizes(:x) == [600, 952, 776]

  positions = desk.shelf_positions()
  desk.select(:opening(each(0..9)))
  desk.press("E")
  expect desk.sizes(:x) == [776, 776, 776] and desk.shelf_positions() == positions
  expect desk.inner(:x).map(shelf => shelf.length()) == [776; 6]
}

test "an evened bay lines up with a fresh one, and its things stay in their opening" {
  var desk = Desk(1200, 2390, "f\t\t40\t90\rd5s")
  desk.press_at(900, 100, "5s")
  desk.press_at(100, 100, "i\r\rh250\r")
  expect desk.screen.contains("65 too tall")

  desk.press("e")
  expect desk.sizes(:y, each(100, 900)) == [355.7, 355.6, 355.7, 355.7, 355.6, 355.7]
  expect desk.design().layout.openings[0].things.size == 1
  expect desk.screen.contains("fits, 323 spare across, 40.7")
}

test "a shelf that runs on into another bay changes the openings there" {
  var desk = Desk(1200, 2100, "s")
  desk.press_at(100, 2000, "ds")
  desk.press_at(900, 2000, "")
  expect desk.sizes(:y, 900) == [1023, 1023]
  desk.expect_no_change("e")

  desk.press_at(100, 2000, "e")
  expect desk.sizes(:y) == [676, 676, 676] and desk.shelf_positions() == [694, 1388]
  expect desk.sizes(:y, 900) == [676, 1370] and desk.inner(:y)[0].length() == 1370
}

test "it's refused if a shelf would have to pass one in another bay" {
  var desk = Desk(1200, 2100, "s")
  desk.press_at(100, 2000, "2s")
  desk.press_at(100, 100, "d")
  desk.press_at(900, 100, "s")
  desk.press_on_shelf(520.5, "m900\r")
  desk.press_at(100, 100, "")

  before = copy desk.state.app
  desk.press("e")
  expect desk.screen.contains("There's no room for that.") and desk.state.app == before
}

test "a shelf that's only in line stays behind, with no notice" {
  var desk = Desk(1200, 2100, "ds")
  desk.press_at(100, 100, "h420\r")
  desk.press_at(900, 100, "s")
  desk.press_at(900, 100, "h420\r")
  expect desk.shelf_positions() == [438, 438]

  desk.press("e")
  expect desk.shelf_positions() == [438, 1041] and desk.screen.contains(drawing.legend)
}

test "a lock in the sum is worked around, and one in the way is given as the reason" {
  var desk = Desk(2400, 2100, "2d")
  desk.press_at(100, 100, "s")
  desk.press_at(100, 100, "w600\rW")
  desk.press_at(100, 2000, "E")
  expect desk.screen.contains("A locked opening would have to change")
  expect desk.sizes(:x) == [600, 952, 776]

  desk.press_at(100, 100, "E")
  expect desk.sizes(:x) == [600, 864, 864]
}

test "a key that moves nothing leaves what was undone to be redone" {
  expect Desk(900, 2100, "sh100\ruer").sizes(:y) == [100, 1946]
}

test "the hints show the keys, and still take two lines of 80 columns" {
  lines = Desk(900, 2100, "").screen.lines().map(line => "{line.trim()}")
  expect lines[21] == drawing.legend
  expect lines[22]
    == "s shelf  3s three  d divider  w/h size  W/H lock  e/E even  i/x drop in/take out"
  expect lines[23].ends_with("q quit")
}
